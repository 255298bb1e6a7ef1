// What a mail about a known manuscript is for, given who sent it and how it's tagged.
import ./mail { Mail }
import ./steps { Step }
import ./subjects { Tag }

// Who the sender is to the manuscript. A reviewer is someone whom an editor invited to review it.
pub type Party = editor | author | reviewer | outsider

// Why a mail couldn't be placed.
pub table Problem     | message: Str {
  damaged             | "it's damaged or cut short"
  reused_id           | "it has the Message-ID of a different mail"
  no_sender           | "it doesn't have one clear sender"
  several_tags        | "its subject has several tags"
  unclear_tag         | "its subject has a tag that's unknown, or may only be quoted"
  wrong_tag           | "its tag isn't one that this sender may use"
  no_attachment       | "no manuscript is attached"
  unknown_sender      | "it has an attachment, but isn't from the author or an invited reviewer"
  no_manuscript       | "it isn't tagged [submission], and leads to no manuscript"
  unknown_number      | "it names a manuscript that isn't in the ledger"
  several_manuscripts | "it leads to several manuscripts"
  not_to_author       | "it's a decision that isn't addressed to the author"
  unclear_attachment  | "its attachment may not be a manuscript or a report"
}

// What a mail asks for. A note is correspondence, which goes in the history and moves nothing.
pub type Intent = step(Step) | note | unclear(Problem)

// What a mail has attached: nothing, only what `Mail.is_doubtful` says is doubtful, or more.
pub type Attached = nothing | doubtful | document

pub fn attached(mail: Mail) -> Attached {
  claim (result == :document) == has_document(mail)
  claim (result == :nothing) == mail.attachments.is_empty()

  for position in 0..mail.attachments.size {
    if not mail.is_doubtful(position) { return :document }
  }

  if mail.attachments.is_empty() { :nothing } else { :doubtful }
}

pub spec fn has_document(mail: Mail) -> Bool {
  any at, name in mail.attachments {
    name.lower_ascii() is not "winmail.dat" | "smime.p7m" and not mail.may_be_extra(at)
  }
}

pub table intent_of(party: Party, tag: Tag?, files: Attached) -> Intent {
  :editor                | :review                  | _         => :step(:invitation)
  :editor                | :revise                  | _         => :step(:revise)
  :editor                | :accept                  | _         => :step(:accept)
  :editor                | :decline                 | _         => :step(:decline)
  :editor                | none                     | _         => :note
  :author                | :revision or :submission | :nothing  => :unclear(:no_attachment)
  :author                | :revision or :submission | _         => :step(:revision)
  :author                | :withdraw                | _         => :step(:withdrawal)
  :author                | none                     | :document => :step(:revision)
  :reviewer or :outsider | :report or :review       | _         => :step(:report)
  :reviewer              | none                     | :document => :step(:report)
  :author or :reviewer   | none                     | :doubtful => :unclear(:unclear_attachment)
  _                      | none                     | :nothing  => :note
  :outsider              | none                     | _         => :unclear(:unknown_sender)
  _                      | some(_)                  | _         => :unclear(:wrong_tag)
}

test "an untagged reply is a revision or a report only if it has a document" {
  expect intent_of(:author, none, :document) == :step(:revision)
  expect intent_of(:reviewer, none, :document) == :step(:report)
  expect intent_of(each(Party.author, Party.reviewer), none, :doubtful)
    == :unclear(:unclear_attachment)
  expect intent_of(:outsider, none, each(Attached.document, Attached.doubtful))
    == :unclear(:unknown_sender)
  expect intent_of(each(Party.all), none, :nothing) == :note
}

test "only an editor decides" {
  party = each(Party.author, Party.reviewer, Party.outsider)
  tag = each(Tag.revise, Tag.accept, Tag.decline)
  expect intent_of(party, tag, each(Attached.all)) == :unclear(:wrong_tag)
}

test "[review] is an invitation from an editor, a report from a reviewer, and never the author's" {
  expect intent_of(:editor, :review, :document) == :step(:invitation)
  expect intent_of(:reviewer, :review, :nothing) == :step(:report)
  expect intent_of(:author, each(Tag.review, Tag.report), :document) == :unclear(:wrong_tag)
}
