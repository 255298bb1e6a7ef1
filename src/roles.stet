// What a mail about a known manuscript is for, given who sent it and how it's tagged.
import ./steps { Step }
import ./subjects { Tag }

// Who the sender is to the manuscript. A reviewer is someone whom an editor invited to review it.
pub type Party = editor | author | reviewer | outsider

// Why a mail couldn't be placed.
pub table Problem     | message: Str {
  damaged             | "it's damaged or cut short"
  reused_id           | "it has the Message-ID of a different mail"
  no_sender           | "it doesn't have one clear sender"
  several_tags        | "its subject has several tags"
  unclear_tag         | "its subject has a tag that's unknown, or may only be quoted"
  wrong_tag           | "its tag isn't one that this sender may use"
  no_attachment       | "no manuscript is attached"
  unknown_sender      | "it has an attachment, but isn't from the author or an invited reviewer"
  no_manuscript       | "it isn't tagged [submission], and leads to no manuscript"
  unknown_number      | "it names a manuscript that isn't in the ledger"
  several_manuscripts | "it leads to several manuscripts"
  not_to_author       | "it's a decision that isn't addressed to the author"
}

// A note is correspondence, which goes in the history and moves nothing.
pub type Role = step(Step) | note | unclear(Problem)

pub table role(party: Party, tag: Tag?, has_attachment: Bool) -> Role {
  :editor                | :review                  | _     => :step(:invitation)
  :editor                | :revise                  | _     => :step(:revise)
  :editor                | :accept                  | _     => :step(:accept)
  :editor                | :decline                 | _     => :step(:decline)
  :editor                | none                     | _     => :note
  :author                | :revision or :submission | true  => :step(:revision)
  :author                | :revision or :submission | false => :unclear(:no_attachment)
  :author                | none                     | true  => :step(:revision)
  :reviewer or :outsider | :report or :review       | _     => :step(:report)
  :reviewer              | none                     | true  => :step(:report)
  :outsider              | none                     | true  => :unclear(:unknown_sender)
  _                      | none                     | false => :note
  _                      | some(_)                  | _     => :unclear(:wrong_tag)
}

test "an untagged reply is a revision or a report only if it has an attachment" {
  expect role(:author, none, true) == :step(:revision)
  expect role(:reviewer, none, true) == :step(:report)
  expect role(:outsider, none, true) == :unclear(:unknown_sender)
  expect role(each(Party.all), none, false) == :note
}

test "only an editor decides" {
  party = each(Party.author, Party.reviewer, Party.outsider)
  tag = each(Tag.revise, Tag.accept, Tag.decline)
  expect role(party, tag, each(true, false)) == :unclear(:wrong_tag)
}

test "[review] is an invitation from an editor, a report from a reviewer, and never the author's" {
  expect role(:editor, :review, true) == :step(:invitation)
  expect role(:reviewer, :review, false) == :step(:report)
  expect role(:author, each(Tag.review, Tag.report), true) == :unclear(:wrong_tag)
}
