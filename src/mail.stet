// Reads what the ledger needs from one message of an mbox file.
import codec
import json { Json }
import sha256
import time
import zone
import extra/mbox
import extra/mime
import ./address { Address }
import ./attachments
import ./old_ledgers
import ./subjects

pub type Fingerprint = Text where it.size == 64 and it.bytes.all(c => c is '0'..='9' | 'a'..='f')

pub type Count = Int where it >= 1

// A mail's ancestors are all the mail before it in its thread. Its parents are just those that it
// directly answers.
pub data Mail {
  fingerprint: Fingerprint,       // The same in every export that has this mail.
  id: Text? = none,               // Its Message-ID.
  ancestor_ids: List<Text> = [],  // Nearest first, so its parents lead.
  sender: Address? = none,        // None unless From has exactly one address.
  recipients: List<Address> = [],
  subject: Text = "",
  arrived: Moment? = none,
  attachments: List<Text> = [],         // Their names, as the sender gave them.
  possible_extras: List<Size>? = none,  // Their positions, as `may_be_extra` explains.
  is_damaged: Bool = false,
  is_auto_reply: Bool = false,
  is_thread_unreadable: Bool = false,  // It has reply headers, but they give no ID.
  parent_count: Count = 1,             // How many of its ancestors are parents, at most.
}

// Saved ledgers have these fields under their first names.
pub Mail is Json {
  ancestor_ids as "answers"
  possible_extras as "doubtful"
  parent_count as "direct_answers"
}

// Returns each ID in its In-Reply-To, or failing that the last of its References.
pub fn Mail.parent_ids(self) -> List<Text> {
  claim every id: Text { result.has(id) == @has_parent_id(id) }

  Set.of(@ancestor_ids.first_items(@parent_count)).keys()
}

pub spec fn Mail.has_parent_id(self, id: Text) -> Bool {
  any at, each in @ancestor_ids { at < @parent_count and each == id }
}

// Returns true if the attachment at this position may not be a document at all. It may be a mail
// program's wrapper, which its name shows, or an extra.
pub fn Mail.is_doubtful(self, position: Size) -> Bool {
  require position < @attachments.size

  attachments.is_wrapper(@attachments[position]) or @may_be_extra(position)
}

// Returns true if the attachment at this position may be a stray logo, an address card or the like.
// Only the whole message shows that, so it's noted when the mail is read. Mail that was saved
// before that has no list, which only `old_ledgers.may_have_unlisted_files` tells from an empty
// one.
pub fn Mail.may_be_extra(self, position: Int) -> Bool {
  @possible_extras is some(positions) and positions.any(each => each == position)
}

// Returns true if it has no reply headers.
pub fn Mail.is_fresh(self) -> Bool { @ancestor_ids.is_empty() and not @is_thread_unreadable }

// Tells two mails with one Message-ID from two copies of one mail.
pub data Heading { sender: Address?, subject: Text }

pub fn Mail.heading(self) -> Heading {
  // The ledger's claims call this, and rely on it to return.
  claim never panics
  claim terminates

  Heading { sender: @sender, subject: subjects.unlabeled(@subject) }
}

// `files` are the mail's attachments. The module old_ledgers explains `former_fingerprint`.
pub data Parsed {
  mail: Mail,
  files: List<attachments.File>,
  former_fingerprint: Fingerprint? = none,
}

// `is_unfinished` means that the export ends in this message, without the usual blank line.
pub fn parse(message: mbox.Message, is_unfinished: Bool = false) -> Parsed {
  // Each attachment, whatever it goes on to be, is a file with something in it.
  claim result.mail.attachments == result.files.map(file => file.name)
  claim every file in result.files { not file.contents.is_empty() }

  (root, problems) = mime.parse(message.bytes, mime.Limits {})
  headers = root.headers
  found = attachments.files(root)

  // A badly wrapped header line is common, and loses no part of the mail.
  is_broken = problems.any(problem => problem != :stray_line) or is_cut_short(root, is_unfinished)
  is_damaged = is_broken or found is none
  files = found else []

  // Half a header could pass for a different mail with the same ID, so it gives none.
  is_header_cut = is_damaged and is_unfinished and not ends_with_blank_line(headers.raw)

  mail = Mail {
    fingerprint: message_fingerprint(root, is_damaged),
    id: if is_header_cut { none } else { message_ids(headers, "message-id").first() },
    ancestor_ids: ancestor_ids(headers),
    sender: sender(headers),
    recipients: recipients(headers),
    subject: headers.get_text("subject") else "",
    arrived: in_calendar(message.received_at) else date_written(headers),
    attachments: files.map(file => file.name),
    possible_extras: possible_extras(files),
    is_damaged,
    is_auto_reply: is_auto_reply(root),
    is_thread_unreadable: is_thread_unreadable(headers),
    parent_count: max(message_ids(headers, "in-reply-to").size, 1),
  }

  former_fingerprint = old_ledgers.former_fingerprint(root, is_damaged, is_broken)
  Parsed { mail, files, former_fingerprint }
}

fn possible_extras(files: [attachments.File]) -> List<Size> {
  var positions = List<Size>()
  for position, file in files {
    if file.may_be_extra { positions.push(position) }
  }

  positions
}

// A multipart shows where it ends, but the rest of a header or of a lone attachment could be
// missing unnoticed. Some exports just lack the last blank line, so plain text gets the benefit of
// the doubt.
fn is_cut_short(root: mime.Part, is_unfinished: Bool) -> Bool {
  if root.is_multipart { return false }
  if not root.attachments().is_empty() { return is_unfinished or root.body.is_empty() }
  is_unfinished and not ends_with_blank_line(root.headers.raw)
}

pub fn ends_with_blank_line(bytes: [u8]) -> Bool {
  bytes.ends_with("\n\n") or bytes.ends_with("\n\r\n")
}

// Returns false for what a mailbox keeps beside its mail: unsent drafts, and its own data.
pub fn was_sent(message: mbox.Message) -> Bool {
  headers = mime.Headers.parse(message.bytes)
  var header_only = mbox.Message { bytes: headers.raw }
  labels = headers.get_text("x-gmail-labels") else ""
  not message.is_folder_data()
    and not header_only.take_flags().standard.has(:draft)
    and not labels.split(',').any(label => label.trim() is "Draft" | "Drafts")
}

// Leaves out all that a mail program may change between exports, such as flags and line endings.
// The Message-ID alone wouldn't do: a mail may lack one, or have the same one as another. Saved
// ledgers know their mail by this, so what it gives for a message must never change.
pub fn message_fingerprint(root: mime.Part, is_damaged: Bool) -> Fingerprint {
  headers = root.headers
  id = message_ids(headers, "message-id").first()
  var hash = sha256.Sha256.new()
  hash.add(json.encode((id, sender(headers), headers.get_text("subject"), date_written(headers))))
  hash.add(json.encode((old_ledgers.frozen_names(root), is_damaged)))
  if id is none {
    hash.add(json.encode((ancestor_ids(headers), recipients(headers))))
    for word in root.body.words() { hash.add(word) }
  }

  codec.hex(hash.digest())
}

// Returns true for an out-of-office reply or a read receipt.
fn is_auto_reply(root: mime.Part) -> Bool {
  submitted = (root.headers.get("auto-submitted") else []).lower_ascii()
  submitted.starts_with("auto-replied")
    or root.attachments().any(part => is_receipt(part.headers.content_type()))
}

fn is_receipt(kind: Str) -> Bool {
  kind is "message/disposition-notification" | "message/global-disposition-notification"
}

fn ancestor_ids(headers: mime.Headers) -> List<Text> {
  message_ids(headers, "in-reply-to") + message_ids(headers, "references").reversed()
}

// Some programs write blank reply headers on a fresh mail.
fn is_thread_unreadable(headers: mime.Headers) -> Bool {
  values = headers.get_all("in-reply-to") + headers.get_all("references")
  values.any(value => not value.trim().is_empty()) and ancestor_ids(headers).is_empty()
}

fn message_ids(headers: mime.Headers, field: Str) -> List<Text> {
  mime.parse_message_ids(headers.get(field) else []).filter(id => id != "")
}

fn sender(headers: mime.Headers) -> Address? {
  [from] = headers.get_all("from") else return none
  mailboxes = mime.parse_mailboxes_strict(from) catch _ { return none }
  [mailbox] = mailboxes else return none
  Address.parse(mailbox.address)
}

fn recipients(headers: mime.Headers) -> List<Address> {
  values = headers.get_all("to") + headers.get_all("cc") + headers.get_all("bcc")
  mailboxes = values.flat_map(value => mime.parse_mailboxes_lossy(value))
  Set.of(mailboxes.filter_map(mailbox => Address.parse(mailbox.address))).keys()
}

fn date_written(headers: mime.Headers) -> Moment? {
  date = try zone.parse_email_date(try headers.get_text("date"))
  in_calendar(date.moment())
}

// A time outside the years 0 to 9999 couldn't be saved and read back.
fn in_calendar(moment: Moment?) -> Moment? {
  if time.parse(time.format(try moment)) == moment { moment } else { none }
}
