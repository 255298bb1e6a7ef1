// How mail that an earlier release imported is still recognized. The rules for attachments have
// changed since, but a saved mail keeps its fingerprint and its list of files. The older form of
// ledger.json itself is upgraded in saving.stet.
import extra/mbox
import extra/mime
import ./attachments
import ./ledger { Ledger }
import ./mail { Fingerprint, Mail, Parsed }

// Returns the names that go in a mail's fingerprint. The three frozen functions are the first
// release's rules for attachments, and must never change, or saved mail would look new. So they
// share no code with today's rules, which are in attachments.stet.
pub fn frozen_names(root: mime.Part) -> List<Text> {
  frozen_parts(root).map(part => part.headers.file_name() else "attachment")
}

fn frozen_parts(root: mime.Part) -> List<mime.Part> {
  root.attachments().filter(part => is_frozen_part(part.headers))
}

pub fn is_frozen_part(headers: mime.Headers) -> Bool {
  kind = headers.content_type()
  is_inline_image = kind.starts_with("image/")
    and headers.get("content-id") is not none
    and not (headers.get("content-disposition") else []).lower_ascii().starts_with("attachment")
  not is_inline_image
    and not kind.ends_with("-signature")
    and kind is not "text/vcard" | "text/x-vcard" | "text/calendar"
}

// Earlier releases only saw damage in a mail that was broken or had a garbled frozen part. Any
// other that's damaged today got the fingerprint of a whole copy, and this returns that.
pub fn former_fingerprint(root: mime.Part, is_damaged: Bool, is_broken: Bool) -> Fingerprint? {
  if not is_damaged or is_broken { return none }
  for part in frozen_parts(root) {
    _ = part.decoded_body_strict() catch _ { return none }
  }

  mail.message_fingerprint(root, is_damaged: false)
}

// Returns true if the ledger has this mail, under today's fingerprint or its former one.
pub fn is_imported(ledger: Ledger, parsed: Parsed) -> Bool {
  ledger.has_seen(parsed.mail)
    or (parsed.former_fingerprint is some(former) and ledger.has_fingerprint(former))
}

// Returns true if this is a copy of the listed mail in which only a part that isn't frozen, such as
// an inline picture, is garbled. So that mail has such a part, even if the ledger lists none.
pub fn is_garbled_copy(parsed: Parsed, listed: Mail) -> Bool {
  parsed.former_fingerprint == listed.fingerprint
}

// Returns true for mail that was read by a release that left out inline pictures and mistyped
// files. Those saved no `possible_extras`, and later ones always save a list, even an empty one.
pub fn may_have_unlisted_files(listed: Mail) -> Bool { listed.possible_extras is none }

// Returns true if this copy of a mail has lost a file that the ledger lists. An export can leave
// out a file's contents, or all of a possible extra, and keep the fingerprint. Any other that's
// missing is a logo or the like, which an earlier release took for an attachment.
pub fn has_lost_file(message: mbox.Message, found: [Text], listed: Mail) -> Bool {
  (root, _) = mime.parse(message.bytes, mime.Limits {})
  empty = frozen_parts(root)
    .filter(part => (part.decoded_body_strict() catch _ { [] }).is_empty())
    .map(part => attachments.name_of(part))
  for position, name in listed.attachments {
    if (listed.may_be_extra(position) or empty.has(name))
        and found.count(each => each == name) < listed.attachments.count(each => each == name) {
      return true
    }
  }

  false
}
