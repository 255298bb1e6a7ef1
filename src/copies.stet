// Exports can have several copies of one mail. An import merges them, and `place` looks for one
// that's whole.
import ./by_hand { Refusal }
import ./exports
import ./mail { Fingerprint, Mail, Parsed }
import ./old_ledgers

// Keeps a mail's first copy, and the recipients of each. Only the one in the Sent folder has Bcc.
pub fn add_copy(edit mails: Map<Fingerprint, Mail>, each: Mail) {
  claim every key, kept in mails {
    match (old mails).get(key) {
      some(was) => kept.fingerprint == was.fingerprint
      none => key == each.fingerprint and kept.fingerprint == key
    }
  }

  claim has_copy(mails, each)
  claim every other: Mail {
    if has_copy(old mails, other) { has_copy(mails, other) }
  }

  edit first = mails.get_or_insert(each.fingerprint, each)
  first.recipients = Set.of(first.recipients + each.recipients).keys()
}

pub spec fn has_copy(mails: Map<Fingerprint, Mail>, each: Mail) -> Bool {
  opaque

  mails.get(each.fingerprint) is some(kept)
    and every person in each.recipients { kept.recipients.has(person) }
}

// Returns a mail that's in the ledger together with its files, which come from the export. A mail
// that may only have unlisted ones needs no export, and needn't be in the one that's named.
pub fn with_files(listed: Mail, export: Path?) -> Parsed {
  has_files = not listed.attachments.is_empty()
  is_worth_a_look = export is not none and old_ledgers.may_have_unlisted_files(listed)
  bare = Parsed { mail: listed, files: [] }
  if not has_files and not is_worth_a_look { return bare }

  match take search(export else fail Refusal.no_export, listed) {
    :whole(parsed) => if parsed.mail.is_auto_reply { fail Refusal.auto_reply } else { parsed }
    :missing if not has_files => bare
    :missing | :garbled => fail Refusal.not_exported
  }
}

// The best copy that an export has of a mail. A garbled one shows that the mail has files.
type BestCopy = whole(Parsed) | garbled | missing

// Finds the first whole copy. One that's damaged has another fingerprint.
fn search(export: Path, listed: Mail) -> BestCopy {
  var best = BestCopy.missing
  exports.each_message(export, (message, is_unfinished) => {
    if best is :whole(_) or not mail.was_sent(message) { return }
    parsed = mail.parse(message, is_unfinished)
    if old_ledgers.is_garbled_copy(parsed, listed) {
      best = :garbled
    } else if parsed.mail.fingerprint == listed.fingerprint
        and not old_ledgers.has_lost_file(message, parsed.mail.attachments, listed) {
      best = :whole(parsed)
    }
  })

  best
}
