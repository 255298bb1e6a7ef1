// The ledger's folder on disk. Runs that change it take turns, by a lock on the folder.
import io
import system
import extra/mbox
import ./address { Address }
import ./arrival
import ./by_hand { Refusal, Request }
import ./filing { Shelf }
import ./ledger { Entry, Ledger, MailNumber }
import ./mail { Fingerprint, Mail }
import ./old_ledgers { is_imported }
import ./saving

// A failure in words for the user.
pub data Trouble { message: Text }

pub data Imported { ledger: Ledger, new: List<Entry>, seen_before: Int, unsent: Int }

fn ledger_file(folder: Path) -> Path { "{folder}/ledger.json" }

fn incoming_folder(folder: Path) -> Path { "{folder}/.incoming" }

// While `place` is filing, this file names the shelf that it's filling.
fn placing_note(folder: Path) -> Path { "{folder}/.placing" }

fn no_ledger(folder: Path) -> Trouble {
  Trouble {
    message: "there's no ledger in {folder.display()}: start one with `msledger editors ADDRESS`",
  }
}

pub fn load(folder: Path) -> Ledger { load_if_any(folder) else fail no_ledger(folder) }

fn load_if_any(folder: Path) -> Ledger? {
  file = ledger_file(folder)
  bytes = io.read(file) catch io.Error { reason: :missing, .. } { return none }
  saving.decode(bytes) catch e {
    fail Trouble { message: "{file.display()} is damaged: {e.reason}" }
  }
}

fn save(folder: Path, ledger: Ledger) { io.save(ledger_file(folder), saving.encode(ledger)) }

fn lock(folder: Path) -> io.Lock {
  io.lock("{folder}/") catch io.Error { reason: :missing, .. } { fail no_ledger(folder) }
}

// Starts a ledger if the folder has none.
pub fn set_editors(folder: Path, editors: List<Address>) {
  io.make_folders(folder)
  _lock = io.lock("{folder}/")
  var ledger = load_if_any(folder) else Ledger([])
  clear_unfinished_placing(folder, ledger)
  ledger.set_editors(editors)
  save(folder, ledger)
}

pub fn dismiss(folder: Path, numbers: [MailNumber]) {
  _lock = lock(folder)
  var ledger = load(folder)
  clear_unfinished_placing(folder, ledger)
  ledger.dismiss(numbers) catch e {
    fail Trouble {
      message: "nothing was dismissed, since mail {e.number} isn't listed as unplaced",
    }
  }

  save(folder, ledger)
}

// Places one mail by hand, and returns the ledger, whose last entry says how.
pub fn place_by_hand(folder: Path, request: Request, export: Path?) -> Ledger {
  // Nothing is filed or saved unless the ledger took the placing, and it's saved if this succeeds.
  claim before save_placing(_, _, _) { Ledger.place_by_hand returned _ }
  claim if succeeds {
    last save_placing(_, saved, _) returned _ and saved.entries == result.entries
  }

  _lock = lock(folder)
  var ledger = load(folder)
  clear_unfinished_placing(folder, ledger)
  _ = by_hand.check(ledger, request)  // An export can be long, so what can be refused now is.
  earlier = ledger.entry_numbered(request.mail) else panic("a mail that passed the check is there")
  parsed = with_files(earlier.mail, export)
  ledger.place_by_hand(request, parsed.mail.attachments)
  save_placing(folder, ledger, parsed) catch e {
    // A save that fails may still have happened, so the file has to say. If this fails too, the
    // next command clears up.
    clear_unfinished_placing(folder, load(folder)) catch _ {}
    fail e
  }

  io.remove(placing_note(folder)) catch _ {}  // The mail is placed, so the note does no harm.
  ledger
}

// Files the attachments of the ledger's last entry, and then saves the ledger.
fn save_placing(folder: Path, ledger: Ledger, parsed: mail.Parsed) {
  claim save.calls.size <= 1 and (fails or save returned _)
  claim before save(_, now) {
    identical(now, ledger)
      and ledger.entries.last() is some(placed)
      and (filing.shelf(placed) is none
        or (last file_attachments(filed, _, _) returned _ and filed == [placed]))
  }

  entry = ledger.entries[ledger.entries.size - 1]
  if filing.shelf(entry) is some(shelf) {
    io.save(placing_note(folder), "{shelf.manuscript}/{shelf.mail}")
    incoming = incoming_folder(folder)
    io.remove_tree(incoming)
    hold_attachments(parsed, incoming)
    file_attachments([entry], incoming, folder)
    io.remove_tree(incoming)
  }

  save(folder, ledger)
}

// Removes the files of a `place` that stopped before it saved the ledger. An import's are replaced
// when it's run again, but the editor may never place that mail in the same way.
fn clear_unfinished_placing(folder: Path, saved: Ledger) {
  file = placing_note(folder)
  note = io.read_text(file) catch io.Error { reason: :missing, .. } { return }
  (manuscript, some(name)) = note.cut('/')
    else fail Trouble { message: "{file.display()} is damaged" }
  shelf = Shelf { manuscript, mail: name }
  if saved.entries.all(entry => filing.shelf(entry) != shelf) {
    target: Path = "{folder}/{manuscript}/{name}"
    if io.exists(target) { io.remove_tree(target) }
    _ = io.remove_folder_if_empty("{folder}/{manuscript}")
  }

  io.remove_tree(incoming_folder(folder))
  io.remove(file)
}

// Returns a mail that's in the ledger together with its files, which come from the export. A mail
// that may only have unlisted ones needs no export, and needn't be in the one that's named.
fn with_files(listed: Mail, export: Path?) -> mail.Parsed {
  has_files = not listed.attachments.is_empty()
  is_worth_a_look = export is not none and old_ledgers.may_have_unlisted_files(listed)
  bare = mail.Parsed { mail: listed, files: [] }
  if not has_files and not is_worth_a_look { return bare }

  match take search(export else fail Refusal.no_export, listed) {
    :whole(parsed) => if parsed.mail.is_auto_reply { fail Refusal.auto_reply } else { parsed }
    :missing if not has_files => bare
    :missing | :garbled => fail Refusal.not_exported
  }
}

// The best copy that an export has of a mail. A garbled one shows that the mail has files.
type BestCopy = whole(mail.Parsed) | garbled | missing

// Finds the first whole copy. One that's damaged has another fingerprint.
fn search(export: Path, listed: Mail) -> BestCopy {
  var best = BestCopy.missing
  each_message(export, (message, is_unfinished) => {
    if best is :whole(_) or not mail.was_sent(message) { return }
    parsed = mail.parse(message, is_unfinished)
    if old_ledgers.is_garbled_copy(parsed, listed) {
      best = :garbled
    } else if parsed.mail.fingerprint == listed.fingerprint
        and not old_ledgers.has_lost_file(message, parsed.mail.attachments, listed) {
      best = :whole(parsed)
    }
  })

  best
}

// Records all the new mail in these mbox files, or none of it if anything fails.
pub fn import_mail(folder: Path, exports: [Path]) -> Imported {
  // The ledger is saved exactly if there was new mail, and then it has all of that mail.
  claim before read_exports(_, known, _) { last load returned was and identical(known, was) }
  claim if succeeds {
    last read_exports returned found and (found.new.is_empty() or save returned _)
  }

  claim before save(_, now) {
    last read_exports returned found
      and not found.new.is_empty()
      and every _, each in found.new { now.has_seen(each) }
  }

  // An import only adds entries, and saves them once, after their files are in place.
  claim save.calls.size <= 1
  claim before save(_, now) {
    last load returned was
      and was.entries.is_prefix_of(now.entries)
      and last file_attachments(filed, _, _) returned _
      and filed == now.entries[was.entries.size..]
  }

  _lock = lock(folder)
  var ledger = load(folder)
  clear_unfinished_placing(folder, ledger)

  // A mail's place isn't known until all of them have been read and sorted. Their attachments wait
  // here meanwhile, so that only one mail's are in memory.
  incoming = incoming_folder(folder)
  io.remove_tree(incoming)
  found = read_exports(exports, ledger, incoming) catch e {
    io.remove_tree(incoming)
    fail e
  }

  first_new = ledger.entries.size
  ledger.record_all(arrival.in_order(found.new.values(), ledger.editors))
  new = ledger.entries[first_new..]

  // One new mail is enough to show that there's something to save.
  prove if found.new.values().first() is some(first) {
    ledger.has_seen(first) and not new.is_empty()
  }

  // The ledger is saved last, so that it never names a file that isn't there. The removal syncs the
  // folder, so even a run with nothing new makes an interrupted run's save last.
  file_attachments(new, incoming, folder)
  io.remove_tree(incoming)
  if not new.is_empty() { save(folder, ledger) }
  Imported { ledger, new, seen_before: found.seen_before, unsent: found.unsent }
}

data Found { new: Map<Fingerprint, Mail> = Map(), seen_before: Int = 0, unsent: Int = 0 }

fn read_exports(exports: [Path], ledger: Ledger, incoming: Path) -> Found {
  // Each mail that's read is in the ledger already, or is returned as new with the recipients of
  // all its copies.
  claim if succeeds {
    every fingerprint, each in result.new {
      each.fingerprint == fingerprint and not ledger.has_seen(each)
    }
  }

  claim if succeeds {
    every mail.parse returned parsed {
      is_imported(ledger, parsed) or has_copy(result.new, parsed.mail)
    }
  }

  var found = Found {}
  for export in exports {
    each_message(export, (message, is_unfinished) => {
      if not mail.was_sent(message) {
        found.unsent += 1
        return
      }

      parsed = mail.parse(message, is_unfinished)
      is_new = not is_imported(ledger, parsed)
      if is_new and not found.new.has(parsed.mail.fingerprint) {
        hold_attachments(parsed, incoming)
      } else {
        found.seen_before += 1
      }

      if is_new { add_copy(edit found.new, parsed.mail) }
    })
  }

  found
}

// Keeps a mail's first copy, and the recipients of each. Only the one in the Sent folder has Bcc.
fn add_copy(edit mails: Map<Fingerprint, Mail>, each: Mail) {
  claim every key, kept in mails {
    match (old mails).get(key) {
      some(was) => kept.fingerprint == was.fingerprint
      none => key == each.fingerprint and kept.fingerprint == key
    }
  }

  claim has_copy(mails, each)
  claim every other: Mail {
    if has_copy(old mails, other) { has_copy(mails, other) }
  }

  edit first = mails.get_or_insert(each.fingerprint, each)
  first.recipients = Set.of(first.recipients + each.recipients).keys()
}

spec fn has_copy(mails: Map<Fingerprint, Mail>, each: Mail) -> Bool {
  opaque

  mails.get(each.fingerprint) is some(kept)
    and every person in each.recipients { kept.recipients.has(person) }
}

// How much of an export has been read, and enough of its last bytes to show a blank line.
data Progress { size: Int = 0, tail: List<u8> = [] }

fn Progress.add(edit self, chunk: [u8]) {
  @size += chunk.size
  @tail = concat([@tail.last_items(3), chunk.last_items(3)])
}

// Passes on each message, and whether the export breaks off in it.
fn each_message(export: Path, handle: fn(mbox.Message, Bool) fails io.Error) {
  var file = io.reader(export), reader = mbox.Reader.new(), progress = Progress {}
  reader.max_message_bytes = system.no_limit
  loop {
    next = reader.next(() => {
      chunk = try file.next()
      progress.add(chunk)
      chunk
    }) catch mbox.FormatError(_) {
      fail Trouble { message: "{export.display()} isn't an mbox file" }
    }

    is_last = reader.offset() == progress.size
    handle(next else return, is_last and not mail.ends_with_blank_line(progress.tail))
  }
}

fn hold_attachments(parsed: mail.Parsed, incoming: Path) {
  if parsed.files.is_empty() { return }
  held: Path = "{incoming}/{parsed.mail.fingerprint}"
  io.make_folders(held, durable: false)
  for position, file in parsed.files {
    name = filing.file_name(position, file.name)
    io.save("{held}/{name}", file.contents, durable: false)
  }
}

// Moves the attachments of these new entries to their places, where they survive a power cut.
fn file_attachments(entries: [Entry], incoming: Path, folder: Path) {
  if entries.all(entry => filing.shelf(entry) is none) { return }
  io.sync_tree(incoming)
  var changed: List<Path> = [folder]
  for entry in entries {
    shelf = filing.shelf(entry) else continue
    manuscript: Path = "{folder}/{shelf.manuscript}"
    target: Path = "{manuscript}/{shelf.mail}"
    io.make_folders(manuscript, durable: false)
    io.remove_tree(target, durable: false)  // A run that crashed may have filed this same mail.
    io.rename("{incoming}/{entry.mail.fingerprint}", target, durable: false)
    changed.push(manuscript)
  }

  io.sync_all(changed)
}
