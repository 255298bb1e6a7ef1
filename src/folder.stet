// The ledger's folder on disk, and the order in which each command changes it. Those commands take
// turns, by a lock on the folder, and save the ledger last.
import io
import ./address { Address }
import ./arrival
import ./by_hand { Request }
import ./copies
import ./exports { read_exports }
import ./filing
import ./ledger { Entry, Ledger, MailNumber }
import ./mail { Parsed }
import ./saving
import ./shelves { clear_unfinished_placing, file_attachments }
import ./trouble { Trouble }

pub data Imported { ledger: Ledger, new: List<Entry>, seen_before: Int, unsent: Int }

fn ledger_file(folder: Path) -> Path { "{folder}/ledger.json" }

fn no_ledger(folder: Path) -> Trouble {
  Trouble {
    message: "there's no ledger in {folder.display()}: start one with `msledger editors ADDRESS`",
  }
}

pub fn load(folder: Path) -> Ledger { load_if_any(folder) else fail no_ledger(folder) }

fn load_if_any(folder: Path) -> Ledger? {
  file = ledger_file(folder)
  bytes = io.read(file) catch io.Error { reason: :missing, .. } { return none }
  saving.decode(bytes) catch e {
    fail Trouble { message: "{file.display()} is damaged: {e.reason}" }
  }
}

fn save(folder: Path, ledger: Ledger) { io.save(ledger_file(folder), saving.encode(ledger)) }

fn lock(folder: Path) -> io.Lock {
  io.lock("{folder}/") catch io.Error { reason: :missing, .. } { fail no_ledger(folder) }
}

// Starts a ledger if the folder has none.
pub fn set_editors(folder: Path, editors: List<Address>) {
  io.make_folders(folder)
  _lock = io.lock("{folder}/")
  var ledger = load_if_any(folder) else Ledger([])
  clear_unfinished_placing(folder, ledger)
  ledger.set_editors(editors)
  save(folder, ledger)
}

pub fn dismiss(folder: Path, numbers: [MailNumber]) {
  _lock = lock(folder)
  var ledger = load(folder)
  clear_unfinished_placing(folder, ledger)
  ledger.dismiss(numbers) catch e {
    fail Trouble {
      message: "nothing was dismissed, since mail {e.number} isn't listed as unplaced",
    }
  }

  save(folder, ledger)
}

// Places one mail by hand, and returns the ledger, whose last entry says how.
pub fn place_by_hand(folder: Path, request: Request, export: Path?) -> Ledger {
  // Nothing is filed or saved unless the ledger took the placing, and it's saved if this succeeds.
  claim before save_placing(_, _, _) { Ledger.place_by_hand returned _ }
  claim if succeeds {
    last save_placing(_, saved, _) returned _ and saved.entries == result.entries
  }

  _lock = lock(folder)
  var ledger = load(folder)
  clear_unfinished_placing(folder, ledger)
  _ = by_hand.check(ledger, request)  // An export can be long, so what can be refused now is.
  earlier = ledger.entry_numbered(request.mail) else panic("a mail that passed the check is there")
  parsed = copies.with_files(earlier.mail, export)
  ledger.place_by_hand(request, parsed.mail.attachments)
  save_placing(folder, ledger, parsed) catch e {
    // A save that fails may still have happened, so the file has to say. If this fails too, the
    // next command clears up.
    clear_unfinished_placing(folder, load(folder)) catch _ {}
    fail e
  }

  shelves.end_placing(folder) catch _ {}  // The mail is placed, so a note that stays does no harm.
  ledger
}

// Files the attachments of the ledger's last entry, and then saves the ledger.
fn save_placing(folder: Path, ledger: Ledger, parsed: Parsed) {
  claim save.calls.size <= 1 and (fails or save returned _)
  claim before save(_, now) {
    identical(now, ledger)
      and ledger.entries.last() is some(placed)
      and (filing.shelf(placed) is none
        or (last file_attachments(filed, _) returned _ and filed == [placed]))
  }

  entry = ledger.entries[ledger.entries.size - 1]
  if filing.shelf(entry) is some(shelf) {
    shelves.begin_placing(folder, shelf)
    shelves.clear_incoming(folder)
    shelves.hold_attachments(parsed, folder)
    file_attachments([entry], folder)
    shelves.clear_incoming(folder)
  }

  save(folder, ledger)
}

// Records all the new mail in these mbox files, or none of it if anything fails.
pub fn import_mail(folder: Path, exports: [Path]) -> Imported {
  // The ledger is saved exactly if there was new mail, and then it has all of that mail.
  claim before read_exports(_, known, _) { last load returned was and identical(known, was) }
  claim if succeeds {
    last read_exports returned found and (found.new.is_empty() or save returned _)
  }

  claim before save(_, now) {
    last read_exports returned found
      and not found.new.is_empty()
      and every _, each in found.new { now.has_seen(each) }
  }

  // An import only adds entries, and saves them once, after their files are in place.
  claim save.calls.size <= 1
  claim before save(_, now) {
    last load returned was
      and was.entries.is_prefix_of(now.entries)
      and last file_attachments(filed, _) returned _
      and filed == now.entries[was.entries.size..]
  }

  _lock = lock(folder)
  var ledger = load(folder)
  clear_unfinished_placing(folder, ledger)

  shelves.clear_incoming(folder)
  found = read_exports(exports, ledger, folder) catch e {
    shelves.clear_incoming(folder)
    fail e
  }

  first_new = ledger.entries.size
  ledger.record_all(arrival.in_order(found.new.values(), ledger.editors))
  new = ledger.entries[first_new..]

  // One new mail is enough to show that there's something to save.
  prove if found.new.values().first() is some(first) {
    ledger.has_seen(first) and not new.is_empty()
  }

  // The ledger is saved last, so that it never names a file that isn't there. The removal syncs the
  // folder, so even a run with nothing new makes an interrupted run's save last.
  file_attachments(new, folder)
  shelves.clear_incoming(folder)
  if not new.is_empty() { save(folder, ledger) }
  Imported { ledger, new, seen_before: found.seen_before, unsent: found.unsent }
}
