// The ledger's folder on disk. Runs that change it take turns, by a lock on the folder.
import io
import system
import extra/mbox
import ./address { Address }
import ./arrival
import ./ledger { Entry, Ledger }
import ./mail { Mail }
import ./saving

// A failure in words for the user.
pub data Trouble { message: Text }

pub data Imported { new: List<Entry>, seen_before: Int, unsent: Int }

fn ledger_file(folder: Path) -> Path { "{folder}/ledger.json" }

fn no_ledger(folder: Path) -> Trouble {
  Trouble {
    message: "there's no ledger in {folder.display()}: start one with `msledger editors ADDRESS`",
  }
}

pub fn load(folder: Path) -> Ledger { load_if_any(folder) else fail no_ledger(folder) }

fn load_if_any(folder: Path) -> Ledger? {
  file = ledger_file(folder)
  bytes = io.read(file) catch io.Error { reason: :missing, .. } { return none }
  saving.decode(bytes) catch e {
    fail Trouble { message: "{file.display()} is damaged: {e.reason}" }
  }
}

fn save(folder: Path, ledger: Ledger) { io.save(ledger_file(folder), saving.encode(ledger)) }

// Starts a ledger if the folder has none.
pub fn set_editors(folder: Path, editors: List<Address>) {
  io.make_folders(folder)
  _lock = io.lock("{folder}/")
  var ledger = load_if_any(folder) else Ledger([])
  ledger.set_editors(editors)
  save(folder, ledger)
}

// Records all the new mail in these mbox files, or none of it if anything fails.
pub fn import_mail(folder: Path, exports: [Path]) -> Imported {
  _lock = io.lock("{folder}/") catch io.Error { reason: :missing, .. } { fail no_ledger(folder) }
  var ledger = load(folder), new = List<Mail>(), sent = 0, unsent = 0
  for export in exports {
    each_message(export, message => {
      if not mail.was_sent(message) {
        unsent += 1
        return
      }

      sent += 1
      parsed = mail.parse(message)
      if not ledger.has_seen(parsed.mail) { new.push(parsed.mail) }
    })
  }

  first_new = ledger.entries.size
  ledger.record_all(arrival.in_order(new))
  added = ledger.entries[first_new..]
  if not added.is_empty() { save(folder, ledger) }
  Imported { new: added, seen_before: sent - added.size, unsent }
}

fn each_message(export: Path, handle: fn(mbox.Message) fails io.Error) {
  var file = io.reader(export), reader = mbox.Reader.new()
  reader.max_message_bytes = system.no_limit
  loop {
    next = reader.next(() => file.next()) catch mbox.FormatError(_) {
      fail Trouble { message: "{export.display()} isn't an mbox file" }
    }

    handle(next else return)
  }
}
