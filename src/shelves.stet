// Moves attachments onto their shelves in the ledger's folder, and clears up after a command that
// stopped. filing.stet gives the names. The caller holds the folder's lock.
import io
import ./filing { Shelf }
import ./ledger { Entry, Ledger }
import ./mail { Parsed }
import ./trouble { Trouble }

// Attachments wait here until their mail's place is known.
fn incoming_folder(folder: Path) -> Path { "{folder}/.incoming" }

pub fn clear_incoming(folder: Path) { io.remove_tree(incoming_folder(folder)) }

pub fn hold_attachments(parsed: Parsed, folder: Path) {
  if parsed.files.is_empty() { return }
  held: Path = "{incoming_folder(folder)}/{parsed.mail.fingerprint}"
  io.make_folders(held, durable: false)
  for position, file in parsed.files {
    name = filing.file_name(position, file.name)
    io.save("{held}/{name}", file.contents, durable: false)
  }
}

// Moves the held attachments of these new entries to their places, where they survive a power cut.
pub fn file_attachments(entries: [Entry], folder: Path) {
  if entries.all(entry => filing.shelf(entry) is none) { return }
  incoming = incoming_folder(folder)
  io.sync_tree(incoming)
  var changed: List<Path> = [folder]
  for entry in entries {
    shelf = filing.shelf(entry) else continue
    manuscript: Path = "{folder}/{shelf.manuscript}"
    target: Path = "{manuscript}/{shelf.mail}"
    io.make_folders(manuscript, durable: false)
    io.remove_tree(target, durable: false)  // A run that crashed may have filed this same mail.
    io.rename("{incoming}/{entry.mail.fingerprint}", target, durable: false)
    changed.push(manuscript)
  }

  io.sync_all(changed)
}

// While `place` is filing, this file names the shelf that it's filling.
fn placing_note(folder: Path) -> Path { "{folder}/.placing" }

pub fn begin_placing(folder: Path, shelf: Shelf) {
  io.save(placing_note(folder), "{shelf.manuscript}/{shelf.mail}")
}

pub fn end_placing(folder: Path) { io.remove(placing_note(folder)) }

// Removes the files of a `place` that stopped before it saved the ledger. An import's are replaced
// when it's run again, but the editor may never place that mail in the same way.
pub fn clear_unfinished_placing(folder: Path, saved: Ledger) {
  file = placing_note(folder)
  note = io.read_text(file) catch io.Error { reason: :missing, .. } { return }
  (manuscript, some(name)) = note.cut('/')
    else fail Trouble { message: "{file.display()} is damaged" }
  shelf = Shelf { manuscript, mail: name }
  if saved.entries.all(entry => filing.shelf(entry) != shelf) {
    target: Path = "{folder}/{manuscript}/{name}"
    if io.exists(target) { io.remove_tree(target) }
    _ = io.remove_folder_if_empty("{folder}/{manuscript}")
  }

  clear_incoming(folder)
  end_placing(folder)
}
