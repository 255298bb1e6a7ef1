// Reads the mbox files that the editor exports, a message at a time.
import io
import system
import extra/mbox
import ./copies { add_copy, has_copy }
import ./ledger { Ledger }
import ./mail { Fingerprint, Mail }
import ./old_ledgers { is_imported }
import ./shelves
import ./trouble { Trouble }

pub data Found { new: Map<Fingerprint, Mail> = Map(), seen_before: Int = 0, unsent: Int = 0 }

// Returns the mail that the ledger lacks. A mail's place isn't known until all of them have been
// read and sorted, so their attachments are held in the ledger's folder, and only one mail's are in
// memory.
pub fn read_exports(exports: [Path], ledger: Ledger, folder: Path) -> Found {
  // Each mail that's read is in the ledger already, or is returned as new with the recipients of
  // all its copies.
  claim if succeeds {
    every fingerprint, each in result.new {
      each.fingerprint == fingerprint and not ledger.has_seen(each)
    }
  }

  claim if succeeds {
    every mail.parse returned parsed {
      is_imported(ledger, parsed) or has_copy(result.new, parsed.mail)
    }
  }

  var found = Found {}
  for export in exports {
    each_message(export, (message, is_unfinished) => {
      if not mail.was_sent(message) {
        found.unsent += 1
        return
      }

      parsed = mail.parse(message, is_unfinished)
      is_new = not is_imported(ledger, parsed)
      if is_new and not found.new.has(parsed.mail.fingerprint) {
        shelves.hold_attachments(parsed, folder)
      } else {
        found.seen_before += 1
      }

      if is_new { add_copy(edit found.new, parsed.mail) }
    })
  }

  found
}

// Passes on each message, and whether the export breaks off in it.
pub fn each_message(export: Path, handle: fn(mbox.Message, Bool) fails io.Error) {
  var file = io.reader(export), reader = mbox.Reader.new(), progress = Progress {}
  reader.max_message_bytes = system.no_limit
  loop {
    next = reader.next(() => {
      chunk = try file.next()
      progress.add(chunk)
      chunk
    }) catch mbox.FormatError(_) {
      fail Trouble { message: "{export.display()} isn't an mbox file" }
    }

    is_last = reader.offset() == progress.size
    handle(next else return, is_last and not mail.ends_with_blank_line(progress.tail))
  }
}

// How much of an export has been read, and enough of its last bytes to show a blank line.
data Progress { size: Int = 0, tail: List<u8> = [] }

fn Progress.add(edit self, chunk: [u8]) {
  @size += chunk.size
  @tail = concat([@tail.last_items(3), chunk.last_items(3)])
}
