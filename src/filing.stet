// The names under which attachments are filed:
// MS-0001/2027-01-04-revision-0123456789ab/1-paper.pdf. A saved ledger's files are found by these
// names, so a change here has to move them.
import time
import ./ledger { Entry }
import ./manuscripts

// Well under the 255 bytes that file systems allow.
const max_name_bytes = 120

// Two folders below the ledger's own.
pub data Shelf { manuscript: Text, mail: Text }

// Returns where a mail's attachments go. They're filed only if the mail took a step, or was
// placed by hand. The fingerprint keeps one mail's files from ever landing on another's, even on
// those that a crash left behind.
pub fn shelf(entry: Entry) -> Shelf? {
  if entry.mail.attachments.is_empty() { return none }
  (number, kind) = match entry.outcome {
    :submitted(number) => (number, "submission")
    :applied(number, step) => (number, step.name)
    :noted(number) if entry.is_by_hand() => (number, "correspondence")
    :rejected(_, _, _) | :noted(_) | :unplaced(_, _) => return none
  }

  date = entry.mail.arrived.map(moment => "{time.date(moment)}") else "undated"
  Shelf {
    manuscript: manuscripts.label(number),
    mail: "{date}-{kind}-{entry.mail.fingerprint.first_bytes(12)}",
  }
}

// Returns the paths of a mail's filed attachments, below the ledger's folder.
pub fn paths(entry: Entry) -> List<Text> {
  Shelf { manuscript, mail } = shelf(entry) else return []
  var paths = List<Text>()
  for position, given in entry.mail.attachments {
    paths.push("{manuscript}/{mail}/{file_name(position, given)}")
  }

  paths
}

// Returns a safe name for the attachment at this position in its mail. The number in front keeps
// equal names apart, and rules out hidden files and device names. A long name keeps its end.
pub fn file_name(position: Size, given: Str) -> Text {
  var name = "{position + 1}-"
  for c in given.last_bytes(max_name_bytes).chars {
    is_unsafe =
      c.is_unsafe_to_print() or c is '/' | '\\' | ':' | '*' | '?' | '"' | '<' | '>' | '|' | ' '
    name.push_char(if is_unsafe { '_' } else { c })
  }

  name
}

test "a sender's file name is made safe" {
  expect file_name(0, "Café au lait.pdf") == "1-Café_au_lait.pdf"
  expect file_name(1, "../.profile") == "2-.._.profile"
  expect file_name(0, "a\u{202e}fdp.exe") == "1-a_fdp.exe"
  expect file_name(0, "é".repeat(500) + ".pdf") == "1-" + "é".repeat(58) + ".pdf"
}
