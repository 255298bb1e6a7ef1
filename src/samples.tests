// Mail for the tests. People go by a short name, so "ann" is ann@example.org, and "ed" edits.
import extra/mbox
import ./address { Address }
import ./by_hand { Request, Role }
import ./ledger { Ledger, MailNumber }
import ./mail { Mail }

pub fn address(name: Str) -> Address {
  Address.parse("{name}@example.org") else panic("a name makes an address")
}

// Returns one message of an mbox file. `re` is the ID that it answers, and `day` is when it
// arrived, in January 2027. An attachment holds its mail's ID and its own name.
pub fn message(
  id: Str,
  from: Str,
  subject: Str,
  re: Str = "",
  files: [Str] = [],
  to: [Str] = [],
  day: Int = 4,
) -> Text {
  var text = "From {address(from)} Mon Jan {day.zero_pad(2)} 09:00:00 2027\n"
  text.add("From: {address(from)}\nMessage-ID: <{id}>\nSubject: {subject}\n")
  for name in to { text.add("To: {address(name)}\n") }
  if re != "" { text.add("In-Reply-To: <{re}>\n") }
  text.add("Content-Type: multipart/mixed; boundary=b\n\n--b\n\nHello.\n")
  for name in files {
    text.add("--b\nContent-Disposition: attachment; filename=\"{name}\"\n\n{id}: {name}\n")
  }

  text + "--b--\n\n"
}

pub fn mails(messages: [Text]) -> List<Mail> {
  parsed = mbox.parse(messages.join("")) catch _ { panic("a sample is an mbox file") }
  parsed.map(each => mail.parse(each).mail)
}

pub fn ledger_of(messages: [Text]) -> Ledger {
  var ledger = Ledger([address("ed")])
  ledger.record_all(mails(messages))
  ledger
}

// Places a mail by hand in MS-0001, or as a submission, and for `sender` if there's one.
pub fn place(edit ledger: Ledger, number: MailNumber, role: Role, sender: Str = "") {
  request = Request {
    mail: number,
    role,
    manuscript: if role == :submission { none } else { 1 },
    placed_for: if sender == "" { none } else { address(sender) },
  }

  attachments: List<Text> = ledger.entry_numbered(number)?.mail.attachments else []
  ledger.place_by_hand(request, attachments)
}

// Ann's MS-0001, from its submission to its acceptance.
pub fn whole_story() -> List<Text> {
  [
    message("s1", "ann", "[submission] Tides", files: ["tides.pdf"], day: 1),
    message("i1", "ed", "[review] Fwd: [submission] Tides", re: "s1", to: ["rae", "rob"], day: 2),
    message("r1", "rae", "Re: [review] Tides", re: "i1", files: ["report.txt"], day: 3),
    message("d1", "ed", "[revise] Re: [submission] Tides", re: "s1", to: ["ann"], day: 4),
    message("v2", "ann", "Re: [revise] Tides", re: "d1", files: ["new.pdf", "letter.txt"], day: 5),
    message("d2", "ed", "[accept] Re: [revise] Tides", re: "v2", to: ["ann"], day: 6),
  ]
}

// Adds an inline picture with a Content-ID, which no HTML shows, to a message. It holds its name.
pub fn with_picture(text: Str, name: Str) -> Text {
  header =
    "Content-Type: image/tiff\nContent-Disposition: inline; filename={name}\nContent-ID: <{name}>"
  text.replace("--b--", "--b\n{header}\n\n{name}\n--b--")
}
