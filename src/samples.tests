// Mail for the tests. People go by a short name, so "ann" is ann@example.org, and "ed" edits.
import extra/mbox
import ./address { Address }
import ./by_hand { Request, Role }
import ./ledger { Ledger, MailNumber, Outcome }
import ./mail { Mail }

pub fn address(name: Str) -> Address {
  Address.parse("{name}@example.org") else panic("a name makes an address")
}

// What can be amiss with a message. One that's cut short lacks its last boundary.
pub type Form = whole | cut_short | no_sender | automatic | draft

// Returns one message of an mbox file. `re` has the IDs in its In-Reply-To, and `references` those
// in its References. `day` is when it arrived, in January 2027, if its separator line says. Each of
// `files` holds the mail's ID and its own name, and `parts` come after them. `headers` are further
// header lines.
pub fn message(
  id: Str,
  from: Str,
  subject: Str,
  re: [Str] = [],
  references: [Str] = [],
  files: [Str] = [],
  parts: [Text] = [],
  to: [Str] = [],
  headers: [Text] = [],
  day: Int? = 4,
  form: Form = :whole,
) -> Text {
  time = day.map(known => " Mon Jan {known.zero_pad(2)} 09:00:00 2027") else ""
  var text = "From {address(from)}{time}\n"
  text.add("{if form == :no_sender { "Sender" } else { "From" }}: {address(from)}\n")
  text.add("Message-ID: <{id}>\nSubject: {subject}\n")
  for line in headers { text.add("{line}\n") }
  for name in to { text.add("To: {address(name)}\n") }
  if not re.is_empty() { text.add("In-Reply-To: <{re.join("> <")}>\n") }
  if not references.is_empty() { text.add("References: <{references.join("> <")}>\n") }
  if form == :automatic { text.add("Auto-Submitted: auto-replied\n") }
  if form == :draft { text.add("X-Status: T\n") }

  text.add("Content-Type: multipart/mixed; boundary=b\n\n--b\n\nHello.\n")
  for part in files.map(name => attached_file(name, "{id}: {name}")) + parts {
    text.add("--b\n{part}\n")
  }

  text + if form == :cut_short { "\n\n" } else { "--b--\n\n" }
}

// These return parts of a message.
pub fn attached_file(name: Str, contents: Str) -> Text {
  "Content-Disposition: attachment; filename=\"{name}\"\n\n{contents}"
}

pub fn empty_file(name: Str) -> Text { attached_file(name, "") }

// It has a Content-ID, but no HTML shows it.
pub fn inline_picture(name: Str, contents: Str, encoding: Str = "7bit") -> Text {
  "Content-Type: image/tiff\nContent-Disposition: inline; filename={name}\nContent-ID: <{name}>\n"
    + "Content-Transfer-Encoding: {encoding}\n\n{contents}"
}

pub fn read_receipt() -> Text {
  "Content-Type: message/disposition-notification\n\nDisposition: manual-action; displayed"
}

pub fn mails(messages: [Text]) -> List<Mail> {
  parsed = mbox.parse(messages.join("")) catch _ { panic("a sample is an mbox file") }
  parsed.map(each => mail.parse(each).mail)
}

pub fn ledger_of(messages: [Text]) -> Ledger {
  var ledger = Ledger([address("ed")])
  ledger.record_all(mails(messages))
  ledger
}

// Places a mail by hand in MS-0001, or as a submission, and for `sender` if there's one.
pub fn place(edit ledger: Ledger, number: MailNumber, role: Role, sender: Str = "") {
  request = Request {
    mail: number,
    role,
    manuscript: if role == :submission { none } else { 1 },
    placed_for: if sender == "" { none } else { address(sender) },
  }

  attachments: List<Text> = ledger.entry_numbered(number)?.mail.attachments else []
  ledger.place_by_hand(request, attachments)
}

// Ann's MS-0001, from its submission to its acceptance.
pub fn whole_story() -> List<Text> {
  [
    message("s1", "ann", "[submission] Tides", files: ["tides.pdf"], day: 1),
    message("i1", "ed", "[review] Fwd: [submission] Tides", re: ["s1"], to: ["rae", "rob"], day: 2),
    message("r1", "rae", "Re: [review] Tides", re: ["i1"], files: ["report.txt"], day: 3),
    message("d1", "ed", "[revise] Re: [submission] Tides", re: ["s1"], to: ["ann"], day: 4),
    message(
      "v2",
      "ann",
      "Re: [revise] Tides",
      re: ["d1"],
      files: ["new.pdf", "letter.txt"],
      day: 5,
    ),
    message("d2", "ed", "[accept] Re: [revise] Tides", re: ["v2"], to: ["ann"], day: 6),
  ]
}

// How many mails of that story lead to each state.
pub const received = 1
pub const in_review = 3
pub const to_revise = 4
pub const accepted = 6

// Returns what comes of the last of `later`, which follow the first `count` mails of Ann's story.
pub fn outcome_after(count: Size, later: [Text]) -> Outcome {
  ledger = ledger_of(whole_story().first_items(count) + later)
  expect ledger.entries.size == count + later.size
  ledger.entries[ledger.entries.size - 1].outcome
}

// Bo's own submission.
pub fn from_bo(form: Form = :whole) -> Text {
  message("s2", "bo", "[submission] Kelp", files: ["kelp.pdf"], form: form)
}
