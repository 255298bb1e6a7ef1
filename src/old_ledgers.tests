// Ledgers that earlier releases saved, and the fingerprints by which they know their mail.
import ./attachments { Piece, mail_of }
import ./filing
import ./mail { fingerprint_of, parse_text }
import ./samples { address, attached_file, empty_file, mails, message, whole_story }
import ./saving { decode }

// Saved ledgers know their mail by these, so with any other it would be imported a second time.
test "a fingerprint is what the first release made it" {
  whole = mail_of(Piece.all[..=Int(Piece.calendar_entry)])
  garbled = whole.replace("name=key.asc", "name=key.asc\nContent-Transfer-Encoding: base64")
  texts = [whole, whole.replace("Message-ID", "X-Gone"), garbled]
  expect texts.map(text => fingerprint_of(text)) == [
    "bb049e142bcbbc9be89dd49c02e98cb078b926bc3cac68f098fc9e830cc457f3",
    "f22a4e2f877e396ef978d7bda15d8407dcacc60486671c8267a3ea49ea3228db",
    "29b2fcedb8f0488215ecb2728cbf7f3b58dc0b4838724eb12eb2b62fc0236174",
  ]

  expect fingerprint_of(mail_of(Piece.all[..=Int(Piece.figure_behind_link)]))
    == "4dc577f50788f66793252ebf78cd79c11847730c7c489a981465479c51019d25"
}

test "an empty file is no attachment, but its mail keeps the fingerprint that it had" {
  encoding = each("", "\nContent-Transfer-Encoding: base64")
  Parsed { mail, files, .. } = parse_text(mail_of([:paper]).replace("\n\n%PDF", "{encoding}\n\n"))
  expect mail.attachments.is_empty() and files.is_empty() and not mail.is_damaged
  expect mail.fingerprint == "52a5bbf4e221e4f9735ebc9b5e3054b551bd66762cfe652272a41a7cb6c1d4ba"
}

// The first release saved this, after Ed invited Rae and copied himself.
const first_version: [u8] = embed "golden/ledger-v1.json"

test "a ledger that the first release saved still knows who was invited" {
  expect decode(first_version).entries.map(entry => entry.invited) == [[], [address("rae")]]
}

// An earlier release saved this, and its rules placed the last three of these mails differently.
const second_version: [u8] = embed "golden/ledger-v2.json"

test "mail that was saved under older rules keeps its outcome and files, and counts as seen" {
  var ledger = decode(second_version)
  ledger.record_all(mails([
    whole_story()[0],
    message("r1", "rae", "[report]", re: ["s1"]),
    message("d1", "ed", "[revise]", re: ["s1"]),
    message("v2", "ann", "Here", re: ["d1"], parts: [
      empty_file("empty.pdf"),
      attached_file("winmail.dat", "wrapped"),
    ]),
    message("r2", "rae", "[report] Re: MS-0001", re: ["gone"]),
  ]))

  expect ledger.entries.map(entry => entry.outcome) == [
    :submitted(1),
    :applied(1, :report),
    :applied(1, :revise),
    :applied(1, :revision),
    :unplaced(none, :no_manuscript),
  ]
  expect filing.paths(ledger.entries[3]).map(path => "{path.cut_last('/').1 else ""}")
    == ["1-empty.pdf", "2-winmail.dat"]
}

test "the mail in a ledger that an earlier release saved is numbered in its order" {
  ledger = decode(second_version)
  expect ledger.entries.map(entry => Int(ledger.number_of(entry.mail))) == [1, 2, 3, 4, 5]
}
