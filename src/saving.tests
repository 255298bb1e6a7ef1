import ./filing
import ./samples { address, ledger_of, mails, message, whole_story }

fn sample() -> Ledger {
  ledger_of(
    whole_story() + [
      message("late", "rob", "[report]", re: "i1"),
      message("thanks", "ann", "Thanks!", re: "d2"),
      message("spam", "eve", "Cheap pens"),
    ]
  )
}

test "a ledger reads back as it was saved" {
  saved = sample()
  loaded = decode(encode(saved))
  expect loaded.editors == saved.editors and loaded.entries == saved.entries
  expect loaded.manuscripts.all == saved.manuscripts.all
  expect loaded.manuscripts.chain(1) == saved.manuscripts.chain(1)
  expect loaded.history(1) == saved.history(1) and loaded.has_seen(saved.entries[8].mail)
}

// The first release saved this, after Ed invited Rae and copied himself.
const first_version: [u8] = embed "golden/ledger-v1.json"

test "a ledger that the first release saved still knows who was invited" {
  expect decode(first_version).entries.map(entry => entry.invited) == [[], [address("rae")]]
}

// An earlier release saved this, and its rules placed the last three of these mails differently.
const second_version: [u8] = embed "golden/ledger-v2.json"

test "mail that was saved under older rules keeps its outcome and files, and counts as seen" {
  var ledger = decode(second_version)
  ledger.record_all(mails([
    whole_story()[0],
    message("r1", "rae", "[report]", re: "s1"),
    message("d1", "ed", "[revise]", re: "s1"),
    message("v2", "ann", "Here", re: "d1", files: ["empty.pdf", "winmail.dat"])
      .replace("v2: empty.pdf", ""),
    message("r2", "rae", "[report] Re: MS-0001", re: "gone"),
  ]))

  expect ledger.entries.map(entry => entry.outcome) == [
    :submitted(1),
    :applied(1, :report),
    :applied(1, :revise),
    :applied(1, :revision),
    :unplaced(none, :no_manuscript),
  ]
  expect filing.paths(ledger.entries[3]).map(path => "{path.cut_last('/').1 else ""}")
    == ["1-empty.pdf", "2-winmail.dat"]
}

test "the mail in a ledger that an earlier release saved is numbered in its order" {
  ledger = decode(second_version)
  expect ledger.entries.map(entry => Int(ledger.number_of(entry.mail))) == [1, 2, 3, 4, 5]
}

test "who was invited is saved, whoever edits now" {
  var saved = sample()
  saved.set_editors([address("rae")])
  expect decode(encode(saved)).entries[1].invited == [address("rae"), address("rob")]
}

test "a file that breaks a rule is refused" {
  saved = encode(sample())
  (was, now) = each(
    (`[1,"invitation"]`, `[1,"accept"]`),
    (`[1,"invitation"]`, `[2,"invitation"]`),
    (`{"submitted":1}`, `{"submitted":2}`),
    (`{"noted":1}`, `{"applied":[1,"decline"]}`),
    (`{"noted":1}`, `{"noted":7}`),
    (`"sender":"rae@example.org"`, `"sender":"ann@example.org"`),
    (`"sender":"ed@example.org"`, `"sender":"ann@example.org"`),
    (
      `"sender":"ann@example.org","recipients":[],"subject":"Re:`,
      `"sender":"bo@example.org","recipients":[],"subject":"Re:`,
    ),
    (`"sender":"ann@example.org",`, ""),
    (`"entries":[`, `"entries":`),
    ("{sample().entries[1].mail.fingerprint}", "{sample().entries[0].mail.fingerprint}"),
  )

  expect saved.contains(was)
  expect decode(saved.replace(was, now)) fails Unreadable { .. }
}
