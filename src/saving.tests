import ./ledger { Outcome }
import ./samples { address, ledger_of, mails, message, place, whole_story }

fn sample() -> Ledger {
  ledger_of(
    whole_story() + [
      message("late", "rob", "[report]", re: ["i1"]),
      message("thanks", "ann", "Thanks!", re: ["d2"]),
      message("spam", "eve", "Cheap pens"),
    ]
  )
}

test "a ledger reads back as it was saved" {
  saved = sample()
  loaded = decode(encode(saved))
  expect loaded.editors == saved.editors and loaded.entries == saved.entries
  expect loaded.manuscripts.all == saved.manuscripts.all
  expect loaded.manuscripts.chain(1) == saved.manuscripts.chain(1)
  expect loaded.history(1) == saved.history(1) and loaded.has_seen(saved.entries[8].mail)
}

test "who was invited is saved, whoever edits now" {
  var saved = sample()
  saved.set_editors([address("rae")])
  expect decode(encode(saved)).entries[1].invited == [address("rae"), address("rob")]
}

test "a file that breaks a rule is refused" {
  saved = encode(sample())
  (was, now) = each(
    (`[1,"invitation"]`, `[1,"accept"]`),
    (`[1,"invitation"]`, `[2,"invitation"]`),
    (`{"submitted":1}`, `{"submitted":2}`),
    (`{"noted":1}`, `{"applied":[1,"decline"]}`),
    (`{"noted":1}`, `{"noted":7}`),
    (`"sender":"rae@example.org"`, `"sender":"ann@example.org"`),
    (`"sender":"ed@example.org"`, `"sender":"ann@example.org"`),
    (
      `"sender":"ann@example.org","recipients":[],"subject":"Re:`,
      `"sender":"bo@example.org","recipients":[],"subject":"Re:`,
    ),
    (`"sender":"ann@example.org",`, ""),
    (`"entries":[`, `"entries":`),
    ("{sample().entries[1].mail.fingerprint}", "{sample().entries[0].mail.fingerprint}"),
  )

  expect saved.contains(was)
  expect decode(saved.replace(was, now)) fails Unreadable { .. }
}

// Returns a ledger in which mail 3 is a report by hand for Rob, and mail 4 is dismissed.
fn sample_by_hand() -> Ledger {
  var ledger = ledger_of(
    whole_story().first_items(2) + [message("x", "cy", "Notes"), message("y", "ann", "Praise")]
  )

  place(edit ledger, 3, :report, "rob")
  ledger.dismiss([4])
  ledger
}

test "what was done by hand reads back" {
  saved = sample_by_hand()
  loaded = decode(encode(saved))
  expect loaded.entries == saved.entries and loaded.dismissed == saved.dismissed
  expect loaded.unplaced() == [saved.entries[3]] and loaded.entry_numbered(3) == saved.entries[4]
}

test "a file is refused if an entry by hand breaks a rule" {
  entries = sample_by_hand().entries
  by_hand = entries[4]
  by_ed = Entry { ..by_hand, placed_for: address("ed") }
  outcome: Outcome = each(:applied(1, :accept), :unplaced(1, :wrong_tag), :noted(2))
  wrong = each(
    Entry { ..by_ed, outcome },
    Entry { ..by_hand, placed_for: none },
    Entry { ..by_hand, placed_for: address("ann") },
    Entry { ..by_hand, placed_for: address("ann"), outcome: :rejected(1, :revision, :in_review) },
    Entry { ..by_hand, outcome: :applied(1, :withdrawal) },
    Entry { ..by_hand, mail: entries[3].mail },
    Entry { ..by_ed, mail: entries[1].mail, outcome: :applied(1, :invitation) },
    Entry { ..by_hand, mail: mails([message("z", "cy", "Unseen")])[0] },
  )

  expect rebuild([], entries[..4] + [wrong], []) fails Unreadable { .. }
  expect rebuild([], entries + [by_hand], []) fails Unreadable { .. }
}

test "a withdrawal reads back, unless it isn't the author's or a step follows it" {
  later = [
    message("w", "ann", "[withdraw]", re: ["s1"]),
    message("x", "rob", "[report]", re: ["i1"]),
  ]
  saved = ledger_of(whole_story().first_items(2) + later)
  loaded = decode(encode(saved))
  expect loaded.entries == saved.entries and loaded.manuscripts.at(1).state == :withdrawn

  entries = saved.entries
  by_rob = Entry { ..entries[3], outcome: :applied(1, :withdrawal) }
  expect rebuild([], entries[..2] + [by_rob], []) fails Unreadable { .. }
  too_late = Entry { ..entries[3], outcome: :applied(1, :report) }
  expect rebuild([], entries[..3] + [too_late], []) fails Unreadable { .. }
}

test "a withdrawal by hand reads back, whether the mail is the author's or is placed for them" {
  var saved = ledger_of([whole_story()[0], message("x", each("ann", "ed", "cy"), "Please stop")])
  place(edit saved, 2, :withdrawal, "ann")
  loaded = decode(encode(saved))
  expect loaded.entries == saved.entries and loaded.manuscripts.at(1).state == :withdrawn
}
