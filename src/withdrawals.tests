// Withdrawing by mail. A withdrawal that may be unmeant is tested in routing_unmeant.tests, and one
// by hand in by_hand.tests.
import ./ledger { Outcome }
import ./samples {
  accepted, address, from_bo, in_review, ledger_of, mails, message, outcome_after, received,
  to_revise, whole_story,
}
import ./steps { State }

test "the author withdraws an open manuscript, in any spelling, whatever is attached" {
  tag = each("[withdraw]", "[Withdrawn]", "[ WITHDRAWAL ]")
  files = each("", "letter.pdf", "winmail.dat").words().list()
  before = ledger_of(whole_story().first_items(each(received, in_review, to_revise)))
  var ledger = copy before
  ledger.record_all(mails([message("x", "ann", "{tag} Re: Tides", re: ["s1"], files: files)]))
  expect ledger.entries.last()?.outcome == Outcome.applied(1, :withdrawal)
  expect ledger.manuscripts.at(1).state == :withdrawn
  expect ledger.manuscripts.chain(1) == before.manuscripts.chain(1)
}

test "nobody else withdraws, and an author doesn't withdraw another's manuscript" {
  asking = message("x", each("ed", "rae", "bo", "eve"), "[withdraw] MS-0001", to: ["ann"])
  expect outcome_after(each(received, in_review, to_revise, accepted), [from_bo(), asking])
    == :unplaced(1, :wrong_tag)
}

test "an author who has become an editor can still withdraw" {
  var ledger = ledger_of([whole_story()[0]])
  ledger.set_editors([address("ann")])
  ledger.record_all(mails([message("x", "ann", "[withdraw] MS-0001")]))
  expect ledger.entries[1].outcome == :applied(1, :withdrawal)
}

test "a withdrawal is too late once the manuscript is accepted, declined or withdrawn" {
  (from, tag, state): (Text, Text, State) = each(
    ("ed", "[accept]", :accepted),
    ("ed", "[decline]", :declined),
    ("ann", "[withdraw]", :withdrawn),
  )

  later = [message("x", from, "{tag} MS-0001"), message("y", "ann", "[withdraw] MS-0001")]
  expect outcome_after(in_review, later) == :rejected(1, :withdrawal, state)
}

test "a withdrawal's tag counts, and it finds its manuscript, as any other mail does" {
  twice = message("s2", "ann", "[submission] Tides", files: ["tides.pdf"])
  asked = message("q", "ed", "[withdraw] MS-0001", to: ["ann"])
  away = message("x", "ann", "[withdraw] MS-0001", re: ["q"], form: :automatic)
  cases: List<(Text, Outcome)> = [
    (message("x", "ann", "Re: [withdraw] Tides", re: ["s2"]), :applied(2, :withdrawal)),
    (message("x", "ann", "[withdraw]", files: ["MS-0002.pdf"]), :applied(2, :withdrawal)),
    (message("x", "ann", "[withdraw] Re: MS-0002", re: ["gone"]), :applied(2, :withdrawal)),
    (message("x", "ann", "[withdraw] MS-0001", re: ["q"]), :unplaced(1, :unclear_tag)),
    (message("x", "ann", "Re: [withdraw] MS-0001", re: ["q"]), :noted(1)),
    (message("x", "ann", "Re: [withdraw] MS-0001", re: ["gone"]), :noted(1)),
    (away, :noted(1)),
    (message("x", "ann", "[withdraw] Tides"), :unplaced(none, :no_manuscript)),
    (message("x", "ann", "[withdraw] MS-0002", re: ["s1"]), :unplaced(none, :several_manuscripts)),
    (message("x", "ann", "[withdraw] [revision]", re: ["s1"]), :unplaced(1, :several_tags)),
  ]

  for (text, expected) in cases {
    expect outcome_after(in_review, [twice, asked, text]) == expected
  }
}

test "after a withdrawal each step is rejected, correspondence is kept, and a submission is new" {
  withdrawal = message("w", "ann", "[withdraw] Re: Tides", re: ["s1"])
  cases: List<(Text, Text, Outcome)> = [
    ("ed", "[review]", :rejected(1, :invitation, :withdrawn)),
    ("rob", "Here", :rejected(1, :report, :withdrawn)),
    ("ed", "[revise]", :rejected(1, :revise, :withdrawn)),
    ("ann", "Here", :rejected(1, :revision, :withdrawn)),
    ("ed", "[accept]", :rejected(1, :accept, :withdrawn)),
    ("ed", "[decline]", :rejected(1, :decline, :withdrawn)),
    ("ed", "Re: [withdraw] Re: Tides", :noted(1)),
    ("ann", "[submission] Re: [withdraw] Re: Tides", :submitted(2)),
  ]

  for (from, subject, expected) in cases {
    reply = message("x", from, subject, re: ["w"], files: ["a.pdf"], to: ["ann"])
    expect outcome_after(each(in_review, to_revise), [withdrawal, reply]) == expected
  }
}
