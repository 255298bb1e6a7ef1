import ./samples {
  accepted, in_review, ledger_of, message, outcome_after, received, to_revise, whole_story,
}

test "a manuscript goes from received to accepted" {
  ledger = ledger_of(whole_story())
  expect ledger.entries.map(entry => entry.outcome) == [
    :submitted(1),
    :applied(1, :invitation),
    :applied(1, :report),
    :applied(1, :revise),
    :applied(1, :revision),
    :applied(1, :accept),
  ]
  expect ledger.manuscripts.chain(1).map(version => version.mail) == [4, 0]
}

test "a step out of order is rejected" {
  expect outcome_after(received, [message("x", "ed", "[accept]", re: ["s1"], to: ["ann"])])
    == :rejected(1, :accept, :received)
  expect outcome_after(in_review, [message("x", "ann", "Oops", re: ["s1"], files: ["a.pdf"])])
    == :rejected(1, :revision, :in_review)
  expect outcome_after(to_revise, [message("x", "rob", "[report]", re: ["i1"])])
    == :rejected(1, :report, :revise)
  expect outcome_after(accepted, [message("x", "ed", "[decline]", re: ["d2"], to: ["ann"])])
    == :rejected(1, :decline, :accepted)
}

test "a rejected mail isn't applied when it's seen again" {
  early = message("x", "ed", "[accept]", re: ["s1"], to: ["ann"])
  story = whole_story()
  ledger = ledger_of([story[0], early, story[1], early])
  expect ledger.entries.size == 3 and ledger.manuscripts.at(1).state == :in_review
}
