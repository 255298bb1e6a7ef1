import ./samples { address, ledger_of, message, whole_story }

fn needs_after(count: Size, later: [Text] = []) -> List<(Need, Size)> {
  waits(ledger_of(whole_story().first_items(count) + later)).map(wait => (wait.need, wait.since))
}

test "each state waits on someone, until the manuscript is closed" {
  expect needs_after(1) == [(:reviewers, 0)]
  expect needs_after(2) == [(:report(address("rae")), 1), (:report(address("rob")), 1)]
  expect needs_after(3) == [(:report(address("rob")), 1)]
  expect needs_after(4) == [(:revision(address("ann")), 3)]
  expect needs_after(5) == [(:decision, 4)]
  expect needs_after(6) == []
}

test "the last report hands the manuscript to the editor" {
  expect needs_after(3, [message("x", "rob", "[report]", re: "i1")]) == [(:decision, 3)]
}

test "a reminder, a note or a rejected mail doesn't restart the wait" {
  later = [
    message("x", "ed", "[review] MS-0001", to: ["rob"]),
    message("y", "rob", "Soon", re: "x"),
    message("z", "ann", "[revision]", re: "s1", files: ["a.pdf"]),
  ]

  expect needs_after(3, later) == [(:report(address("rob")), 1)]
}

test "the author and the editors aren't reviewers" {
  invitation = message("x", "ed", "[review] MS-0001", to: ["ann", "ed"])
  expect needs_after(1, [invitation]) == [(:report(none), 1)]
}
