// Who may take which step, and why mail is unplaced. The other rules of routing are tested in
// routing_threads, routing_attachments, routing_unmeant and withdrawals.
import ./ledger { Outcome }
import ./samples {
  accepted, address, from_bo, in_review, ledger_of, mails, message, outcome_after, received,
  to_revise, whole_story,
}

test "a submission is a new manuscript unless it leads to its sender's open one" {
  expect outcome_after(to_revise, [message("x", "bo", "[submission]", files: ["MS-0001.pdf"])])
    == :submitted(2)
  expect outcome_after(accepted, [
    message("x", "ann", "[submission]", re: ["d2"], files: ["a.pdf"]),
  ]) == :submitted(2)
}

test "a revision tagged [submission] isn't a new manuscript just as a file has another number" {
  files: List<Str> = ["MS-0001.pdf", "LC-MS_2027_data.csv"]
  revised = message("x", "ann", "[submission] Tides, revised", files: files)
  expect outcome_after(to_revise, [revised]) == :unplaced(none, :several_manuscripts)
}

test "a submission with a second tag isn't said to lack its tag" {
  review_article = message("x", "bo", "[submission] [Review] Kelp forests", files: ["kelp.pdf"])
  expect outcome_after(0, [review_article]) == :unplaced(none, :several_tags)
}

test "nobody else can revise or decide" {
  expect outcome_after(to_revise, [message("x", "eve", "Hi", files: ["MS-0001.pdf"])])
    == :unplaced(1, :unknown_sender)
  expect outcome_after(to_revise, [message("x", "rae", "[revision]", re: ["d1"], files: ["a.pdf"])])
    == :unplaced(1, :wrong_tag)
  expect outcome_after(in_review, [message("x", each("ann", "rae", "eve"), "[accept] MS-0001")])
    == :unplaced(1, :wrong_tag)
}

test "an author can't review their own manuscript, even as an editor or by invitation" {
  var ledger = ledger_of([whole_story()[0], message("i", "ed", "[review] MS-0001", to: ["ann"])])
  if each(true, false) { ledger.set_editors([address("ann")]) }
  tag = each("[report]", "[review]", "[revise]", "[accept]", "[decline]")
  ledger.record_all(mails([message("x", "ann", tag, re: ["i"], files: ["a.pdf"])]))
  expect ledger.entries[2].outcome == :unplaced(1, :wrong_tag)
}

test "a former editor who was copied on an invitation isn't a reviewer" {
  var ledger = ledger_of([whole_story()[0], message("i", "ed", "[review] MS-0001", to: ["ed"])])
  ledger.set_editors([address("flo")])
  ledger.record_all(mails([message("x", "ed", "My notes", re: ["i"], files: ["notes.txt"])]))
  expect ledger.entries[2].outcome == :unplaced(1, :unknown_sender)
}

test "a report starts the review, and a reviewer's plain reply doesn't count as one" {
  expect outcome_after(received, [message("x", "rae", "[report]", re: ["s1"])])
    == :applied(1, :report)
  expect outcome_after(in_review, [message("x", "rob", "Re: [review] Fwd: Tides", re: ["i1"])])
    == :noted(1)
}

test "what's unclear is unplaced, with its reason" {
  cases: List<(Text, Outcome)> = [
    (message("x", "eve", "Cheap pens", files: ["a.pdf"]), :unplaced(none, :no_manuscript)),
    (message("x", "bo", "[submission] Kelp"), :unplaced(none, :no_attachment)),
    (message("x", "ann", "[revision]", re: ["s1"]), :unplaced(1, :no_attachment)),
    (message("x", "ed", "[submission]", files: ["a.pdf"]), :unplaced(none, :wrong_tag)),
    (message("x", "ed", "[accept] MS-0009"), :unplaced(none, :unknown_number)),
    (message("x", "ed", "[accept] MS-0009", re: ["s1"]), :unplaced(none, :several_manuscripts)),
    (message("x", "ed", "[accept] [decline]", re: ["s1"]), :unplaced(1, :several_tags)),
    (message("x", "ed", "[acept]", re: ["s1"]), :unplaced(1, :unclear_tag)),
    (message("x", "ed", "Re: [accept] MS-0001", re: ["gone"]), :unplaced(1, :unclear_tag)),
    (message("x", "ed", "MS-0001 Re: [accept]", re: ["gone"]), :unplaced(1, :unclear_tag)),
    (message("r1", "ed", "[accept]", re: ["s1"]), :unplaced(none, :reused_id)),
    (message("x", "ed", "[accept]", re: ["s1"], form: :no_sender), :unplaced(none, :no_sender)),
  ]

  for (text, expected) in cases { expect outcome_after(in_review, [text]) == expected }
}

test "a decision with the number inside its brackets doesn't pass for correspondence" {
  expect outcome_after(in_review, [message("x", "ed", "[accept MS-0001]")])
    == :unplaced(1, :unclear_tag)
}

test "a mail that one export cut short is placed from the next" {
  cut_short = from_bo(form: :cut_short)
  expect outcome_after(0, [cut_short]) == :unplaced(none, :damaged)
  expect outcome_after(0, [cut_short, from_bo()]) == :submitted(1)
}
