// Which manuscript a mail reaches, by its thread or by a number.
import server/scenarios
import ./ledger { Outcome }
import ./main { expect_import, named_files, with_tides_in_review }
import ./samples { Form, from_bo, in_review, message, outcome_after, to_revise, whole_story }
import ./subjects { Tag }

test "a fresh mail is chained by the number in its file name" {
  subject = each("New version", "[revision] Tides", "[submission] Tides")
  fresh = message("x", "ann", subject, files: ["letter.txt", "ms_0001_final.pdf"])
  expect outcome_after(to_revise, [from_bo(), fresh]) == :applied(1, :revision)
}

test "a number anywhere in a fresh mail's subject picks the manuscript" {
  expect outcome_after(in_review, [message("x", "ed", "[accept] Decision: MS-0001", to: ["ann"])])
    == :applied(1, :accept)
}

test "the thread comes before the file name" {
  reply = message("x", "ann", "Re: [revise] Tides", re: ["d1"], files: ["MS-0002.pdf"])
  expect outcome_after(to_revise, [from_bo(), reply]) == :applied(1, :revision)
}

test "a revision goes to the right one of its author's open manuscripts" {
  second = [
    message("s2", "ann", "[submission] Kelp", files: ["kelp.pdf"]),
    message("i2", "ed", "[review]", re: ["s2"]),
    message("d2", "ed", "[revise]", re: ["s2"], to: ["ann"]),
  ]

  cases: List<(Text, Outcome)> = [
    (message("x", "ann", "Here", re: ["d1"], files: ["MS-0002.pdf"]), :applied(1, :revision)),
    (message("x", "ann", "Here", re: ["d2"], files: ["MS-0001.pdf"]), :applied(2, :revision)),
    (message("x", "ann", "Here", files: ["MS-0001.pdf"]), :applied(1, :revision)),
    (message("x", "ann", "Here", files: ["MS-0002.pdf"]), :applied(2, :revision)),
    (message("x", "ann", "[revision]", files: ["a.pdf"]), :unplaced(none, :no_manuscript)),
    (message("x", "ann", "MS-0001", files: ["MS-0002.pdf"]), :unplaced(none, :several_manuscripts)),
  ]

  for (text, expected) in cases { expect outcome_after(to_revise, second + [text]) == expected }
}

test "a quoted number doesn't pick the manuscript" {
  bare = message("x", "bo", "[submission] On MS-0001")
  decision = message("y", "ed", "[decline] Re: [submission] On MS-0001", re: ["x"])
  expect outcome_after(in_review, [bare, decision]) == :unplaced(none, :no_manuscript)
}

test "a thread is followed past a mail that the inbox lacks" {
  reply = message("x", "ann", "Re: Tides", re: ["gone"], references: ["s2", "d1", "gone"], files: [
    "a.pdf",
  ])
  expect outcome_after(to_revise, [from_bo(), reply]) == :applied(1, :revision)
}

test "a report or a revision in reply to mail that wasn't exported finds its manuscript" {
  report =
    message("x", "rob", "[report] Re: [review] MS-0001 Tides", re: ["gone"], files: ["a.pdf"])
  expect outcome_after(in_review, [report]) == :applied(1, :report)

  revision =
    message("x", "ann", "[revision] Re: Your manuscript MS-0001", re: ["gone"], files: ["a.pdf"])
  expect outcome_after(to_revise, [revision]) == :applied(1, :revision)
}

test "a number that may be quoted from a damaged or missing mail doesn't carry a decision" {
  damaged = message("x", "bo", "[submission] On MS-0001", files: ["a.pdf"], form: :cut_short)
  answered = each("x", "gone")
  subject = "[{each("revise", "accept", "decline")}] Re: [submission] On MS-0001"
  quoting = message("y", "ed", subject, re: [answered], to: [each("bo", "ann")])
  expect outcome_after(in_review, [damaged, quoting]) == :unplaced(none, :no_manuscript)

  naming = message("y", "ed", "[decline] MS-0001 Re: Tides", re: [answered], to: ["ann"])
  expect outcome_after(in_review, [damaged, naming]) == :applied(1, :decline)
}

type Writer = ed | ann | rob | eve

test "but for an editor's decision, a reply to missing mail goes where a fresh mail would" (
  from: Writer,
  tag: Tag?,
  has_file: Bool,
) {
  if from == :ed and tag is some(:revise | :accept | :decline) { return }
  subject = "{tag.map(known => "[{known.name}]") else ""} Re: {each("MS-0001", "MS-0009", "Tides")}"
  files: List<Str> = if has_file { ["a.pdf"] } else { [] }
  fresh = message("x", from.name, subject, files: files)

  // The rest of its thread is missing too, or is a mail with the number that led nowhere.
  dead_end = message("d", "bo", "[submission] On MS-0001")
  thread = each("gone", "d gone").words().list()
  reply = message("x", from.name, subject, references: thread, files: files)
  count = each(in_review, to_revise)
  expect outcome_after(count, [dead_end, reply]) == outcome_after(count, [dead_end, fresh])
}

test "an import places replies to missing mail by their number, but not a decision" with scenarios {
  one = "MS-0001"
  lost = "unplaced: it isn't tagged [submission], and leads to no manuscript"
  review = "Re: [review] MS-0001 Tides"
  yours = "Re: Your manuscript MS-0001"
  with_tides_in_review(() => {
    expect_import(
      "replies",
      [
        (message("3", "ed", "[revise] Tides", re: ["1"], to: ["ann"]), one, "decision to revise"),
        (message("4", "ann", "[revision] {yours}", re: ["x"], files: ["v2.pdf"]), one, "revision"),
        (message("5", "rae", "[report] {review}", re: ["y"], files: ["report.pdf"]), one, "report"),
        (message("6", "ed", "[accept] {yours}", re: ["z"], to: ["ann"]), "-", lost),
      ],
      "3 placed, 0 rejected, 1 unplaced",
    )

    expect named_files(1) == ["1: tides.pdf", "4: v2.pdf", "5: report.pdf"]
  })
}

test "a reply to a mail with a reused Message-ID decides nothing on the first one's manuscript" {
  kelp = message("s1", "bo", "[submission] Kelp", files: ["kelp.pdf"])
  refusal = message("y", "ed", "[decline] Re: [submission] Kelp", re: ["s1"], to: ["bo"])
  expect outcome_after(in_review, [kelp, refusal]) == :unplaced(none, :no_manuscript)

  planted = message("s1", "ann", "[accept] please")
  puzzled = message("y", "ed", "Re: [accept] please", re: ["s1"])
  expect outcome_after(in_review, [planted, puzzled]) == :unplaced(none, :no_manuscript)
}

test "a reply that may answer either of two mails moves nothing" {
  id = each("s1", "i1", "r1")
  subject = each("[submission] Kelp", "[accept] [submission] Tides", "[decline]", "Hello")
  form = each(Form.whole, Form.cut_short)
  twin = message(id, each("ann", "bo", "rae"), subject, files: ["a.pdf"], form: form)
  tag = each("", "[review] ", "[accept] ", "[decline] ")
  reply = message("y", each("ed", "rae"), "{tag}Re: {subject}", re: [id], files: ["b.pdf"])
  expect outcome_after(in_review, [twin, reply]) == :unplaced(none, :no_manuscript)
}

test "such a reply still goes by the rest of its thread, or by a number at its front" {
  twin = message("i1", "bo", "Hello")
  threaded = message(
    "y",
    "rob",
    "Re: [review] Tides",
    re: ["i1"],
    references: ["s1", "i1"],
    files: ["b.pdf"],
  )
  numbered = message("y", "rob", "[report] MS-0001 Re: Tides", re: ["i1"])
  expect outcome_after(in_review, [twin, each(threaded, numbered)]) == :applied(1, :report)
}

test "a copy that a list has labeled doesn't break the thread" {
  labeled = message("s1", "ann", "[journal] [submission] Tides", files: ["tides.pdf"], day: 1)
  expect outcome_after(in_review, [labeled, whole_story()[3]]) == :applied(1, :revise)
}
