// Withdrawing by mail. A withdrawal that may be unmeant is tested in routing_unmeant.tests, and one
// by hand in by_hand.tests.
import server/scenarios { run_command, write_file }
import ./ledger { Outcome }
import ./main { failure, named_files, output_of, with_inbox }
import ./samples {
  accepted, address, from_bo, in_review, ledger_of, mails, message, outcome_after, received,
  to_revise, whole_story,
}
import ./steps { State }

test "the author withdraws an open manuscript, in any spelling, whatever is attached" {
  tag = each("[withdraw]", "[Withdrawn]", "[ WITHDRAWAL ]")
  files = each("", "letter.pdf", "winmail.dat").words().list()
  before = ledger_of(whole_story().first_items(each(received, in_review, to_revise)))
  var ledger = copy before
  ledger.record_all(mails([message("x", "ann", "{tag} Re: Tides", re: ["s1"], files: files)]))
  expect ledger.entries.last()?.outcome == Outcome.applied(1, :withdrawal)
  expect ledger.manuscripts.at(1).state == :withdrawn
  expect ledger.manuscripts.chain(1) == before.manuscripts.chain(1)
}

test "nobody else withdraws, and an author doesn't withdraw another's manuscript" {
  asking = message("x", each("ed", "rae", "bo", "eve"), "[withdraw] MS-0001", to: ["ann"])
  expect outcome_after(each(received, in_review, to_revise, accepted), [from_bo(), asking])
    == :unplaced(1, :wrong_tag)
}

test "an author who has become an editor can still withdraw" {
  var ledger = ledger_of([whole_story()[0]])
  ledger.set_editors([address("ann")])
  ledger.record_all(mails([message("x", "ann", "[withdraw] MS-0001")]))
  expect ledger.entries[1].outcome == :applied(1, :withdrawal)
}

test "a withdrawal is too late once the manuscript is accepted, declined or withdrawn" {
  (from, tag, state): (Text, Text, State) = each(
    ("ed", "[accept]", :accepted),
    ("ed", "[decline]", :declined),
    ("ann", "[withdraw]", :withdrawn),
  )

  later = [message("x", from, "{tag} MS-0001"), message("y", "ann", "[withdraw] MS-0001")]
  expect outcome_after(in_review, later) == :rejected(1, :withdrawal, state)
}

test "a withdrawal's tag counts, and it finds its manuscript, as any other mail does" {
  twice = message("s2", "ann", "[submission] Tides", files: ["tides.pdf"])
  asked = message("q", "ed", "[withdraw] MS-0001", to: ["ann"])
  away = message("x", "ann", "[withdraw] MS-0001", re: ["q"], form: :automatic)
  cases: List<(Text, Outcome)> = [
    (message("x", "ann", "Re: [withdraw] Tides", re: ["s2"]), :applied(2, :withdrawal)),
    (message("x", "ann", "[withdraw]", files: ["MS-0002.pdf"]), :applied(2, :withdrawal)),
    (message("x", "ann", "[withdraw] Re: MS-0002", re: ["gone"]), :applied(2, :withdrawal)),
    (message("x", "ann", "[withdraw] MS-0001", re: ["q"]), :unplaced(1, :unclear_tag)),
    (message("x", "ann", "Re: [withdraw] MS-0001", re: ["q"]), :noted(1)),
    (message("x", "ann", "Re: [withdraw] MS-0001", re: ["gone"]), :noted(1)),
    (away, :noted(1)),
    (message("x", "ann", "[withdraw] Tides"), :unplaced(none, :no_manuscript)),
    (message("x", "ann", "[withdraw] MS-0002", re: ["s1"]), :unplaced(none, :several_manuscripts)),
    (message("x", "ann", "[withdraw] [revision]", re: ["s1"]), :unplaced(1, :several_tags)),
  ]

  for (text, expected) in cases {
    expect outcome_after(in_review, [twice, asked, text]) == expected
  }
}

test "after a withdrawal each step is rejected, correspondence is kept, and a submission is new" {
  withdrawal = message("w", "ann", "[withdraw] Re: Tides", re: ["s1"])
  cases: List<(Text, Text, Outcome)> = [
    ("ed", "[review]", :rejected(1, :invitation, :withdrawn)),
    ("rob", "Here", :rejected(1, :report, :withdrawn)),
    ("ed", "[revise]", :rejected(1, :revise, :withdrawn)),
    ("ann", "Here", :rejected(1, :revision, :withdrawn)),
    ("ed", "[accept]", :rejected(1, :accept, :withdrawn)),
    ("ed", "[decline]", :rejected(1, :decline, :withdrawn)),
    ("ed", "Re: [withdraw] Re: Tides", :noted(1)),
    ("ann", "[submission] Re: [withdraw] Re: Tides", :submitted(2)),
  ]

  for (from, subject, expected) in cases {
    reply = message("x", from, subject, re: ["w"], files: ["a.pdf"], to: ["ann"])
    expect outcome_after(each(in_review, to_revise), [withdrawal, reply]) == expected
  }
}

const withdrawals_export: [u8] = embed "golden/withdrawals.mbox"
const after_withdrawals_export: [u8] = embed "golden/steps-after-withdrawals.mbox"

test "authors withdraw by mail and by hand, and their manuscripts stay withdrawn" with scenarios {
  with_inbox([], () => {
    write_file("inbox.mbox", withdrawals_export)
    write_file("later.mbox", after_withdrawals_export)
    _ = output_of("editors ed@j.example")
    expect output_of("import inbox.mbox") == """
      MAIL  DATE        FROM           MANUSCRIPT  SUBJECT                         RESULT
      1     2026-03-02  ann@u.example  MS-0001     [submission] Tides              submission
      2     2026-03-03  bo@u.example   MS-0002     [submission] Kelp               submission
      3     2026-03-04  cy@u.example   MS-0003     [submission] Reefs              submission
      4     2026-03-05  cy@u.example   MS-0004     [submission] Reefs              submission
      5     2026-03-06  ed@j.example   MS-0001     [review] MS-0001                invitation to review
      6     2026-03-07  ed@j.example   MS-0002     [review] MS-0002                invitation to review
      7     2026-03-08  ed@j.example   MS-0003     [review] MS-0003                invitation to review
      8     2026-03-09  ed@j.example   MS-0002     [revise] Kelp                   decision to revise
      9     2026-03-10  cy@u.example   MS-0004     [Withdrawn] MS-0004             withdrawal
      10    2026-03-11  ann@u.example  MS-0001     [withdraw] Re: Tides            withdrawal
      11    2026-03-12  dee@u.example  MS-0002     [withdrawal] Re: [revise] Kelp  unplaced: its tag isn't one that this sender may use
      12    2026-03-13  ed@j.example   MS-0003     [withdraw] MS-0003              unplaced: its tag isn't one that this sender may use

      10 placed, 0 rejected, 2 unplaced, 0 seen before

      """
    expect run_command("place 11 withdrawal MS-0002") == failure(
      "mail 11 can't be placed: it counts as sent by dee@u.example, and the role withdrawal is for the author"
    )

    expect output_of("place 11 withdrawal MS-0002 --for bo@u.example") == """
      MAIL  DATE        FROM           MANUSCRIPT  SUBJECT                         RESULT
      11    2026-03-12  dee@u.example  MS-0002     [withdrawal] Re: [revise] Kelp  withdrawal, by hand for bo@u.example

      """
    expect run_command("place 12 withdrawal MS-0004 --for cy@u.example")
      == failure(`mail 12 can't be placed: there can be no withdrawal in the state "withdrawn"`)

    expect output_of("import inbox.mbox later.mbox") == """
      MAIL  DATE        FROM           MANUSCRIPT  SUBJECT                   RESULT
      13    2026-03-14  cy@u.example   MS-0003     Re: [withdraw] MS-0003    correspondence
      14    2026-03-15  sam@l.example  MS-0001     Re: [review] MS-0001      rejected: no report in the state "withdrawn"
      15    2026-03-16  ed@j.example   MS-0001     Re: [withdraw] Re: Tides  correspondence
      16    2026-03-17  bo@u.example   MS-0002     Re: [revise] Kelp         rejected: no revision in the state "withdrawn"
      17    2026-03-18  ann@u.example  MS-0005     [submission] Tides again  submission

      3 placed, 2 rejected, 0 unplaced, 12 seen before

      """
    expect output_of("waiting") == """
      WAITING ON     FOR        SINCE       MANUSCRIPT  REPORTS  TITLE
      editor         reviewers  2026-03-18  MS-0005     0        Tides again
      sam@l.example  report     2026-03-08  MS-0003     0        Reefs

      """
    expect output_of("history MS-0001") == """
      MS-0001  Tides
      Author   ann@u.example
      State    withdrawn

      MAIL  DATE        FROM           SUBJECT                   RESULT
      1     2026-03-02  ann@u.example  [submission] Tides        submission: version 1
      5     2026-03-06  ed@j.example   [review] MS-0001          invitation to review
      10    2026-03-11  ann@u.example  [withdraw] Re: Tides      withdrawal
      14    2026-03-15  sam@l.example  Re: [review] MS-0001      rejected: no report in the state "withdrawn"
      15    2026-03-16  ed@j.example   Re: [withdraw] Re: Tides  correspondence

      FILES
      manuscripts/MS-0001/2026-03-02-submission-0315051ebe68/1-tides.pdf
      manuscripts/MS-0001/2026-03-11-withdrawal-5678b8dbc861/1-letter.pdf

      """
    expect named_files(1) == ["1 tides.pdf", "10 letter.pdf"]
  })
}
