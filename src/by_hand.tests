import server/scenarios { run_command }
import ./ledger { Outcome }
import ./main { failure, filed, output_of, saved, with_loose_mail }
import ./samples {
  Form, accepted, address, in_review, ledger_of, mails, message, place, received, to_revise,
  whole_story,
}
import ./waiting

// Returns a ledger with the first `count` mails of the story, and then this one.
fn ledger_with(count: Size, last: Text) -> Ledger {
  ledger_of(whole_story().first_items(count) + [last])
}

fn stray(from: Str, form: Form = :whole) -> Text {
  message("x", from, "Hello", files: ["winmail.dat"], to: ["sam", "ed"], form: form)
}

// Returns what comes of placing `last`, after the first `count` mails of the story.
fn outcome_of(count: Size, last: Text, role: Role, sender: Str = "") -> Outcome {
  var ledger = ledger_with(count, last)
  before = ledger.entries
  place(edit ledger, count + 1, role, sender) catch e {
    expect ledger.entries == before
    fail e
  }

  expect ledger.entries.size == count + 2 and ledger.entries[..count + 1] == before
  ledger.entries[count + 1].outcome
}

test "each role is for certain people, whether they sent the mail or it's placed for them" {
  cases: List<(Role, Size, Text, Outcome)> = [
    (:submission, received, "ann rob eve", :submitted(2)),
    (:revision, to_revise, "ann", :applied(1, :revision)),
    (:report, in_review, "rob eve", :applied(1, :report)),
    (:invitation, in_review, "ed", :applied(1, :invitation)),
    (:withdrawal, in_review, "ann", :applied(1, :withdrawal)),
    (:correspondence, accepted, "ann rob eve ed", :noted(1)),
  ]

  (role, count, allowed, expected) = each(cases)
  person = each("ann", "rob", "eve", "ed")
  (last, sender) = each((stray(person), ""), (stray("cy"), person))
  if allowed.words().has(person) {
    expect outcome_of(count, last, role, sender) == expected
  } else {
    expect outcome_of(count, last, role, sender) fails :wrong_sender(_, _) | :own_manuscript
  }
}

test "the author's own mail is never a report or an invitation, even if they're an editor" {
  var ledger = ledger_with(in_review, stray("ann"))
  if each(true, false) { ledger.set_editors([address("ed"), address("ann")]) }
  role = each(Role.report, Role.invitation)
  expect place(edit ledger, 4, role, each("", "rob", "ed")) fails :own_manuscript
}

test "an author who has become an editor can still revise" {
  var ledger = ledger_with(to_revise, stray("cy"))
  ledger.set_editors([address("ann")])
  place(edit ledger, 5, :revision, "ann")
  expect ledger.manuscripts.chain(1).map(version => version.mail) == [5, 0]
}

test "a withdrawal needs no attachment, but has to count as the author's" {
  count = each(received, in_review, to_revise)
  (from, sender) = each(("ann", ""), ("ed", "ann"), ("cy", "ann"))
  expect outcome_of(count, message("x", from, "Please stop"), :withdrawal, sender)
    == :applied(1, :withdrawal)
  expect outcome_of(
    count,
    message("x", from, "Please stop"),
    :withdrawal,
    "cy",
  ) fails :wrong_sender(:withdrawal, _)
}

test "no withdrawal is placed in a closed manuscript, and only correspondence in a withdrawn one" {
  expect outcome_of(accepted, stray("ann"), :withdrawal) fails :out_of_order(:withdrawal, :accepted)

  var ledger = ledger_with(each(in_review, to_revise), message("w", "ann", "[withdraw] MS-0001"))
  ledger.record_all(mails([stray("cy")]))
  last = ledger.entries.size
  (role, sender): (Role, Text) =
    each((:revision, "ann"), (:report, "rob"), (:invitation, "ed"), (:withdrawal, "ann"))
  expect place(edit ledger, last, role, sender) fails :out_of_order(_, :withdrawn)
  place(edit ledger, last, :correspondence)
  expect ledger.manuscripts.at(1).state == :withdrawn
}

test "a step by hand obeys the table, from the manuscript's present state" {
  expect outcome_of(in_review, stray("ann"), :revision) fails :out_of_order(:revision, :in_review)
  expect outcome_of(to_revise, stray("rob"), :report) fails :out_of_order(:report, :revise)
  expect outcome_of(accepted, stray("ed"), :invitation) fails :out_of_order(:invitation, :accepted)

  var ledger = ledger_with(in_review, message("x", "ann", "Early", re: ["s1"], files: ["a.pdf"]))
  ledger.record_all(mails([whole_story()[3]]))
  place(edit ledger, 4, :revision)
  expect ledger.manuscripts.at(1).state == :in_review and ledger.unplaced() == []
}

test "mail that's damaged, automatic, from nobody or without its attachment is refused" {
  away = stray("bo", :automatic)
  nobody = stray("bo", :no_sender)
  role = each(Role.submission, Role.correspondence)
  expect outcome_of(received, stray("bo", :cut_short), role) fails :damaged
  expect outcome_of(received, away, role, "cy") fails :auto_reply
  expect outcome_of(received, nobody, role) fails :no_sender
  expect outcome_of(received, nobody, :submission, "bo") == :submitted(2)

  bare = message("x", "ann", "Hello")
  expect outcome_of(to_revise, bare, each(Role.submission, Role.revision)) fails :no_attachment
}

test "no mail takes a second step, or is placed twice, even if it's imported again" {
  var ledger = ledger_with(in_review, stray("rob"))
  role = each(Role.submission, Role.report, Role.correspondence)
  expect place(edit ledger, each(1, 2, 3), role) fails :took_step

  place(edit ledger, 4, each(Role.submission, Role.report, Role.correspondence))
  ledger.record_all(mails([stray("rob")]))
  expect place(edit ledger, 4, role) fails :placed_already
  expect place(edit ledger, 5, role) fails :unknown_mail
  expect ledger.dismiss([4]) fails _
  expect ledger.entries.size == 5
}

test "a submission's author is whomever it's placed for" {
  var ledger = ledger_of([stray("ed")])
  place(edit ledger, 1, :submission, "bo")
  ledger.record_all(mails([message("y", "bo", "[report] MS-0001")]))
  expect ledger.manuscripts.at(1).author == address("bo")
  expect ledger.entry_numbered(2)?.outcome == Outcome.unplaced(1, :wrong_tag)
}

test "a report settles what the person that it's placed for owes, and nobody else" {
  var ledger = ledger_with(2, stray("rae"))
  place(edit ledger, 3, :report, "rob")
  expect waiting.waits(ledger).map(wait => (wait.need, wait.reports))
    == [(:report(address("rae")), 1)]
}

test "an invitation makes reviewers of its recipients, but for the editors" {
  var ledger = ledger_with(received, stray("ed"))
  place(edit ledger, 2, :invitation)
  expect waiting.waits(ledger).map(wait => wait.need) == [:report(address("sam"))]

  ledger.record_all(mails([message("y", "sam", "MS-0001", files: ["notes.txt"])]))
  expect ledger.entry_numbered(3)?.outcome == Outcome.applied(1, :report)
}

// Imports the editor's invitation in this thread, oldest ID first, and returns what comes of it.
fn invite_in(edit ledger: Ledger, thread: [Str]) -> Outcome {
  ledger.record_all(mails([message("reply", "ed", "[review] Re: Hello", references: thread)]))
  ledger.entries[ledger.entries.size - 1].outcome
}

test "later mail follows its thread to the new manuscript, wherever the mail was before" {
  re: List<Str> = each([], ["s1"])
  paper = message("x", each("ann", "bo"), "Hello", re: re, files: ["a.pdf"])
  var ledger = ledger_with(received, paper)
  place(edit ledger, 2, :submission)
  expect invite_in(edit ledger, ["s1", "x"]) == :applied(2, :invitation)
}

test "a reply that led nowhere stays unplaced, but later mail follows the thread past it" {
  var ledger = ledger_of([whole_story()[0], stray("bo"), message("y", "ed", "Thanks", re: ["x"])])
  place(edit ledger, 2, :submission)
  expect ledger.unplaced() == [ledger.entries[2]]
  expect invite_in(edit ledger, ["x", "y"]) == :applied(2, :invitation)
}

test "a thread still ends at a reply that has a manuscript, or led nowhere after the placing" {
  var ledger = ledger_of([whole_story()[0], stray("bo"), message("y", "ed", "MS-0001", re: ["x"])])
  place(edit ledger, 2, :submission)
  ledger.record_all(mails([message("z", "cy", "[submission] Cod", re: ["x"])]))
  (nearest, expected): (Text, Outcome) =
    each(("y", :applied(1, :invitation)), ("z", :unplaced(none, :no_manuscript)))
  expect invite_in(edit ledger, ["x", nearest]) == expected
}

test "a copy that's placed by hand carries the thread, unless the first took a step" {
  // Either way it's MS-0002, which the tagged mail starts itself, and the untagged one's copy does.
  subject = each("Kelp", "[submission] Kelp")
  first = message("x", "bo", subject, files: ["a.pdf"])
  labeled = message("x", "bo", "[EXT] {subject}", files: ["a.pdf"])
  var ledger = ledger_of([whole_story()[0], first, labeled])
  place(edit ledger, 3, :submission)
  expect invite_in(edit ledger, ["x"]) == :applied(2, :invitation)
}

test "placing a mail that borrowed a Message-ID doesn't give it the other's replies" {
  var ledger = ledger_with(received, message("s1", "bo", "Hello", files: ["a.pdf"]))
  place(edit ledger, 2, :submission)
  expect invite_in(edit ledger, ["s1"]) == :unplaced(none, :no_manuscript)
}

test "a wait that's started by hand runs from the mail's date" with scenarios {
  with_loose_mail(() => {
    _ = output_of("place 6 invitation 1 --mbox inbox")
    _ = output_of("place 4 report 1")
    _ = output_of("place 3 submission --mbox inbox")
    expect output_of("waiting") == """
      WAITING ON       FOR        SINCE       MANUSCRIPT  REPORTS  TITLE
      editor           reviewers  2027-01-03  MS-0002     0        Kelp
      rob@example.org  report     2027-01-02  MS-0001     1        Tides
      sam@example.org  report     2027-01-06  MS-0001     1        Tides

      """
  })
}

test "a refusal to place says why, and changes nothing" with scenarios {
  cases: List<(Text, Text)> = [
    ("8 report 1", "it isn't in the ledger"),
    ("4 report 2", "there's no manuscript MS-0002"),
    ("2 correspondence 1", "it took a step already"),
    ("4 submission --mbox inbox", "no manuscript is attached"),
    ("3 submission", "it has attachments, so name an export that has it with --mbox"),
    ("5 revision 1 --mbox inbox", `there can be no revision in the state "in review"`),
    (
      "4 invitation 1",
      "it counts as sent by rae@example.org, and the role invitation is for an editor who isn't the author",
    ),
  ]

  with_loose_mail(() => {
    before = (saved(), filed())
    for (arguments, reason) in cases {
      expect run_command("place {arguments}")
        == failure("mail {arguments.cut(' ').0} can't be placed: {reason}")
    }

    expect run_command("place 3 submission --mbox gone")
      == failure("\"gone\": no such file or folder")
    for wrong in [
      "",
      "4",
      "4 report",
      "3 submission 1",
      "4 accept 1",
      "x report 1",
      "4 report x",
      "4 report 1 --for rob",
    ] {
      expect run_command("place {wrong}").exit_code == 2
    }

    expect (saved(), filed()) == before
  })
}
