// Decisions and withdrawals that may be unmeant: those that go astray, those whose tag is quoted or
// planted, and those that name another manuscript.
import server/scenarios { write_file }
import ./ledger { Outcome }
import ./main { expect_import, named_files, output_of, with_inbox, with_tides_in_review }
import ./samples {
  Form, accepted, address, in_review, ledger_of, mails, message, outcome_after, place, received,
  to_revise, whole_story,
}
import ./steps { Step }

test "a decision that's meant for someone else doesn't land on the manuscript that they named" {
  stray = message("x", "bo", "My paper", files: ["ms0001.pdf"])
  refusal = each(
    message("y", "ed", "[decline] Re: My paper", re: ["x"], to: ["bo"]),
    message("y", "ed", "[decline] Re: On MS-0001", to: ["bo"]),
  )

  earlier = each(received, in_review, to_revise, accepted)
  expect outcome_after(earlier, [stray, refusal]) == :unplaced(1, :not_to_author)
}

test "a decision counts if the author is in To, Cc or Bcc" {
  to_ann = "{each("To", "Cc", "Bcc")}: Ann <ANN@example.org>"
  decision = message("x", "ed", "[accept] Re: Tides", re: ["s1"], to: ["cy"], headers: [to_ann])
  expect outcome_after(in_review, [decision]) == :applied(1, :accept)
}

test "a decision to anyone else has to be a fresh mail with the number before any colon" {
  subject = each("[accept] MS-0001", "[accept] MS-0001: agreed by phone")
  other = each("cy", "ed")
  fresh = message("x", "ed", subject, to: [other])
  expect outcome_after(in_review, [fresh]) == :applied(1, :accept)

  reply = each(
    message("x", "ed", subject, re: ["s1"], to: [other]),
    message("x", "ed", subject, references: ["gone"], to: [other]),
  )

  by_file = message("x", "ed", "[accept]", files: ["MS-0001.pdf"], to: ["cy"])
  expect outcome_after(in_review, [each(reply, by_file)]) == :unplaced(1, :not_to_author)
}

test "a reply isn't a fresh mail just because its headers give no ID that can be read" {
  header = each("In-Reply-To: 5@x", "In-Reply-To: Your mail of Monday", "References: <>")
  refusal = message("y", "ed", "[decline] On MS-0001", to: ["bo"], headers: [header])
  expect outcome_after(in_review, [refusal]) == :unplaced(1, :not_to_author)
}

// Some mail programs write these headers on a fresh mail too, and leave them blank.
test "whatever a reply header holds, it makes a reply unless it's blank" (drawn: Text) {
  value = drawn.words().list().join(" ")
  header = "{each("In-Reply-To", "References")}: {value}"
  decision = message("y", "ed", "[decline] MS-0001", to: ["bo"], headers: [header])
  expect outcome_after(in_review, [decision])
    == if value == "" { :applied(1, :decline) } else { :unplaced(1, :not_to_author) }
}

test "an import leaves stray decisions unplaced, and takes fresh ones by their number"
    with scenarios {
  (one, two) = ("MS-0001", "MS-0002")
  stranger = "unplaced: it has an attachment, but isn't from the author or an invited reviewer"
  stray = "unplaced: it's a decision that isn't addressed to the author"
  early = `rejected: no decision to accept in the state "received"`
  with_tides_in_review(() => {
    expect_import(
      "stray",
      [
        (message("3", "bo", "My paper", files: ["ms0001.pdf"]), one, stranger),
        (message("4", "ed", "[decline] Re: My paper", re: ["3"], to: ["bo"]), one, stray),
        (message("5", "bo", "[submission] On MS-0001", files: ["c.pdf"]), two, "submission"),
        (message("6", "ed", "[decline] Re: On MS-0001", to: ["bo"]), one, stray),
        (message("7", "ed", "[accept] MS-0002", re: ["5"], to: ["cy"]), two, stray),
      ],
      "1 placed, 0 rejected, 4 unplaced",
    )

    expect_import(
      "fresh",
      [
        (message("8", "ed", "[accept] MS-0002", to: ["ed"]), two, early),
        (message("9", "ed", "[accept] MS-0001: by phone", to: ["cy"]), one, "decision to accept"),
      ],
      "1 placed, 1 rejected, 0 unplaced",
    )

    expect output_of("import tides stray fresh")
      == "0 placed, 0 rejected, 0 unplaced, 9 seen before\n"
    expect named_files(1) == ["1: tides.pdf"]
    expect output_of("waiting") == """
      WAITING ON  FOR        SINCE       MANUSCRIPT  REPORTS  TITLE
      editor      reviewers  2027-01-04  MS-0002     0        On MS-0001

      """
  })
}

test "an editor who quotes a tag decides nothing" {
  planted = message("x", "ann", "[accept] please", re: ["s1"])
  expect outcome_after(in_review, [
    planted,
    message("y", "ed", "Re: [accept] please", re: ["x"], to: ["ann"]),
  ]) == :noted(1)

  away = message("y", "ed", "[accept] please", re: ["x"], to: ["ann"], form: :automatic)
  expect outcome_after(in_review, [planted, away]) == :noted(1)
}

test "a tag that's quoted from the second of two answered mails doesn't accept" {
  subject = "Re: Tides, any chance of an [accept]?"
  later = [
    message("a", "ann", "Re: Tides", re: ["s1"]),
    message("b", "ann", subject, re: ["s1"]),
    message("y", "ed", subject, re: ["a", "b"], to: ["ann"]),
  ]

  expect outcome_after(in_review, later) == :noted(1)
}

test "a decision's tag that the author planted decides nothing, in any spelling" {
  planted = message("x", "ann", each("[accept] Re: Tides", "[ Accepted ] Re: Tides"), re: ["s1"])
  reply = message("y", "ed", "[accept] Re: Tides", re: ["x"], to: ["ann"])
  expect outcome_after(in_review, [planted, reply]) == :unplaced(1, :unclear_tag)
}

test "a tag can't be planted by damaged, automatic or anonymous mail, or under a borrowed ID" {
  (id, text) = each(("x", "[decline] Tides"), ("s1", "[reject] Tides"), ("i1", "[declined] Tides"))
  form = each(Form.whole, Form.cut_short, Form.no_sender, Form.automatic)
  planted = message(id, each("ann", "rae", "eve"), text, re: ["r1"], form: form)

  // A thread ends at a mail from nobody, so there the file's name leads to the manuscript.
  reply =
    message("y", "ed", text, re: [id], references: ["r1", id], files: ["MS-0001.pdf"], to: ["ann"])
  expect outcome_after(in_review, [planted, reply]) == :unplaced(1, :unclear_tag)
}

test "an author who is an editor too can't plant a decision" {
  var ledger = ledger_of(whole_story().first_items(in_review))
  ledger.set_editors([address("ed"), address("ann")])
  planted = message("x", "ann", "[accept] Tides", re: ["s1"])
  ledger.record_all(mails([planted, message("y", "ed", "[accept] Tides", re: ["x"], to: ["ann"])]))
  expect ledger.entries[in_review + 1].outcome == :unplaced(1, :unclear_tag)
}

test "a planted tag doesn't accept if In-Reply-To has an address before the ID" {
  header = `In-Reply-To: Message from Ann <ann@example.org> of "Mon, 4 Jan 2027" <x>`
  reply = message("y", "ed", "[accept] Tides?", to: ["ann"], headers: [header])
  expect outcome_after(in_review, [message("x", "ann", "[accept] Tides?", re: ["s1"]), reply])
    == :unplaced(1, :unclear_tag)
}

test "only the same tag, at the front of a non-editor's mail, stops a decision in reply" {
  cases: List<(Text, Text, Text, Outcome)> = [
    ("ann", "Re: [revise] Tides", "[revise] Re: [revise] Tides", :applied(1, :revise)),
    ("ann", "[accept] Tides", "[decline] Re: [accept] Tides", :applied(1, :decline)),
    ("ed", "[accept] Tides", "[accept] Tides", :applied(1, :accept)),
    ("rae", "[review] Tides", "[review] Tides", :applied(1, :invitation)),
    ("ann", "[accept] Tides", "[decline] [accept] Tides", :unplaced(1, :unclear_tag)),
    ("ann", "[accepted] Tides", "Re: [accept] Tides", :unplaced(1, :unclear_tag)),
  ]

  for (from, subject, answer, expected) in cases {
    reply = message("y", "ed", answer, re: ["x"], to: ["ann"])
    expect outcome_after(in_review, [message("x", from, subject, re: ["s1"]), reply]) == expected
  }
}

test "an import leaves planted decisions unplaced" with scenarios {
  one = "MS-0001"
  not_hers = "unplaced: its tag isn't one that this sender may use"
  quoted = "unplaced: its subject has a tag that's unknown, or may only be quoted"
  with_tides_in_review(() => {
    expect_import(
      "planted",
      [
        (message("3", "ann", "[accepted] Re: Tides", re: ["1"]), one, not_hers),
        (message("4", "ed", "[accepted] Re: Tides", re: ["3"], to: ["ann"]), one, quoted),
        (message("5", "ed", "[accept] Re: Tides", re: ["3"], to: ["ann"]), one, quoted),
      ],
      "0 placed, 0 rejected, 3 unplaced",
    )

    expect output_of("history 1").contains("State    in review\n")
  })
}

test "an author who says no to someone else's [withdraw] keeps the manuscript" {
  asking = message("x", each("dee", "ed"), "[withdraw] MS-0001", to: ["ann"])
  refusal = message("y", "ann", "[withdraw] MS-0001", re: ["x"])
  expect outcome_after(in_review, [asking, refusal]) == :unplaced(1, :unclear_tag)
}

test "only someone else's [withdraw], in any spelling and before any colon, stops the author's" {
  cases: List<(Text, Text, Text, Outcome)> = [
    ("dee", "[ Withdrawal ] Tides", "[withdraw] Tides", :unplaced(1, :unclear_tag)),
    ("ed", "[withdrawn] Tides", "Re: [withdraw] Tides", :unplaced(1, :unclear_tag)),
    ("dee", "Re: [withdraw] Tides?", "[withdraw] Tides", :applied(1, :withdrawal)),
    ("ed", "[review] Tides", "[withdraw] Tides", :applied(1, :withdrawal)),
    ("ann", "[withdraw] [revision]", "[withdraw] Tides", :applied(1, :withdrawal)),
  ]

  for (from, subject, answer, expected) in cases {
    reply = message("y", "ann", answer, re: ["x"])
    expect outcome_after(in_review, [message("x", from, subject, re: ["s1"]), reply]) == expected
  }
}

test "a withdrawal that may be an echo can be placed by hand" {
  asking = message("x", "dee", "[withdraw] MS-0001")
  var ledger = ledger_of([whole_story()[0], asking, message("y", "ann", "[withdraw]", re: ["x"])])
  place(edit ledger, 3, :withdrawal)
  expect ledger.manuscripts.at(1).state == :withdrawn
}

// What an ID in In-Reply-To may stand for: mail without the reply's tag, mail that has it before or
// after the colon, or nothing that the ledger has.
type Named = plain | tag_first | tag_later | missing

test "a reply's tag is judged by every mail that it names, in any order" (named: List<Named>) {
  (from, other, tag, step): (Text, Text, Text, Step) =
    each(("ed", "ann", "[accept]", :accept), ("ann", "dee", "[withdraw]", :withdrawal))
  if named.is_empty() { return }
  var earlier = List<Text>()
  for id, kind in named {
    subject: Text = match kind {
      :plain => "Re: Tides"
      :tag_first => "{tag} Tides"
      :tag_later => "Re: {tag} Tides"
      :missing => continue
    }

    earlier.push(message("{id}", other, subject, re: ["s1"]))
  }

  ids = List.filled_by(named.size, id => "{id}")
  is_first = each(true, false)
  subject = if is_first { "{tag} Tides" } else { "Re: {tag} Tides" }
  reply = message("y", from, subject, re: ids, references: ["s1"], to: ["ann"])
  expected: Outcome = if is_first {
    if named.has(:tag_first) { :unplaced(1, :unclear_tag) } else { :applied(1, step) }
  } else if named.has(:tag_first) or named.has(:tag_later) {
    :noted(1)
  } else if named.has(:missing) {
    if from == "ed" { :unplaced(1, :unclear_tag) } else { :noted(1) }
  } else {
    :applied(1, step)
  }

  expect outcome_after(in_review, earlier + [reply]) == expected
}

test "a reply that names one manuscript doesn't close the other, whose thread it's in" {
  var ledger = ledger_of(
    whole_story().first_items(in_review) + [
      message("s2", "ann", "[submission] Tides", files: ["tides.pdf"]),
      message("q", "ed", "MS-0001 and MS-0002 look the same", to: ["ann"]),
    ]
  )

  place(edit ledger, 5, :correspondence)
  (from, tag) = each(("ann", "[withdraw]"), ("ed", "[decline]"))
  ledger.record_all(mails([message("x", from, "{tag} MS-0002", re: ["q"], to: ["ann"])]))
  expect ledger.entries.last()?.outcome == Outcome.unplaced(none, :several_manuscripts)
}

test "a quoted number only stops a decision or a withdrawal if the ledger has that manuscript" {
  (from, tag, step): (Text, Text, Step) =
    each(("bo", "[withdraw]", :withdrawal), ("ed", "[revise]", :revise))
  cases: List<(Text, Outcome)> = [
    ("MS-0001", :unplaced(none, :several_manuscripts)),
    ("MS-0009", :applied(2, step)),
  ]

  for (number, expected) in cases {
    later = [
      message("s2", "bo", "[submission] On {number}", files: ["a.pdf"]),
      message("i2", "ed", "[review] MS-0002"),
      message("x", from, "{tag} Re: On {number}", re: ["s2"], to: ["bo"]),
    ]

    expect outcome_after(in_review, later) == expected
  }
}

const three_in_review: [u8] = embed "golden/three-in-review.mbox"
const quoted_numbers_and_tags: [u8] = embed "golden/quoted-numbers-and-tags.mbox"

test "an import closes nothing by a quoted number or tag" with scenarios {
  with_inbox([three_in_review.utf8_lossy()], () => {
    write_file("quoting", quoted_numbers_and_tags)
    _ = output_of("editors ed@j.example")
    expect output_of("import inbox").ends_with("6 placed, 0 rejected, 1 unplaced, 0 seen before\n")
    _ = output_of("place 7 correspondence MS-0001")
    expect output_of("import quoting") == """
      MAIL  DATE        FROM           MANUSCRIPT  SUBJECT                                RESULT
      8     2026-03-09  ann@u.example  -           [withdraw] MS-0002                     unplaced: it leads to several manuscripts
      9     2026-03-10  ed@j.example   -           [decline] MS-0002                      unplaced: it leads to several manuscripts
      10    2026-03-11  ann@u.example  MS-0001     Re: MS-0001 and MS-0002 look the same  correspondence
      11    2026-03-12  dee@u.example  MS-0001     [withdraw] MS-0001                     unplaced: its tag isn't one that this sender may use
      12    2026-03-13  ann@u.example  MS-0001     [withdraw] MS-0001                     unplaced: its subject has a tag that's unknown, or may only be quoted
      13    2026-03-14  ann@u.example  MS-0001     Re: Tides                              correspondence
      14    2026-03-15  ann@u.example  MS-0001     Re: Tides, any chance of an [accept]?  unplaced: its tag isn't one that this sender may use
      15    2026-03-16  ed@j.example   MS-0001     Re: Tides, any chance of an [accept]?  correspondence
      16    2026-03-17  ann@u.example  MS-0001     [accept] Tides?                        unplaced: its tag isn't one that this sender may use
      17    2026-03-18  ed@j.example   MS-0001     [accept] Tides?                        unplaced: its subject has a tag that's unknown, or may only be quoted
      18    2026-03-19  ann@u.example  MS-0002     [withdraw] MS-0002                     withdrawal
      19    2026-03-20  ed@j.example   -           [revise] Re: Comment on MS-0001        unplaced: it leads to several manuscripts
      20    2026-03-21  ed@j.example   MS-0003     [revise] MS-0003                       decision to revise

      5 placed, 0 rejected, 8 unplaced, 0 seen before

      """
  })
}
