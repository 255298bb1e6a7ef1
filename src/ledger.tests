import ./samples {
  Form, accepted, address, empty_file, in_review, ledger_of, mails, message, read_receipt, received,
  to_revise, whole_story,
}
import ./subjects

// Returns what comes of the last of `later`, which follow the first `count` mails of Ann's story.
fn outcome_after(count: Size, later: [Text]) -> Outcome {
  ledger = ledger_of(whole_story().first_items(count) + later)
  expect ledger.entries.size == count + later.size
  ledger.entries[ledger.entries.size - 1].outcome
}

fn from_bo(form: Form = :whole) -> Text {
  message("s2", "bo", "[submission] Kelp", files: ["kelp.pdf"], form: form)
}

test "a manuscript goes from received to accepted" {
  ledger = ledger_of(whole_story())
  expect ledger.entries.map(entry => entry.outcome) == [
    :submitted(1),
    :applied(1, :invitation),
    :applied(1, :report),
    :applied(1, :revise),
    :applied(1, :revision),
    :applied(1, :accept),
  ]
  expect ledger.manuscripts.chain(1).map(version => version.mail) == [4, 0]
}

test "a step out of order is rejected" {
  expect outcome_after(received, [message("x", "ed", "[accept]", re: ["s1"], to: ["ann"])])
    == :rejected(1, :accept, :received)
  expect outcome_after(in_review, [message("x", "ann", "Oops", re: ["s1"], files: ["a.pdf"])])
    == :rejected(1, :revision, :in_review)
  expect outcome_after(to_revise, [message("x", "rob", "[report]", re: ["i1"])])
    == :rejected(1, :report, :revise)
  expect outcome_after(accepted, [message("x", "ed", "[decline]", re: ["d2"], to: ["ann"])])
    == :rejected(1, :decline, :accepted)
}

test "a rejected mail isn't applied when it's seen again" {
  early = message("x", "ed", "[accept]", re: ["s1"], to: ["ann"])
  story = whole_story()
  ledger = ledger_of([story[0], early, story[1], early])
  expect ledger.entries.size == 3 and ledger.manuscripts.at(1).state == :in_review
}

test "a fresh mail is chained by the number in its file name" {
  subject = each("New version", "[revision] Tides", "[submission] Tides")
  fresh = message("x", "ann", subject, files: ["letter.txt", "ms_0001_final.pdf"])
  expect outcome_after(to_revise, [from_bo(), fresh]) == :applied(1, :revision)
}

test "the thread comes before the file name" {
  reply = message("x", "ann", "Re: [revise] Tides", re: ["d1"], files: ["MS-0002.pdf"])
  expect outcome_after(to_revise, [from_bo(), reply]) == :applied(1, :revision)
}

test "a revision goes to the right one of its author's open manuscripts" {
  second = [
    message("s2", "ann", "[submission] Kelp", files: ["kelp.pdf"]),
    message("i2", "ed", "[review]", re: ["s2"]),
    message("d2", "ed", "[revise]", re: ["s2"], to: ["ann"]),
  ]

  cases: List<(Text, Outcome)> = [
    (message("x", "ann", "Here", re: ["d1"], files: ["MS-0002.pdf"]), :applied(1, :revision)),
    (message("x", "ann", "Here", re: ["d2"], files: ["MS-0001.pdf"]), :applied(2, :revision)),
    (message("x", "ann", "Here", files: ["MS-0001.pdf"]), :applied(1, :revision)),
    (message("x", "ann", "Here", files: ["MS-0002.pdf"]), :applied(2, :revision)),
    (message("x", "ann", "[revision]", files: ["a.pdf"]), :unplaced(none, :no_manuscript)),
    (message("x", "ann", "MS-0001", files: ["MS-0002.pdf"]), :unplaced(none, :several_manuscripts)),
  ]

  for (text, expected) in cases { expect outcome_after(to_revise, second + [text]) == expected }
}

test "a thread is followed past a mail that the inbox lacks" {
  reply = message("x", "ann", "Re: Tides", re: ["gone"], references: ["s2", "d1", "gone"], files: [
    "a.pdf",
  ])
  expect outcome_after(to_revise, [from_bo(), reply]) == :applied(1, :revision)
}

test "a submission is a new manuscript unless it leads to its sender's open one" {
  expect outcome_after(to_revise, [message("x", "bo", "[submission]", files: ["MS-0001.pdf"])])
    == :submitted(2)
  expect outcome_after(accepted, [
    message("x", "ann", "[submission]", re: ["d2"], files: ["a.pdf"]),
  ]) == :submitted(2)
}

test "nobody else can revise or decide" {
  expect outcome_after(to_revise, [message("x", "eve", "Hi", files: ["MS-0001.pdf"])])
    == :unplaced(1, :unknown_sender)
  expect outcome_after(to_revise, [message("x", "rae", "[revision]", re: ["d1"], files: ["a.pdf"])])
    == :unplaced(1, :wrong_tag)
  expect outcome_after(in_review, [message("x", each("ann", "rae", "eve"), "[accept] MS-0001")])
    == :unplaced(1, :wrong_tag)
}

test "an author can't review their own manuscript, even as an editor or by invitation" {
  var ledger = ledger_of([whole_story()[0], message("i", "ed", "[review] MS-0001", to: ["ann"])])
  if each(true, false) { ledger.set_editors([address("ann")]) }
  tag = each("[report]", "[review]", "[revise]", "[accept]", "[decline]")
  ledger.record_all(mails([message("x", "ann", tag, re: ["i"], files: ["a.pdf"])]))
  expect ledger.entries[2].outcome == :unplaced(1, :wrong_tag)
}

test "a former editor who was copied on an invitation isn't a reviewer" {
  var ledger = ledger_of([whole_story()[0], message("i", "ed", "[review] MS-0001", to: ["ed"])])
  ledger.set_editors([address("flo")])
  ledger.record_all(mails([message("x", "ed", "My notes", re: ["i"], files: ["notes.txt"])]))
  expect ledger.entries[2].outcome == :unplaced(1, :unknown_sender)
}

test "an editor who quotes a tag decides nothing" {
  planted = message("x", "ann", "[accept] please", re: ["s1"])
  expect outcome_after(in_review, [
    planted,
    message("y", "ed", "Re: [accept] please", re: ["x"], to: ["ann"]),
  ]) == :noted(1)

  away = message("y", "ed", "[accept] please", re: ["x"], to: ["ann"], form: :automatic)
  expect outcome_after(in_review, [planted, away]) == :noted(1)
}

test "a quoted number doesn't pick the manuscript" {
  bare = message("x", "bo", "[submission] On MS-0001")
  decision = message("y", "ed", "[decline] Re: [submission] On MS-0001", re: ["x"])
  expect outcome_after(in_review, [bare, decision]) == :unplaced(none, :no_manuscript)
}

test "a number that may be quoted from a damaged or missing mail doesn't carry a decision" {
  damaged = message("x", "bo", "[submission] On MS-0001", files: ["a.pdf"], form: :cut_short)
  answered = each("x", "gone")
  subject = "[{each("revise", "accept", "decline")}] Re: [submission] On MS-0001"
  quoting = message("y", "ed", subject, re: [answered], to: [each("bo", "ann")])
  expect outcome_after(in_review, [damaged, quoting]) == :unplaced(none, :no_manuscript)

  naming = message("y", "ed", "[decline] MS-0001 Re: Tides", re: [answered], to: ["ann"])
  expect outcome_after(in_review, [damaged, naming]) == :applied(1, :decline)
}

test "a number anywhere in a fresh mail's subject picks the manuscript" {
  expect outcome_after(in_review, [message("x", "ed", "[accept] Decision: MS-0001", to: ["ann"])])
    == :applied(1, :accept)
}

test "a report starts the review, and a reviewer's plain reply doesn't count as one" {
  expect outcome_after(received, [message("x", "rae", "[report]", re: ["s1"])])
    == :applied(1, :report)
  expect outcome_after(in_review, [message("x", "rob", "Re: [review] Fwd: Tides", re: ["i1"])])
    == :noted(1)
}

test "what's unclear is unplaced, with its reason" {
  cases: List<(Text, Outcome)> = [
    (message("x", "eve", "Cheap pens", files: ["a.pdf"]), :unplaced(none, :no_manuscript)),
    (message("x", "bo", "[submission] Kelp"), :unplaced(none, :no_attachment)),
    (message("x", "ann", "[revision]", re: ["s1"]), :unplaced(1, :no_attachment)),
    (message("x", "ed", "[submission]", files: ["a.pdf"]), :unplaced(none, :wrong_tag)),
    (message("x", "ed", "[accept] MS-0009"), :unplaced(none, :unknown_number)),
    (message("x", "ed", "[accept] MS-0009", re: ["s1"]), :unplaced(none, :several_manuscripts)),
    (message("x", "ed", "[accept] [decline]", re: ["s1"]), :unplaced(1, :several_tags)),
    (message("x", "ed", "[acept]", re: ["s1"]), :unplaced(1, :unclear_tag)),
    (message("x", "ed", "Re: [accept] MS-0001", re: ["gone"]), :unplaced(1, :unclear_tag)),
    (message("x", "ed", "MS-0001 Re: [accept]", re: ["gone"]), :unplaced(1, :unclear_tag)),
    (message("r1", "ed", "[accept]", re: ["s1"]), :unplaced(none, :reused_id)),
    (message("x", "ed", "[accept]", re: ["s1"], form: :no_sender), :unplaced(none, :no_sender)),
  ]

  for (text, expected) in cases { expect outcome_after(in_review, [text]) == expected }
}

test "a mail that one export cut short is placed from the next" {
  cut_short = from_bo(form: :cut_short)
  expect outcome_after(0, [cut_short]) == :unplaced(none, :damaged)
  expect outcome_after(0, [cut_short, from_bo()]) == :submitted(1)
}

test "an author's read receipt, or a thank-you with a logo, isn't their revision" {
  logo: List<Text> = [
    "Content-Type: text/html\n\n<img src=\"cid:ii_1\">",
    "Content-Type: image/png\nContent-Disposition: attachment; filename=logo.png\n"
      + "Content-ID: <ii_1>\n\nlogo",
  ]

  reply = message("x", "ann", "Re: [revise] Tides", re: ["d1"], parts: each(logo, [read_receipt()]))
  expect outcome_after(to_revise, [reply]) == :noted(1)
  expect outcome_after(to_revise, [reply, whole_story()[4]]) == :applied(1, :revision)
}

test "a reply to a mail with a reused Message-ID decides nothing on the first one's manuscript" {
  kelp = message("s1", "bo", "[submission] Kelp", files: ["kelp.pdf"])
  refusal = message("y", "ed", "[decline] Re: [submission] Kelp", re: ["s1"], to: ["bo"])
  expect outcome_after(in_review, [kelp, refusal]) == :unplaced(none, :no_manuscript)

  planted = message("s1", "ann", "[accept] please")
  puzzled = message("y", "ed", "Re: [accept] please", re: ["s1"])
  expect outcome_after(in_review, [planted, puzzled]) == :unplaced(none, :no_manuscript)
}

test "a reply that may answer either of two mails moves nothing" {
  id = each("s1", "i1", "r1")
  subject = each("[submission] Kelp", "[accept] [submission] Tides", "[decline]", "Hello")
  form = each(Form.whole, Form.cut_short)
  twin = message(id, each("ann", "bo", "rae"), subject, files: ["a.pdf"], form: form)
  tag = each("", "[review] ", "[accept] ", "[decline] ")
  reply = message("y", each("ed", "rae"), "{tag}Re: {subject}", re: [id], files: ["b.pdf"])
  expect outcome_after(in_review, [twin, reply]) == :unplaced(none, :no_manuscript)
}

test "such a reply still goes by the rest of its thread, or by a number at its front" {
  twin = message("i1", "bo", "Hello")
  threaded = message(
    "y",
    "rob",
    "Re: [review] Tides",
    re: ["i1"],
    references: ["s1", "i1"],
    files: ["b.pdf"],
  )
  numbered = message("y", "rob", "[report] MS-0001 Re: Tides", re: ["i1"])
  expect outcome_after(in_review, [twin, each(threaded, numbered)]) == :applied(1, :report)
}

test "a copy that a list has labeled doesn't break the thread" {
  labeled = message("s1", "ann", "[journal] [submission] Tides", files: ["tides.pdf"], day: 1)
  expect outcome_after(in_review, [labeled, whole_story()[3]]) == :applied(1, :revise)
}

test "a revision tagged [submission] isn't a new manuscript just as a file has another number" {
  files: List<Str> = ["MS-0001.pdf", "LC-MS_2027_data.csv"]
  revised = message("x", "ann", "[submission] Tides, revised", files: files)
  expect outcome_after(to_revise, [revised]) == :unplaced(none, :several_manuscripts)
}

test "a submission with a second tag isn't said to lack its tag" {
  review_article = message("x", "bo", "[submission] [Review] Kelp forests", files: ["kelp.pdf"])
  expect outcome_after(0, [review_article]) == :unplaced(none, :several_tags)
}

test "a decision with the number inside its brackets doesn't pass for correspondence" {
  expect outcome_after(in_review, [message("x", "ed", "[accept MS-0001]")])
    == :unplaced(1, :unclear_tag)
}

test "a decision that's meant for someone else doesn't land on the manuscript that they named" {
  stray = message("x", "bo", "My paper", files: ["ms0001.pdf"])
  refusal = each(
    message("y", "ed", "[decline] Re: My paper", re: ["x"], to: ["bo"]),
    message("y", "ed", "[decline] Re: On MS-0001", to: ["bo"]),
  )

  earlier = each(received, in_review, to_revise, accepted)
  expect outcome_after(earlier, [stray, refusal]) == :unplaced(1, :not_to_author)
}

test "a decision counts if the author is in To, Cc or Bcc" {
  to_ann = "{each("To", "Cc", "Bcc")}: Ann <ANN@example.org>"
  decision = message("x", "ed", "[accept] Re: Tides", re: ["s1"], to: ["cy"], headers: [to_ann])
  expect outcome_after(in_review, [decision]) == :applied(1, :accept)
}

test "a decision to anyone else has to be a fresh mail with the number before any colon" {
  subject = each("[accept] MS-0001", "[accept] MS-0001: agreed by phone")
  other = each("cy", "ed")
  fresh = message("x", "ed", subject, to: [other])
  expect outcome_after(in_review, [fresh]) == :applied(1, :accept)

  reply = each(
    message("x", "ed", subject, re: ["s1"], to: [other]),
    message("x", "ed", subject, references: ["gone"], to: [other]),
  )

  by_file = message("x", "ed", "[accept]", files: ["MS-0001.pdf"], to: ["cy"])
  expect outcome_after(in_review, [each(reply, by_file)]) == :unplaced(1, :not_to_author)
}

test "a reply isn't a fresh mail just because its headers give no ID that can be read" {
  header = each("In-Reply-To: 5@x", "In-Reply-To: Your mail of Monday", "References: <>")
  refusal = message("y", "ed", "[decline] On MS-0001", to: ["bo"], headers: [header])
  expect outcome_after(in_review, [refusal]) == :unplaced(1, :not_to_author)
}

// Some mail programs write these headers on a fresh mail too, and leave them blank.
test "whatever a reply header holds, it makes a reply unless it's blank" (drawn: Text) {
  value = drawn.words().list().join(" ")
  header = "{each("In-Reply-To", "References")}: {value}"
  decision = message("y", "ed", "[decline] MS-0001", to: ["bo"], headers: [header])
  expect outcome_after(in_review, [decision])
    == if value == "" { :applied(1, :decline) } else { :unplaced(1, :not_to_author) }
}

test "a decision's tag that the author planted decides nothing, in any spelling" {
  planted = message("x", "ann", each("[accept] Re: Tides", "[ Accepted ] Re: Tides"), re: ["s1"])
  reply = message("y", "ed", "[accept] Re: Tides", re: ["x"], to: ["ann"])
  expect outcome_after(in_review, [planted, reply]) == :unplaced(1, :unclear_tag)
}

test "a tag can't be planted by damaged, automatic or anonymous mail, or under a borrowed ID" {
  (id, text) = each(("x", "[decline] Tides"), ("s1", "[reject] Tides"), ("i1", "[declined] Tides"))
  form = each(Form.whole, Form.cut_short, Form.no_sender, Form.automatic)
  planted = message(id, each("ann", "rae", "eve"), text, re: ["r1"], form: form)

  // A thread ends at a mail from nobody, so there the file's name leads to the manuscript.
  reply =
    message("y", "ed", text, re: [id], references: ["r1", id], files: ["MS-0001.pdf"], to: ["ann"])
  expect outcome_after(in_review, [planted, reply]) == :unplaced(1, :unclear_tag)
}

test "an author who is an editor too can't plant a decision" {
  var ledger = ledger_of(whole_story().first_items(in_review))
  ledger.set_editors([address("ed"), address("ann")])
  planted = message("x", "ann", "[accept] Tides", re: ["s1"])
  ledger.record_all(mails([planted, message("y", "ed", "[accept] Tides", re: ["x"], to: ["ann"])]))
  expect ledger.entries[in_review + 1].outcome == :unplaced(1, :unclear_tag)
}

test "only the same tag, at the front of a non-editor's mail, stops a decision in reply" {
  cases: List<(Text, Text, Text, Outcome)> = [
    ("ann", "Re: [revise] Tides", "[revise] Re: [revise] Tides", :applied(1, :revise)),
    ("ann", "[accept] Tides", "[decline] Re: [accept] Tides", :applied(1, :decline)),
    ("ed", "[accept] Tides", "[accept] Tides", :applied(1, :accept)),
    ("rae", "[review] Tides", "[review] Tides", :applied(1, :invitation)),
    ("ann", "[accept] Tides", "[decline] [accept] Tides", :unplaced(1, :unclear_tag)),
    ("ann", "[accepted] Tides", "Re: [accept] Tides", :unplaced(1, :unclear_tag)),
  ]

  for (from, subject, answer, expected) in cases {
    reply = message("y", "ed", answer, re: ["x"], to: ["ann"])
    expect outcome_after(in_review, [message("x", from, subject, re: ["s1"]), reply]) == expected
  }
}

test "an empty file doesn't use up the revision" {
  empty = message("x", "ann", "Re: [revise] Tides", re: ["d1"], parts: [empty_file("v2.pdf")])
  expect outcome_after(to_revise, [empty]) == :noted(1)
  expect outcome_after(to_revise, [empty, whole_story()[4]]) == :applied(1, :revision)
}

test "a thank-you with winmail.dat doesn't use up the revision" {
  thanks = message("x", "ann", "Re: [revise] Tides", re: ["d1"], files: ["winmail.dat"])
  expect outcome_after(to_revise, [thanks, whole_story()[4]]) == :applied(1, :revision)
}

test "an untagged mail with nothing but winmail.dat or smime.p7m is unplaced in any state" {
  files = each("winmail.dat", "WINMAIL.DAT", "Smime.p7m", "winmail.dat smime.p7m").words().list()
  reply = message("x", each("ann", "rob"), "Thanks", re: ["s1"], files: files)
  expect outcome_after(each(in_review, to_revise, accepted), [reply])
    == :unplaced(1, :unclear_attachment)
}

test "with a tag or beside another file, winmail.dat and smime.p7m count" {
  wrapper = each("winmail.dat", "smime.p7m")
  cases: List<(Size, Text, Outcome)> = [
    (received, message("x", "bo", "[submission]", files: [wrapper]), :submitted(2)),
    (
      in_review,
      message("x", "rob", "[report]", re: ["i1"], files: [wrapper]),
      :applied(1, :report),
    ),
    (
      to_revise,
      message("x", "ann", "[revision]", re: ["d1"], files: [wrapper]),
      :applied(1, :revision),
    ),
    (
      to_revise,
      message("x", "ann", "Here", re: ["d1"], files: [wrapper, "a.pdf"]),
      :applied(1, :revision),
    ),
  ]

  for (count, text, expected) in cases {
    expect outcome_after(count, [text]) == expected
    expect mails([text])[0].attachments.has(wrapper)
  }
}

test "a report or a revision in reply to mail that wasn't exported finds its manuscript" {
  report =
    message("x", "rob", "[report] Re: [review] MS-0001 Tides", re: ["gone"], files: ["a.pdf"])
  expect outcome_after(in_review, [report]) == :applied(1, :report)

  revision =
    message("x", "ann", "[revision] Re: Your manuscript MS-0001", re: ["gone"], files: ["a.pdf"])
  expect outcome_after(to_revise, [revision]) == :applied(1, :revision)
}

type Writer = ed | ann | rob | eve

test "but for an editor's decision, a reply to missing mail goes where a fresh mail would" (
  from: Writer,
  tag: subjects.Tag?,
  has_file: Bool,
) {
  if from == :ed and tag is some(:revise | :accept | :decline) { return }
  subject = "{tag.map(known => "[{known.name}]") else ""} Re: {each("MS-0001", "MS-0009", "Tides")}"
  files: List<Str> = if has_file { ["a.pdf"] } else { [] }
  fresh = message("x", from.name, subject, files: files)

  // The rest of its thread is missing too, or is a mail with the number that led nowhere.
  dead_end = message("d", "bo", "[submission] On MS-0001")
  thread = each("gone", "d gone").words().list()
  reply = message("x", from.name, subject, references: thread, files: files)
  count = each(in_review, to_revise)
  expect outcome_after(count, [dead_end, reply]) == outcome_after(count, [dead_end, fresh])
}

test "the author withdraws an open manuscript, in any spelling, whatever is attached" {
  tag = each("[withdraw]", "[Withdrawn]", "[ WITHDRAWAL ]")
  files = each("", "letter.pdf", "winmail.dat").words().list()
  before = ledger_of(whole_story().first_items(each(received, in_review, to_revise)))
  var ledger = copy before
  ledger.record_all(mails([message("x", "ann", "{tag} Re: Tides", re: ["s1"], files: files)]))
  expect ledger.entries.last()?.outcome == Outcome.applied(1, :withdrawal)
  expect ledger.manuscripts.at(1).state == :withdrawn
  expect ledger.manuscripts.chain(1) == before.manuscripts.chain(1)
}

test "nobody else withdraws, and an author doesn't withdraw another's manuscript" {
  asking = message("x", each("ed", "rae", "bo", "eve"), "[withdraw] MS-0001", to: ["ann"])
  expect outcome_after(each(received, in_review, to_revise, accepted), [from_bo(), asking])
    == :unplaced(1, :wrong_tag)
}

test "an author who has become an editor can still withdraw" {
  var ledger = ledger_of([whole_story()[0]])
  ledger.set_editors([address("ann")])
  ledger.record_all(mails([message("x", "ann", "[withdraw] MS-0001")]))
  expect ledger.entries[1].outcome == :applied(1, :withdrawal)
}

test "a withdrawal is too late once the manuscript is accepted, declined or withdrawn" {
  (from, tag, state): (Text, Text, State) = each(
    ("ed", "[accept]", :accepted),
    ("ed", "[decline]", :declined),
    ("ann", "[withdraw]", :withdrawn),
  )

  later = [message("x", from, "{tag} MS-0001"), message("y", "ann", "[withdraw] MS-0001")]
  expect outcome_after(in_review, later) == :rejected(1, :withdrawal, state)
}

test "a withdrawal's tag counts, and it finds its manuscript, as any other mail does" {
  twice = message("s2", "ann", "[submission] Tides", files: ["tides.pdf"])
  asked = message("q", "ed", "[withdraw] MS-0001", to: ["ann"])
  away = message("x", "ann", "[withdraw] MS-0001", re: ["q"], form: :automatic)
  cases: List<(Text, Outcome)> = [
    (message("x", "ann", "Re: [withdraw] Tides", re: ["s2"]), :applied(2, :withdrawal)),
    (message("x", "ann", "[withdraw]", files: ["MS-0002.pdf"]), :applied(2, :withdrawal)),
    (message("x", "ann", "[withdraw] Re: MS-0002", re: ["gone"]), :applied(2, :withdrawal)),
    (message("x", "ann", "[withdraw] MS-0001", re: ["q"]), :unplaced(1, :unclear_tag)),
    (message("x", "ann", "Re: [withdraw] MS-0001", re: ["q"]), :noted(1)),
    (message("x", "ann", "Re: [withdraw] MS-0001", re: ["gone"]), :noted(1)),
    (away, :noted(1)),
    (message("x", "ann", "[withdraw] Tides"), :unplaced(none, :no_manuscript)),
    (message("x", "ann", "[withdraw] MS-0002", re: ["s1"]), :unplaced(none, :several_manuscripts)),
    (message("x", "ann", "[withdraw] [revision]", re: ["s1"]), :unplaced(1, :several_tags)),
  ]

  for (text, expected) in cases {
    expect outcome_after(in_review, [twice, asked, text]) == expected
  }
}

test "after a withdrawal each step is rejected, correspondence is kept, and a submission is new" {
  withdrawal = message("w", "ann", "[withdraw] Re: Tides", re: ["s1"])
  cases: List<(Text, Text, Outcome)> = [
    ("ed", "[review]", :rejected(1, :invitation, :withdrawn)),
    ("rob", "Here", :rejected(1, :report, :withdrawn)),
    ("ed", "[revise]", :rejected(1, :revise, :withdrawn)),
    ("ann", "Here", :rejected(1, :revision, :withdrawn)),
    ("ed", "[accept]", :rejected(1, :accept, :withdrawn)),
    ("ed", "[decline]", :rejected(1, :decline, :withdrawn)),
    ("ed", "Re: [withdraw] Re: Tides", :noted(1)),
    ("ann", "[submission] Re: [withdraw] Re: Tides", :submitted(2)),
  ]

  for (from, subject, expected) in cases {
    reply = message("x", from, subject, re: ["w"], files: ["a.pdf"], to: ["ann"])
    expect outcome_after(each(in_review, to_revise), [withdrawal, reply]) == expected
  }
}

test "a reply that names one manuscript doesn't close the other, whose thread it's in" {
  var ledger = ledger_of(
    whole_story().first_items(in_review) + [
      message("s2", "ann", "[submission] Tides", files: ["tides.pdf"]),
      message("q", "ed", "MS-0001 and MS-0002 look the same", to: ["ann"]),
    ]
  )

  samples.place(edit ledger, 5, :correspondence)
  (from, tag) = each(("ann", "[withdraw]"), ("ed", "[decline]"))
  ledger.record_all(mails([message("x", from, "{tag} MS-0002", re: ["q"], to: ["ann"])]))
  expect ledger.entries.last()?.outcome == Outcome.unplaced(none, :several_manuscripts)
}

test "a quoted number only stops a decision or a withdrawal if the ledger has that manuscript" {
  (from, tag, step): (Text, Text, Step) =
    each(("bo", "[withdraw]", :withdrawal), ("ed", "[revise]", :revise))
  cases: List<(Text, Outcome)> = [
    ("MS-0001", :unplaced(none, :several_manuscripts)),
    ("MS-0009", :applied(2, step)),
  ]

  for (number, expected) in cases {
    later = [
      message("s2", "bo", "[submission] On {number}", files: ["a.pdf"]),
      message("i2", "ed", "[review] MS-0002"),
      message("x", from, "{tag} Re: On {number}", re: ["s2"], to: ["bo"]),
    ]

    expect outcome_after(in_review, later) == expected
  }
}

test "an author who says no to someone else's [withdraw] keeps the manuscript" {
  asking = message("x", each("dee", "ed"), "[withdraw] MS-0001", to: ["ann"])
  refusal = message("y", "ann", "[withdraw] MS-0001", re: ["x"])
  expect outcome_after(in_review, [asking, refusal]) == :unplaced(1, :unclear_tag)
}

test "only someone else's [withdraw], in any spelling and before any colon, stops the author's" {
  cases: List<(Text, Text, Text, Outcome)> = [
    ("dee", "[ Withdrawal ] Tides", "[withdraw] Tides", :unplaced(1, :unclear_tag)),
    ("ed", "[withdrawn] Tides", "Re: [withdraw] Tides", :unplaced(1, :unclear_tag)),
    ("dee", "Re: [withdraw] Tides?", "[withdraw] Tides", :applied(1, :withdrawal)),
    ("ed", "[review] Tides", "[withdraw] Tides", :applied(1, :withdrawal)),
    ("ann", "[withdraw] [revision]", "[withdraw] Tides", :applied(1, :withdrawal)),
  ]

  for (from, subject, answer, expected) in cases {
    reply = message("y", "ann", answer, re: ["x"])
    expect outcome_after(in_review, [message("x", from, subject, re: ["s1"]), reply]) == expected
  }
}

test "a withdrawal that may be an echo can be placed by hand" {
  asking = message("x", "dee", "[withdraw] MS-0001")
  var ledger = ledger_of([whole_story()[0], asking, message("y", "ann", "[withdraw]", re: ["x"])])
  samples.place(edit ledger, 3, :withdrawal)
  expect ledger.manuscripts.at(1).state == :withdrawn
}

test "a tag that's quoted from the second of two answered mails doesn't accept" {
  subject = "Re: Tides, any chance of an [accept]?"
  later = [
    message("a", "ann", "Re: Tides", re: ["s1"]),
    message("b", "ann", subject, re: ["s1"]),
    message("y", "ed", subject, re: ["a", "b"], to: ["ann"]),
  ]

  expect outcome_after(in_review, later) == :noted(1)
}

test "a planted tag doesn't accept if In-Reply-To has an address before the ID" {
  header = `In-Reply-To: Message from Ann <ann@example.org> of "Mon, 4 Jan 2027" <x>`
  reply = message("y", "ed", "[accept] Tides?", to: ["ann"], headers: [header])
  expect outcome_after(in_review, [message("x", "ann", "[accept] Tides?", re: ["s1"]), reply])
    == :unplaced(1, :unclear_tag)
}

// What an ID in In-Reply-To may stand for: mail without the reply's tag, mail that has it before or
// after the colon, or nothing that the ledger has.
type Named = plain | tag_first | tag_later | missing

test "a reply's tag is judged by every mail that it names, in any order" (named: List<Named>) {
  (from, other, tag, step): (Text, Text, Text, Step) =
    each(("ed", "ann", "[accept]", :accept), ("ann", "dee", "[withdraw]", :withdrawal))
  if named.is_empty() { return }
  var earlier = List<Text>()
  for id, kind in named {
    subject: Text = match kind {
      :plain => "Re: Tides"
      :tag_first => "{tag} Tides"
      :tag_later => "Re: {tag} Tides"
      :missing => continue
    }

    earlier.push(message("{id}", other, subject, re: ["s1"]))
  }

  ids = List.filled_by(named.size, id => "{id}")
  is_first = each(true, false)
  subject = if is_first { "{tag} Tides" } else { "Re: {tag} Tides" }
  reply = message("y", from, subject, re: ids, references: ["s1"], to: ["ann"])
  expected: Outcome = if is_first {
    if named.has(:tag_first) { :unplaced(1, :unclear_tag) } else { :applied(1, step) }
  } else if named.has(:tag_first) or named.has(:tag_later) {
    :noted(1)
  } else if named.has(:missing) {
    if from == "ed" { :unplaced(1, :unclear_tag) } else { :noted(1) }
  } else {
    :applied(1, step)
  }

  expect outcome_after(in_review, earlier + [reply]) == expected
}

test "a logo that isn't typed as an image is neither a revision nor a report" {
  logo: List<Text> = [
    "Content-Type: text/html\n\n<v:imagedata src=\"cid:w@x\"/>",
    "Content-Type: application/x-ms-wmz; name=image001.wmz\nContent-ID: <w@x>\n\nlogo",
  ]

  thanks = message("x", "ann", "Re: [revise] Tides", re: ["d1"], parts: logo)
  expect outcome_after(to_revise, [thanks]) == :noted(1)
  expect outcome_after(to_revise, [thanks, whole_story()[4]]) == :applied(1, :revision)

  will_do = message("x", "rob", "Re: [review] Tides", re: ["i1"], parts: logo)
  expect outcome_after(in_review, [will_do]) == :noted(1)
}
