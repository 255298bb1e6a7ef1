import ./by_hand { Request }
import ./samples { address, ledger_of, mails, message, whole_story }

fn needs_after(count: Size, later: [Text] = []) -> List<(Need, Size)> {
  waits(ledger_of(whole_story().first_items(count) + later)).map(wait => (wait.need, wait.since))
}

test "each state waits on someone, until the manuscript is closed" {
  expect needs_after(1) == [(:reviewers, 0)]
  expect needs_after(2) == [(:report(address("rae")), 1), (:report(address("rob")), 1)]
  expect needs_after(3) == [(:report(address("rob")), 1)]
  expect needs_after(4) == [(:revision(address("ann")), 3)]
  expect needs_after(5) == [(:decision, 4)]
  expect needs_after(6) == []
}

test "a withdrawn manuscript waits on nobody, whatever was owed" {
  expect needs_after(each(1..=5), [message("x", "ann", "[withdraw] MS-0001")]) == []
}

test "the last report hands the manuscript to the editor" {
  expect needs_after(3, [message("x", "rob", "[report]", re: ["i1"])]) == [(:decision, 3)]
}

test "a reminder, a note or a rejected mail doesn't restart the wait" {
  later = [
    message("x", "ed", "[review] MS-0001", to: ["rob"]),
    message("y", "rob", "Soon", re: ["x"]),
    message("z", "ann", "[revision]", re: ["s1"], files: ["a.pdf"]),
  ]

  expect needs_after(3, later) == [(:report(address("rob")), 1)]
}

test "the author and the editors aren't reviewers" {
  invitation = message("x", "ed", "[review] MS-0001", to: ["ann", "ed"])
  expect needs_after(1, [invitation]) == [(:report(none), 1)]
}

test "a new list of editors doesn't change who was invited" {
  invitation = message("x", "ed", "[review] MS-0001", to: ["rae", "ed"])
  var ledger = ledger_of([whole_story()[0], invitation])
  ledger.set_editors([address(each("flo", "rae"))])
  expect waits(ledger).map(wait => wait.need) == [:report(address("rae"))]
}

// The rest compares the waits with a plain model of the rules in NOTES.md. Ann writes every paper.
type Person = rae | rob | ann | ed
type Decision = revise | accept | decline
type Paper = Int where 0 <= it <= 1

type Event =
  | invite(Paper, List<Person>)
  | report(Paper, Person)
  | chat(Paper, Person)
  | decide(Paper, Decision)
  | resubmit(Paper)
  | withdraw(Paper, Person)
  | vouch(Paper, Person)  // Cy's mail is placed by hand as this person's report.
  | hand_over             // Ed and Rob take turns as the editor.

type Stage = unread | with_reviewers | with_author | done

data ModelPaper {
  stage: Stage = :unread,
  since: Size,
  reports: Int = 0,
  owed: List<(Person, Size)> = [],
  was_just_sent_out: Bool = false,
}

data Model { papers: List<ModelPaper>, editor: Person = :ed, entry_count: Size }

// Takes the event in the model, and returns its mail, if it has one.
fn Model.send(edit self, event: Event) -> Text {
  id = @entry_count
  if event != :hand_over { @entry_count += 1 }
  match event {
    :invite(at, people) => {
      edit paper = @papers[at]
      if paper.stage is :unread | :with_reviewers {
        paper = ModelPaper { ..paper, stage: :with_reviewers, since: id, was_just_sent_out: true }
        for person in people {
          if person != :ann and person != @editor and paper.owed.all(debt => debt.0 != person) {
            paper.owed.push((person, id))
          }
        }
      }

      message("{id}", @editor.name, "[review]", re: ["{at}"], to: people.map(each => each.name))
    }
    :report(at, person) | :vouch(at, person) => {
      edit paper = @papers[at]
      if paper.stage is :unread | :with_reviewers and person != :ann and person != @editor {
        if event is :vouch(_, _) { @entry_count += 1 }  // Placing it makes a second entry.
        owed = paper.owed.filter(debt => debt.0 != person)
        since = @entry_count - 1
        paper = ModelPaper { stage: :with_reviewers, since, reports: paper.reports + 1, owed }
      }

      if event is :vouch(_, _) { return message("{id}", "cy", "Notes") }
      message("{id}", person.name, "[report]", re: ["{at}"])
    }
    :chat(at, person) => message("{id}", person.name, "Hello", re: ["{at}"], to: ["rae"])
    :decide(at, decision) => {
      edit paper = @papers[at]
      if paper.stage == :with_reviewers {
        paper.stage = if decision == :revise { :with_author } else { :done }
        paper.since = id
      }

      message("{id}", @editor.name, "[{decision.name}]", re: ["{at}"], to: ["ann"])
    }
    :resubmit(at) => {
      if @papers[at].stage == :with_author {
        @papers[at] = ModelPaper { stage: :with_reviewers, since: id }
      }

      message("{id}", "ann", "[revision]", re: ["{at}"], files: ["a.pdf"])
    }
    :withdraw(at, person) => {
      if person == :ann { @papers[at].stage = :done }
      message("{id}", person.name, "[withdraw]", re: ["{at}"])
    }
    :hand_over => {
      @editor = if @editor == :ed { :rob } else { :ed }
      ""
    }
  }
}

fn ModelPaper.needs(self) -> List<(Need, Size)> {
  match @stage {
    :unread => [(:reviewers, @since)]
    :with_reviewers if not @owed.is_empty() =>
      @owed.map(((person, since)) => (Need.report(address(person.name)), since))
    :with_reviewers if @was_just_sent_out => [(:report(none), @since)]
    :with_reviewers => [(:decision, @since)]
    :with_author => [(:revision(address("ann")), @since)]
    :done => []
  }
}

fn Model.waits(self) -> List<Wait> {
  var expected = List<Wait>()
  for at, paper in @papers {
    for (need, since) in paper.needs() {
      expected.push(Wait { number: at + 1, need, since, reports: paper.reports })
    }
  }

  expected
}

fn expect_agreement(events: [Event]) {
  var ledger = ledger_of(["0", "1"].map(id => message(id, "ann", "[submission]", files: ["a.pdf"])))
  var model = Model { papers: [ModelPaper { since: 0 }, ModelPaper { since: 1 }], entry_count: 2 }
  for event in events {
    ledger.record_all(mails([model.send(event)]))
    if event is :vouch(at, person) {
      mail = ledger.number_of(ledger.entries[ledger.entries.size - 1].mail)
      request = Request {
        mail,
        role: :report,
        manuscript: at + 1,
        placed_for: address(person.name),
      }

      ledger.place_by_hand(request, []) catch _ {}  // The waits show whether that was right.
    }

    ledger.set_editors([address(model.editor.name)])
    expect waits(ledger) == model.waits()
  }
}

test "the waits agree with the model" (events: List<Event>) { expect_agreement(events) }

test "any three events agree with the model, in the first round of review and in the second" {
  first_round: List<Event> = [
    :invite(0, [:rae, :rob]),
    :report(0, :rob),
    :decide(0, :revise),
    :resubmit(0),
  ]
  choices: List<Event> = [
    :invite(0, [:rae, :rob, :ed]),
    :invite(0, [:ann]),
    :report(0, :rae),
    :report(0, :rob),
    :report(1, :rae),
    :vouch(0, :rob),
    :decide(0, :revise),
    :resubmit(0),
    :withdraw(0, :ann),
    :hand_over,
  ]

  earlier = first_round.first_items(each(0, 4))
  expect_agreement(earlier + [each(choices), each(choices), each(choices)])
}
