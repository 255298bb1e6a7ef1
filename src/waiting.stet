// What each open manuscript is waiting for, and from whom.
import ./address { Address }
import ./ledger { Entry, Ledger }
import ./ledger_spec { is_about }
import ./manuscripts { Number }

pub type Need =
  | reviewers         // The editor has to invite some.
  | report(Address?)  // None if the invitation didn't show whom it went to.
  | decision
  | revision(Address)

// `since` is the position of the mail that began the wait. `reports` are on the latest version.
pub data Wait { number: Number, need: Need, since: Size, reports: Int }

pub fn waits(ledger: Ledger) -> List<Wait> {
  // No open manuscript is forgotten, and nor is any reviewer who owes a report.
  claim every at, manuscript in ledger.manuscripts.all {
    manuscript.state is :accepted | :declined | :withdrawn
      or any wait in result { wait.number == at + 1 }
  }

  claim every at, manuscript in ledger.manuscripts.all {
    every reviewer: Address {
      if manuscript.state == :in_review and owes_report(ledger, at + 1, reviewer) {
        any wait in result { wait.number == at + 1 and wait.need == :report(reviewer) }
      }
    }
  }

  // Nobody is asked for something that they don't owe, so nobody is kept working on a manuscript
  // that was withdrawn.
  claim every wait in result { is_due(ledger, wait) }

  var waits = List<Wait>()
  for at in 0..ledger.manuscripts.all.size { waits.append(waits_of(ledger, at + 1)) }
  waits
}

spec fn is_due(ledger: Ledger, wait: Wait) -> Bool {
  manuscript = ledger.manuscripts.all.get(wait.number - 1) else return false
  match wait.need {
    :reviewers => manuscript.state == :received
    :report(some(reviewer)) =>
      manuscript.state == :in_review and owes_report(ledger, wait.number, reviewer)
    :report(none) | :decision => manuscript.state == :in_review
      and every reviewer: Address { not owes_report(ledger, wait.number, reviewer) }
    :revision(person) => manuscript.state == :revise and person == manuscript.author
  }
}

// True if they were invited after the latest version came, and haven't reported since.
spec fn owes_report(ledger: Ledger, number: Int, reviewer: Address) -> Bool {
  opaque

  manuscript = ledger.manuscripts.all.get(number - 1) else return false
  start = ledger.manuscripts.versions.at(manuscript.latest).mail
  reviewer != manuscript.author
    and is_pending(ledger.entries, number, start, reviewer, ledger.entries.size)
}

// True if the entries after `start` and before `end` leave an invitation to this reviewer open.
spec fn is_pending(entries: [Entry], number: Int, start: Int, reviewer: Address, end: Int) -> Bool {
  decreases end - start

  if end - 1 <= start { return false }
  entry = entries.get(end - 1) else return false
  if entry.outcome is :applied(own, :invitation) and own == number and entry.invited.has(reviewer) {
    return true
  }

  if entry.outcome is :applied(own, :report) and own == number and entry.sender() == reviewer {
    return false
  }

  is_pending(entries, number, start, reviewer, end - 1)
}

fn waits_of(ledger: Ledger, number: Number) -> List<Wait> {
  require ledger.manuscripts.has(number)
  claim every wait in result { wait.number == number and is_due(ledger, wait) }
  claim ledger.manuscripts.at(number).state is :accepted | :declined | :withdrawn
    or not result.is_empty()
  claim every reviewer: Address {
    if ledger.manuscripts.at(number).state == :in_review and owes_report(ledger, number, reviewer) {
      any wait in result { wait.need == :report(reviewer) }
    }
  }

  manuscript = ledger.manuscripts.at(number)
  round = latest_round(ledger, number)
  since = round.last_step
  reports = round.reports
  match manuscript.state {
    :received => [Wait { number, need: :reviewers, since, reports }]
    :revise => [Wait { number, need: :revision(manuscript.author), since, reports }]
    :in_review => if not round.owing.is_empty() {
      round.owing.map((reviewer, invited) => {
        Wait { number, need: :report(reviewer), since: invited, reports }
      })
    } else if ledger.entries[since].outcome is :applied(_, :invitation) {
      [Wait { number, need: :report(none), since, reports }]
    } else {
      [Wait { number, need: :decision, since, reports }]
    }
    :accepted | :declined | :withdrawn => []
  }
}

// What has happened since the latest version came. `owing` has the invited reviewers who haven't
// reported, each with the position of their invitation.
data Round { last_step: Size, reports: Int = 0, owing: Map<Address, Size> = Map() }

fn latest_round(ledger: Ledger, number: Number) -> Round {
  require ledger.manuscripts.has(number)
  claim every reviewer: Address {
    result.owing.has(reviewer) == owes_report(ledger, number, reviewer)
  }

  manuscript = ledger.manuscripts.at(number)
  start = ledger.manuscripts.versions.at(manuscript.latest).mail
  var round = Round { last_step: start }
  history = ledger.history(number)
  proof others_change_nothing(
    ledger.entries,
    number,
    start,
    0,
    history.first() else ledger.entries.size,
  )
  for done, position in history {
    invariant every reviewer: Address {
      round.owing.has(reviewer)
        == (reviewer != manuscript.author
          and is_pending(
            ledger.entries,
            number,
            start,
            reviewer,
            history.get(done) else ledger.entries.size,
          ))
    }

    entry = ledger.entries[position]
    proof others_change_nothing(
      ledger.entries,
      number,
      start,
      position + 1,
      history.get(done + 1) else ledger.entries.size,
    )
    if position > start { round.add(entry, position, manuscript.author) }
  }

  round
}

fn Round.add(edit self, entry: Entry, position: Size, author: Address) {
  claim every reviewer: Address {
    @owing.has(reviewer) == match entry.outcome {
      :applied(_, :invitation) =>
        (old @owing).has(reviewer) or (reviewer != author and entry.invited.has(reviewer))
      :applied(_, :report) => (old @owing).has(reviewer) and entry.sender() != reviewer
      else => (old @owing).has(reviewer)
    }
  }

  :applied(_, step) = entry.outcome else return
  @last_step = position
  if step == :invitation {
    for reviewer in entry.invited {
      if reviewer != author { _ = @owing.get_or_insert(reviewer, position) }
    }
  } else if step == :report {
    @reports += 1
    @owing.retain((reviewer, _) => entry.sender() != reviewer)
  }
}

proof fn others_change_nothing(entries: [Entry], number: Int, start: Int, from: Int, to: Int) {
  require 0 <= from <= to <= entries.size,
    every at in from..to { not is_about(entries[at].outcome, number) }
  claim every reviewer: Address {
    is_pending(entries, number, start, reviewer, to)
      == is_pending(entries, number, start, reviewer, from)
  }
}
