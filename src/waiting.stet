// What each open manuscript is waiting for, and from whom.
import ./address { Address }
import ./ledger { Ledger }
import ./manuscripts { Number }

pub type Need =
  | reviewers         // The editor has to invite some.
  | report(Address?)  // None if the invitation didn't show whom it went to.
  | decision
  | revision(Address)

// `since` is the position of the mail that began the wait. `reports` are on the latest version.
pub data Wait { number: Number, need: Need, since: Size, reports: Int }

pub fn waits(ledger: Ledger) -> List<Wait> {
  var waits = List<Wait>()
  for number in 1..=ledger.manuscripts.all.size { waits.append(waits_of(ledger, number)) }
  waits
}

fn waits_of(ledger: Ledger, number: Number) -> List<Wait> {
  manuscript = ledger.manuscripts.at(number)
  round = latest_round(ledger, number)
  since = round.last_step
  reports = round.reports
  match manuscript.state {
    :received => [Wait { number, need: :reviewers, since, reports }]
    :revise => [Wait { number, need: :revision(manuscript.author), since, reports }]
    :in_review => if not round.owing.is_empty() {
      round.owing.map((reviewer, invited) => {
        Wait { number, need: :report(reviewer), since: invited, reports }
      })
    } else if ledger.entries[since].outcome is :applied(_, :invitation) {
      [Wait { number, need: :report(none), since, reports }]
    } else {
      [Wait { number, need: :decision, since, reports }]
    }
    :accepted | :declined => []
  }
}

// What has happened since the latest version came. `owing` has the invited reviewers who haven't
// reported, each with the position of their invitation.
data Round { last_step: Size, reports: Int = 0, owing: Map<Address, Size> = Map() }

fn latest_round(ledger: Ledger, number: Number) -> Round {
  manuscript = ledger.manuscripts.at(number)
  start = ledger.manuscripts.versions.at(manuscript.latest).mail
  var round = Round { last_step: start }
  for position in ledger.history(number) {
    entry = ledger.entries[position]
    :applied(_, step) = entry.outcome else continue
    if position <= start { continue }
    round.last_step = position
    if step == :invitation {
      for reviewer in entry.invited {
        if reviewer != manuscript.author { _ = round.owing.get_or_insert(reviewer, position) }
      }
    } else if step == :report {
      round.reports += 1
      round.owing.retain((reviewer, _) => entry.mail.sender != reviewer)
    }
  }

  round
}
