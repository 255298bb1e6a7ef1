// What the commands print. Text from mail goes through `format_table`, which makes it safe to show.
import time
import unicode
import ./folder { Imported }
import ./ledger { Entry, Ledger, Outcome }
import ./mail { Mail }
import ./manuscripts { Number, label }
import ./subjects
import ./waiting { Wait }

pub fn imported(result: Imported) -> Text {
  rejected = result.new.count(entry => entry.outcome is :rejected(_, _, _))
  unplaced = result.new.count(entry => entry.outcome is :unplaced(_, _))
  placed = result.new.size - rejected - unplaced
  var text = if result.new.is_empty() { "" } else { mail_table(result.new) + "\n" }
  text.add("{placed} placed, {rejected} rejected, {unplaced} unplaced, ")
  text.add("{result.seen_before} seen before")
  if result.unsent > 0 { text.add(", {result.unsent} skipped as unsent") }
  text + "\n"
}

// The editor's own work comes first, and then each other person's.
pub fn waiting_list(ledger: Ledger) -> Text {
  waits =
    waiting.waits(ledger).sorted_by(wait => (wait.need is not :reviewers | :decision, whom(wait)))
  if waits.is_empty() { return "Nothing is waiting.\n" }
  rows = waits.map(wait => row([
    whom(wait),
    what(wait),
    date(ledger.entries[wait.since].mail),
    label(wait.number),
    "{wait.reports}",
    title(ledger, wait.number),
  ]))

  table_of(["WAITING ON", "FOR", "SINCE", "MANUSCRIPT", "REPORTS", "TITLE"], rows)
}

fn whom(wait: Wait) -> Text {
  match wait.need {
    :reviewers | :decision => "editor"
    :report(none) => "unnamed reviewers"
    :report(some(person)) | :revision(person) => "{person}"
  }
}

fn what(wait: Wait) -> Text {
  match wait.need {
    :reviewers => "reviewers"
    :report(_) => "report"
    :decision => "decision"
    :revision(_) => "revision"
  }
}

fn title(ledger: Ledger, number: Number) -> Text {
  subjects.title(ledger.entries[ledger.history(number)[0]].mail.subject)
}

fn mail_table(entries: [Entry]) -> Text {
  rows = entries.map(entry => row([
    date(entry.mail),
    sender(entry.mail),
    if entry.outcome.manuscript() is some(number) { label(number) } else { "-" },
    entry.mail.subject,
    describe(entry.outcome),
  ]))

  table_of(["DATE", "FROM", "MANUSCRIPT", "SUBJECT", "RESULT"], rows)
}

fn describe(outcome: Outcome) -> Text {
  match outcome {
    :submitted(_) => "submission"
    :applied(_, step) => step.label
    :rejected(_, step, state) => "rejected: no {step.label} in the state \"{state.label}\""
    :noted(_) => "correspondence"
    :unplaced(_, problem) => "unplaced: {problem.message}"
  }
}

fn date(mail: Mail) -> Text { mail.arrived.map(moment => "{time.date(moment)}") else "-" }

fn sender(mail: Mail) -> Text { mail.sender.map(address => "{address}") else "-" }

fn row(take cells: List<Text>) -> List<Text> { cells }

fn table_of(take heading: List<Text>, take rows: List<List<Text>>) -> Text {
  rows.insert(0, heading)
  unicode.format_table(rows, [])
}
