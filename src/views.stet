// What the commands print. Text from mail goes through `format_table`, which makes it safe to show.
import time
import unicode
import ./folder { Imported }
import ./ledger { Entry, Outcome }
import ./mail { Mail }
import ./manuscripts { label }

pub fn imported(result: Imported) -> Text {
  rejected = result.new.count(entry => entry.outcome is :rejected(_, _, _))
  unplaced = result.new.count(entry => entry.outcome is :unplaced(_, _))
  placed = result.new.size - rejected - unplaced
  var text = if result.new.is_empty() { "" } else { mail_table(result.new) + "\n" }
  text.add("{placed} placed, {rejected} rejected, {unplaced} unplaced, ")
  text.add("{result.seen_before} seen before")
  if result.unsent > 0 { text.add(", {result.unsent} skipped as unsent") }
  text + "\n"
}

fn mail_table(entries: [Entry]) -> Text {
  rows = entries.map(entry => row([
    date(entry.mail),
    sender(entry.mail),
    if entry.outcome.manuscript() is some(number) { label(number) } else { "-" },
    entry.mail.subject,
    describe(entry.outcome),
  ]))

  table_of(["DATE", "FROM", "MANUSCRIPT", "SUBJECT", "RESULT"], rows)
}

fn describe(outcome: Outcome) -> Text {
  match outcome {
    :submitted(_) => "submission"
    :applied(_, step) => step.label
    :rejected(_, step, state) => "rejected: no {step.label} in the state \"{state.label}\""
    :noted(_) => "correspondence"
    :unplaced(_, problem) => "unplaced: {problem.message}"
  }
}

fn date(mail: Mail) -> Text { mail.arrived.map(moment => "{time.date(moment)}") else "-" }

fn sender(mail: Mail) -> Text { mail.sender.map(address => "{address}") else "-" }

fn row(take cells: List<Text>) -> List<Text> { cells }

fn table_of(take heading: List<Text>, take rows: List<List<Text>>) -> Text {
  rows.insert(0, heading)
  unicode.format_table(rows, [])
}
