// What the commands print. Text from mail goes through `format_table`, which makes it safe to show.
import time
import unicode
import ./filing
import ./folder { Imported }
import ./ledger { Entry, Ledger, Outcome }
import ./mail { Mail }
import ./manuscripts { Number, Version, label }
import ./subjects
import ./waiting { Wait }

pub fn imported(result: Imported) -> Text {
  rejected = result.new.count(entry => entry.outcome is :rejected(_, _, _))
  unplaced = result.new.count(entry => entry.outcome is :unplaced(_, _))
  placed = result.new.size - rejected - unplaced
  var text = if result.new.is_empty() { "" } else { mail_table(result.ledger, result.new) + "\n" }
  text.add("{placed} placed, {rejected} rejected, {unplaced} unplaced, ")
  text.add("{result.seen_before} seen before")
  if result.unsent > 0 { text.add(", {result.unsent} skipped as unsent") }
  text + "\n"
}

// Shows the mail that has just been placed by hand.
pub fn placed(ledger: Ledger) -> Text { mail_table(ledger, ledger.entries.last_items(1)) }

// The editor's own work comes first, and then each other person's.
pub fn waiting_list(ledger: Ledger) -> Text {
  waits =
    waiting.waits(ledger).sorted_by(wait => (wait.need is not :reviewers | :decision, whom(wait)))
  if waits.is_empty() { return "Nothing is waiting.\n" }
  rows = waits.map(wait => wait_row(ledger, wait))
  table_of(["WAITING ON", "FOR", "SINCE", "MANUSCRIPT", "REPORTS", "TITLE"], rows)
}

fn wait_row(ledger: Ledger, wait: Wait) -> List<Text> {
  [
    whom(wait),
    what(wait),
    date(ledger.entries[wait.since].mail),
    label(wait.number),
    "{wait.reports}",
    title(ledger, wait.number),
  ]
}

fn whom(wait: Wait) -> Text {
  match wait.need {
    :reviewers | :decision => "editor"
    :report(none) => "unnamed reviewers"
    :report(some(person)) | :revision(person) => "{person}"
  }
}

fn what(wait: Wait) -> Text {
  match wait.need {
    :reviewers => "reviewers"
    :report(_) => "report"
    :decision => "decision"
    :revision(_) => "revision"
  }
}

fn title(ledger: Ledger, number: Number) -> Text {
  subjects.title(ledger.entries[ledger.history(number)[0]].mail.subject)
}

pub fn unplaced(ledger: Ledger, with_dismissed: Bool) -> Text {
  var entries = ledger.unplaced()
  if entries.is_empty() { return "Every mail was placed.\n" }
  entries.retain(entry => with_dismissed or not ledger.is_dismissed(entry))
  if entries.is_empty() {
    "Every mail was placed or dismissed.\n"
  } else {
    mail_table(ledger, entries)
  }
}

// `folder_name` is the ledger's folder, as the user named it.
pub fn history(ledger: Ledger, number: Number, folder_name: Str) -> Text {
  manuscript = ledger.manuscripts.at(number)
  summary: List<List<Text>> = [
    [label(number), title(ledger, number)],
    ["Author", "{manuscript.author}"],
    ["State", manuscript.state.label],
  ]

  versions = ledger.manuscripts.chain(number)
  var events = List<List<Text>>(), files = List<List<Text>>()
  for position in ledger.history(number) {
    entry = ledger.entries[position]
    event = match versions.first_where(version => version.mail == position) {
      some(version) => "{describe(entry)}: {describe_version(ledger, version)}"
      none => describe(entry)
    }

    mail = entry.mail
    events.push(["{ledger.number_of(mail)}", date(mail), sender(mail), mail.subject, event])
    for path in filing.paths(entry) { files.push(["{folder_name}/{path}"]) }
  }

  [
    unicode.format_table(summary, []),
    table_of(["MAIL", "DATE", "FROM", "SUBJECT", "RESULT"], events),
    table_of(["FILES"], files),
  ].join("\n")
}

fn describe_version(ledger: Ledger, version: Version) -> Text {
  link = version.replaces else return "version {version.ordinal}"
  "version {version.ordinal}, replaces version {ledger.manuscripts.versions.at(link).ordinal}"
}

fn mail_table(ledger: Ledger, entries: [Entry]) -> Text {
  rows = entries.map(entry => mail_row(ledger, entry))
  table_of(["MAIL", "DATE", "FROM", "MANUSCRIPT", "SUBJECT", "RESULT"], rows)
}

fn mail_row(ledger: Ledger, entry: Entry) -> List<Text> {
  [
    "{ledger.number_of(entry.mail)}",
    date(entry.mail),
    sender(entry.mail),
    if entry.outcome.manuscript() is some(number) { label(number) } else { "-" },
    entry.mail.subject,
    describe(entry) + if ledger.is_dismissed(entry) { " (dismissed)" } else { "" },
  ]
}

fn describe(entry: Entry) -> Text {
  result = describe_outcome(entry.outcome)
  person = entry.placed_for else return result
  if entry.mail.sender == person { "{result}, by hand" } else { "{result}, by hand for {person}" }
}

fn describe_outcome(outcome: Outcome) -> Text {
  match outcome {
    :submitted(_) => "submission"
    :applied(_, step) => step.label
    :rejected(_, step, state) => "rejected: no {step.label} in the state \"{state.label}\""
    :noted(_) => "correspondence"
    :unplaced(_, problem) => "unplaced: {problem.message}"
  }
}

fn date(mail: Mail) -> Text { mail.arrived.map(moment => "{time.date(moment)}") else "-" }

fn sender(mail: Mail) -> Text { mail.sender.map(address => "{address}") else "-" }

fn table_of(take heading: List<Text>, take rows: List<List<Text>>) -> Text {
  rows.insert(0, heading)
  for edit cells in rows {
    for column in 0..cells.size - 1 { cells[column] = shortened(cells[column]) }
  }

  unicode.format_table(rows, [])
}

// One long subject would otherwise widen every row. The last column isn't padded, so it stays
// whole.
const max_cell_chars = 60

fn shortened(cell: Str) -> Text {
  if cell.char_count() <= max_cell_chars { return cell }
  var text = ""
  for c in cell.char_list().first_items(max_cell_chars - 1) { text.push_char(c) }
  text + "…"
}

test "a long cell is shortened, unless it's the last" {
  long = "é".repeat(61)
  expect table_of(["A", "B"], [[long, long]]).lines()[1] == "{"é".repeat(59)}…  {long}"
}
