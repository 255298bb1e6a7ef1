// The ledger: every mail that has been seen, what came of it, and the manuscripts that resulted.
import ./address { Address }
import ./mail { Fingerprint, Mail }
import ./manuscripts { Manuscripts, Number }
import ./placing { Placement, place }
import ./roles { Problem }
import ./steps { State, Step }

pub type Outcome =
  | submitted(Number)
  | applied(Number, Step)
  | rejected(Number, Step, State)  // The table doesn't allow the step from that state.
  | noted(Number)
  | unplaced(Number?, Problem)

pub fn Outcome.manuscript(self) -> Number? {
  match self {
    :submitted(number) | :applied(number, _) | :rejected(number, _, _) | :noted(number) => number
    :unplaced(number, _) => number
  }
}

pub data Entry { mail: Mail, outcome: Outcome }

pub type Ledger {
  pub readonly editors: List<Address>,
  pub readonly entries: List<Entry> = [],
  pub readonly manuscripts: Manuscripts = Manuscripts(),

  // These three are indexes of `entries`.
  seen: Set<Fingerprint> = Set(),
  by_message_id: Map<Text, Size> = Map(),
  histories: Map<Number, List<Size>> = Map(),
}

pub fn Ledger.new(take editors: List<Address>) -> Ledger { Ledger { editors } }

pub fn Ledger.set_editors(edit self, take editors: List<Address>) { @editors = editors }

pub fn Ledger.has_seen(self, mail: Mail) -> Bool { @seen.has(mail.fingerprint) }

pub fn Ledger.entry_with_id(self, message_id: Str) -> read Entry? {
  @entries[try @by_message_id.get(message_id)]
}

// Returns the positions in `entries` of a manuscript's mail, oldest first.
pub fn Ledger.history(self, number: Number) -> [Size] {
  @histories.get(number) else panic("a manuscript's history begins with its submission")
}

pub fn Ledger.record_all(edit self, mails: [Mail]) {
  for each in mails { @record(each) }
}

// Places a mail and takes its step, unless it has been seen before.
pub fn Ledger.record(edit self, mail: Mail) {
  if @has_seen(mail) { return }
  @add(mail, place(self, mail))
}

// Adds an entry that was saved, by taking its step again. So a loaded ledger keeps the same rules
// as any other. Returns false if the entry couldn't have followed those before it.
pub fn Ledger.restore(edit self, entry: Entry) -> Bool {
  placement: Placement = match entry.outcome {
    :submitted(_) => :submission(entry.mail.sender else return false)
    :applied(number, step) | :rejected(number, step, _) => :step(number, step)
    :noted(number) => :note(number)
    :unplaced(number, problem) => :nowhere(number, problem)
  }

  if @has_seen(entry.mail) { return false }
  if placement.manuscript() is some(number) and not @manuscripts.has(number) { return false }
  @add(entry.mail, placement)
  @entries[@entries.size - 1].outcome == entry.outcome
}

fn Ledger.add(edit self, mail: Mail, placement: Placement) {
  position = @entries.size
  outcome: Outcome = match placement {
    :submission(author) => :submitted(@manuscripts.receive(author, position))
    :step(number, step) => if @manuscripts.apply(number, step, position) {
      :applied(number, step)
    } else {
      :rejected(number, step, @manuscripts.at(number).state)
    }
    :note(number) => :noted(number)
    :nowhere(number, problem) => :unplaced(number, problem)
  }

  if outcome.manuscript() is some(number) { @histories.get_or_insert(number, []).push(position) }

  // A damaged mail leaves its ID free for a whole copy, which the next export may have.
  if mail.id is some(id) and not mail.is_damaged and not @by_message_id.has(id) {
    @by_message_id[id] = position
  }

  @seen.add(mail.fingerprint)
  @entries.push(Entry { mail, outcome })
}
