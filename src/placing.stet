// Works out which manuscript a new mail belongs to, and what it asks for. It changes nothing.
import ./address { Address }
import ./ledger { Entry, Ledger }
import ./mail { Mail }
import ./manuscripts { Number }
import ./roles { Party, Problem }
import ./steps { Step }
import ./subjects

pub type Placement =
  | submission(Address)
  | step(Number, Step)
  | note(Number)
  | nowhere(Number?, Problem)

// Returns the manuscript that has to be in the ledger already.
pub fn Placement.manuscript(self) -> Number? {
  match self {
    :submission(_) => none
    :step(number, _) | :note(number) => number
    :nowhere(number, _) => number
  }
}

type Lead = found(Number) | lost(Problem)

pub fn place(ledger: Ledger, mail: Mail) -> Placement {
  claim if result is :step(number, step) {
    ledger.manuscripts.has(number)
      and mail.sender is some(sender)
      and (step == :revision) == (sender == ledger.manuscripts.all[number - 1].author)
      and (step is :revision | :report or ledger.editors.has(sender))
  }

  if mail.is_damaged { return :nowhere(none, :damaged) }
  if mail.id is some(id) and ledger.entry_with_id(id) is not none {
    return :nowhere(none, :reused_id)
  }

  sender = mail.sender else return :nowhere(none, :no_sender)

  answered = answered_subject(ledger, mail)
  tags = if mail.is_auto_reply { [] } else { subjects.own_tags(mail.subject, answered).keys() }
  lead = follow(ledger, mail)
  if tags == [:submission] and not is_open_manuscript_of(ledger, lead, sender) {
    if ledger.editors.has(sender) { return :nowhere(none, :wrong_tag) }
    if mail.attachments.is_empty() { return :nowhere(none, :no_attachment) }
    return :submission(sender)
  }

  number = match lead {
    :found(number) => number
    :lost(problem) => return :nowhere(none, problem)
  }

  if mail.is_auto_reply { return :note(number) }
  if tags.size > 1 { return :nowhere(number, :several_tags) }

  // An editor's mistyped decision mustn't pass for correspondence.
  party = party_of(ledger, number, sender)
  if party == :editor and tags.is_empty() and subjects.may_have_tag(mail.subject, answered) {
    return :nowhere(number, :unclear_tag)
  }

  match roles.role(party, tags.first(), not mail.attachments.is_empty()) {
    :step(step) => :step(number, step)
    :note => :note(number)
    :unclear(problem) => :nowhere(number, problem)
  }
}

// Returns the subject of the mail that this one directly answers, if that's in the ledger.
fn answered_subject(ledger: Ledger, mail: Mail) -> Str? {
  entry = try ledger.entry_with_id(try mail.answers.first())
  entry.mail.subject
}

// Returns the nearest mail before this one in its thread that's in the ledger.
fn nearest_in_thread(ledger: Ledger, mail: Mail) -> read Entry? {
  for id in mail.answers {
    if ledger.entry_with_id(id) is some(entry) { return entry }
  }

  none
}

// Finds the manuscript by the mail's thread, or else by a number in a file name or the subject.
fn follow(ledger: Ledger, mail: Mail) -> Lead {
  nearest = nearest_in_thread(ledger, mail)
  thread = nearest?.outcome.manuscript()

  // If the answered mail is unknown, a number after "Re:" may be one that it only mentioned.
  may_quote =
    thread is none and not mail.answers.is_empty() and answered_subject(ledger, mail) is none
  var numbers =
    subjects.numbers_in(if may_quote { subjects.front(mail.subject) } else { mail.subject })
  if nearest is some(earlier) {
    numbers = numbers.difference(subjects.numbers_in(earlier.mail.subject))
  }

  if thread is some(number) {
    numbers.add(number)
  } else {
    for name in mail.attachments { numbers.add_all(subjects.numbers_in(name)) }
  }

  match numbers.keys() {
    [] => :lost(:no_manuscript)
    [number] => if ledger.manuscripts.has(number) { :found(number) } else { :lost(:unknown_number) }
    else => :lost(:several_manuscripts)
  }
}

// Authors tag a revision [submission] too, and that mustn't start a second manuscript.
fn is_open_manuscript_of(ledger: Ledger, lead: Lead, sender: Address) -> Bool {
  :found(number) = lead else return false
  manuscript = ledger.manuscripts.at(number)
  manuscript.author == sender and not manuscript.state.is_closed()
}

// The author comes first, so that one who becomes an editor can't decide on their own manuscript.
fn party_of(ledger: Ledger, number: Number, sender: Address) -> Party {
  if sender == ledger.manuscripts.at(number).author { return :author }
  if ledger.editors.has(sender) { return :editor }
  was_invited = ledger.history(number).any(position => {
    entry = ledger.entries[position]
    entry.outcome is :applied(_, :invitation) and entry.invited.has(sender)
  })

  if was_invited { :reviewer } else { :outsider }
}
