// Works out which manuscript a new mail belongs to, and what it asks for. It changes nothing.
import ./address { Address }
import ./intents { Party, Problem }
import ./ledger { Entry, Ledger }
import ./ledger_spec {
  is_known, is_placed_after, nearest_in, placed_since_in, position_of_id, thread_in,
}
import ./mail { Mail }
import ./manuscripts { Number }
import ./routing_spec {
  asks_to_decide, has_parent, is_planted, is_prompted, points_only_to, points_to,
}
import ./steps { Step }
import ./subjects { Tag, front, numbers_in }

pub type Placement =
  | submission(Address)
  | step(Number, Step)
  | note(Number)
  | nowhere(Number?, Problem)

// Returns the manuscript that has to be in the ledger already.
pub fn Placement.manuscript(self) -> Number? {
  match self {
    :submission(_) => none
    :step(number, _) | :note(number) => number
    :nowhere(number, _) => number
  }
}

// Returns where an import puts a new mail. routing_spec.stet writes out each of these claims.
pub fn route(ledger: Ledger, mail: Mail) -> Placement {
  // Whether the mail starts a manuscript.
  claim routing_spec.starts_one_if_submitted(ledger, mail, result)
  claim routing_spec.starts_none_twice(ledger, mail, result)

  // Which manuscript it joins.
  claim routing_spec.joins_only_where_it_points(ledger, mail, result)
  claim routing_spec.reaches_the_one_it_points_to(ledger, mail, result)

  // Which step it asks for.
  claim routing_spec.step_fits_sender(ledger, mail, result)
  claim routing_spec.step_fits_tags(ledger, mail, result)
  claim routing_spec.withdrawal_fits_tags(ledger, mail, result)

  // What must never take a step.
  claim routing_spec.ruling_names_no_other(ledger, mail, result)
  claim routing_spec.untagged_step_has_document(ledger, mail, result)
  claim if mail.is_damaged or mail.is_auto_reply { result is :note(_) | :nowhere(_, _) }

  // Why it's unplaced.
  claim routing_spec.reason_is_true(ledger, mail, result)

  if mail.is_damaged { return :nowhere(none, :damaged) }
  if mail.id is some(id) and ledger.entry_with_id(id) is not none {
    return :nowhere(none, :reused_id)
  }

  sender = mail.sender else return :nowhere(none, :no_sender)

  tags = tags_of(ledger, mail)
  if tags == [:submission] and not points_to_own_open(ledger, mail) {
    if ledger.editors.has(sender) { return :nowhere(none, :wrong_tag) }
    if mail.attachments.is_empty() { return :nowhere(none, :no_attachment) }
    return :submission(sender)
  }

  number = match follow(ledger, mail) {
    :found(number) => number
    :lost(problem) => return :nowhere(none, if tags.size > 1 { :several_tags } else { problem })
  }

  if mail.is_auto_reply { return :note(number) }
  party = party_of(ledger, number, sender)

  // This comes before the count of tags, so that an editor who answers a planted [accept] with
  // "[decline] [accept]" is told that a tag may be quoted, and not just that there are several.
  if stop_if_unmeant(ledger, mail, number, party, tags) is some(stopped) { return stopped }
  if tags.size > 1 { return :nowhere(number, :several_tags) }

  // An editor's mistyped decision mustn't pass for correspondence.
  if party == :editor
      and tags.is_empty()
      and subjects.may_have_tag(mail.subject, unshared_parent_subjects(ledger, mail)) {
    return :nowhere(number, :unclear_tag)
  }

  match intents.intent_of(party, tags.first(), intents.attached(mail)) {
    :step(step) => :step(number, step)
    :note => :note(number)
    :unclear(problem) => :nowhere(number, problem)
  }
}

fn is_editors_decision(ledger: Ledger, mail: Mail) -> Bool {
  claim result == asks_to_decide(ledger, mail)

  mail.sender is some(sender)
    and ledger.editors.has(sender)
    and tags_of(ledger, mail).any(tag => tag.is_decision())
}

pub fn tags_of(ledger: Ledger, mail: Mail) -> List<Tag> {
  if mail.is_auto_reply { return [] }
  parent_subjects = unshared_parent_subjects(ledger, mail)
  if parent_subjects.size < mail.parent_ids().size {
    return subjects.front_tags(mail.subject).keys()
  }

  subjects.own_tags(mail.subject, parent_subjects).keys()
}

// Returns the subjects of the mails that this one directly answers, leaving out any that's missing
// or has a shared Message-ID.
fn unshared_parent_subjects(ledger: Ledger, mail: Mail) -> List<Str> {
  positions = mail.parent_ids().filter_map(id => ledger.unshared_with_id(id))
  positions.map(at => ledger.entries[at].mail.subject[..])
}

// Returns the position of the nearest mail before this one in its thread that's known.
fn nearest_in_thread(ledger: Ledger, mail: Mail) -> Size? {
  claim result == nearest_in(ledger.entries, mail)

  for id in mail.ancestor_ids {
    if ledger.unshared_with_id(id) is some(at) { return at }
  }

  none
}

// Returns the manuscript of the nearest known mail in the thread. If that led nowhere, the editor
// may since have placed a mail further up.
fn thread_of(ledger: Ledger, mail: Mail) -> Number? {
  claim result == thread_in(ledger.entries, mail)

  nearest = try nearest_in_thread(ledger, mail)
  if ledger.entries[nearest].outcome.manuscript() is some(number) { return number }
  ledger.entries[try placed_since(ledger, mail, nearest)].outcome.manuscript()
}

// Returns the position of the nearest mail in the thread that was placed by hand after this entry.
fn placed_since(ledger: Ledger, mail: Mail, position: Size) -> Size? {
  claim result == placed_since_in(ledger.entries, mail, position)

  for done, id in mail.ancestor_ids {
    invariant every i in 0..done {
      not is_placed_after(ledger.entries, mail.ancestor_ids[i], position)
    }

    if ledger.unshared_with_id(id) is some(at)
        and at > position
        and ledger.entries[at].is_by_hand() {
      prove is_placed_after(ledger.entries, id, position)
      return at
    }
  }

  none
}

type Lead = found(Number) | lost(Problem)

// Finds the manuscript by the mail's thread, or else by a number in a file name or the subject.
fn follow(ledger: Ledger, mail: Mail) -> Lead {
  claim if result is :found(number) {
    ledger.manuscripts.has(number) and points_only_to(ledger, mail, number)
  }

  claim every number: Number {
    if ledger.manuscripts.has(number) and points_only_to(ledger, mail, number) {
      result == :found(number)
    }
  }

  claim if result is :found(number) and thread_in(ledger.entries, mail) is some(thread) {
    number == thread
  }

  numbers = numbers_pointed_to(ledger, mail).keys()
  prove if numbers.size > 1 {
    numbers[0] != numbers[1]
      and points_to(ledger, mail, numbers[0])
      and points_to(ledger, mail, numbers[1])
  }

  match numbers {
    [] => :lost(:no_manuscript)
    [number] => if ledger.manuscripts.has(number) { :found(number) } else { :lost(:unknown_number) }
    else => :lost(:several_manuscripts)
  }
}

fn numbers_pointed_to(ledger: Ledger, mail: Mail) -> Set<Number> {
  claim every number: Number { result.has(number) == points_to(ledger, mail, number) }

  nearest = nearest_in_thread(ledger, mail)
  thread = thread_of(ledger, mail)

  // If the answered mail is unknown, a number after "Re:" may be one that it only mentioned. That's
  // still the best lead that there is, but it's too weak for a decision.
  is_adrift =
    thread is none and mail.ancestor_ids.first() is some(id) and ledger.unshared_with_id(id) is none
  needs_front = is_adrift and is_editors_decision(ledger, mail)
  var numbers = numbers_in(if needs_front { front(mail.subject) } else { mail.subject })
  if nearest is some(at) and (needs_front or not is_adrift) {
    numbers = numbers.difference(numbers_in(ledger.entries[at].mail.subject))
  }

  if thread is some(number) {
    numbers.add(number)
  } else {
    spec in_subject = numbers

    // Without these two, the claim needs a long search.
    prove every number in in_subject { points_to(ledger, mail, number) } by {
      unfold points_to(ledger, mail, number)
    }

    prove every number: Number {
      if any name in mail.attachments { numbers_in(name).has(number) } {
        points_to(ledger, mail, number)
      }
    }

    for at, name in mail.attachments {
      invariant every number: Number {
        numbers.has(number)
          == (in_subject.has(number)
            or any i in 0..at { numbers_in(mail.attachments[i]).has(number) })
      }

      numbers.add_all(numbers_in(name))
    }
  }

  numbers
}

// Authors tag a revision [submission] too, and that mustn't start a second manuscript.
fn points_to_own_open(ledger: Ledger, mail: Mail) -> Bool {
  claim if result {
    any number: Number { points_to(ledger, mail, number) }
  }

  numbers_pointed_to(ledger, mail).any(number => {
    manuscript = ledger.manuscripts.all.get(number - 1) else return false
    mail.sender == manuscript.author and not manuscript.state.is_closed()
  })
}

// The author comes first, so that one who becomes an editor can't decide on their own manuscript.
fn party_of(ledger: Ledger, number: Number, sender: Address) -> Party {
  if sender == ledger.manuscripts.at(number).author { return :author }
  if ledger.editors.has(sender) { return :editor }
  was_invited = ledger.history(number).any(position => {
    entry = ledger.entries[position]
    entry.outcome is :applied(_, :invitation) and entry.invited.has(sender)
  })

  if was_invited { :reviewer } else { :outsider }
}

// A decision or a withdrawal can't be undone, so one that may be unmeant is left unplaced. These
// are all the checks for that, and the first that fails gives the reason.
fn stop_if_unmeant(
  ledger: Ledger,
  mail: Mail,
  number: Number,
  party: Party,
  tags: [Tag],
) -> Placement? {
  is_decision = party == :editor and tags is [only] and only.is_decision()
  is_withdrawal = party == :author and tags == [:withdraw]

  // Some mail programs answer with the subject unchanged, so a tag at the front may be someone
  // else's.
  if party == :editor
      and tags.any(tag => tag.is_decision() and may_echo_decision(ledger, mail, number, tag)) {
    return :nowhere(number, :unclear_tag)
  }

  if is_withdrawal and may_echo_withdrawal(ledger, mail) { return :nowhere(number, :unclear_tag) }
  if is_decision and not is_meant_for(ledger, mail, number) {
    return :nowhere(number, :not_to_author)
  }

  if (is_decision or is_withdrawal) and names_another(ledger, mail, number) {
    return :nowhere(none, :several_manuscripts)
  }

  none
}

// An editor may repeat any editor's decision, but nobody else's tag.
fn may_echo_decision(ledger: Ledger, mail: Mail, number: Number, tag: Tag) -> Bool {
  require ledger.manuscripts.has(number)
  claim result == is_planted(ledger, mail, number, tag)

  all_parents(ledger, mail).any(position => {
    parent = ledger.entries[position].mail
    is_from_editor = parent.sender is some(sender) and party_of(ledger, number, sender) == :editor
    not is_from_editor and subjects.front_tags(parent.subject).has(tag)
  })
}

// An author may repeat only their own [withdraw].
fn may_echo_withdrawal(ledger: Ledger, mail: Mail) -> Bool {
  claim result == is_prompted(ledger, mail)

  all_parents(ledger, mail).any(position => {
    parent = ledger.entries[position].mail
    parent.sender != mail.sender and subjects.front_tags(parent.subject).has(:withdraw)
  })
}

// Returns the positions of all the mail that a reply may directly answer, even if it's damaged or
// has a shared Message-ID.
fn all_parents(ledger: Ledger, mail: Mail) -> List<Size> {
  claim every at in result {
    at < ledger.entries.size and has_parent(mail, ledger.entries[at].mail)
  }

  claim every at, earlier in ledger.entries {
    if has_parent(mail, earlier.mail) { result.has(at) }
  }

  ids = mail.parent_ids()
  var positions = List<Size>()
  for done, id in ids {
    invariant every at, earlier in ledger.entries {
      if earlier.mail.id is some(own) and ids[..done].has(own) { positions.has(at) }
    }

    positions.extend(ledger.all_with_id(id))
  }

  positions
}

// Anyone can lead a thread to a manuscript, so a decision has to show by itself that it's for this
// one. A fresh mail records a decision that went to a co-author or by phone.
fn is_meant_for(ledger: Ledger, decision: Mail, number: Number) -> Bool {
  decision.recipients.has(ledger.manuscripts.at(number).author)
    or (decision.is_fresh() and numbers_in(front(decision.subject)).has(number))
}

// Even a number that looks quoted may have been typed.
fn names_another(ledger: Ledger, mail: Mail, number: Number) -> Bool {
  numbers_in(mail.subject).any(other => other != number and ledger.manuscripts.has(other))
}
