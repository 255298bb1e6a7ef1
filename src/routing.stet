// Works out which manuscript a new mail belongs to, and what it asks for. It changes nothing.
import ./address { Address }
import ./intents { Party, Problem, has_document }
import ./ledger { Entry, Ledger }
import ./ledger_spec {
  is_known, is_placed_after, nearest_in, placed_since_in, position_of_id, thread_in,
}
import ./mail { Mail }
import ./manuscripts { Number }
import ./steps { Step }
import ./subjects { Tag, front, numbers_in }

pub type Placement =
  | submission(Address)
  | step(Number, Step)
  | note(Number)
  | nowhere(Number?, Problem)

// Returns the manuscript that has to be in the ledger already.
pub fn Placement.manuscript(self) -> Number? {
  match self {
    :submission(_) => none
    :step(number, _) | :note(number) => number
    :nowhere(number, _) => number
  }
}

type Lead = found(Number) | lost(Problem)

pub fn route(ledger: Ledger, mail: Mail) -> Placement {
  claim if result is :step(number, step) {
    ledger.manuscripts.has(number)
      and mail.sender is some(sender)
      and (step is :revision | :withdrawal) == (sender == ledger.manuscripts.all[number - 1].author)
      and (step is :revision | :withdrawal | :report or ledger.editors.has(sender))
  }

  // A mail goes to a manuscript only if it points to that one and to no other.
  claim if result.manuscript() is some(number) { points_only_to(ledger, mail, number) }
  claim if thread_in(ledger.entries, mail) is some(thread) and result.manuscript() is some(number) {
    number == thread
  }

  // A readable mail that points to just one manuscript does go there. The exceptions are a
  // [submission] that points to someone else's or to a closed one, and an editor's decision or the
  // author's withdrawal whose subject names another.
  claim every number: Number {
    if is_readable(ledger.entries, mail)
        and ledger.manuscripts.has(number)
        and points_only_to(ledger, mail, number) {
      manuscript = ledger.manuscripts.all[number - 1]
      tags = tags_of(ledger, mail)
      is_author = mail.sender == manuscript.author
      is_own_open = is_author and manuscript.state is not :accepted | :declined | :withdrawn
      is_ruling = if is_author { tags == [:withdraw] } else { asks_to_decide(ledger, mail) }
      result.manuscript() == number
        or (tags == [:submission] and not is_own_open)
        or (is_ruling
          and not names_only(ledger, mail, number)
          and result == :nowhere(none, :several_manuscripts))
    }
  }

  // A decision or a withdrawal names no other manuscript, even in a subject that it quotes.
  claim if result is :step(number, :revise | :accept | :decline | :withdrawal) {
    names_only(ledger, mail, number)
  }

  // A mail asks for a decision exactly if an editor who isn't the author gave it just that tag,
  // which nobody planted, and sent it to the author or named the manuscript at the front of a fresh
  // mail. The author's document or tagged attachment is a revision, and anyone else's tagged report
  // is a report.
  claim if result.manuscript() is some(number) and mail.sender is some(sender) {
    tags = tags_of(ledger, mail)
    is_author = sender == ledger.manuscripts.all[number - 1].author
    is_editor = not is_author and ledger.editors.has(sender)
    is_meant = mail.recipients.has(ledger.manuscripts.all[number - 1].author)
      or (mail.is_fresh() and numbers_in(front(mail.subject)).has(number))
    may_decide =
      is_editor and is_meant and tags is [tag] and not is_planted(ledger, mail, number, tag)
    (result is :step(_, :accept)) == (may_decide and tags == [:accept])
      and (result is :step(_, :decline)) == (may_decide and tags == [:decline])
      and (result is :step(_, :revise)) == (may_decide and tags == [:revise])
      and (result is :step(_, :invitation)) == (is_editor and tags == [:review])
      and (result is :step(_, :revision))
        == (is_author
          and not mail.attachments.is_empty()
          and not mail.is_auto_reply
          and (tags is [:revision] | [:submission] or (tags.is_empty() and has_document(mail))))
      and if not is_author and not is_editor and tags == [:report] { result is :step(_, :report) }
  }

  // A mail asks to withdraw exactly if the author gave it just that tag, and nobody prompted it.
  // Anyone else is told that the tag isn't theirs.
  claim if result.manuscript() is some(number) {
    is_author = mail.sender == ledger.manuscripts.all[number - 1].author
    is_asking = tags_of(ledger, mail) == [:withdraw]
    (result is :step(_, :withdrawal)) == (is_asking and is_author and not is_prompted(ledger, mail))
      and if is_asking and not is_author { result is :nowhere(_, :wrong_tag) }
  }

  // An untagged mail is only a revision or a report if it has more than a mail program's wrapping
  // and files that may be logos or the like.
  claim if result is :step(_, _) and tags_of(ledger, mail).is_empty() { has_document(mail) }

  // Nobody can plant a decision in a mail that an editor will answer.
  claim if result is :step(number, step) and step.is_decision() {
    every tag in tags_of(ledger, mail) { not is_planted(ledger, mail, number, tag) }
  }

  // Nor can anyone plant a withdrawal in a mail that the author will answer.
  claim if result is :step(_, :withdrawal) { not is_prompted(ledger, mail) }

  // Only a tagged mail with an attachment starts a manuscript, and a fresh one from an author does.
  claim if result is :submission(_) { is_submission(ledger, mail) }
  claim if is_submission(ledger, mail)
      and every number: Number { not points_to(ledger, mail, number) } {
    result is :submission(_)
  }

  // An open manuscript is never entered a second time by its author's mail that points to it.
  claim every number: Number {
    if result is :submission(_)
        and ledger.manuscripts.has(number)
        and points_to(ledger, mail, number) {
      manuscript = ledger.manuscripts.all[number - 1]
      mail.sender != manuscript.author or manuscript.state is :accepted | :declined | :withdrawn
    }
  }

  // What these reasons say of an unplaced mail's own headers, tags and files is true.
  claim if result is :nowhere(_, problem) {
    tags = tags_of(ledger, mail)
    match problem {
      :damaged => mail.is_damaged
      :reused_id => mail.id is some(id) and position_of_id(ledger.entries, id) is not none
      :no_sender => mail.sender is none
      :several_tags => tags.size > 1
      :no_attachment => mail.attachments.is_empty()
      :unclear_attachment => not mail.attachments.is_empty() and not has_document(mail)
      :no_manuscript => not tags.has(:submission)
      else => true
    }
  }

  // A damaged mail or an automatic reply moves nothing.
  claim if mail.is_damaged or mail.is_auto_reply { result is :note(_) | :nowhere(_, _) }

  if mail.is_damaged { return :nowhere(none, :damaged) }
  if mail.id is some(id) and ledger.entry_with_id(id) is not none {
    return :nowhere(none, :reused_id)
  }

  sender = mail.sender else return :nowhere(none, :no_sender)

  tags = tags_of(ledger, mail)
  if tags == [:submission] and not points_to_own_open(ledger, mail) {
    if ledger.editors.has(sender) { return :nowhere(none, :wrong_tag) }
    if mail.attachments.is_empty() { return :nowhere(none, :no_attachment) }
    return :submission(sender)
  }

  number = match follow(ledger, mail) {
    :found(number) => number
    :lost(problem) => return :nowhere(none, if tags.size > 1 { :several_tags } else { problem })
  }

  if mail.is_auto_reply { return :note(number) }
  party = party_of(ledger, number, sender)

  // This comes before the count of tags, so that an editor who answers a planted [accept] with
  // "[decline] [accept]" is told that a tag may be quoted, and not just that there are several.
  if stop_if_unmeant(ledger, mail, number, party, tags) is some(stopped) { return stopped }
  if tags.size > 1 { return :nowhere(number, :several_tags) }

  // An editor's mistyped decision mustn't pass for correspondence.
  if party == :editor
      and tags.is_empty()
      and subjects.may_have_tag(mail.subject, unshared_parent_subjects(ledger, mail)) {
    return :nowhere(number, :unclear_tag)
  }

  match intents.intent_of(party, tags.first(), intents.attached(mail)) {
    :step(step) => :step(number, step)
    :note => :note(number)
    :unclear(problem) => :nowhere(number, problem)
  }
}

spec fn is_readable(entries: [Entry], mail: Mail) -> Bool {
  not mail.is_damaged
    and mail.sender is not none
    and if mail.id is some(id) { position_of_id(entries, id) is none }
}

spec fn is_submission(ledger: Ledger, mail: Mail) -> Bool {
  is_readable(ledger.entries, mail)
    and tags_of(ledger, mail) == [:submission]
    and not mail.attachments.is_empty()
    and mail.sender is some(sender)
    and not ledger.editors.has(sender)
}

// True if the mail may directly answer one that has this tag at its front, and is from the author
// or anyone else who isn't an editor. That one may be damaged, or have a borrowed Message-ID.
spec fn is_planted(ledger: Ledger, mail: Mail, number: Number, tag: Tag) -> Bool {
  any earlier in ledger.entries {
    is_from_editor = earlier.mail.sender is some(sender)
      and ledger.editors.has(sender)
      and sender != ledger.manuscripts.all.get(number - 1)?.author
    has_parent(mail, earlier.mail)
      and not is_from_editor
      and subjects.front_tags(earlier.mail.subject).has(tag)
  }
}

// True if the mail may directly answer someone else's that has [withdraw] at its front.
spec fn is_prompted(ledger: Ledger, mail: Mail) -> Bool {
  any earlier in ledger.entries {
    has_parent(mail, earlier.mail)
      and earlier.mail.sender != mail.sender
      and subjects.front_tags(earlier.mail.subject).has(:withdraw)
  }
}

spec fn has_parent(reply: Mail, earlier: Mail) -> Bool {
  earlier.id is some(id) and reply.has_parent_id(id)
}

spec fn names_only(ledger: Ledger, mail: Mail, number: Number) -> Bool {
  every other in numbers_in(mail.subject) { other == number or not ledger.manuscripts.has(other) }
}

spec fn points_only_to(ledger: Ledger, mail: Mail, number: Number) -> Bool {
  every each: Number { points_to(ledger, mail, each) == (each == number) }
}

// A mail points to its thread's manuscript, or failing that to those in its file names. It also
// points to any that its subject names and doesn't only quote. With no thread and no answered mail
// to go by, every number counts, except that an editor's decision needs it at the front.
spec fn points_to(ledger: Ledger, mail: Mail, number: Number) -> Bool {
  opaque

  entries = ledger.entries
  is_named = numbers_in(mail.subject).has(number)
  is_quoted = nearest_in(entries, mail) is some(at)
    and entries.get(at) is some(earlier)
    and numbers_in(earlier.mail.subject).has(number)
  if thread_in(entries, mail) is some(thread) {
    return number == thread or (is_named and not is_quoted)
  }

  answers_unknown = mail.ancestor_ids.first() is some(id) and not is_known(entries, id)
  is_in_subject = if not answers_unknown {
    is_named and not is_quoted
  } else if asks_to_decide(ledger, mail) {
    numbers_in(front(mail.subject)).has(number) and not is_quoted
  } else {
    is_named
  }

  is_in_subject or any name in mail.attachments { numbers_in(name).has(number) }
}

spec fn asks_to_decide(ledger: Ledger, mail: Mail) -> Bool {
  opaque

  mail.sender is some(sender)
    and ledger.editors.has(sender)
    and any tag in tags_of(ledger, mail) { tag is :revise | :accept | :decline }
}

fn is_editors_decision(ledger: Ledger, mail: Mail) -> Bool {
  claim result == asks_to_decide(ledger, mail)

  mail.sender is some(sender)
    and ledger.editors.has(sender)
    and tags_of(ledger, mail).any(tag => tag.is_decision())
}

fn tags_of(ledger: Ledger, mail: Mail) -> List<Tag> {
  if mail.is_auto_reply { return [] }
  parent_subjects = unshared_parent_subjects(ledger, mail)
  if parent_subjects.size < mail.parent_ids().size {
    return subjects.front_tags(mail.subject).keys()
  }

  subjects.own_tags(mail.subject, parent_subjects).keys()
}

// Returns the subjects of the mails that this one directly answers, leaving out any that's missing
// or has a shared Message-ID.
fn unshared_parent_subjects(ledger: Ledger, mail: Mail) -> List<Str> {
  positions = mail.parent_ids().filter_map(id => ledger.unshared_with_id(id))
  positions.map(at => ledger.entries[at].mail.subject[..])
}

// Returns the position of the nearest mail before this one in its thread that's known.
fn nearest_in_thread(ledger: Ledger, mail: Mail) -> Size? {
  claim result == nearest_in(ledger.entries, mail)

  for id in mail.ancestor_ids {
    if ledger.unshared_with_id(id) is some(at) { return at }
  }

  none
}

// Returns the manuscript of the nearest known mail in the thread. If that led nowhere, the editor
// may since have placed a mail further up.
fn thread_of(ledger: Ledger, mail: Mail) -> Number? {
  claim result == thread_in(ledger.entries, mail)

  nearest = try nearest_in_thread(ledger, mail)
  if ledger.entries[nearest].outcome.manuscript() is some(number) { return number }
  ledger.entries[try placed_since(ledger, mail, nearest)].outcome.manuscript()
}

// Returns the position of the nearest mail in the thread that was placed by hand after this entry.
fn placed_since(ledger: Ledger, mail: Mail, position: Size) -> Size? {
  claim result == placed_since_in(ledger.entries, mail, position)

  for done, id in mail.ancestor_ids {
    invariant every i in 0..done {
      not is_placed_after(ledger.entries, mail.ancestor_ids[i], position)
    }

    if ledger.unshared_with_id(id) is some(at)
        and at > position
        and ledger.entries[at].is_by_hand() {
      prove is_placed_after(ledger.entries, id, position)
      return at
    }
  }

  none
}

// Finds the manuscript by the mail's thread, or else by a number in a file name or the subject.
fn follow(ledger: Ledger, mail: Mail) -> Lead {
  claim if result is :found(number) {
    ledger.manuscripts.has(number) and points_only_to(ledger, mail, number)
  }

  claim every number: Number {
    if ledger.manuscripts.has(number) and points_only_to(ledger, mail, number) {
      result == :found(number)
    }
  }

  claim if result is :found(number) and thread_in(ledger.entries, mail) is some(thread) {
    number == thread
  }

  numbers = numbers_pointed_to(ledger, mail).keys()
  prove if numbers.size > 1 {
    numbers[0] != numbers[1]
      and points_to(ledger, mail, numbers[0])
      and points_to(ledger, mail, numbers[1])
  }

  match numbers {
    [] => :lost(:no_manuscript)
    [number] => if ledger.manuscripts.has(number) { :found(number) } else { :lost(:unknown_number) }
    else => :lost(:several_manuscripts)
  }
}

fn numbers_pointed_to(ledger: Ledger, mail: Mail) -> Set<Number> {
  claim every number: Number { result.has(number) == points_to(ledger, mail, number) }

  nearest = nearest_in_thread(ledger, mail)
  thread = thread_of(ledger, mail)

  // If the answered mail is unknown, a number after "Re:" may be one that it only mentioned. That's
  // still the best lead that there is, but it's too weak for a decision.
  is_adrift =
    thread is none and mail.ancestor_ids.first() is some(id) and ledger.unshared_with_id(id) is none
  needs_front = is_adrift and is_editors_decision(ledger, mail)
  var numbers = numbers_in(if needs_front { front(mail.subject) } else { mail.subject })
  if nearest is some(at) and (needs_front or not is_adrift) {
    numbers = numbers.difference(numbers_in(ledger.entries[at].mail.subject))
  }

  if thread is some(number) {
    numbers.add(number)
  } else {
    spec in_subject = numbers
    for at, name in mail.attachments {
      invariant every number: Number {
        numbers.has(number)
          == (in_subject.has(number)
            or any i in 0..at { numbers_in(mail.attachments[i]).has(number) })
      }

      numbers.add_all(numbers_in(name))
    }
  }

  numbers
}

// Authors tag a revision [submission] too, and that mustn't start a second manuscript.
fn points_to_own_open(ledger: Ledger, mail: Mail) -> Bool {
  claim if result {
    any number: Number { points_to(ledger, mail, number) }
  }

  numbers_pointed_to(ledger, mail).any(number => {
    manuscript = ledger.manuscripts.all.get(number - 1) else return false
    mail.sender == manuscript.author and not manuscript.state.is_closed()
  })
}

// The author comes first, so that one who becomes an editor can't decide on their own manuscript.
fn party_of(ledger: Ledger, number: Number, sender: Address) -> Party {
  if sender == ledger.manuscripts.at(number).author { return :author }
  if ledger.editors.has(sender) { return :editor }
  was_invited = ledger.history(number).any(position => {
    entry = ledger.entries[position]
    entry.outcome is :applied(_, :invitation) and entry.invited.has(sender)
  })

  if was_invited { :reviewer } else { :outsider }
}

// A decision or a withdrawal can't be undone, so one that may be unmeant is left unplaced. These
// are all the checks for that, and the first that fails gives the reason.
fn stop_if_unmeant(
  ledger: Ledger,
  mail: Mail,
  number: Number,
  party: Party,
  tags: [Tag],
) -> Placement? {
  is_decision = party == :editor and tags is [only] and only.is_decision()
  is_withdrawal = party == :author and tags == [:withdraw]

  // Some mail programs answer with the subject unchanged, so a tag at the front may be someone
  // else's.
  if party == :editor
      and tags.any(tag => tag.is_decision() and may_echo_decision(ledger, mail, number, tag)) {
    return :nowhere(number, :unclear_tag)
  }

  if is_withdrawal and may_echo_withdrawal(ledger, mail) { return :nowhere(number, :unclear_tag) }
  if is_decision and not is_meant_for(ledger, mail, number) {
    return :nowhere(number, :not_to_author)
  }

  if (is_decision or is_withdrawal) and names_another(ledger, mail, number) {
    return :nowhere(none, :several_manuscripts)
  }

  none
}

// An editor may repeat any editor's decision, but nobody else's tag.
fn may_echo_decision(ledger: Ledger, mail: Mail, number: Number, tag: Tag) -> Bool {
  require ledger.manuscripts.has(number)
  claim result == is_planted(ledger, mail, number, tag)

  all_parents(ledger, mail).any(position => {
    parent = ledger.entries[position].mail
    is_from_editor = parent.sender is some(sender) and party_of(ledger, number, sender) == :editor
    not is_from_editor and subjects.front_tags(parent.subject).has(tag)
  })
}

// An author may repeat only their own [withdraw].
fn may_echo_withdrawal(ledger: Ledger, mail: Mail) -> Bool {
  claim result == is_prompted(ledger, mail)

  all_parents(ledger, mail).any(position => {
    parent = ledger.entries[position].mail
    parent.sender != mail.sender and subjects.front_tags(parent.subject).has(:withdraw)
  })
}

// Returns the positions of all the mail that a reply may directly answer, even if it's damaged or
// has a shared Message-ID.
fn all_parents(ledger: Ledger, mail: Mail) -> List<Size> {
  claim every at in result {
    at < ledger.entries.size and has_parent(mail, ledger.entries[at].mail)
  }

  claim every at, earlier in ledger.entries {
    if has_parent(mail, earlier.mail) { result.has(at) }
  }

  ids = mail.parent_ids()
  var positions = List<Size>()
  for done, id in ids {
    invariant every at, earlier in ledger.entries {
      if earlier.mail.id is some(own) and ids[..done].has(own) { positions.has(at) }
    }

    positions.extend(ledger.all_with_id(id))
  }

  positions
}

// Anyone can lead a thread to a manuscript, so a decision has to show by itself that it's for this
// one. A fresh mail records a decision that went to a co-author or by phone.
fn is_meant_for(ledger: Ledger, decision: Mail, number: Number) -> Bool {
  decision.recipients.has(ledger.manuscripts.at(number).author)
    or (decision.is_fresh() and numbers_in(front(decision.subject)).has(number))
}

// Even a number that looks quoted may have been typed.
fn names_another(ledger: Ledger, mail: Mail, number: Number) -> Bool {
  numbers_in(mail.subject).any(other => other != number and ledger.manuscripts.has(other))
}
