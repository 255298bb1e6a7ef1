// The rules that `routing.route` is proved to keep, and then the terms that they use. Only claims
// use these functions. Some look like code in routing.stet, and have to stay apart from it.
import ./intents { has_document }
import ./ledger { Entry, Ledger }
import ./ledger_spec { is_known, nearest_in, position_of_id, thread_in }
import ./mail { Mail }
import ./manuscripts { Number }
import ./routing { Placement, tags_of }
import ./subjects { Tag, front, numbers_in }

// Only a tagged mail with an attachment starts a manuscript, and one that points to none does.
pub spec fn starts_one_if_submitted(ledger: Ledger, mail: Mail, placement: Placement) -> Bool {
  if placement is :submission(_) { return is_submission(ledger, mail) }
  not is_submission(ledger, mail) or any number: Number { points_to(ledger, mail, number) }
}

// An open manuscript is never entered a second time by its author's mail that points to it.
pub spec fn starts_none_twice(ledger: Ledger, mail: Mail, placement: Placement) -> Bool {
  every number: Number {
    if placement is :submission(_)
        and ledger.manuscripts.has(number)
        and points_to(ledger, mail, number) {
      manuscript = ledger.manuscripts.all[number - 1]
      mail.sender != manuscript.author or manuscript.state is :accepted | :declined | :withdrawn
    }
  }
}

// A mail goes to a manuscript only if it points to that one and to no other, so never to another
// than its thread's.
pub spec fn joins_only_where_it_points(ledger: Ledger, mail: Mail, placement: Placement) -> Bool {
  number = placement.manuscript() else return true
  points_only_to(ledger, mail, number)
    and if thread_in(ledger.entries, mail) is some(thread) { number == thread }
}

// A readable mail that points to just one manuscript does go there. The exceptions are a
// [submission] that points to someone else's or to a closed one, and an editor's decision or the
// author's withdrawal whose subject names another.
pub spec fn reaches_the_one_it_points_to(ledger: Ledger, mail: Mail, placement: Placement) -> Bool {
  every number: Number {
    if is_readable(ledger.entries, mail)
        and ledger.manuscripts.has(number)
        and points_only_to(ledger, mail, number) {
      manuscript = ledger.manuscripts.all[number - 1]
      tags = tags_of(ledger, mail)
      is_author = mail.sender == manuscript.author
      is_own_open = is_author and manuscript.state is not :accepted | :declined | :withdrawn
      is_ruling = if is_author { tags == [:withdraw] } else { asks_to_decide(ledger, mail) }
      placement.manuscript() == number
        or (tags == [:submission] and not is_own_open)
        or (is_ruling
          and not names_only(ledger, mail, number)
          and placement == :nowhere(none, :several_manuscripts))
    }
  }
}

// The author revises and withdraws, and does nothing else. Only an editor invites or decides.
pub spec fn step_fits_sender(ledger: Ledger, mail: Mail, placement: Placement) -> Bool {
  :step(number, step) = placement else return true
  ledger.manuscripts.has(number)
    and mail.sender is some(sender)
    and (step is :revision | :withdrawal) == (sender == ledger.manuscripts.all[number - 1].author)
    and (step is :revision | :withdrawal | :report or ledger.editors.has(sender))
}

// A mail asks for a decision exactly if an editor who isn't the author gave it just that tag, and
// sent it to the author or named the manuscript at the front of a fresh mail, and nobody planted
// the tag in a mail that it answers. The author's document or tagged attachment is a revision, and
// anyone else's tagged report is a report.
pub spec fn step_fits_tags(ledger: Ledger, mail: Mail, placement: Placement) -> Bool {
  number = placement.manuscript() else return true
  sender = mail.sender else return true
  manuscript = ledger.manuscripts.all.get(number - 1) else return false
  tags = tags_of(ledger, mail)
  is_author = sender == manuscript.author
  is_editor = not is_author and ledger.editors.has(sender)
  is_meant = mail.recipients.has(manuscript.author)
    or (mail.is_fresh() and numbers_in(front(mail.subject)).has(number))
  may_decide =
    is_editor and is_meant and tags is [tag] and not is_planted(ledger, mail, number, tag)
  (placement is :step(_, :accept)) == (may_decide and tags == [:accept])
    and (placement is :step(_, :decline)) == (may_decide and tags == [:decline])
    and (placement is :step(_, :revise)) == (may_decide and tags == [:revise])
    and (placement is :step(_, :invitation)) == (is_editor and tags == [:review])
    and (placement is :step(_, :revision))
      == (is_author
        and not mail.attachments.is_empty()
        and not mail.is_auto_reply
        and (tags is [:revision] | [:submission] or (tags.is_empty() and has_document(mail))))
    and if not is_author and not is_editor and tags == [:report] { placement is :step(_, :report) }
}

// A mail asks to withdraw exactly if the author gave it just that tag, and nobody prompted it by a
// mail that it answers. Anyone else is told that the tag isn't theirs.
pub spec fn withdrawal_fits_tags(ledger: Ledger, mail: Mail, placement: Placement) -> Bool {
  number = placement.manuscript() else return true
  manuscript = ledger.manuscripts.all.get(number - 1) else return false
  is_author = mail.sender == manuscript.author
  is_asking = tags_of(ledger, mail) == [:withdraw]
  (placement is :step(_, :withdrawal))
      == (is_asking and is_author and not is_prompted(ledger, mail))
    and if is_asking and not is_author { placement is :nowhere(_, :wrong_tag) }
}

// A decision or a withdrawal names no other manuscript, even in a subject that it quotes.
pub spec fn ruling_names_no_other(ledger: Ledger, mail: Mail, placement: Placement) -> Bool {
  if placement is :step(number, :revise | :accept | :decline | :withdrawal) {
    names_only(ledger, mail, number)
  }
}

// An untagged mail is only a revision or a report if it has an attachment that isn't doubtful.
pub spec fn untagged_step_has_document(ledger: Ledger, mail: Mail, placement: Placement) -> Bool {
  if placement is :step(_, _) and tags_of(ledger, mail).is_empty() { has_document(mail) }
}

// What these reasons say of an unplaced mail's own headers, tags and files is true.
pub spec fn reason_is_true(ledger: Ledger, mail: Mail, placement: Placement) -> Bool {
  :nowhere(_, problem) = placement else return true
  tags = tags_of(ledger, mail)
  match problem {
    :damaged => mail.is_damaged
    :reused_id => mail.id is some(id) and position_of_id(ledger.entries, id) is not none
    :no_sender => mail.sender is none
    :several_tags => tags.size > 1
    :no_attachment => mail.attachments.is_empty()
    :unclear_attachment => not mail.attachments.is_empty() and not has_document(mail)
    :no_manuscript => not tags.has(:submission)
    else => true
  }
}

spec fn is_readable(entries: [Entry], mail: Mail) -> Bool {
  not mail.is_damaged
    and mail.sender is not none
    and if mail.id is some(id) { position_of_id(entries, id) is none }
}

spec fn is_submission(ledger: Ledger, mail: Mail) -> Bool {
  is_readable(ledger.entries, mail)
    and tags_of(ledger, mail) == [:submission]
    and not mail.attachments.is_empty()
    and mail.sender is some(sender)
    and not ledger.editors.has(sender)
}

pub spec fn points_only_to(ledger: Ledger, mail: Mail, number: Number) -> Bool {
  every each: Number { points_to(ledger, mail, each) == (each == number) }
}

// A mail points to its thread's manuscript, or failing that to those in its file names. It also
// points to any that its subject names and doesn't only quote. With no thread and no answered mail
// to go by, every number counts, except that an editor's decision needs it at the front.
pub spec fn points_to(ledger: Ledger, mail: Mail, number: Number) -> Bool {
  opaque

  entries = ledger.entries
  is_named = numbers_in(mail.subject).has(number)
  is_quoted = nearest_in(entries, mail) is some(at)
    and entries.get(at) is some(earlier)
    and numbers_in(earlier.mail.subject).has(number)
  if thread_in(entries, mail) is some(thread) {
    return number == thread or (is_named and not is_quoted)
  }

  answers_unknown = mail.ancestor_ids.first() is some(id) and not is_known(entries, id)
  is_in_subject = if not answers_unknown {
    is_named and not is_quoted
  } else if asks_to_decide(ledger, mail) {
    numbers_in(front(mail.subject)).has(number) and not is_quoted
  } else {
    is_named
  }

  is_in_subject or any name in mail.attachments { numbers_in(name).has(number) }
}

pub spec fn asks_to_decide(ledger: Ledger, mail: Mail) -> Bool {
  opaque

  mail.sender is some(sender)
    and ledger.editors.has(sender)
    and any tag in tags_of(ledger, mail) { tag is :revise | :accept | :decline }
}

// True if the mail may directly answer one that has this tag at its front, and is from the author
// or anyone else who isn't an editor. That one may be damaged, or have a borrowed Message-ID.
pub spec fn is_planted(ledger: Ledger, mail: Mail, number: Number, tag: Tag) -> Bool {
  any earlier in ledger.entries {
    is_from_editor = earlier.mail.sender is some(sender)
      and ledger.editors.has(sender)
      and sender != ledger.manuscripts.all.get(number - 1)?.author
    has_parent(mail, earlier.mail)
      and not is_from_editor
      and subjects.front_tags(earlier.mail.subject).has(tag)
  }
}

// True if the mail may directly answer someone else's that has [withdraw] at its front.
pub spec fn is_prompted(ledger: Ledger, mail: Mail) -> Bool {
  any earlier in ledger.entries {
    has_parent(mail, earlier.mail)
      and earlier.mail.sender != mail.sender
      and subjects.front_tags(earlier.mail.subject).has(:withdraw)
  }
}

pub spec fn has_parent(reply: Mail, earlier: Mail) -> Bool {
  earlier.id is some(id) and reply.has_parent_id(id)
}

spec fn names_only(ledger: Ledger, mail: Mail, number: Number) -> Bool {
  every other in numbers_in(mail.subject) { other == number or not ledger.manuscripts.has(other) }
}
