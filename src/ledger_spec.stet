// What a list of entries says when it's simply read from the top. Only claims use these functions,
// to hold the ledger's indexes and manuscripts to its entries.
import ./address { Address }
import ./ledger { Entry, Outcome }
import ./mail { Fingerprint, Mail }
import ./manuscripts { Number }
import ./steps { State, next_state }

pub spec fn is_about(outcome: Outcome, number: Int) -> Bool {
  match outcome {
    :submitted(own) | :applied(own, _) | :rejected(own, _, _) | :noted(own) => own == number
    :unplaced(own, _) => own is some(known) and known == number
  }
}

// The mail in the order that it was imported, which is that of its numbers.
pub spec fn mails_in(entries: [Entry]) -> [Fingerprint] {
  last = entries.last() else return []
  before = mails_in(entries[..entries.size - 1])
  if last.is_by_hand() { before } else { before + [last.mail.fingerprint] }
}

// True if no later entry is for the same mail.
pub spec fn is_latest(entries: [Entry], at: Int) -> Bool {
  0 <= at < entries.size and every later in at + 1..entries.size {
    entries[later].mail.fingerprint != entries[at].mail.fingerprint
  }
}

// The positions of a manuscript's mail.
pub spec fn history_in(entries: [Entry], number: Int) -> [Int] {
  claim every at in result {
    0 <= at < entries.size and is_about(entries[at].outcome, number)
  }

  claim every at, entry in entries {
    if is_about(entry.outcome, number) { result.has(at) }
  }

  claim every i in 0..result.size {
    every j in i + 1..result.size { result[i] < result[j] }
  }

  last = entries.last() else return []
  before = history_in(entries[..entries.size - 1], number)
  if is_about(last.outcome, number) { before + [entries.size - 1] } else { before }
}

// The first settled entry of an undamaged mail with this Message-ID, or else the first of any.
pub spec fn position_of_id(entries: [Entry], id: Text) -> Int? {
  entries.find_where(
    entry => entry.mail.id == id and not entry.mail.is_damaged and entry.is_settled()
  ) else entries.find_where(entry => entry.mail.id == id and not entry.mail.is_damaged)
}

// True if different mails have this Message-ID, so a reply that gives it may answer either.
pub spec fn is_shared(entries: [Entry], id: Text) -> Bool {
  any a in entries {
    any b in entries {
      a.mail.id == id and b.mail.id == id and a.mail.heading() != b.mail.heading()
    }
  }
}

// True if a reply that gives this Message-ID can only mean one mail, and that has an entry.
pub spec fn is_known(entries: [Entry], id: Text) -> Bool {
  position_of_id(entries, id) is not none and not is_shared(entries, id)
}

// The position of the nearest mail before this one in its thread that's known.
pub spec fn nearest_in(entries: [Entry], mail: Mail) -> Int? {
  position_of_id(entries, try mail.ancestor_ids.first_where(id => is_known(entries, id)))
}

// The manuscript that a mail's thread leads to. That's the nearest known mail's, or if that has
// none, that of the nearest one that has been placed by hand since.
pub spec fn thread_in(entries: [Entry], mail: Mail) -> Number? {
  nearest = try nearest_in(entries, mail)
  if (try entries.get(nearest)).outcome.manuscript() is some(number) { return number }
  (try entries.get(try placed_since_in(entries, mail, nearest))).outcome.manuscript()
}

pub spec fn placed_since_in(entries: [Entry], mail: Mail, position: Int) -> Int? {
  position_of_id(
    entries,
    try mail.ancestor_ids.first_where(id => is_placed_after(entries, id, position)),
  )
}

pub spec fn is_placed_after(entries: [Entry], id: Text, position: Int) -> Bool {
  opaque

  is_known(entries, id)
    and position_of_id(entries, id) is some(at)
    and at > position
    and entries.get(at) is some(entry)
    and entry.is_by_hand()
}

pub spec fn submissions_in(entries: [Entry]) -> Int {
  entries.count(entry => entry.outcome is :submitted(_))
}

pub spec fn author_in(entries: [Entry], number: Int) -> Address? {
  last = try entries.last()
  if last.outcome is :submitted(own) and own == number { return last.sender() }
  author_in(entries[..entries.size - 1], number)
}

// The state that a manuscript's steps lead to, by the table.
pub spec fn state_in(entries: [Entry], number: Int) -> State? {
  last = try entries.last()
  before = state_in(entries[..entries.size - 1], number)
  match last.outcome {
    :submitted(own) if own == number => :received
    :applied(own, step) if own == number => next_state(try before, step)
    else => before
  }
}

// The positions of the mail that brought a manuscript's versions, oldest first.
pub spec fn versions_in(entries: [Entry], number: Int) -> [Int] {
  last = entries.last() else return []
  before = versions_in(entries[..entries.size - 1], number)
  if last.outcome is :submitted(own) | :applied(own, :revision) and own == number {
    before + [entries.size - 1]
  } else {
    before
  }
}

// True if the ledger could have recorded this entry after the earlier ones.
pub spec fn can_follow(earlier: [Entry], entry: Entry) -> Bool {
  count = submissions_in(earlier)
  sender = entry.sender()
  is_new = every other in earlier { other.mail.fingerprint != entry.mail.fingerprint }
  (if entry.is_by_hand() { can_be_by_hand(earlier, entry) } else { is_new })
    and match entry.outcome {
      :submitted(number) => number == count + 1 and sender is not none
      :applied(number, step) => number <= count
        and state_in(earlier, number) is some(state)
        and next_state(state, step) is not none
        and sender is not none
        and (step is :revision | :withdrawal) == (sender == author_in(earlier, number))
      :rejected(number, step, state) => number <= count
        and state_in(earlier, number) == state
        and next_state(state, step) is none
        and sender is not none
        and (step is :revision | :withdrawal) == (sender == author_in(earlier, number))
      :noted(number) | :unplaced(some(number), _) => number <= count
      :unplaced(none, _) => true
    }
}

// True if the entry places a mail that the earlier ones left open, in a way that the editor may.
spec fn can_be_by_hand(earlier: [Entry], entry: Entry) -> Bool {
  mail = entry.mail
  is_there = any other in earlier { mail == Mail { ..other.mail, attachments: mail.attachments } }
  is_open = every other in earlier {
    other.mail.fingerprint != mail.fingerprint or not other.is_settled()
  }

  is_there and is_open and not mail.is_damaged and not mail.is_auto_reply and match entry.outcome {
    :submitted(_) | :applied(_, :revision | :withdrawal) | :noted(_) => true
    :applied(number, :invitation | :report) => mail.sender != author_in(earlier, number)
    else => false
  }
}

pub spec fn each_follows(entries: [Entry]) -> Bool {
  every at, entry in entries { can_follow(entries[..at], entry) }
}
