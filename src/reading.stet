// What a list of entries says when it's simply read from the top. Only claims use these functions,
// to hold the ledger's indexes and manuscripts to its entries.
import ./ledger { Entry, Outcome }
import ./mail { Mail }
import ./manuscripts { Number }

pub spec fn is_about(outcome: Outcome, number: Int) -> Bool {
  match outcome {
    :submitted(own) | :applied(own, _) | :rejected(own, _, _) | :noted(own) => own == number
    :unplaced(own, _) => own is some(known) and known == number
  }
}

// The positions of a manuscript's mail.
pub spec fn history_in(entries: [Entry], number: Int) -> [Int] {
  claim every at in result {
    0 <= at < entries.size and is_about(entries[at].outcome, number)
  }

  claim every at, entry in entries {
    if is_about(entry.outcome, number) { result.has(at) }
  }

  claim every i in 0..result.size {
    every j in i + 1..result.size { result[i] < result[j] }
  }

  last = entries.last() else return []
  before = history_in(entries[..entries.size - 1], number)
  if is_about(last.outcome, number) { before + [entries.size - 1] } else { before }
}

// The first undamaged mail with this Message-ID.
pub spec fn position_of_id(entries: [Entry], id: Text) -> Int? {
  entries.find_where(entry => entry.mail.id == id and not entry.mail.is_damaged)
}

// The nearest mail before this one in its thread that has an entry.
pub spec fn nearest_in(entries: [Entry], mail: Mail) -> Entry? {
  id = try mail.answers.first_where(id => position_of_id(entries, id) is not none)
  entries.get(try position_of_id(entries, id))
}

// The manuscript that a mail's thread leads to.
pub spec fn thread_in(entries: [Entry], mail: Mail) -> Number? {
  (try nearest_in(entries, mail)).outcome.manuscript()
}
