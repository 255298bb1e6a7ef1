// Puts mail in the order that it arrived. An export may be newest first, or in several files.
import ./mail { Mail }

// Sorts by time, keeping the export's order for ties, and then moves each mail ahead of its
// replies, since a reply came later whatever the clocks say.
pub fn in_order(mails: [Mail]) -> List<Mail> {
  // No mail is lost, and none is added.
  claim result.size == mails.size
  claim every each in mails { result.has(each) }
  claim every each in result { mails.has(each) }
  claim terminates

  sorted = by_time(mails)
  var position_of = Map<Text, Size>()
  for position, each in sorted {
    if each.id is some(id) and not each.is_damaged { _ = position_of.get_or_insert(id, position) }
  }

  var ordered = List<Mail>(), is_taken = List.filled(sorted.size, false)
  for start in 0..sorted.size {
    invariant ordered.size == is_taken.count(taken => taken)
    invariant every at in 0..start { is_taken[at] }
    invariant every at, each in sorted {
      if is_taken[at] { ordered.has(each) }
    }

    invariant every each in ordered { sorted.has(each) }

    // Marking a mail before moving on to the one it answers ends the walk even if they form a loop.
    var thread = List<Size>(), next: Size? = start
    while next is some(position) and not is_taken[position] {
      decreases is_taken.count(taken => not taken)
      invariant ordered.size + thread.size == is_taken.count(taken => taken)
      invariant every at in 0..start { is_taken[at] }
      invariant is_taken[start] or next == start
      invariant every at, each in sorted {
        if is_taken[at] { ordered.has(each) or thread.has(at) }
      }

      is_taken[position] = true
      thread.push(position)
      next = sorted[position].answers.filter_map(id => position_of.get(id)).first()
    }

    for position in reverse thread { ordered.push(sorted[position]) }
  }

  ordered
}

// A mail with no time stays behind the one before it.
fn by_time(mails: [Mail]) -> List<Mail> {
  claim is_permutation(result, mails)

  var timed = List<(Moment, Mail)>(), time = Moment.epoch()
  for at, each in mails {
    invariant timed.map(pair => pair.1) == mails[..at]

    time = each.arrived else time
    timed.push((time, each))
  }

  timed.sort_by(pair => pair.0)
  timed.map(pair => pair.1)
}
