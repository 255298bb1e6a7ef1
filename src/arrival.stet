// Puts mail in the order that it arrived. An export may be newest first, or in several files.
import ./address { Address }
import ./mail { Mail }

// Sorts by time, keeping the export's order for ties, and puts each reply after the mail that it
// answers, since it came later whatever the clocks say.
pub fn in_order(mails: [Mail], editors: [Address]) -> List<Mail> {
  // No mail is lost, and none is added.
  claim result.size == mails.size
  claim every each in mails { result.has(each) }
  claim every each in result { mails.has(each) }
  claim terminates

  parents_first(by_time(mails, editor_times(mails, editors)))
}

// Returns, for each Message-ID, when an editor last wrote in the thread up to that mail. Only their
// clock is trusted, so that nobody else's can move a decision ahead of the review.
fn editor_times(mails: [Mail], editors: [Address]) -> Map<Text, Moment> {
  var times = Map<Text, Moment>()
  for each in parents_first(mails) {
    var in_thread = each.ancestor_ids.filter_map(id => times.get(id))
    if each.sender is some(sender) and editors.has(sender) and each.arrived is some(time) {
      in_thread.push(time)
    }

    if each.id is some(id) and in_thread.max() is some(time) { _ = times.get_or_insert(id, time) }
  }

  times
}

// Moves each mail ahead of its replies.
fn parents_first(mails: [Mail]) -> List<Mail> {
  claim result.size == mails.size
  claim every each in mails { result.has(each) }
  claim every each in result { mails.has(each) }

  var position_of = Map<Text, Size>()
  for position, each in mails {
    if each.id is some(id) and not each.is_damaged { _ = position_of.get_or_insert(id, position) }
  }

  parents = mails.map(each => parent_positions(each, position_of))
  var ordered = List<Mail>(), is_taken = List.filled(mails.size, false)
  for start in 0..mails.size {
    invariant ordered.size == is_taken.count(taken => taken)
    invariant every at in 0..start { is_taken[at] }
    invariant every at, each in mails {
      if is_taken[at] { ordered.has(each) }
    }

    invariant every each in ordered { mails.has(each) }

    if is_taken[start] { continue }

    // Marking a mail before moving on to those it answers ends the walk even if they form a loop.
    is_taken[start] = true
    var thread: List<Size> = [start]
    while thread.last() is some(position) {
      decreases 2 * is_taken.count(taken => not taken) + thread.size
      invariant ordered.size + thread.size == is_taken.count(taken => taken)
      invariant every at in 0..=start { is_taken[at] }
      invariant every at, each in mails {
        if is_taken[at] { ordered.has(each) or thread.has(at) }
      }

      if parents[position].first_where(at => not is_taken[at]) is some(next) {
        is_taken[next] = true
        thread.push(next)
      } else {
        ordered.push(mails[position])
        _ = thread.pop()
      }
    }
  }

  ordered
}

// Returns the positions, in order, of the mails that a reply directly answers. If none of those is
// here, the nearest in its thread stands in.
fn parent_positions(reply: Mail, position_of: Map<Text, Size>) -> List<Size> {
  direct = reply.parent_ids().filter_map(id => position_of.get(id))
  if not direct.is_empty() { return direct.sorted() }
  reply.ancestor_ids.filter_map(id => position_of.get(id)).first_items(1)
}

// A mail with no time stays behind the one before it, and a reply is no earlier than the editor's
// mail in its thread.
fn by_time(mails: [Mail], thread_times: Map<Text, Moment>) -> List<Mail> {
  claim is_permutation(result, mails)

  var timed = List<(Moment, Mail)>(), time = Moment.epoch()
  for at, each in mails {
    invariant timed.map(pair => pair.1) == mails[..at]

    time = each.arrived else time
    earliest = each.ancestor_ids.filter_map(id => thread_times.get(id)).max() else time
    timed.push((max(time, earliest), each))
  }

  timed.sort_by(pair => pair.0)
  timed.map(pair => pair.1)
}
