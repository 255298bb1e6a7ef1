import ./samples { address, mails, message, whole_story }

fn in_order_for_ed(given: [Mail]) -> List<Mail> { in_order(given, [address("ed")]) }

fn ids_in_order(messages: [Text]) -> Text {
  in_order_for_ed(mails(messages)).filter_map(each => each.id).join(" ")
}

test "an export that's newest first is turned around" {
  expect ids_in_order(whole_story().reversed()) == "s1 i1 r1 d1 v2 d2"
}

test "a tie, or a mail with no time, keeps its place" {
  undated = message("a", "ann", "", day: none)
  messages = [message("c", "ann", "", day: 9), message("b", "ann", "", day: 9), undated]
  expect ids_in_order(messages + [message("z", "ann", "", day: 1)]) == "z c b a"
}

test "a reply follows the mail that it answers, whatever their times" {
  messages = [message("c", "ann", "", re: ["b"], day: 1), message("b", "ed", "", re: ["a"], day: 2)]
  expect ids_in_order(messages + [message("a", "ann", "", day: 3)]) == "a b c"
}

type Small = Int where 1 <= it <= 5

test "no mail is lost or doubled, even if IDs repeat or replies loop" (
  drawn: List<(Small, Small, Small)>,
) {
  given = mails(drawn.map(((id, re, day)) => message("{id}", "ann", "", re: ["{re}"], day: day)))
  ordered = in_order_for_ed(given)
  expect ordered.size == given.size
  for one in given {
    expect ordered.count(each => each == one) == given.count(each => each == one)
  }
}

// Mail n answers an earlier one, or none. The days are drawn, so the clocks disagree with that.
test "a reply follows what it answers, and mail outside threads goes by its time" (
  drawn: List<(Size, Small)>,
) {
  var messages = List<Text>()
  for n, (answered, day) in drawn {
    re: List<Text> = if answered < n { ["{answered}"] } else { [] }
    messages.push(message("{n}", "ann", "", re: re, day: day))
  }

  given = mails(messages.reversed())
  ordered = in_order_for_ed(given)
  for at, each in ordered {
    expect each.ancestor_ids.all(id => ordered[..at].any(earlier => earlier.id == id))
  }

  alone = given
    .filter(each => given.all(other => other.ancestor_ids.first() != each.id))
    .filter(each => each.ancestor_ids.is_empty())
  expect ordered.filter(each => alone.has(each))
    == alone.sorted_by(each => each.arrived else Moment.epoch())
}

test "a reply from a slow clock doesn't drag the editor's decision ahead of the review" {
  date: List<Text> = each(["Date: 5 Jan 2026 09:00 +0000"], [])
  revision = message("v2", "ann", "Re: [revise] Tides", re: ["d1"], headers: date, day: none)
  expect ids_in_order([revision] + whole_story()[..4].reversed()) == "s1 i1 r1 d1 v2"
}

type Day = Int where 1 <= it <= 28
type Writer = editor | other(Day) | other_with_no_time

// Mail n was sent on day n + 1, but only the editor's clock says so.
test "whatever other people's clocks say, the editor's mail stays in order" (
  drawn: List<(Day, Writer)>,
  is_newest_first: Bool,
) {
  var messages = List<Text>()
  for n, (back, writer) in drawn.first_items(28) {
    re: List<Text> = if n == 0 { [] } else { ["{n - 1 - back % n}"] }
    messages.push(match writer {
      :editor => message("{n}", "ed", "", re: re, day: n + 1)
      :other(day) => message("{n}", "ann", "", re: re, day: day)
      :other_with_no_time => message("{n}", "ann", "", re: re, day: none)
    })
  }

  sent = mails(messages)
  ordered = in_order_for_ed(if is_newest_first { sent.reversed() } else { sent })
  expect ordered.filter(each => each.sender == address("ed")).map(each => each.id)
    == sent.filter(each => each.sender == address("ed")).map(each => each.id)
  for at, each in ordered {
    expect each.ancestor_ids.all(id => ordered[..at].any(earlier => earlier.id == id))
  }
}

// The ledger can only see that a tag is quoted if it has the quoted mail by then.
test "a reply follows every mail that its In-Reply-To names" (drawn: List<(List<Small>, Small)>) {
  var messages = List<Text>()
  for n, (steps_back, day) in drawn {
    ids = steps_back.filter(back => back <= n).map(back => "{n - back}")
    messages.push(message("{n}", "ann", "", re: ids, day: day))
  }

  ordered = in_order_for_ed(mails(messages.reversed()))
  for at, each in ordered {
    expect each.ancestor_ids.all(id => ordered[..at].any(earlier => earlier.id == id))
  }
}
