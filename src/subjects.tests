import ./manuscripts

test "a tag at the front counts, in any case" {
  subject = each("[accept] Tides", "[ Accepted ] Re: [accept]", "[EXT] MS-0001 [ACCEPT]")
  expect own_tags(subject, []).keys() == [:accept]
  expect own_tags(subject, ["[accept] Tides"]).keys() == [:accept]
}

test "a quoted tag doesn't count" {
  subject = each("Re: [accept] Tides", "AW: Fwd: [accept]", "回复：[accept] Tides")
  expect own_tags(subject, ["[submission] [Accept] Tides"]).is_empty()
  expect own_tags(subject, []).is_empty()
}

test "a tag that was added after Re: counts" {
  expect own_tags("Re: [review] [accept] Tides", ["Re: [review] Tides"]).keys() == [:accept]
}

test "two tags are both returned, and other brackets are no tags" {
  expect own_tags("[accept][decline] Tides", []).keys() == [:accept, :decline]
  expect own_tags(each("", "accept", "[accept", "accept]", "[]", "[do not accept]"), []).is_empty()
}

test "a misspelled tag, or one that may be quoted, is noticed" {
  expect may_have_tag("[acept] Re: [review] Tides", ["[review] Tides"])
  expect may_have_tag("Re: [accept] Tides", [])
  expect not may_have_tag("[MS-0001] Re: [EXT] [review] Tides", ["[EXT] [review] Tides"])
}

test "a number in brackets is no tag, but a word beside it may be" {
  written = manuscripts.label(each(1, 2027, 12345)).replace("-", each("-", "_", " ", ""))
  expect not may_have_tag("[{written}] [ {written} ] Tides", [])

  word = each(Tag.all.map(tag => copy tag.name) + ["acept", "ms", "接受"])
  gap = each(" ", ": ", "-", "/")
  expect may_have_tag(each("[{word}{gap}{written}]", "[{written}{gap}{word}]"), [])
}

test "a title keeps everything but the tags" {
  expect title(" [Submission]  Uptake of [14C] in\tkelp [") == "Uptake of [14C] in kelp ["
  expect title("[submission]") == ""
}

test "a subject without its labels keeps its tags" {
  expect unlabeled("[EXT] [Accept]  Re: [list] Tides") == "[Accept] Re: Tides"
}

test "manuscript numbers" {
  expect numbers_in(each("MS-0007.pdf", "lee_ms_0007_v2.docx", "Ms0007r1", "re MS 0007")).keys()
    == [7]
  expect numbers_in("MS-0007 or MS-12345, MS-0007").keys() == [7, 12345]
  expect numbers_in(
    each("ms-2.pdf", "atoms-2027.pdf", "MS-0000", "MS-", "MS", "MS-{"9".repeat(30)}")
  ).is_empty()
}

test "a number is found as the ledger prints it" (number: Number) {
  expect numbers_in("{manuscripts.label(number)}-revised.pdf").keys() == [number]
}
