fn ann() -> Address {
  Address.parse("ann@uni.example") else panic("that's an address")
}

test "a decision before review changes nothing" {
  var manuscripts = Manuscripts()
  number = manuscripts.receive(ann(), 0)
  expect label(number) == "MS-0001"
  expect not manuscripts.apply(number, each(Step.accept, Step.decline, Step.revise), 1)
  expect manuscripts.at(number).state == :received
}

test "revisions of two manuscripts chain apart" {
  var manuscripts = Manuscripts()
  first = manuscripts.receive(ann(), 0)
  second = manuscripts.receive(ann(), 1)
  for round, number in [first, second, first] {
    for step in [Step.report, Step.revise, Step.revision] {
      expect manuscripts.apply(number, step, 10 + round)
    }
  }

  expect manuscripts.chain(first).map(each => (each.ordinal, each.mail))
    == [(3, 12), (2, 10), (1, 0)]
  expect manuscripts.chain(second).map(each => (each.ordinal, each.mail)) == [(2, 11), (1, 1)]
}

test "nothing leaves accepted or declined" (later: List<Step>) {
  var manuscripts = Manuscripts()
  number = manuscripts.receive(ann(), 0)
  expect manuscripts.apply(number, :invitation, 1)
  expect manuscripts.apply(number, each(Step.accept, Step.decline), 2)
  closed = manuscripts.at(number).state
  for step in later { expect not manuscripts.apply(number, step, 3) }
  expect manuscripts.at(number).state == closed and manuscripts.chain(number).size == 1
}

test "a withdrawn manuscript keeps its versions, and never moves again" (later: List<Step>) {
  var manuscripts = Manuscripts()
  number = manuscripts.receive(ann(), 0)
  for step in [Step.report, Step.revise, Step.revision].first_items(each(0..=3)) {
    expect manuscripts.apply(number, step, 1)
  }

  versions = manuscripts.chain(number)
  expect manuscripts.apply(number, :withdrawal, 2)
  for step in later { expect not manuscripts.apply(number, step, 3) }
  expect manuscripts.at(number).state == :withdrawn and manuscripts.chain(number) == versions
}
