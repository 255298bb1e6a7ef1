// Compares the ledger with a plain model of SPEC.md and README.md, over generated mornings of mail.
import ./by_hand { Request, Role }
import ./ledger { Ledger }
import ./samples { address, attached_file, empty_file, inline_picture, mails, message }
import ./saving

type Person = ed | author | rae | eve

// What a mail says it is. `reply` has no tag.
table Kind | tag: Str {
  review   | "[review]"
  report   | "[report]"
  revise   | "[revise]"
  revision | "[revision]"
  accept   | "[accept]"
  decline  | "[decline]"
  withdraw | "[withdraw]"
  reply    | ""
}

// How a mail shows which manuscript it's about. `quoting` answers the latest mail, and repeats any
// number in its subject.
type Link = first_mail | latest_mail | quoting | file_name | before_colon | after_colon

// What a mail has attached. A picture is inline, and no HTML shows it.
type File = paper | empty | winmail | picture

data Letter { from: Person, kind: Kind, link: Link, is_to_author: Bool = true, file: File = :paper }

type Paper = Int where 0 <= it <= 2

// A mail, counted back from the latest.
type Recent = Int where 0 <= it <= 3

type Event =
  | submit
  | send(Paper, Letter)
  | go_on(Paper, Link)  // The next mail of an endless round of revisions, to reach long chains.
  | place(Recent, Role, Paper, Person?)
  | dismiss(Recent)
  | next_morning  // The ledger is saved and loaded, and sees all the mail so far again.

data ModelPaper {
  author: Text,
  state: Text,
  is_rae_invited: Bool,
  mails: List<Int>,
  versions: List<Int>,
}

type Status = settled | noted | listed | dismissed

data ModelMail {
  from: Text,
  paper: Size,  // Where a reply to it goes.
  status: Status,
  has_file: Bool = true,
  named: Size? = none,  // The paper whose number is in its subject.
  kind: Kind = :reply,
}

// Returns the state that a mail asks for, and those that it may come from.
fn request(paper: ModelPaper, letter: Letter, latest: ModelMail) -> (Text, List<Text>)? {
  under_way: List<Text> = ["received", "in review"]
  is_echo = letter.link is :latest_mail | :quoting and latest.kind == letter.kind
  is_planted = is_echo and latest.from != "ed"
  may_decide = (letter.is_to_author or letter.link == :before_colon) and not is_planted
  match (letter.from, letter.kind) {
    (:ed, :review) | (:rae | :eve, :review | :report) => ("in review", under_way)
    (:rae, :reply) if paper.is_rae_invited and letter.file == :paper => ("in review", under_way)
    (:ed, :revise) if may_decide => ("revise", ["in review"])
    (:ed, :accept) if may_decide => ("accepted", ["in review"])
    (:ed, :decline) if may_decide => ("declined", ["in review"])
    (:author, :revision) if letter.file != :empty => ("in review", ["revise"])
    (:author, :reply) if letter.file == :paper => ("in review", ["revise"])
    (:author, :withdraw) if not is_echo or latest.from == paper.author =>
      ("withdrawn", under_way + ["revise"])
    else => none
  }
}

data Model { papers: List<ModelPaper> = [], inbox: List<Text> = [], mails: List<ModelMail> = [] }

fn Model.submit(edit self) {
  id = @inbox.size
  author = if @papers.size % 2 == 0 { "ann" } else { "bo" }
  @mails.push(ModelMail { from: author, paper: @papers.size, status: :settled })
  @start_paper(author, id)
  @inbox.push(message("{id}", author, "[submission] Paper", files: ["paper.pdf"]))
}

fn Model.start_paper(edit self, author: Str, id: Int) {
  @papers.push(ModelPaper {
    author,
    state: "received",
    is_rae_invited: false,
    mails: [id],
    versions: [id],
  })
}

fn Model.send(edit self, meant: Size, given: Letter) {
  // The latest mail in a history may have been placed elsewhere since.
  latest = @papers[meant].mails[@papers[meant].mails.size - 1]
  at = if given.link is :latest_mail | :quoting { @mails[latest].paper } else { meant }
  id = @inbox.size
  edit paper = @papers[at]

  // Only a real file's name can give the number. Rae, who gets every mail, may be an author too.
  var letter = given
  if letter.link == :file_name { letter.file = :paper }
  if letter.from.name == paper.author { letter.from = :author }
  if paper.author == "rae" { letter.is_to_author = true }

  named: Size? = match letter.link {
    :before_colon | :after_colon => at
    :quoting => @mails[latest].named
    else => none
  }

  label = "MS-{((named else at) + 1).zero_pad(4)}"
  (re, title, name): (List<Text>, Text, Text) = match letter.link {
    :first_mail => (["{paper.mails[0]}"], "Re: Paper", "a.pdf")
    :latest_mail => (["{latest}"], "Re: Paper", "a.pdf")
    :quoting => (["{latest}"], if named is none { "Re: Paper" } else { "Re: {label}" }, "a.pdf")
    :file_name => ([], "Re: Paper", "{label}.pdf")
    :before_colon => ([], "{label}: Paper", "a.pdf")
    :after_colon => ([], "Re: {label}", "a.pdf")
  }

  from: Text = if letter.from == :author { paper.author } else { letter.from.name }
  to: List<Str> = if letter.is_to_author { ["rae", paper.author] } else { ["rae"] }
  parts: List<Text> = match letter.file {
    :paper => [attached_file(name, "paper")]
    :empty => [empty_file(name)]
    :winmail => [attached_file("winmail.dat", "wrapped")]
    :picture => [empty_file(name), inline_picture("scan.jpg", "scan")]
  }

  @inbox.push(message("{id}", from, "{letter.kind.tag} {title}", re: re, parts: parts, to: to))

  asked = request(paper, letter, @mails[latest])
  is_in_doubt = asked is some((wanted, _)) and wanted != "in review" and (named else at) != at
  if not is_in_doubt { paper.mails.push(id) }
  var status = Status.noted
  if asked is some((state, allowed_from)) and allowed_from.has(paper.state) and not is_in_doubt {
    status = :settled
    paper.state = state
    if letter.from == :author and letter.kind != :withdraw { paper.versions.push(id) }
    if letter.from == :ed and letter.kind == :review { paper.is_rae_invited = true }
  } else if letter.kind != :reply or (letter.from != :ed and letter.file != :empty) {
    status = :listed
  }

  @mails.push(ModelMail {
    from,
    paper: at,
    status,
    has_file: letter.file != :empty,
    named,
    kind: letter.kind,
  })
}

// Returns false if it's refused.
fn Model.place(edit self, id: Size, role: Role, at: Size, placed_for: Text?) -> Bool {
  mail = copy @mails[id]
  sender = placed_for else mail.from
  author = copy @papers[at].author
  is_under_way = @papers[at].state is "received" | "in review"
  is_allowed = match role {
    :submission => sender != "ed" and mail.has_file
    :revision => sender == author and mail.has_file and @papers[at].state == "revise"
    :report => sender != author and sender != "ed" and mail.from != author and is_under_way
    :invitation => sender == "ed" and mail.from != author and is_under_way
    :withdrawal => sender == author and (is_under_way or @papers[at].state == "revise")
    :correspondence => true
  }

  if mail.status == :settled or not is_allowed { return false }
  @mails[id].status = :settled
  @mails[id].paper = if role == :submission { @papers.size } else { at }
  if role == :submission {
    @start_paper(sender, id)
    return true
  }

  edit paper = @papers[at]
  paper.mails.push(id)
  if role is :revision | :report | :invitation { paper.state = "in review" }
  if role == :withdrawal { paper.state = "withdrawn" }
  if role == :revision { paper.versions.push(id) }
  if role == :invitation { paper.is_rae_invited = true }
  true
}

// Places a mail in both, and expects both to take it or both to refuse it.
fn place_in_both(
  edit ledger: Ledger,
  edit model: Model,
  id: Size,
  role: Role,
  at: Size,
  person: Person?,
) {
  ledger.record_all(mails(model.inbox[ledger.mail_count()..]))
  name: Text? =
    person.map(each => if each == :author { model.papers[at].author } else { "{each.name}" })
  asked = Request {
    mail: id + 1,
    role,
    manuscript: if role == :submission { none } else { at + 1 },
    placed_for: name.map(each => address(each)),
  }

  is_allowed = model.place(id, role, at, name)
  ledger.place_by_hand(asked, mails([model.inbox[id]])[0].attachments) catch _ {
    expect not is_allowed
    return
  }

  expect is_allowed
}

fn dismiss_in_both(edit ledger: Ledger, edit model: Model, id: Size) {
  ledger.record_all(mails(model.inbox[ledger.mail_count()..]))
  if model.mails[id].status == :listed {
    model.mails[id].status = :dismissed
    ledger.dismiss([id + 1])
  } else {
    expect ledger.dismiss([id + 1]) fails _
  }
}

fn Ledger.mail_count(self) -> Size { @entries.count(entry => not entry.is_by_hand()) }

// The model's mail has its place in the inbox as its Message-ID, which is its number less one.
fn id_at(ledger: Ledger, position: Size) -> Int {
  mail = ledger.entries[position].mail
  id = ledger.number_of(mail) - 1
  expect mail.id == "{id}"
  id
}

fn Model.go_on(edit self, at: Size, link: Link) {
  match @papers[at].state {
    "received" => @send(at, Letter { from: :ed, kind: :review, link })
    "in review" => @send(at, Letter { from: :ed, kind: :revise, link })
    else => @send(at, Letter { from: :author, kind: :reply, link })
  }
}

fn expect_agreement(ledger: Ledger, model: Model) {
  expect ledger.mail_count() == model.inbox.size
    and ledger.manuscripts.all.size == model.papers.size
  for at, paper in model.papers {
    expect ledger.manuscripts.at(at + 1).state.label == paper.state
    expect ledger.manuscripts.at(at + 1).author == address(paper.author)
    expect ledger.manuscripts.chain(at + 1).map(version => id_at(ledger, version.mail))
      == paper.versions.reversed()
    expect ledger.history(at + 1).map(position => id_at(ledger, position)) == paper.mails
  }

  var listed = List<(Int, Bool)>()
  for id, mail in model.mails {
    if mail.status is :listed | :dismissed { listed.push((id + 1, mail.status == :dismissed)) }
  }

  expect ledger.unplaced()
      .map(entry => (Int(ledger.number_of(entry.mail)), ledger.is_dismissed(entry)))
    == listed
}

test "the ledger agrees with the model" (events: List<Event>) {
  var ledger = Ledger([address("ed")]), model = Model {}
  model.submit()
  for event in events + [:next_morning] {
    match event {
      :submit => model.submit()
      :send(paper, letter) => model.send(paper % model.papers.size, letter)
      :go_on(paper, link) => model.go_on(paper % model.papers.size, link)
      :place(back, role, paper, person) => {
        id = max(model.inbox.size - 1 - back, 0)
        place_in_both(edit ledger, edit model, id, role, paper % model.papers.size, person)
      }
      :dismiss(back) =>
        dismiss_in_both(edit ledger, edit model, max(model.inbox.size - 1 - back, 0))
      :next_morning => {
        ledger.record_all(mails(model.inbox))
        expect_agreement(ledger, model)
        ledger = saving.decode(saving.encode(ledger))
        expect_agreement(ledger, model)
      }
    }
  }
}

test "every sender, tag and link agrees with the model in every state" {
  var ledger = Ledger([address("ed")]), model = Model {}
  model.submit()
  for _ in 0..each(0..6) { model.go_on(0, :latest_mail) }
  (writer, kind): (Person, Kind) = each(
    (:ed, :reply),
    (:ed, :accept),
    (:ed, :decline),
    (:ed, :withdraw),
    (:author, :accept),
    (:author, :withdraw),
  )

  model.send(0, Letter { from: writer, kind, link: :first_mail })
  from = each(Person.all)
  is_to_author = from == :ed and each(true, false)
  model.send(0, Letter { from, kind: each(Kind.all), link: each(Link.all), is_to_author })
  ledger.record_all(mails(model.inbox))
  expect_agreement(ledger, model)
}

test "every sender and tag agrees with the model in a reply that quotes another paper's number" {
  var ledger = Ledger([address("ed")]), model = Model {}
  model.submit()
  model.submit()
  for _ in 0..each(0..3) { model.go_on(0, :first_mail) }
  id = model.inbox.size
  model.send(1, Letter { from: :ed, kind: :reply, link: :before_colon })
  place_in_both(edit ledger, edit model, id, :correspondence, 0, none)
  model.send(0, Letter { from: each(Person.all), kind: each(Kind.all), link: :quoting })
  ledger.record_all(mails(model.inbox))
  expect_agreement(ledger, model)
}

test "every sender, tag and file agrees with the model in every open state" {
  var ledger = Ledger([address("ed")]), model = Model {}
  model.submit()
  for _ in 0..each(0..3) { model.go_on(0, :latest_mail) }
  model.send(0, Letter {
    from: each(Person.all),
    kind: each(Kind.all),
    link: :first_mail,
    file: each(File.all),
  })

  ledger.record_all(mails(model.inbox))
  expect_agreement(ledger, model)
}

test "every role, sender and --for agrees with the model in every state, as does the next reply" {
  var ledger = Ledger([address("ed")]), model = Model {}
  model.submit()
  rounds = each(0..5)
  for _ in 0..min(rounds, 2) { model.go_on(0, :first_mail) }
  if rounds == 3 {
    model.go_on(0, :first_mail)
    model.send(0, Letter { from: :ed, kind: :accept, link: :first_mail })
  } else if rounds == 4 {
    model.send(0, Letter { from: :author, kind: :withdraw, link: :first_mail })
  }

  id = model.inbox.size
  model.send(0, Letter { from: each(Person.all), kind: :reply, link: :first_mail, file: :winmail })
  person: Person? = if each(true, false) { each(Person.all) } else { none }
  place_in_both(edit ledger, edit model, id, each(Role.all), 0, person)
  model.send(0, Letter { from: :rae, kind: :reply, link: :latest_mail })
  ledger.record_all(mails(model.inbox))
  expect_agreement(saving.decode(saving.encode(ledger)), model)
}
