// Compares the ledger with a plain model of SPEC.md and README.md, over generated mornings of mail.
import ./ledger { Ledger }
import ./samples { address, mails, message }
import ./saving

type Person = ed | author | rae | eve

// What a mail says it is. `reply` has no tag.
table Kind | tag: Str {
  review   | "[review]"
  report   | "[report]"
  revise   | "[revise]"
  revision | "[revision]"
  accept   | "[accept]"
  decline  | "[decline]"
  reply    | ""
}

// How a mail shows which manuscript it's about.
type Link = first_mail | latest_mail | file_name

type Paper = Int where 0 <= it <= 2

type Event =
  | submit
  | send(Paper, Person, Kind, Link)
  | go_on(Paper, Link)  // The next mail of an endless round of revisions, to reach long chains.
  | next_morning        // The ledger is saved and loaded, and sees all the mail so far again.

data ModelPaper {
  author: Text,
  state: Text,
  is_rae_invited: Bool,
  mails: List<Int>,
  versions: List<Int>,
}

// Returns the state that a mail asks for, and those that it may come from.
fn request(paper: ModelPaper, person: Person, kind: Kind) -> (Text, List<Text>)? {
  under_way: List<Text> = ["received", "in review"]
  match (person, kind) {
    (:ed, :review) | (:rae | :eve, :review | :report) => ("in review", under_way)
    (:rae, :reply) if paper.is_rae_invited => ("in review", under_way)
    (:ed, :revise) => ("revise", ["in review"])
    (:ed, :accept) => ("accepted", ["in review"])
    (:ed, :decline) => ("declined", ["in review"])
    (:author, :revision | :reply) => ("in review", ["revise"])
    else => none
  }
}

data Model { papers: List<ModelPaper> = [], inbox: List<Text> = [], listed: List<Int> = [] }

fn Model.submit(edit self) {
  id = @inbox.size
  author = if @papers.size % 2 == 0 { "ann" } else { "bo" }
  @papers.push(ModelPaper {
    author,
    state: "received",
    is_rae_invited: false,
    mails: [id],
    versions: [id],
  })

  @inbox.push(message("{id}", author, "[submission] Paper", files: ["paper.pdf"]))
}

fn Model.send(edit self, at: Size, person: Person, kind: Kind, link: Link) {
  id = @inbox.size
  edit paper = @papers[at]
  (re, file): (Text, Text) = match link {
    :first_mail => ("{paper.mails[0]}", "a.pdf")
    :latest_mail => ("{paper.mails[paper.mails.size - 1]}", "a.pdf")
    :file_name => ("", "MS-{(at + 1).zero_pad(4)}.pdf")
  }

  from: Text = if person == :author { paper.author } else { person.name }
  @inbox.push(message("{id}", from, "{kind.tag} Re: Paper", re: re, files: [file], to: ["rae"]))
  paper.mails.push(id)
  if request(paper, person, kind) is some((state, allowed_from)) and allowed_from.has(paper.state) {
    paper.state = state
    if person == :author { paper.versions.push(id) }
    if person == :ed and kind == :review { paper.is_rae_invited = true }
  } else if (person, kind) != (:ed, :reply) {
    @listed.push(id)
  }
}

fn Model.go_on(edit self, at: Size, link: Link) {
  match @papers[at].state {
    "received" => @send(at, :ed, :review, link)
    "in review" => @send(at, :ed, :revise, link)
    else => @send(at, :author, :reply, link)
  }
}

fn expect_agreement(ledger: Ledger, model: Model) {
  expect ledger.entries.size == model.inbox.size
    and ledger.manuscripts.all.size == model.papers.size
  for at, paper in model.papers {
    expect ledger.manuscripts.at(at + 1).state.label == paper.state
    expect ledger.manuscripts.chain(at + 1).map(version => Int(version.mail))
      == paper.versions.reversed()
    expect ledger.history(at + 1).map(position => Int(position)) == paper.mails
  }

  for id, entry in ledger.entries {
    expect (entry.outcome is :rejected(_, _, _) | :unplaced(_, _)) == model.listed.has(id)
  }
}

test "the ledger agrees with the model" (events: List<Event>) {
  var ledger = Ledger([address("ed")]), model = Model {}
  model.submit()
  for event in events + [:next_morning] {
    match event {
      :submit => model.submit()
      :send(paper, person, kind, link) => model.send(paper % model.papers.size, person, kind, link)
      :go_on(paper, link) => model.go_on(paper % model.papers.size, link)
      :next_morning => {
        ledger.record_all(mails(model.inbox))
        expect_agreement(ledger, model)
        ledger = saving.decode(saving.encode(ledger))
        expect_agreement(ledger, model)
      }
    }
  }
}

test "every sender, tag and link agrees with the model in every state" {
  var ledger = Ledger([address("ed")]), model = Model {}
  model.submit()
  for _ in 0..each(0..6) { model.go_on(0, :latest_mail) }
  model.send(0, :ed, each(Kind.reply, Kind.accept, Kind.decline), :first_mail)
  model.send(0, each(Person.all), each(Kind.all), each(Link.all))
  ledger.record_all(mails(model.inbox))
  expect_agreement(ledger, model)
}
