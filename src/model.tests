// Compares the ledger with a plain model of SPEC.md and README.md, over generated mornings of mail.
import ./ledger { Ledger }
import ./samples { address, mails, message }
import ./saving

type Person = ed | author | rae | eve

// What a mail says it is. `reply` has no tag.
table Kind | tag: Str {
  review   | "[review]"
  report   | "[report]"
  revise   | "[revise]"
  revision | "[revision]"
  accept   | "[accept]"
  decline  | "[decline]"
  reply    | ""
}

// How a mail shows which manuscript it's about.
type Link = first_mail | latest_mail | file_name | before_colon | after_colon

// What a mail has attached.
type File = paper | empty | winmail

data Letter { from: Person, kind: Kind, link: Link, is_to_author: Bool = true, file: File = :paper }

type Paper = Int where 0 <= it <= 2

type Event =
  | submit
  | send(Paper, Letter)
  | go_on(Paper, Link)  // The next mail of an endless round of revisions, to reach long chains.
  | next_morning        // The ledger is saved and loaded, and sees all the mail so far again.

data ModelPaper {
  author: Text,
  state: Text,
  is_rae_invited: Bool,
  mails: List<Int>,
  versions: List<Int>,
  planted: Kind? = none,  // The tag of its latest mail, unless the editor wrote that.
}

// Returns the state that a mail asks for, and those that it may come from.
fn request(paper: ModelPaper, letter: Letter) -> (Text, List<Text>)? {
  under_way: List<Text> = ["received", "in review"]
  is_planted = letter.link == :latest_mail and paper.planted == letter.kind
  may_decide = (letter.is_to_author or letter.link == :before_colon) and not is_planted
  match (letter.from, letter.kind) {
    (:ed, :review) | (:rae | :eve, :review | :report) => ("in review", under_way)
    (:rae, :reply) if paper.is_rae_invited and letter.file == :paper => ("in review", under_way)
    (:ed, :revise) if may_decide => ("revise", ["in review"])
    (:ed, :accept) if may_decide => ("accepted", ["in review"])
    (:ed, :decline) if may_decide => ("declined", ["in review"])
    (:author, :revision) if letter.file != :empty => ("in review", ["revise"])
    (:author, :reply) if letter.file == :paper => ("in review", ["revise"])
    else => none
  }
}

data Model { papers: List<ModelPaper> = [], inbox: List<Text> = [], listed: List<Int> = [] }

fn Model.submit(edit self) {
  id = @inbox.size
  author = if @papers.size % 2 == 0 { "ann" } else { "bo" }
  @papers.push(ModelPaper {
    author,
    state: "received",
    is_rae_invited: false,
    mails: [id],
    versions: [id],
  })

  @inbox.push(message("{id}", author, "[submission] Paper", files: ["paper.pdf"]))
}

fn Model.send(edit self, at: Size, given: Letter) {
  // Only a real file's name can give the number.
  letter = if given.link == :file_name { Letter { ..given, file: :paper } } else { given }
  id = @inbox.size
  edit paper = @papers[at]
  label = "MS-{(at + 1).zero_pad(4)}"
  (re, title, name): (Text, Text, Text) = match letter.link {
    :first_mail => ("{paper.mails[0]}", "Re: Paper", "a.pdf")
    :latest_mail => ("{paper.mails[paper.mails.size - 1]}", "Re: Paper", "a.pdf")
    :file_name => ("", "Re: Paper", "{label}.pdf")
    :before_colon => ("", "{label}: Paper", "a.pdf")
    :after_colon => ("", "Re: {label}", "a.pdf")
  }

  from: Text = if letter.from == :author { paper.author } else { letter.from.name }
  to: List<Str> = if letter.is_to_author { ["rae", paper.author] } else { ["rae"] }
  file: Text = if letter.file == :winmail { "winmail.dat" } else { name }
  text = message("{id}", from, "{letter.kind.tag} {title}", re: re, files: [file], to: to)
  @inbox.push(if letter.file == :empty { text.replace("{id}: {file}", "") } else { text })
  paper.mails.push(id)
  if request(paper, letter) is some((state, allowed_from)) and allowed_from.has(paper.state) {
    paper.state = state
    if letter.from == :author { paper.versions.push(id) }
    if letter.from == :ed and letter.kind == :review { paper.is_rae_invited = true }
  } else if letter.kind != :reply or (letter.from != :ed and letter.file != :empty) {
    @listed.push(id)
  }

  paper.planted = if letter.from == :ed { none } else { letter.kind }
}

fn Model.go_on(edit self, at: Size, link: Link) {
  match @papers[at].state {
    "received" => @send(at, Letter { from: :ed, kind: :review, link })
    "in review" => @send(at, Letter { from: :ed, kind: :revise, link })
    else => @send(at, Letter { from: :author, kind: :reply, link })
  }
}

fn expect_agreement(ledger: Ledger, model: Model) {
  expect ledger.entries.size == model.inbox.size
    and ledger.manuscripts.all.size == model.papers.size
  for at, paper in model.papers {
    expect ledger.manuscripts.at(at + 1).state.label == paper.state
    expect ledger.manuscripts.chain(at + 1).map(version => Int(version.mail))
      == paper.versions.reversed()
    expect ledger.history(at + 1).map(position => Int(position)) == paper.mails
  }

  for id, entry in ledger.entries {
    expect (entry.outcome is :rejected(_, _, _) | :unplaced(_, _)) == model.listed.has(id)
  }
}

test "the ledger agrees with the model" (events: List<Event>) {
  var ledger = Ledger([address("ed")]), model = Model {}
  model.submit()
  for event in events + [:next_morning] {
    match event {
      :submit => model.submit()
      :send(paper, letter) => model.send(paper % model.papers.size, letter)
      :go_on(paper, link) => model.go_on(paper % model.papers.size, link)
      :next_morning => {
        ledger.record_all(mails(model.inbox))
        expect_agreement(ledger, model)
        ledger = saving.decode(saving.encode(ledger))
        expect_agreement(ledger, model)
      }
    }
  }
}

test "every sender, tag and link agrees with the model in every state" {
  var ledger = Ledger([address("ed")]), model = Model {}
  model.submit()
  for _ in 0..each(0..6) { model.go_on(0, :latest_mail) }
  (writer, kind): (Person, Kind) =
    each((:ed, :reply), (:ed, :accept), (:ed, :decline), (:author, :accept))
  model.send(0, Letter { from: writer, kind, link: :first_mail })
  from = each(Person.all)
  is_to_author = from == :ed and each(true, false)
  model.send(0, Letter { from, kind: each(Kind.all), link: each(Link.all), is_to_author })
  ledger.record_all(mails(model.inbox))
  expect_agreement(ledger, model)
}

test "every sender, tag and file agrees with the model in every open state" {
  var ledger = Ledger([address("ed")]), model = Model {}
  model.submit()
  for _ in 0..each(0..3) { model.go_on(0, :latest_mail) }
  model.send(0, Letter {
    from: each(Person.all),
    kind: each(Kind.all),
    link: :first_mail,
    file: each(File.all),
  })

  ledger.record_all(mails(model.inbox))
  expect_agreement(ledger, model)
}
