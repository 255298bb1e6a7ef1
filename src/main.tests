// These tests run the real main on a simulated machine.
import server/scenarios { CommandResult, main_host, read_file, run_command, write_file }
import ./samples { Form, attached_file, empty_file, inline_picture, message, whole_story }

// Runs a scene on a machine that has a new ledger, and these messages in the file inbox.
pub fn with_inbox(messages: [Text], scene: fn()) {
  inbox = messages.join("")
  scenarios.run(main, autostart: false, files: [("inbox", inbox)], () => {
    expect output_of("editors Ed@example.org") == "Editors: ed@example.org\n"
    scene()
  })
}

// Returns what a command that has to succeed prints.
pub fn output_of(arguments: Str) -> Text {
  result = run_command(arguments)
  expect result.exit_code == 0 and result.stderr == ""
  result.stdout
}

pub fn failure(message: Str) -> CommandResult {
  CommandResult { exit_code: 1, stderr: "msledger: {message}\n" }
}

pub fn saved() -> Text? { read_file("manuscripts/ledger.json") }

pub fn mixed_morning() -> List<Text> {
  [
    whole_story()[0],
    message("early", "ed", "[accept]", re: ["s1"], to: ["ann"], day: 2),
    message("spam", "eve", "Pens \u{1b}[2J", files: ["pens.pdf"], day: 3),
    message("draft", "ed", "[review]", re: ["s1"], form: :draft),
  ]
}

test "an import says what came of each new mail" with scenarios {
  with_inbox(mixed_morning(), () => {
    expect output_of("import inbox") == """
      MAIL  DATE        FROM             MANUSCRIPT  SUBJECT             RESULT
      1     2027-01-01  ann@example.org  MS-0001     [submission] Tides  submission
      2     2027-01-02  ed@example.org   MS-0001     [accept]            rejected: no decision to accept in the state "received"
      3     2027-01-03  eve@example.org  -           Pens \u{fffd}[2J           unplaced: it isn't tagged [submission], and leads to no manuscript

      1 placed, 1 rejected, 1 unplaced, 0 seen before, 1 skipped as unsent

      """
  })
}

test "importing the same mail again changes nothing" with scenarios {
  with_inbox(whole_story(), () => {
    expect output_of("import inbox inbox")
      .ends_with("6 placed, 0 rejected, 0 unplaced, 6 seen before\n")
    before = saved()
    write_file(
      "again",
      whole_story().reversed().join("").replace("From:", "Status: RO\nFrom:").replace("\n", "\r\n"),
    )
    expect output_of("import again") == "0 placed, 0 rejected, 0 unplaced, 6 seen before\n"
    expect saved() == before
  })
}

test "only new mail gets a number, and it's the next one even if the mail is older" with scenarios {
  with_inbox(whole_story().first_items(2).reversed(), () => {
    _ = output_of("import inbox")
    write_file("next", whole_story()[1] + message("old", "eve", "Pens", day: 1))
    expect output_of("import next inbox").lines()[1].starts_with("3     2027-01-01  eve")
    expect output_of("history 1").contains("\n2     2027-01-02  ed")
  })
}

test "a reviewer is invited by the Bcc line that only the Sent folder's copy has" with scenarios {
  invitation = message("i1", "ed", "[review] MS-0001", to: ["ed"], day: 2)
  with_inbox([whole_story()[0], invitation, whole_story()[2]], () => {
    bcc = "Bcc: rae@example.org"
    write_file("sent", message("i1", "ed", "[review] MS-0001", to: ["ed"], headers: [bcc], day: 2))
    expect output_of("import {each("sent inbox", "inbox sent")}")
      .ends_with("3 placed, 0 rejected, 0 unplaced, 1 seen before\n")
  })
}

test "new editors replace the old ones, and what was decided stands" with scenarios {
  with_inbox(whole_story().first_items(5), () => {
    _ = output_of("import inbox")
    _ = output_of("editors ann@example.org flo@example.org")
    write_file(
      "next",
      ["ed", "ann", "flo"].map(name => message(name, name, "[accept] MS-0001")).join(""),
    )
    lines = output_of("import next").lines().map(line => "{line}")
    expect lines[3].ends_with("decision to accept")
      and lines[5].starts_with("1 placed, 0 rejected, 2 unplaced")
  })
}

test "a wrong command line exits with 2" with scenarios {
  with_inbox([], () => {
    expect run_command(each("", "import", "editors", "editors ed", "fly")).exit_code == 2
  })
}

const assorted_inbox: [u8] = embed "golden/assorted-outcomes-inbox.mbox"
const bcc_and_draft: [u8] = embed "golden/bcc-and-draft-sent.mbox"

test "each command works on the ledger in the folder that --folder names" with scenarios {
  scenarios.run(main, autostart: false, () => {
    write_file("inbox.mbox", assorted_inbox)
    write_file("sent.mbox", bcc_and_draft)
    expect output_of("--folder journal editors Ed@J.example flo@j.example ed@j.example")
      == "Editors: ed@j.example, flo@j.example\n"
    expect output_of("--folder journal import inbox.mbox sent.mbox") == """
      MAIL  DATE        FROM           MANUSCRIPT  SUBJECT                                                       RESULT
      1     2026-03-02  ann@u.example  MS-0001     [submission] Tides                                            submission
      2     2026-03-03  bo@u.example   MS-0002     [submission] Kelp forests of the northern coast, and what t…  submission
      3     2026-03-04  cy@u.example   MS-0003     [submission] Cod                                              submission
      4     2026-03-05  ed@j.example   MS-0001     [review] MS-0001                                              invitation to review
      5     2026-03-06  rae@l.example  MS-0001     Re: [review] MS-0001                                          report
      6     2026-03-07  flo@j.example  MS-0002     [review] MS-0002                                              invitation to review
      7     2026-03-08  ed@j.example   MS-0001     [accept] Re: Tides                                            decision to accept
      8     2026-03-09  ann@u.example  MS-0001     [withdraw] MS-0001                                            rejected: no withdrawal in the state "accepted"
      9     2026-03-10  bo@u.example   MS-0002     [withdraw] MS-0002                                            correspondence
      10    2026-03-11  ed@j.example   MS-0002     [accept] [decline] MS-0002                                    unplaced: its subject has several tags
      11    2026-03-12  ed@j.example   MS-0002     [acept] MS-0002                                               unplaced: its subject has a tag that's unknown, or may only be quoted
      12    2026-03-13  sam@l.example  -           [report] MS-0009                                              unplaced: it names a manuscript that isn't in the ledger
      13    2026-03-14  ed@j.example   -           Would you read Cod?                                           unplaced: it isn't tagged [submission], and leads to no manuscript
      14    2026-03-15  dee@u.example  -           Hello                                                         unplaced: it has the Message-ID of a different mail
      15    2026-03-16  dee@u.example  -           [submission] Reefs                                            unplaced: it's damaged or cut short
      16    2026-03-17  -              -           [submission] Eels                                             unplaced: it doesn't have one clear sender

      8 placed, 1 rejected, 7 unplaced, 1 seen before, 1 skipped as unsent

      """

    expect output_of("--folder journal place 13 invitation 3") == """
      MAIL  DATE        FROM          MANUSCRIPT  SUBJECT              RESULT
      13    2026-03-14  ed@j.example  MS-0003     Would you read Cod?  invitation to review, by hand

      """

    expect output_of("--folder journal waiting") == """
      WAITING ON         FOR     SINCE       MANUSCRIPT  REPORTS  TITLE
      sam@l.example      report  2026-03-14  MS-0003     0        Cod
      unnamed reviewers  report  2026-03-07  MS-0002     0        Kelp forests of the northern coast, and what ten winters did to them

      """

    decision = run_command("--folder journal place 11 accept MS-0002")
    expect decision.exit_code == 2 and decision.stdout == "" and decision.stderr.contains("ROLE")
    expect run_command("--folder journal dismiss 12 13")
      == failure("nothing was dismissed, since mail 13 isn't listed as unplaced")

    expect output_of("--folder journal unplaced") == """
      MAIL  DATE        FROM           MANUSCRIPT  SUBJECT                     RESULT
      8     2026-03-09  ann@u.example  MS-0001     [withdraw] MS-0001          rejected: no withdrawal in the state "accepted"
      10    2026-03-11  ed@j.example   MS-0002     [accept] [decline] MS-0002  unplaced: its subject has several tags
      11    2026-03-12  ed@j.example   MS-0002     [acept] MS-0002             unplaced: its subject has a tag that's unknown, or may only be quoted
      12    2026-03-13  sam@l.example  -           [report] MS-0009            unplaced: it names a manuscript that isn't in the ledger
      14    2026-03-15  dee@u.example  -           Hello                       unplaced: it has the Message-ID of a different mail
      15    2026-03-16  dee@u.example  -           [submission] Reefs          unplaced: it's damaged or cut short
      16    2026-03-17  -              -           [submission] Eels           unplaced: it doesn't have one clear sender

      """

    expect output_of("--folder journal history 1") == """
      MS-0001  Tides
      Author   ann@u.example
      State    accepted

      MAIL  DATE        FROM           SUBJECT               RESULT
      1     2026-03-02  ann@u.example  [submission] Tides    submission: version 1
      4     2026-03-05  ed@j.example   [review] MS-0001      invitation to review
      5     2026-03-06  rae@l.example  Re: [review] MS-0001  report
      7     2026-03-08  ed@j.example   [accept] Re: Tides    decision to accept
      8     2026-03-09  ann@u.example  [withdraw] MS-0001    rejected: no withdrawal in the state "accepted"

      FILES
      journal/MS-0001/2026-03-02-submission-0315051ebe68/1-tides.pdf
      journal/MS-0001/2026-03-06-report-56584616363e/1-my_notes_.pdf

      """

    expect saved() is none
  })
}

// Returns each file in the ledger's folder but the ledger itself, without its fingerprint.
pub fn filed() -> List<(Text, Text)> {
  var found = List<(Text, Text)>()
  main_host().edit_disk(disk => {
    for path, bytes in disk.files {
      if path.split('/').list() is ["manuscripts", manuscript, mail, name] {
        found.push(("{manuscript}/{mail.cut_last('-').0}/{name}", bytes.utf8_lossy()))
      }
    }
  })

  found.sorted()
}

test "the attachments of each step are filed, and no others" with scenarios {
  others = [
    message("late", "rob", "[report]", re: ["i1"], files: ["late.txt"], day: 9),
    message("spam", "eve", "Pens", files: ["pens.pdf"]),
    message("s2", "bo", "[submission] Kelp", files: ["../../a.pdf", "a.pdf"], day: 9),
  ]

  with_inbox(whole_story() + others, () => {
    _ = output_of("import inbox")
    expect filed() == [
      ("MS-0001/2027-01-01-submission/1-tides.pdf", "s1: tides.pdf"),
      ("MS-0001/2027-01-03-report/1-report.txt", "r1: report.txt"),
      ("MS-0001/2027-01-05-revision/1-new.pdf", "v2: new.pdf"),
      ("MS-0001/2027-01-05-revision/2-letter.txt", "v2: letter.txt"),
      ("MS-0002/2027-01-09-submission/1-a.pdf", "s2: ../../a.pdf"),
      ("MS-0002/2027-01-09-submission/2-a.pdf", "s2: a.pdf"),
    ]
  })
}

test "an empty file isn't filed, and makes no submission" with scenarios {
  kelp = message("s2", "bo", "[submission] Kelp", parts: [
    empty_file("empty.pdf"),
    attached_file("kelp.pdf", "s2: kelp.pdf"),
  ])
  bare = message("s3", "cy", "[submission] Cod", parts: [empty_file("empty.pdf")])
  with_inbox([kelp, bare], () => {
    expect output_of("import inbox").contains("Cod   unplaced: no manuscript is attached\n")
    expect filed() == [("MS-0001/2027-01-04-submission/1-kelp.pdf", "s2: kelp.pdf")]
    expect named_files(1) == ["s2: kelp.pdf"]
  })
}

// A submission that's nothing but its attachment, so no boundary shows where it ends.
const lone_attachment = """
  From ann@example.org Mon Jan 04 09:00:00 2027
  From: ann@example.org
  Message-ID: <s1>
  Subject: [submission] Tides
  Content-Type: application/pdf; name=tides.pdf
  Content-Transfer-Encoding: base64

  czE6IHRp
  ZGVzLnBkZg==


  """

test "wherever an export breaks off, the next one files the whole manuscript once" with scenarios {
  multipart = message("s1", "ann", "[submission] Tides", files: ["tides.pdf"])
  whole = each(multipart, lone_attachment, lone_attachment.replace("\n", "\r\n"))
  with_inbox([whole], () => {
    write_file("cut", whole.first_bytes(each(whole.find_or_end('\n') + 1..whole.size)))
    _ = output_of("import cut")
    _ = output_of("import inbox")
    expect filed() == [("MS-0001/2027-01-04-submission/1-tides.pdf", "s1: tides.pdf")]

    // The piece isn't taken for a different mail with the same Message-ID.
    write_file("reply", whole_story()[1])
    expect output_of("import reply").contains("invitation to review")
  })
}

test "an export's last mail is whole even if it's plain text with no blank line after it"
    with scenarios {
  header = "From ed@example.org\nFrom: ed@example.org\nSubject: [review] MS-0001\n\n"
  with_inbox([lone_attachment, header + each("", "Please.", "Please.\n")], () => {
    expect output_of("import inbox").ends_with("2 placed, 0 rejected, 0 unplaced, 0 seen before\n")
  })
}

test "waiting lists the editor's work first" with scenarios {
  kelp = message("s2", "bo", "[submission] Kelp", files: ["kelp.pdf"], day: 9)
  with_inbox(whole_story().first_items(3) + [kelp], () => {
    expect output_of("waiting") == "Nothing is waiting.\n"
    _ = output_of("import inbox")
    expect output_of("waiting") == """
      WAITING ON       FOR        SINCE       MANUSCRIPT  REPORTS  TITLE
      editor           reviewers  2027-01-09  MS-0002     0        Kelp
      rob@example.org  report     2027-01-02  MS-0001     1        Tides

      """
  })
}

test "waiting names each kind of wait, and leaves out a closed manuscript" with scenarios {
  var inbox = List<Text>()
  for name in ["bo", "cy", "di", "flo", "gus"] {
    inbox.push(message(name, name, "[submission] By {name}", files: ["a.pdf"], day: 1))
  }

  later = [
    message("a", "ed", "[review]", re: ["bo"], day: 2),
    message("b", "rae", "[report]", re: ["cy"], day: 3),
    message("c", "ed", "[revise]", re: ["cy"], to: ["cy"], day: 4),
    message("d", "rae", "[report]", re: ["di"], day: 5),
    message("e", "ed", "[decline]", re: ["di"], to: ["di"], day: 6),
    message("f", "rae", "[report]", re: ["flo"], day: 7),
  ]

  with_inbox(inbox + later, () => {
    _ = output_of("import inbox")
    expect output_of("waiting") == """
      WAITING ON         FOR        SINCE       MANUSCRIPT  REPORTS  TITLE
      editor             decision   2027-01-07  MS-0004     1        By flo
      editor             reviewers  2027-01-01  MS-0005     0        By gus
      cy@example.org     revision   2027-01-04  MS-0002     1        By cy
      unnamed reviewers  report     2027-01-02  MS-0001     0        By bo

      """
  })
}

test "mail with no date, sender or file name is still shown and filed" with scenarios {
  bare = "From -\nFrom: ann@example.org\nSubject: [submission] Tides\n"
    + "Content-Disposition: attachment\n\nHigh water\n\n"
  with_inbox([bare, "From -\nSubject: Who?\n\nHello.\n\n"], () => {
    _ = output_of("import inbox")
    expect filed() == [("MS-0001/undated-submission/1-attachment", "High water\n")]
    expect named_files(1) == ["High water\n"]
    expect output_of("unplaced") == """
      MAIL  DATE  FROM  MANUSCRIPT  SUBJECT  RESULT
      2     -     -     -           Who?     unplaced: it doesn't have one clear sender

      """
  })
}

test "the file that the ledger names is there, whatever the sender called it" (name: Text)
    with scenarios {
  file = "Content-Disposition: attachment; filename*=utf-8''{name.percent_encode()}\n\ns1: x"
  submission = message("s1", "ann", "[submission]", parts: [file, file])
  with_inbox([submission], () => {
    _ = output_of("import inbox")
    expect named_files(1) == ["s1: x", "s1: x"] and filed().size == 2
  })
}

test "a history has every mail, how the versions chain, and where the files are" with scenarios {
  later = [
    message("thanks", "ann", "Thanks", re: ["d2"], day: 7),
    message("late", "rob", "[report]", re: ["i1"], files: ["late.txt"], day: 8),
  ]

  with_inbox(whole_story().reversed() + later, () => {
    _ = output_of("import inbox")
    (text, some(files)) = output_of("history {each("MS-0001", "ms-1", "1")}").cut_text("FILES\n")
      else panic("a history lists files")
    expect text == """
      MS-0001  Tides
      Author   ann@example.org
      State    accepted

      MAIL  DATE        FROM             SUBJECT                           RESULT
      1     2027-01-01  ann@example.org  [submission] Tides                submission: version 1
      2     2027-01-02  ed@example.org   [review] Fwd: [submission] Tides  invitation to review
      3     2027-01-03  rae@example.org  Re: [review] Tides                report
      4     2027-01-04  ed@example.org   [revise] Re: [submission] Tides   decision to revise
      5     2027-01-05  ann@example.org  Re: [revise] Tides                revision: version 2, replaces version 1
      6     2027-01-06  ed@example.org   [accept] Re: [revise] Tides       decision to accept
      7     2027-01-07  ann@example.org  Thanks                            correspondence
      8     2027-01-08  rob@example.org  [report]                          rejected: no report in the state "accepted"


      """
    expect files.lines().filter_map(path => read_file(path))
      == ["s1: tides.pdf", "r1: report.txt", "v2: new.pdf", "v2: letter.txt"]
    expect run_command("history 2") == failure("there's no manuscript MS-0002")
    expect run_command("history 0").exit_code == 2
  })
}

test "unplaced lists what was rejected and what had no place" with scenarios {
  with_inbox(mixed_morning(), () => {
    expect output_of("unplaced") == "Every mail was placed.\n"
    _ = output_of("import inbox")
    expect output_of("unplaced") == """
      MAIL  DATE        FROM             MANUSCRIPT  SUBJECT    RESULT
      2     2027-01-02  ed@example.org   MS-0001     [accept]   rejected: no decision to accept in the state "received"
      3     2027-01-03  eve@example.org  -           Pens \u{fffd}[2J  unplaced: it isn't tagged [submission], and leads to no manuscript

      """
  })
}

test "dismissed mail leaves the list for good, but not its history or the full list"
    with scenarios {
  with_inbox(mixed_morning(), () => {
    expect output_of("unplaced --all") == "Every mail was placed.\n"
    _ = output_of("import inbox")
    history = output_of("history 1")
    expect output_of("dismiss 2") == "Dismissed: 2\n"
    _ = output_of("import inbox")
    _ = output_of("editors flo@example.org")
    expect output_of("history 1") == history
    expect output_of("unplaced").lines().map(line => "{line.cut(' ').0}") == ["MAIL", "3"]
    expect output_of("unplaced --all") == """
      MAIL  DATE        FROM             MANUSCRIPT  SUBJECT    RESULT
      2     2027-01-02  ed@example.org   MS-0001     [accept]   rejected: no decision to accept in the state "received" (dismissed)
      3     2027-01-03  eve@example.org  -           Pens \u{fffd}[2J  unplaced: it isn't tagged [submission], and leads to no manuscript

      """
  })
}

test "dismiss names each mail once, in the order given" with scenarios {
  with_inbox(mixed_morning(), () => {
    _ = output_of("import inbox")
    expect output_of("dismiss 3 2 3") == "Dismissed: 3, 2\n"
    expect output_of("unplaced") == "Every mail was placed or dismissed.\n"
  })
}

test "nothing is dismissed if any of the mail is placed, dismissed or unknown" with scenarios {
  with_inbox(mixed_morning(), () => {
    _ = output_of("import inbox")
    _ = output_of("dismiss 2")
    before = saved()
    number = each(1, 2, 4)
    expect run_command("dismiss 3 {number}")
      == failure("nothing was dismissed, since mail {number} isn't listed as unplaced")
    expect saved() == before
    expect run_command(each("dismiss", "dismiss 3 x", "dismiss 0")).exit_code == 2
  })
}

// Returns the contents of each file that a manuscript's history names.
pub fn named_files(number: Int) -> List<Text?> {
  history = run_command("history {number}").stdout
  history.lines().filter(line => line.starts_with("manuscripts/")).map(path => read_file(path))
}

// Imports these mails, and checks the manuscript and the result that's printed for each.
pub fn expect_import(file: Str, cases: [(Text, Text, Text)], summary: Str) {
  write_file(file, cases.map(case => case.0).join(""))
  lines = output_of("import {file}").lines().map(line => "{line}")
  expect lines.size == cases.size + 3 and lines[lines.size - 1] == "{summary}, 0 seen before"
  for at, (_, manuscript, result) in cases {
    expect lines[at + 1].words().get(3) == manuscript and lines[at + 1].ends_with("  {result}")
  }
}

test "stray and planted decisions, false revisions and replies to missing mail" with scenarios {
  one = "MS-0001"
  stray = "unplaced: it's a decision that isn't addressed to the author"
  quoted = "unplaced: its subject has a tag that's unknown, or may only be quoted"
  wrapped = "unplaced: its attachment may not be a manuscript or a report"
  bare = "unplaced: no manuscript is attached"
  stranger = "unplaced: it has an attachment, but isn't from the author or an invited reviewer"
  lost = "unplaced: it isn't tagged [submission], and leads to no manuscript"
  early = `rejected: no decision to accept in the state "received"`
  review = "Re: [review] MS-0001 Tides"
  revise = "Re: [revise] Tides"
  yours = "Re: Your manuscript MS-0001"

  with_inbox([], () => {
    expect_import(
      "stray",
      [
        (message("1", "ann", "[submission] Tides", files: ["tides.pdf"]), one, "submission"),
        (
          message("2", "ed", "[review] MS-0001 Tides", to: ["rae", "sam"]),
          one,
          "invitation to review",
        ),
        (message("3", "bo", "My paper", files: ["ms0001.pdf"]), one, stranger),
        (message("4", "ed", "[decline] Re: My paper", re: ["3"], to: ["bo"]), one, stray),
        (message("5", "bo", "[submission] On MS-0001", files: ["c.pdf"]), "MS-0002", "submission"),
        (message("6", "ed", "[decline] Re: On MS-0001", to: ["bo"]), one, stray),
        (message("7", "ed", "[accept] MS-0002", re: ["5"], to: ["cy"]), "MS-0002", stray),
      ],
      "3 placed, 0 rejected, 4 unplaced",
    )

    expect_import(
      "planted",
      [
        (
          message("8", "ann", "[accepted] Re: Tides", re: ["1"]),
          one,
          "unplaced: its tag isn't one that this sender may use",
        ),
        (message("9", "ed", "[accepted] Re: Tides", re: ["8"], to: ["ann"]), one, quoted),
        (message("10", "ed", "[accept] Re: Tides", re: ["8"], to: ["ann"]), one, quoted),
      ],
      "0 placed, 0 rejected, 3 unplaced",
    )

    expect_import(
      "files",
      [
        (message("11", "rae", review, re: ["2"], files: ["smime.p7m"]), one, wrapped),
        (
          message("12", "rae", "[report] {review}", re: ["2"], files: ["winmail.dat"]),
          one,
          "report",
        ),
        (
          message("13", "ed", "[revise] Tides", re: ["1"], to: ["cy", "ann"]),
          one,
          "decision to revise",
        ),
        (message("14", "ann", revise, re: ["13"], files: ["WINMAIL.DAT"]), one, wrapped),
        (
          message("15", "ann", revise, re: ["13"], parts: [empty_file("a.pdf")]),
          one,
          "correspondence",
        ),
        (
          message("16", "ann", "[revision] {revise}", re: ["13"], parts: [empty_file("a.pdf")]),
          one,
          bare,
        ),
        (
          message("17", "ann", revise, re: ["13"], files: ["v2.pdf", "winmail.dat"]),
          one,
          "revision",
        ),
        (
          message("18", "ed", "[revise] {revise}", re: ["17"], to: ["ann"]),
          one,
          "decision to revise",
        ),
        (message("19", "cy", "[submission] Kelp", parts: [empty_file("a.pdf")]), "-", bare),
      ],
      "5 placed, 0 rejected, 4 unplaced",
    )

    expect_import(
      "lost",
      [
        (message("20", "ann", "[revision] {yours}", re: ["x"], files: ["v3.pdf"]), one, "revision"),
        (
          message("21", "rae", "[report] {review}", re: ["y"], files: ["report.pdf"]),
          one,
          "report",
        ),
        (message("22", "ed", "[accept] {yours}", re: ["z"], to: ["ann"]), "-", lost),
      ],
      "2 placed, 0 rejected, 1 unplaced",
    )

    expect_import(
      "fresh",
      [
        (message("23", "ed", "[accept] MS-0002", to: ["ed"]), "MS-0002", early),
        (message("24", "ed", "[accept] MS-0001: by phone", to: ["cy"]), one, "decision to accept"),
      ],
      "1 placed, 1 rejected, 0 unplaced",
    )

    expect output_of("import stray planted files lost fresh")
      == "0 placed, 0 rejected, 0 unplaced, 24 seen before\n"
    expect output_of("waiting") == """
      WAITING ON  FOR        SINCE       MANUSCRIPT  REPORTS  TITLE
      editor      reviewers  2027-01-04  MS-0002     0        On MS-0001

      """
    expect named_files(1) == [
      "1: tides.pdf", "12: winmail.dat", "17: v2.pdf", "17: winmail.dat", "20: v3.pdf",
      "21: report.pdf",
    ]
  })
}

// Runs a scene in which Ann's MS-0001 has been sent to Rae and Rob, and mail 3 to 7 took no step.
pub fn with_loose_mail(scene: fn()) {
  loose = [
    message("3", "bo", "Kelp", files: ["kelp.pdf", "data.csv"], day: 3),
    message("4", "rae", "Re: [review] Tides", re: ["i1"], day: 4),
    message("5", "ann", "Proofs", re: ["s1"], files: ["final.pdf"], day: 5),
    message("6", "ed", "Would you?", files: ["smime.p7m"], to: ["sam"], day: 6),
    message("7", "cy", "Notes", files: ["winmail.dat"], day: 7),
  ]

  with_inbox(whole_story().first_items(2) + loose, () => {
    _ = output_of("import inbox")
    scene()
  })
}

test "a mail's attachments are filed under the role that it's placed in" with scenarios {
  (arguments, result, files): (Text, Text, List<(Text, Text)>) = each(
    (
      "3 submission --for BO@example.org",
      "submission, by hand",
      [
        ("MS-0002/2027-01-03-submission/1-kelp.pdf", "3: kelp.pdf"),
        ("MS-0002/2027-01-03-submission/2-data.csv", "3: data.csv"),
      ],
    ),
    ("4 report 1", "report, by hand", []),
    (
      "5 correspondence MS-0001",
      "correspondence, by hand",
      [("MS-0001/2027-01-05-correspondence/1-final.pdf", "5: final.pdf")],
    ),
    (
      "5 withdrawal 1",
      "withdrawal, by hand",
      [("MS-0001/2027-01-05-withdrawal/1-final.pdf", "5: final.pdf")],
    ),
    (
      "6 invitation 1",
      "invitation to review, by hand",
      [("MS-0001/2027-01-06-invitation/1-smime.p7m", "6: smime.p7m")],
    ),
    (
      "7 report 1 --for rob@example.org",
      "report, by hand for rob@example.org",
      [("MS-0001/2027-01-07-report/1-winmail.dat", "7: winmail.dat")],
    ),
  )

  with_loose_mail(() => {
    before = filed()
    _ = output_of("dismiss 3 5 6 7")
    expect output_of("place {arguments} --mbox inbox").ends_with("  {result}\n")
    expect filed() == before + files
    expect named_files(1) + named_files(2) == filed().map(file => some(file.1))
    number = arguments.cut(' ').0
    expect not output_of("unplaced --all").contains("\n{number} ")
  })
}

test "a wait that's started by hand runs from the mail's date" with scenarios {
  with_loose_mail(() => {
    _ = output_of("place 6 invitation 1 --mbox inbox")
    _ = output_of("place 4 report 1")
    _ = output_of("place 3 submission --mbox inbox")
    expect output_of("waiting") == """
      WAITING ON       FOR        SINCE       MANUSCRIPT  REPORTS  TITLE
      editor           reviewers  2027-01-03  MS-0002     0        Kelp
      rob@example.org  report     2027-01-02  MS-0001     1        Tides
      sam@example.org  report     2027-01-06  MS-0001     1        Tides

      """
  })
}

test "attachments come from a whole copy, and nothing else in the export is recorded"
    with scenarios {
  whole = message("3", "bo", "Kelp", files: ["kelp.pdf", "data.csv"], day: 3)
  (from, second, form): (Text, Text, Form) = each(
    ("bo", attached_file("data.csv", "3: data.csv"), :cut_short),
    ("bo", empty_file("data.csv"), :whole),
    ("eve", attached_file("data.csv", "3: data.csv"), :whole),
    ("bo", attached_file("data.csv", "3: data.csv"), :draft),
  )

  parts = [attached_file("kelp.pdf", "not this"), second]
  useless = message("3", from, "Kelp", parts: parts, day: 3, form: form)
  with_loose_mail(() => {
    write_file("bad", useless)
    expect run_command("place 3 submission --mbox bad")
      == failure("mail 3 can't be placed: the export doesn't have it whole, with its attachments")

    write_file("good", useless + whole + whole_story()[2])
    _ = output_of("place 3 submission --mbox good")
    expect named_files(2) == ["3: kelp.pdf", "3: data.csv"]
    expect run_command("dismiss 8").exit_code == 1 and named_files(1) == ["s1: tides.pdf"]
  })
}

test "a refusal to place says why, and changes nothing" with scenarios {
  cases: List<(Text, Text)> = [
    ("8 report 1", "it isn't in the ledger"),
    ("4 report 2", "there's no manuscript MS-0002"),
    ("2 correspondence 1", "it took a step already"),
    ("4 submission --mbox inbox", "no manuscript is attached"),
    ("3 submission", "it has attachments, so name an export that has it with --mbox"),
    ("5 revision 1 --mbox inbox", `there can be no revision in the state "in review"`),
    (
      "4 invitation 1",
      "it counts as sent by rae@example.org, and the role invitation is for an editor who isn't the author",
    ),
  ]

  with_loose_mail(() => {
    before = (saved(), filed())
    for (arguments, reason) in cases {
      expect run_command("place {arguments}")
        == failure("mail {arguments.cut(' ').0} can't be placed: {reason}")
    }

    expect run_command("place 3 submission --mbox gone")
      == failure("\"gone\": no such file or folder")
    for wrong in [
      "",
      "4",
      "4 report",
      "3 submission 1",
      "4 accept 1",
      "x report 1",
      "4 report x",
      "4 report 1 --for rob",
    ] {
      expect run_command("place {wrong}").exit_code == 2
    }

    expect (saved(), filed()) == before
  })
}

const withdrawals_export: [u8] = embed "golden/withdrawals.mbox"
const after_withdrawals_export: [u8] = embed "golden/after-withdrawals.mbox"

test "authors withdraw by mail and by hand, and their manuscripts stay withdrawn" with scenarios {
  with_inbox([], () => {
    write_file("inbox.mbox", withdrawals_export)
    write_file("later.mbox", after_withdrawals_export)
    _ = output_of("editors ed@j.example")
    expect output_of("import inbox.mbox") == """
      MAIL  DATE        FROM           MANUSCRIPT  SUBJECT                         RESULT
      1     2026-03-02  ann@u.example  MS-0001     [submission] Tides              submission
      2     2026-03-03  bo@u.example   MS-0002     [submission] Kelp               submission
      3     2026-03-04  cy@u.example   MS-0003     [submission] Reefs              submission
      4     2026-03-05  cy@u.example   MS-0004     [submission] Reefs              submission
      5     2026-03-06  ed@j.example   MS-0001     [review] MS-0001                invitation to review
      6     2026-03-07  ed@j.example   MS-0002     [review] MS-0002                invitation to review
      7     2026-03-08  ed@j.example   MS-0003     [review] MS-0003                invitation to review
      8     2026-03-09  ed@j.example   MS-0002     [revise] Kelp                   decision to revise
      9     2026-03-10  cy@u.example   MS-0004     [Withdrawn] MS-0004             withdrawal
      10    2026-03-11  ann@u.example  MS-0001     [withdraw] Re: Tides            withdrawal
      11    2026-03-12  dee@u.example  MS-0002     [withdrawal] Re: [revise] Kelp  unplaced: its tag isn't one that this sender may use
      12    2026-03-13  ed@j.example   MS-0003     [withdraw] MS-0003              unplaced: its tag isn't one that this sender may use

      10 placed, 0 rejected, 2 unplaced, 0 seen before

      """
    expect run_command("place 11 withdrawal MS-0002") == failure(
      "mail 11 can't be placed: it counts as sent by dee@u.example, and the role withdrawal is for the author"
    )

    expect output_of("place 11 withdrawal MS-0002 --for bo@u.example") == """
      MAIL  DATE        FROM           MANUSCRIPT  SUBJECT                         RESULT
      11    2026-03-12  dee@u.example  MS-0002     [withdrawal] Re: [revise] Kelp  withdrawal, by hand for bo@u.example

      """
    expect run_command("place 12 withdrawal MS-0004 --for cy@u.example")
      == failure(`mail 12 can't be placed: there can be no withdrawal in the state "withdrawn"`)

    expect output_of("import inbox.mbox later.mbox") == """
      MAIL  DATE        FROM           MANUSCRIPT  SUBJECT                   RESULT
      13    2026-03-14  cy@u.example   MS-0003     Re: [withdraw] MS-0003    correspondence
      14    2026-03-15  sam@l.example  MS-0001     Re: [review] MS-0001      rejected: no report in the state "withdrawn"
      15    2026-03-16  ed@j.example   MS-0001     Re: [withdraw] Re: Tides  correspondence
      16    2026-03-17  bo@u.example   MS-0002     Re: [revise] Kelp         rejected: no revision in the state "withdrawn"
      17    2026-03-18  ann@u.example  MS-0005     [submission] Tides again  submission

      3 placed, 2 rejected, 0 unplaced, 12 seen before

      """
    expect output_of("waiting") == """
      WAITING ON     FOR        SINCE       MANUSCRIPT  REPORTS  TITLE
      editor         reviewers  2026-03-18  MS-0005     0        Tides again
      sam@l.example  report     2026-03-08  MS-0003     0        Reefs

      """
    expect output_of("history MS-0001") == """
      MS-0001  Tides
      Author   ann@u.example
      State    withdrawn

      MAIL  DATE        FROM           SUBJECT                   RESULT
      1     2026-03-02  ann@u.example  [submission] Tides        submission: version 1
      5     2026-03-06  ed@j.example   [review] MS-0001          invitation to review
      10    2026-03-11  ann@u.example  [withdraw] Re: Tides      withdrawal
      14    2026-03-15  sam@l.example  Re: [review] MS-0001      rejected: no report in the state "withdrawn"
      15    2026-03-16  ed@j.example   Re: [withdraw] Re: Tides  correspondence

      FILES
      manuscripts/MS-0001/2026-03-02-submission-0315051ebe68/1-tides.pdf
      manuscripts/MS-0001/2026-03-11-withdrawal-5678b8dbc861/1-letter.pdf

      """
    expect named_files(1) == ["1 tides.pdf", "10 letter.pdf"]
  })
}

test "an inline figure is filed beside its revision" with scenarios {
  figure = inline_picture("fig1.tiff", "fig1.tiff")
  revision = message(
    "v2",
    "ann",
    "Re: [revise] Tides",
    re: ["d1"],
    files: ["v2.pdf"],
    parts: [figure],
    day: 5,
  )
  with_inbox(whole_story().first_items(4) + [revision], () => {
    _ = output_of("import inbox")
    expect named_files(1) == ["s1: tides.pdf", "r1: report.txt", "v2: v2.pdf", "fig1.tiff"]
  })
}

test "a lone inline scan is unplaced, and placing it files the scan" with scenarios {
  scan = inline_picture("scan.jpg", "scan.jpg")
  reply = message("x", "rae", "Re: [review] Tides", re: ["i1"], parts: [scan])
  with_inbox(whole_story().first_items(2) + [reply], () => {
    expect output_of("import inbox")
      .contains("unplaced: its attachment may not be a manuscript or a report\n")
    _ = output_of("place 3 report 1 --mbox inbox")
    expect named_files(1) == ["s1: tides.pdf", "scan.jpg"]
  })
}

fn submission_with(figure: Text) -> Text {
  message("s1", "ann", "[submission] Tides", files: ["tides.pdf"], parts: [figure], day: 1)
}

test "a mail with a garbled figure is placed from a whole copy, and is never new after that"
    with scenarios {
  with_inbox([submission_with(inline_picture("fig1.tiff", "fig1.tiff"))], () => {
    write_file(
      "bad",
      submission_with(inline_picture("fig1.tiff", "not base64!", encoding: "base64")),
    )
    if each(true, false) {
      expect output_of("import bad").contains("unplaced: it's damaged or cut short\n")
    }

    _ = output_of("import inbox")
    expect named_files(1) == ["s1: tides.pdf", "fig1.tiff"]

    // An earlier release gave the garbled copy the whole one's fingerprint, so this covers its
    // mail.
    expect output_of("import bad") == "0 placed, 0 rejected, 0 unplaced, 1 seen before\n"
  })
}

test "a copy that has lost its picture isn't whole" with scenarios {
  whole =
    message("x", "cy", "Notes", files: ["scan.jpg"], parts: [inline_picture("scan.jpg", "scan")])
  what_is_left: List<Text> = each([], [inline_picture("scan.jpg", "")])
  with_inbox([whole_story()[0], whole], () => {
    _ = output_of("import inbox")
    write_file("bad", message("x", "cy", "Notes", files: ["scan.jpg"], parts: what_is_left))
    expect run_command("place 2 report 1 --mbox bad")
      == failure("mail 2 can't be placed: the export doesn't have it whole, with its attachments")
  })
}

test "a data file is filed even if it's typed as an address card" with scenarios {
  variants = "Content-Type: text/vcard\n" + attached_file("variants.vcf", "s1: variants.vcf")
  submission = message("s1", "ann", "[submission] Tides", files: ["a.pdf"], parts: [variants])
  with_inbox([submission], () => {
    _ = output_of("import inbox")
    expect named_files(1) == ["s1: a.pdf", "s1: variants.vcf"]
  })
}

const five_faults_inbox: [u8] = embed "golden/five-faults-inbox.mbox"
const five_faults_later: [u8] = embed "golden/five-faults-later.mbox"
const five_faults_files: [u8] = embed "golden/five-faults-files.mbox"

test "quoted numbers and tags close nothing, logos take no step, and figures are filed"
    with scenarios {
  with_inbox([], () => {
    write_file("inbox.mbox", five_faults_inbox)
    write_file("later.mbox", five_faults_later)
    write_file("files.mbox", five_faults_files)
    _ = output_of("editors ed@j.example")
    expect output_of("import inbox.mbox")
      .ends_with("6 placed, 0 rejected, 1 unplaced, 0 seen before\n")
    _ = output_of("place 7 correspondence MS-0001")
    expect output_of("import later.mbox") == """
      MAIL  DATE        FROM           MANUSCRIPT  SUBJECT                                RESULT
      8     2026-03-09  ann@u.example  -           [withdraw] MS-0002                     unplaced: it leads to several manuscripts
      9     2026-03-10  ed@j.example   -           [decline] MS-0002                      unplaced: it leads to several manuscripts
      10    2026-03-11  ann@u.example  MS-0001     Re: MS-0001 and MS-0002 look the same  correspondence
      11    2026-03-12  dee@u.example  MS-0001     [withdraw] MS-0001                     unplaced: its tag isn't one that this sender may use
      12    2026-03-13  ann@u.example  MS-0001     [withdraw] MS-0001                     unplaced: its subject has a tag that's unknown, or may only be quoted
      13    2026-03-14  ann@u.example  MS-0001     Re: Tides                              correspondence
      14    2026-03-15  ann@u.example  MS-0001     Re: Tides, any chance of an [accept]?  unplaced: its tag isn't one that this sender may use
      15    2026-03-16  ed@j.example   MS-0001     Re: Tides, any chance of an [accept]?  correspondence
      16    2026-03-17  ann@u.example  MS-0001     [accept] Tides?                        unplaced: its tag isn't one that this sender may use
      17    2026-03-18  ed@j.example   MS-0001     [accept] Tides?                        unplaced: its subject has a tag that's unknown, or may only be quoted
      18    2026-03-19  ann@u.example  MS-0002     [withdraw] MS-0002                     withdrawal
      19    2026-03-20  ed@j.example   -           [revise] Re: Comment on MS-0001        unplaced: it leads to several manuscripts
      20    2026-03-21  ed@j.example   MS-0003     [revise] MS-0003                       decision to revise

      5 placed, 0 rejected, 8 unplaced, 0 seen before

      """

    expect output_of("import files.mbox") == """
      MAIL  DATE        FROM           MANUSCRIPT  SUBJECT                          RESULT
      21    2026-03-22  bo@u.example   MS-0003     Re: [revise] MS-0003             correspondence
      22    2026-03-23  bo@u.example   MS-0003     Re: [revise] MS-0003             correspondence
      23    2026-03-24  bo@u.example   MS-0003     Re: [revise] MS-0003             correspondence
      24    2026-03-25  bo@u.example   MS-0003     Re: [revise] MS-0003             correspondence
      25    2026-03-26  rae@l.example  MS-0001     Re: [review] MS-0001             correspondence
      26    2026-03-27  bo@u.example   MS-0003     [revision] Re: [revise] MS-0003  revision
      27    2026-03-28  sam@l.example  MS-0003     Re: [review] MS-0003             unplaced: its attachment may not be a manuscript or a report
      28    2026-03-29  rae@l.example  MS-0001     Re: [review] MS-0001             report

      7 placed, 0 rejected, 1 unplaced, 0 seen before

      """

    expect output_of("place 27 report MS-0003 --mbox files.mbox") == """
      MAIL  DATE        FROM           MANUSCRIPT  SUBJECT               RESULT
      27    2026-03-28  sam@l.example  MS-0003     Re: [review] MS-0003  report, by hand

      """

    expect output_of("history MS-0003") == """
      MS-0003  Comment on MS-0001
      Author   bo@u.example
      State    in review

      MAIL  DATE        FROM           SUBJECT                          RESULT
      3     2026-03-04  bo@u.example   [submission] Comment on MS-0001  submission: version 1
      6     2026-03-07  ed@j.example   [review] MS-0003                 invitation to review
      20    2026-03-21  ed@j.example   [revise] MS-0003                 decision to revise
      21    2026-03-22  bo@u.example   Re: [revise] MS-0003             correspondence
      22    2026-03-23  bo@u.example   Re: [revise] MS-0003             correspondence
      23    2026-03-24  bo@u.example   Re: [revise] MS-0003             correspondence
      24    2026-03-25  bo@u.example   Re: [revise] MS-0003             correspondence
      26    2026-03-27  bo@u.example   [revision] Re: [revise] MS-0003  revision: version 2, replaces version 1
      27    2026-03-28  sam@l.example  Re: [review] MS-0003             unplaced: its attachment may not be a manuscript or a report
      27    2026-03-28  sam@l.example  Re: [review] MS-0003             report, by hand

      FILES
      manuscripts/MS-0003/2026-03-04-submission-b6ea617cd11c/1-comment.pdf
      manuscripts/MS-0003/2026-03-27-revision-5d3554283a8e/1-v2.pdf
      manuscripts/MS-0003/2026-03-27-revision-5d3554283a8e/2-fig1.tiff
      manuscripts/MS-0003/2026-03-28-report-49d43e8d4883/1-scan.jpg

      """
  })
}
