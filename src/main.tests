// The helpers by which every file of tests runs the real main on a simulated machine, and then the
// tests of the command line itself.
import server/scenarios { CommandResult, main_host, read_file, run_command, write_file }
import ./samples { message, whole_story }

// Runs a scene on a machine that has a new ledger, and these messages in the file inbox.
pub fn with_inbox(messages: [Text], scene: fn()) {
  inbox = messages.join("")
  scenarios.run(main, autostart: false, files: [("inbox", inbox)], () => {
    expect output_of("editors Ed@example.org") == "Editors: ed@example.org\n"
    scene()
  })
}

// Returns what a command that has to succeed prints.
pub fn output_of(arguments: Str) -> Text {
  result = run_command(arguments)
  expect result.exit_code == 0 and result.stderr == ""
  result.stdout
}

pub fn failure(message: Str) -> CommandResult {
  CommandResult { exit_code: 1, stderr: "msledger: {message}\n" }
}

pub fn saved() -> Text? { read_file("manuscripts/ledger.json") }

// A submission, a decision that comes too early, spam and a draft.
pub fn mixed_morning() -> List<Text> {
  [
    whole_story()[0],
    message("early", "ed", "[accept]", re: ["s1"], to: ["ann"], day: 2),
    message("spam", "eve", "Pens \u{1b}[2J", files: ["pens.pdf"], day: 3),
    message("draft", "ed", "[review]", re: ["s1"], form: :draft),
  ]
}

// Returns each file in the ledger's folder but the ledger itself, without its fingerprint.
pub fn filed() -> List<(Text, Text)> {
  var found = List<(Text, Text)>()
  main_host().edit_disk(disk => {
    for path, bytes in disk.files {
      if path.split('/').list() is ["manuscripts", manuscript, mail, name] {
        found.push(("{manuscript}/{mail.cut_last('-').0}/{name}", bytes.utf8_lossy()))
      }
    }
  })

  found.sorted()
}

// Returns the contents of each file that a manuscript's history names.
pub fn named_files(number: Int) -> List<Text?> {
  history = run_command("history {number}").stdout
  history.lines().filter(line => line.starts_with("manuscripts/")).map(path => read_file(path))
}

// Imports these mails, and checks the manuscript and the result that's printed for each, and that
// they're all seen before the second time.
pub fn expect_import(file: Str, cases: [(Text, Text, Text)], summary: Str) {
  write_file(file, cases.map(case => case.0).join(""))
  lines = output_of("import {file}").lines().map(line => "{line}")
  expect lines.size == cases.size + 3 and lines[lines.size - 1] == "{summary}, 0 seen before"
  for at, (_, manuscript, result) in cases {
    expect lines[at + 1].words().get(3) == manuscript and lines[at + 1].ends_with("  {result}")
  }

  expect output_of("import {file}")
    == "0 placed, 0 rejected, 0 unplaced, {cases.size} seen before\n"
}

// Runs a scene in which mail 1 was Ann's MS-0001, and mail 2 sent it to Rae and Sam.
pub fn with_tides_in_review(scene: fn()) {
  submission = message("1", "ann", "[submission] Tides", files: ["tides.pdf"])
  invitation = message("2", "ed", "[review] MS-0001 Tides", to: ["rae", "sam"])
  with_inbox([], () => {
    expect_import(
      "tides",
      [(submission, "MS-0001", "submission"), (invitation, "MS-0001", "invitation to review")],
      "2 placed, 0 rejected, 0 unplaced",
    )

    scene()
  })
}

// Runs a scene in which Ann's MS-0001 has been sent to Rae and Rob, and mail 3 to 7 took no step.
pub fn with_loose_mail(scene: fn()) {
  loose = [
    message("3", "bo", "Kelp", files: ["kelp.pdf", "data.csv"], day: 3),
    message("4", "rae", "Re: [review] Tides", re: ["i1"], day: 4),
    message("5", "ann", "Proofs", re: ["s1"], files: ["final.pdf"], day: 5),
    message("6", "ed", "Would you?", files: ["smime.p7m"], to: ["sam"], day: 6),
    message("7", "cy", "Notes", files: ["winmail.dat"], day: 7),
  ]

  with_inbox(whole_story().first_items(2) + loose, () => {
    _ = output_of("import inbox")
    scene()
  })
}

test "new editors replace the old ones, and what was decided stands" with scenarios {
  with_inbox(whole_story().first_items(5), () => {
    _ = output_of("import inbox")
    _ = output_of("editors ann@example.org flo@example.org")
    write_file(
      "next",
      ["ed", "ann", "flo"].map(name => message(name, name, "[accept] MS-0001")).join(""),
    )
    lines = output_of("import next").lines().map(line => "{line}")
    expect lines[3].ends_with("decision to accept")
      and lines[5].starts_with("1 placed, 0 rejected, 2 unplaced")
  })
}

test "a wrong command line exits with 2" with scenarios {
  with_inbox([], () => {
    expect run_command(each("", "import", "editors", "editors ed", "fly")).exit_code == 2
  })
}

const assorted_inbox: [u8] = embed "golden/assorted-outcomes-inbox.mbox"
const bcc_and_draft: [u8] = embed "golden/bcc-and-draft-sent.mbox"

test "each command works on the ledger in the folder that --folder names" with scenarios {
  scenarios.run(main, autostart: false, () => {
    write_file("inbox.mbox", assorted_inbox)
    write_file("sent.mbox", bcc_and_draft)
    expect output_of("--folder journal editors Ed@J.example flo@j.example ed@j.example")
      == "Editors: ed@j.example, flo@j.example\n"
    expect output_of("--folder journal import inbox.mbox sent.mbox") == """
      MAIL  DATE        FROM           MANUSCRIPT  SUBJECT                                                       RESULT
      1     2026-03-02  ann@u.example  MS-0001     [submission] Tides                                            submission
      2     2026-03-03  bo@u.example   MS-0002     [submission] Kelp forests of the northern coast, and what t…  submission
      3     2026-03-04  cy@u.example   MS-0003     [submission] Cod                                              submission
      4     2026-03-05  ed@j.example   MS-0001     [review] MS-0001                                              invitation to review
      5     2026-03-06  rae@l.example  MS-0001     Re: [review] MS-0001                                          report
      6     2026-03-07  flo@j.example  MS-0002     [review] MS-0002                                              invitation to review
      7     2026-03-08  ed@j.example   MS-0001     [accept] Re: Tides                                            decision to accept
      8     2026-03-09  ann@u.example  MS-0001     [withdraw] MS-0001                                            rejected: no withdrawal in the state "accepted"
      9     2026-03-10  bo@u.example   MS-0002     [withdraw] MS-0002                                            correspondence
      10    2026-03-11  ed@j.example   MS-0002     [accept] [decline] MS-0002                                    unplaced: its subject has several tags
      11    2026-03-12  ed@j.example   MS-0002     [acept] MS-0002                                               unplaced: its subject has a tag that's unknown, or may only be quoted
      12    2026-03-13  sam@l.example  -           [report] MS-0009                                              unplaced: it names a manuscript that isn't in the ledger
      13    2026-03-14  ed@j.example   -           Would you read Cod?                                           unplaced: it isn't tagged [submission], and leads to no manuscript
      14    2026-03-15  dee@u.example  -           Hello                                                         unplaced: it has the Message-ID of a different mail
      15    2026-03-16  dee@u.example  -           [submission] Reefs                                            unplaced: it's damaged or cut short
      16    2026-03-17  -              -           [submission] Eels                                             unplaced: it doesn't have one clear sender

      8 placed, 1 rejected, 7 unplaced, 1 seen before, 1 skipped as unsent

      """

    expect output_of("--folder journal place 13 invitation 3") == """
      MAIL  DATE        FROM          MANUSCRIPT  SUBJECT              RESULT
      13    2026-03-14  ed@j.example  MS-0003     Would you read Cod?  invitation to review, by hand

      """

    expect output_of("--folder journal waiting") == """
      WAITING ON         FOR     SINCE       MANUSCRIPT  REPORTS  TITLE
      sam@l.example      report  2026-03-14  MS-0003     0        Cod
      unnamed reviewers  report  2026-03-07  MS-0002     0        Kelp forests of the northern coast, and what ten winters did to them

      """

    decision = run_command("--folder journal place 11 accept MS-0002")
    expect decision.exit_code == 2 and decision.stdout == "" and decision.stderr.contains("ROLE")
    expect run_command("--folder journal dismiss 12 13")
      == failure("nothing was dismissed, since mail 13 isn't listed as unplaced")

    expect output_of("--folder journal unplaced") == """
      MAIL  DATE        FROM           MANUSCRIPT  SUBJECT                     RESULT
      8     2026-03-09  ann@u.example  MS-0001     [withdraw] MS-0001          rejected: no withdrawal in the state "accepted"
      10    2026-03-11  ed@j.example   MS-0002     [accept] [decline] MS-0002  unplaced: its subject has several tags
      11    2026-03-12  ed@j.example   MS-0002     [acept] MS-0002             unplaced: its subject has a tag that's unknown, or may only be quoted
      12    2026-03-13  sam@l.example  -           [report] MS-0009            unplaced: it names a manuscript that isn't in the ledger
      14    2026-03-15  dee@u.example  -           Hello                       unplaced: it has the Message-ID of a different mail
      15    2026-03-16  dee@u.example  -           [submission] Reefs          unplaced: it's damaged or cut short
      16    2026-03-17  -              -           [submission] Eels           unplaced: it doesn't have one clear sender

      """

    expect output_of("--folder journal history 1") == """
      MS-0001  Tides
      Author   ann@u.example
      State    accepted

      MAIL  DATE        FROM           SUBJECT               RESULT
      1     2026-03-02  ann@u.example  [submission] Tides    submission: version 1
      4     2026-03-05  ed@j.example   [review] MS-0001      invitation to review
      5     2026-03-06  rae@l.example  Re: [review] MS-0001  report
      7     2026-03-08  ed@j.example   [accept] Re: Tides    decision to accept
      8     2026-03-09  ann@u.example  [withdraw] MS-0001    rejected: no withdrawal in the state "accepted"

      FILES
      journal/MS-0001/2026-03-02-submission-0315051ebe68/1-tides.pdf
      journal/MS-0001/2026-03-06-report-56584616363e/1-my_notes_.pdf

      """

    expect saved() is none
  })
}
