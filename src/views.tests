// What the commands print.
import server/scenarios { read_file, run_command }
import ./main { failure, mixed_morning, output_of, with_inbox }
import ./samples { message, whole_story }

test "an import says what came of each new mail" with scenarios {
  with_inbox(mixed_morning(), () => {
    expect output_of("import inbox") == """
      MAIL  DATE        FROM             MANUSCRIPT  SUBJECT             RESULT
      1     2027-01-01  ann@example.org  MS-0001     [submission] Tides  submission
      2     2027-01-02  ed@example.org   MS-0001     [accept]            rejected: no decision to accept in the state "received"
      3     2027-01-03  eve@example.org  -           Pens \u{fffd}[2J           unplaced: it isn't tagged [submission], and leads to no manuscript

      1 placed, 1 rejected, 1 unplaced, 0 seen before, 1 skipped as unsent

      """
  })
}

test "waiting lists the editor's work first" with scenarios {
  kelp = message("s2", "bo", "[submission] Kelp", files: ["kelp.pdf"], day: 9)
  with_inbox(whole_story().first_items(3) + [kelp], () => {
    expect output_of("waiting") == "Nothing is waiting.\n"
    _ = output_of("import inbox")
    expect output_of("waiting") == """
      WAITING ON       FOR        SINCE       MANUSCRIPT  REPORTS  TITLE
      editor           reviewers  2027-01-09  MS-0002     0        Kelp
      rob@example.org  report     2027-01-02  MS-0001     1        Tides

      """
  })
}

test "waiting names each kind of wait, and leaves out a closed manuscript" with scenarios {
  var inbox = List<Text>()
  for name in ["bo", "cy", "di", "flo", "gus"] {
    inbox.push(message(name, name, "[submission] By {name}", files: ["a.pdf"], day: 1))
  }

  later = [
    message("a", "ed", "[review]", re: ["bo"], day: 2),
    message("b", "rae", "[report]", re: ["cy"], day: 3),
    message("c", "ed", "[revise]", re: ["cy"], to: ["cy"], day: 4),
    message("d", "rae", "[report]", re: ["di"], day: 5),
    message("e", "ed", "[decline]", re: ["di"], to: ["di"], day: 6),
    message("f", "rae", "[report]", re: ["flo"], day: 7),
  ]

  with_inbox(inbox + later, () => {
    _ = output_of("import inbox")
    expect output_of("waiting") == """
      WAITING ON         FOR        SINCE       MANUSCRIPT  REPORTS  TITLE
      editor             decision   2027-01-07  MS-0004     1        By flo
      editor             reviewers  2027-01-01  MS-0005     0        By gus
      cy@example.org     revision   2027-01-04  MS-0002     1        By cy
      unnamed reviewers  report     2027-01-02  MS-0001     0        By bo

      """
  })
}

test "a history has every mail, how the versions chain, and where the files are" with scenarios {
  later = [
    message("thanks", "ann", "Thanks", re: ["d2"], day: 7),
    message("late", "rob", "[report]", re: ["i1"], files: ["late.txt"], day: 8),
  ]

  with_inbox(whole_story().reversed() + later, () => {
    _ = output_of("import inbox")
    (text, some(files)) = output_of("history {each("MS-0001", "ms-1", "1")}").cut_text("FILES\n")
      else panic("a history lists files")
    expect text == """
      MS-0001  Tides
      Author   ann@example.org
      State    accepted

      MAIL  DATE        FROM             SUBJECT                           RESULT
      1     2027-01-01  ann@example.org  [submission] Tides                submission: version 1
      2     2027-01-02  ed@example.org   [review] Fwd: [submission] Tides  invitation to review
      3     2027-01-03  rae@example.org  Re: [review] Tides                report
      4     2027-01-04  ed@example.org   [revise] Re: [submission] Tides   decision to revise
      5     2027-01-05  ann@example.org  Re: [revise] Tides                revision: version 2, replaces version 1
      6     2027-01-06  ed@example.org   [accept] Re: [revise] Tides       decision to accept
      7     2027-01-07  ann@example.org  Thanks                            correspondence
      8     2027-01-08  rob@example.org  [report]                          rejected: no report in the state "accepted"


      """
    expect files.lines().filter_map(path => read_file(path))
      == ["s1: tides.pdf", "r1: report.txt", "v2: new.pdf", "v2: letter.txt"]
    expect run_command("history 2") == failure("there's no manuscript MS-0002")
    expect run_command("history 0").exit_code == 2
  })
}

test "unplaced lists what was rejected and what had no place" with scenarios {
  with_inbox(mixed_morning(), () => {
    expect output_of("unplaced") == "Every mail was placed.\n"
    _ = output_of("import inbox")
    expect output_of("unplaced") == """
      MAIL  DATE        FROM             MANUSCRIPT  SUBJECT    RESULT
      2     2027-01-02  ed@example.org   MS-0001     [accept]   rejected: no decision to accept in the state "received"
      3     2027-01-03  eve@example.org  -           Pens \u{fffd}[2J  unplaced: it isn't tagged [submission], and leads to no manuscript

      """
  })
}
