// Taking mail off the list of unplaced mail.
import server/scenarios { run_command }
import ./main { failure, mixed_morning, output_of, saved, with_inbox }

test "dismissed mail leaves the list for good, but not its history or the full list"
    with scenarios {
  with_inbox(mixed_morning(), () => {
    expect output_of("unplaced --all") == "Every mail was placed.\n"
    _ = output_of("import inbox")
    history = output_of("history 1")
    expect output_of("dismiss 2") == "Dismissed: 2\n"
    _ = output_of("import inbox")
    _ = output_of("editors flo@example.org")
    expect output_of("history 1") == history
    expect output_of("unplaced").lines().map(line => "{line.cut(' ').0}") == ["MAIL", "3"]
    expect output_of("unplaced --all") == """
      MAIL  DATE        FROM             MANUSCRIPT  SUBJECT    RESULT
      2     2027-01-02  ed@example.org   MS-0001     [accept]   rejected: no decision to accept in the state "received" (dismissed)
      3     2027-01-03  eve@example.org  -           Pens \u{fffd}[2J  unplaced: it isn't tagged [submission], and leads to no manuscript

      """
  })
}

test "dismiss names each mail once, in the order given" with scenarios {
  with_inbox(mixed_morning(), () => {
    _ = output_of("import inbox")
    expect output_of("dismiss 3 2 3") == "Dismissed: 3, 2\n"
    expect output_of("unplaced") == "Every mail was placed or dismissed.\n"
  })
}

test "nothing is dismissed if any of the mail is placed, dismissed or unknown" with scenarios {
  with_inbox(mixed_morning(), () => {
    _ = output_of("import inbox")
    _ = output_of("dismiss 2")
    before = saved()
    number = each(1, 2, 4)
    expect run_command("dismiss 3 {number}")
      == failure("nothing was dismissed, since mail {number} isn't listed as unplaced")
    expect saved() == before
    expect run_command(each("dismiss", "dismiss 3 x", "dismiss 0")).exit_code == 2
  })
}
