// What the commands leave on disk when they fail, crash or run at once.
import server/scenarios {
  check_all_or_nothing, check_concurrent, power_loss, read_file, run_command, write_file,
}
import ./main {
  failure, filed, mixed_morning, named_files, output_of, saved, with_inbox, with_loose_mail,
}
import ./samples { message, whole_story }

test "a missing or damaged ledger is never taken for an empty one" with scenarios {
  with_inbox(whole_story(), () => {
    expect run_command("--folder typo import inbox")
      == failure("there's no ledger in typo: start one with `msledger editors ADDRESS`")

    expect run_command("--folder typo waiting")
      == failure("there's no ledger in typo: start one with `msledger editors ADDRESS`")

    write_file("manuscripts/ledger.json", "\{")
    result = run_command(each("import inbox", "editors ed@example.org"))
    expect result.exit_code == 1 and result.stderr.contains("ledger.json is damaged")
    expect saved() == "\{"
  })
}

test "an import that can't read one of its files records nothing" with scenarios {
  with_inbox(whole_story(), () => {
    before = saved()
    write_file("notes", "Dear diary\n")
    expect run_command("import inbox notes") == failure("notes isn't an mbox file")
    expect run_command("import inbox gone") == failure("\"gone\": no such file or folder")
    write_file("empty", "")
    expect output_of("import empty") == "0 placed, 0 rejected, 0 unplaced, 0 seen before\n"
    expect saved() == before
  })
}

test "an import that fails leaves no files behind" with scenarios {
  with_inbox(whole_story(), () => {
    expect run_command("import inbox gone").exit_code == 1
    expect filed() == []
  })
}

test "a placing that can't file leaves nothing behind, and stops no other command" with scenarios {
  with_loose_mail(() => {
    before = (saved(), filed())
    write_file("manuscripts/MS-0002", "in the way")
    expect run_command("place 3 submission --mbox inbox").exit_code == 1
    expect (saved(), filed()) == before and read_file("manuscripts/.placing") is none
    expect read_file("manuscripts/MS-0002") == "in the way"
    _ = output_of("dismiss 3")
  })
}

// Runs a scene in which Ann has been asked to revise, and the file today has her revision, a new
// manuscript and some spam.
fn on_a_later_morning(scene: fn()) {
  with_inbox(whole_story().first_items(4), () => {
    _ = output_of("import inbox")
    kelp = message("s2", "bo", "[submission] Kelp", files: ["kelp.pdf"])
    write_file("today", whole_story()[4] + kelp + message("spam", "eve", "Pens", files: ["a.pdf"]))
    write_file("sent", whole_story()[5])
    scene()
  })
}

const reads: List<Text> = ["waiting", "history 1", "history 2", "unplaced"]

const loose_reads: List<Text> = ["waiting", "history 1", "history 2", "unplaced --all"]

test "whatever fails, a command happens completely or not at all" with scenarios {
  command = each("import today", "editors flo@example.org")
  on_a_later_morning(() => check_all_or_nothing(command, reads: reads))
}

test "whatever fails, every file that the ledger names is there and whole" with scenarios {
  before: List<Text?> = ["s1: tides.pdf", "r1: report.txt"]
  after: List<Text?> = before + ["v2: new.pdf", "v2: letter.txt"]
  kelp: List<Text?> = ["s2: kelp.pdf"]
  on_a_later_morning(() => {
    simulate(() => { _ = run_command("import today") })

    // A late power cut can undo a failed import between these two, so each is judged by itself.
    expect [before, after].has(named_files(1))
    expect [[], kelp].has(named_files(2))

    _ = output_of("import today")
    power_loss()
    expect named_files(1) == after and named_files(2) == kelp
    expect filed().size == after.size + kelp.size
  })
}

test "whatever fails, a mail is placed completely or not at all" with scenarios {
  command =
    each("place 3 submission --mbox inbox", "place 4 report 1", "place 5 withdrawal 1 --mbox inbox")

  with_loose_mail(() => check_all_or_nothing(command, reads: loose_reads))
}

test "whatever fails, a placed mail's files are all there, and an unplaced one's are gone"
    with scenarios {
  kelp: List<Text?> = ["3: kelp.pdf", "3: data.csv"]
  next = each("dismiss 7", "import inbox", "place 4 report 1", "editors ed@example.org")
  with_loose_mail(() => {
    simulate(() => { _ = run_command("place 3 submission --mbox inbox") })
    expect [[], kelp].has(named_files(2))

    _ = output_of(next)
    power_loss()
    expect [[], kelp].has(named_files(2))
    expect filed().map(file => some(file.1)) == named_files(1) + named_files(2)
    expect read_file("manuscripts/.placing") is none
  })
}

test "whatever fails, all the mail is dismissed or none" with scenarios {
  with_inbox(mixed_morning(), () => {
    _ = output_of("import inbox")
    check_all_or_nothing("dismiss 2 3", reads: ["unplaced --all"])
  })
}

test "two commands at once act as if one ran after the other" with scenarios {
  set_time_limit(120s)
  first = each("import today", "editors flo@example.org")
  second = each("import today", "import sent", "editors bo@example.org", "waiting")
  on_a_later_morning(() => check_concurrent(first, second, reads: reads))
}

test "a placing and another command at once act as if one ran after the other" with scenarios {
  set_time_limit(120s)
  (first, second) = each(
    ("place 3 submission --mbox inbox", "place 3 report 1 --mbox inbox"),
    ("place 3 submission --mbox inbox", "import next"),
    ("dismiss 3 7", "place 3 submission --mbox inbox"),
    ("place 6 withdrawal 1 --for ann@example.org --mbox inbox", "place 4 report 1"),
  )

  with_loose_mail(() => {
    write_file("next", message("8", "di", "[submission] Cod", files: ["cod.pdf"]))
    check_concurrent(first, second, reads: loose_reads)
  })
}
