// Several copies of one mail: merging them, and telling a whole one from the rest.
import server/scenarios { run_command, write_file }
import ./main { failure, named_files, output_of, with_inbox, with_loose_mail }
import ./samples { Form, attached_file, empty_file, inline_picture, message, whole_story }

test "a reviewer is invited by the Bcc line that only the Sent folder's copy has" with scenarios {
  invitation = message("i1", "ed", "[review] MS-0001", to: ["ed"], day: 2)
  with_inbox([whole_story()[0], invitation, whole_story()[2]], () => {
    bcc = "Bcc: rae@example.org"
    write_file("sent", message("i1", "ed", "[review] MS-0001", to: ["ed"], headers: [bcc], day: 2))
    expect output_of("import {each("sent inbox", "inbox sent")}")
      .ends_with("3 placed, 0 rejected, 0 unplaced, 1 seen before\n")
  })
}

test "attachments come from a whole copy, and nothing else in the export is recorded"
    with scenarios {
  whole = message("3", "bo", "Kelp", files: ["kelp.pdf", "data.csv"], day: 3)
  (from, second, form): (Text, Text, Form) = each(
    ("bo", attached_file("data.csv", "3: data.csv"), :cut_short),
    ("bo", empty_file("data.csv"), :whole),
    ("eve", attached_file("data.csv", "3: data.csv"), :whole),
    ("bo", attached_file("data.csv", "3: data.csv"), :draft),
  )

  parts = [attached_file("kelp.pdf", "not this"), second]
  useless = message("3", from, "Kelp", parts: parts, day: 3, form: form)
  with_loose_mail(() => {
    write_file("bad", useless)
    expect run_command("place 3 submission --mbox bad")
      == failure("mail 3 can't be placed: the export doesn't have it whole, with its attachments")

    write_file("good", useless + whole + whole_story()[2])
    _ = output_of("place 3 submission --mbox good")
    expect named_files(2) == ["3: kelp.pdf", "3: data.csv"]
    expect run_command("dismiss 8").exit_code == 1 and named_files(1) == ["s1: tides.pdf"]
  })
}

test "a copy that has lost its picture isn't whole" with scenarios {
  whole =
    message("x", "cy", "Notes", files: ["scan.jpg"], parts: [inline_picture("scan.jpg", "scan")])
  what_is_left: List<Text> = each([], [inline_picture("scan.jpg", "")])
  with_inbox([whole_story()[0], whole], () => {
    _ = output_of("import inbox")
    write_file("bad", message("x", "cy", "Notes", files: ["scan.jpg"], parts: what_is_left))
    expect run_command("place 2 report 1 --mbox bad")
      == failure("mail 2 can't be placed: the export doesn't have it whole, with its attachments")
  })
}

fn submission_with(figure: Text) -> Text {
  message("s1", "ann", "[submission] Tides", files: ["tides.pdf"], parts: [figure], day: 1)
}

test "a mail with a garbled figure is placed from a whole copy, and is never new after that"
    with scenarios {
  with_inbox([submission_with(inline_picture("fig1.tiff", "fig1.tiff"))], () => {
    write_file(
      "bad",
      submission_with(inline_picture("fig1.tiff", "not base64!", encoding: "base64")),
    )
    if each(true, false) {
      expect output_of("import bad").contains("unplaced: it's damaged or cut short\n")
    }

    _ = output_of("import inbox")
    expect named_files(1) == ["s1: tides.pdf", "fig1.tiff"]

    // An earlier release gave the garbled copy the whole one's fingerprint, so this covers its
    // mail.
    expect output_of("import bad") == "0 placed, 0 rejected, 0 unplaced, 1 seen before\n"
  })
}
