// Which attachments are filed, and under which names.
import server/scenarios
import ./main { filed, named_files, output_of, with_inbox, with_loose_mail }
import ./samples { attached_file, empty_file, inline_picture, message, whole_story }

test "the attachments of each step are filed, and no others" with scenarios {
  others = [
    message("late", "rob", "[report]", re: ["i1"], files: ["late.txt"], day: 9),
    message("spam", "eve", "Pens", files: ["pens.pdf"]),
    message("s2", "bo", "[submission] Kelp", files: ["../../a.pdf", "a.pdf"], day: 9),
  ]

  with_inbox(whole_story() + others, () => {
    _ = output_of("import inbox")
    expect filed() == [
      ("MS-0001/2027-01-01-submission/1-tides.pdf", "s1: tides.pdf"),
      ("MS-0001/2027-01-03-report/1-report.txt", "r1: report.txt"),
      ("MS-0001/2027-01-05-revision/1-new.pdf", "v2: new.pdf"),
      ("MS-0001/2027-01-05-revision/2-letter.txt", "v2: letter.txt"),
      ("MS-0002/2027-01-09-submission/1-a.pdf", "s2: ../../a.pdf"),
      ("MS-0002/2027-01-09-submission/2-a.pdf", "s2: a.pdf"),
    ]
  })
}

test "an empty file isn't filed, and makes no submission" with scenarios {
  kelp = message("s2", "bo", "[submission] Kelp", parts: [
    empty_file("empty.pdf"),
    attached_file("kelp.pdf", "s2: kelp.pdf"),
  ])
  bare = message("s3", "cy", "[submission] Cod", parts: [empty_file("empty.pdf")])
  with_inbox([kelp, bare], () => {
    expect output_of("import inbox").contains("Cod   unplaced: no manuscript is attached\n")
    expect filed() == [("MS-0001/2027-01-04-submission/1-kelp.pdf", "s2: kelp.pdf")]
    expect named_files(1) == ["s2: kelp.pdf"]
  })
}

test "an inline figure is filed beside its revision" with scenarios {
  figure = inline_picture("fig1.tiff", "fig1.tiff")
  revision = message(
    "v2",
    "ann",
    "Re: [revise] Tides",
    re: ["d1"],
    files: ["v2.pdf"],
    parts: [figure],
    day: 5,
  )
  with_inbox(whole_story().first_items(4) + [revision], () => {
    _ = output_of("import inbox")
    expect named_files(1) == ["s1: tides.pdf", "r1: report.txt", "v2: v2.pdf", "fig1.tiff"]
  })
}

test "a data file is filed even if it's typed as an address card" with scenarios {
  variants = "Content-Type: text/vcard\n" + attached_file("variants.vcf", "s1: variants.vcf")
  submission = message("s1", "ann", "[submission] Tides", files: ["a.pdf"], parts: [variants])
  with_inbox([submission], () => {
    _ = output_of("import inbox")
    expect named_files(1) == ["s1: a.pdf", "s1: variants.vcf"]
  })
}

test "mail with no date, sender or file name is still shown and filed" with scenarios {
  bare = "From -\nFrom: ann@example.org\nSubject: [submission] Tides\n"
    + "Content-Disposition: attachment\n\nHigh water\n\n"
  with_inbox([bare, "From -\nSubject: Who?\n\nHello.\n\n"], () => {
    _ = output_of("import inbox")
    expect filed() == [("MS-0001/undated-submission/1-attachment", "High water\n")]
    expect named_files(1) == ["High water\n"]
    expect output_of("unplaced") == """
      MAIL  DATE  FROM  MANUSCRIPT  SUBJECT  RESULT
      2     -     -     -           Who?     unplaced: it doesn't have one clear sender

      """
  })
}

test "the file that the ledger names is there, whatever the sender called it" (name: Text)
    with scenarios {
  file = "Content-Disposition: attachment; filename*=utf-8''{name.percent_encode()}\n\ns1: x"
  submission = message("s1", "ann", "[submission]", parts: [file, file])
  with_inbox([submission], () => {
    _ = output_of("import inbox")
    expect named_files(1) == ["s1: x", "s1: x"] and filed().size == 2
  })
}

test "a mail's attachments are filed under the role that it's placed in" with scenarios {
  (arguments, result, files): (Text, Text, List<(Text, Text)>) = each(
    (
      "3 submission --for BO@example.org",
      "submission, by hand",
      [
        ("MS-0002/2027-01-03-submission/1-kelp.pdf", "3: kelp.pdf"),
        ("MS-0002/2027-01-03-submission/2-data.csv", "3: data.csv"),
      ],
    ),
    ("4 report 1", "report, by hand", []),
    (
      "5 correspondence MS-0001",
      "correspondence, by hand",
      [("MS-0001/2027-01-05-correspondence/1-final.pdf", "5: final.pdf")],
    ),
    (
      "5 withdrawal 1",
      "withdrawal, by hand",
      [("MS-0001/2027-01-05-withdrawal/1-final.pdf", "5: final.pdf")],
    ),
    (
      "6 invitation 1",
      "invitation to review, by hand",
      [("MS-0001/2027-01-06-invitation/1-smime.p7m", "6: smime.p7m")],
    ),
    (
      "7 report 1 --for rob@example.org",
      "report, by hand for rob@example.org",
      [("MS-0001/2027-01-07-report/1-winmail.dat", "7: winmail.dat")],
    ),
  )

  with_loose_mail(() => {
    before = filed()
    _ = output_of("dismiss 3 5 6 7")
    expect output_of("place {arguments} --mbox inbox").ends_with("  {result}\n")
    expect filed() == before + files
    expect named_files(1) + named_files(2) == filed().map(file => some(file.1))
    number = arguments.cut(' ').0
    expect not output_of("unplaced --all").contains("\n{number} ")
  })
}

test "a lone inline scan is unplaced, and placing it files the scan" with scenarios {
  scan = inline_picture("scan.jpg", "scan.jpg")
  reply = message("x", "rae", "Re: [review] Tides", re: ["i1"], parts: [scan])
  with_inbox(whole_story().first_items(2) + [reply], () => {
    expect output_of("import inbox")
      .contains("unplaced: its attachment may not be a manuscript or a report\n")
    _ = output_of("place 3 report 1 --mbox inbox")
    expect named_files(1) == ["s1: tides.pdf", "scan.jpg"]
  })
}
