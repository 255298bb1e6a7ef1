// Which attachments make a revision or a report. Finding them is tested in attachments.tests.
import server/scenarios { write_file }
import ./ledger { Outcome }
import ./main { expect_import, named_files, output_of, with_inbox, with_tides_in_review }
import ./samples {
  accepted, empty_file, in_review, mails, message, outcome_after, read_receipt, received, to_revise,
  whole_story,
}

test "an author's read receipt, or a thank-you with a logo, isn't their revision" {
  logo: List<Text> = [
    "Content-Type: text/html\n\n<img src=\"cid:ii_1\">",
    "Content-Type: image/png\nContent-Disposition: attachment; filename=logo.png\n"
      + "Content-ID: <ii_1>\n\nlogo",
  ]

  reply = message("x", "ann", "Re: [revise] Tides", re: ["d1"], parts: each(logo, [read_receipt()]))
  expect outcome_after(to_revise, [reply]) == :noted(1)
  expect outcome_after(to_revise, [reply, whole_story()[4]]) == :applied(1, :revision)
}

test "a logo that isn't typed as an image is neither a revision nor a report" {
  logo: List<Text> = [
    "Content-Type: text/html\n\n<v:imagedata src=\"cid:w@x\"/>",
    "Content-Type: application/x-ms-wmz; name=image001.wmz\nContent-ID: <w@x>\n\nlogo",
  ]

  thanks = message("x", "ann", "Re: [revise] Tides", re: ["d1"], parts: logo)
  expect outcome_after(to_revise, [thanks]) == :noted(1)
  expect outcome_after(to_revise, [thanks, whole_story()[4]]) == :applied(1, :revision)

  will_do = message("x", "rob", "Re: [review] Tides", re: ["i1"], parts: logo)
  expect outcome_after(in_review, [will_do]) == :noted(1)
}

test "an empty file doesn't use up the revision" {
  empty = message("x", "ann", "Re: [revise] Tides", re: ["d1"], parts: [empty_file("v2.pdf")])
  expect outcome_after(to_revise, [empty]) == :noted(1)
  expect outcome_after(to_revise, [empty, whole_story()[4]]) == :applied(1, :revision)
}

test "a thank-you with winmail.dat doesn't use up the revision" {
  thanks = message("x", "ann", "Re: [revise] Tides", re: ["d1"], files: ["winmail.dat"])
  expect outcome_after(to_revise, [thanks, whole_story()[4]]) == :applied(1, :revision)
}

test "an untagged mail with nothing but winmail.dat or smime.p7m is unplaced in any state" {
  files = each("winmail.dat", "WINMAIL.DAT", "Smime.p7m", "winmail.dat smime.p7m").words().list()
  reply = message("x", each("ann", "rob"), "Thanks", re: ["s1"], files: files)
  expect outcome_after(each(in_review, to_revise, accepted), [reply])
    == :unplaced(1, :unclear_attachment)
}

test "with a tag or beside another file, winmail.dat and smime.p7m count" {
  wrapper = each("winmail.dat", "smime.p7m")
  cases: List<(Size, Text, Outcome)> = [
    (received, message("x", "bo", "[submission]", files: [wrapper]), :submitted(2)),
    (
      in_review,
      message("x", "rob", "[report]", re: ["i1"], files: [wrapper]),
      :applied(1, :report),
    ),
    (
      to_revise,
      message("x", "ann", "[revision]", re: ["d1"], files: [wrapper]),
      :applied(1, :revision),
    ),
    (
      to_revise,
      message("x", "ann", "Here", re: ["d1"], files: [wrapper, "a.pdf"]),
      :applied(1, :revision),
    ),
  ]

  for (count, text, expected) in cases {
    expect outcome_after(count, [text]) == expected
    expect mails([text])[0].attachments.has(wrapper)
  }
}

test "an import takes no step for an empty file or an untagged wrapper" with scenarios {
  one = "MS-0001"
  asked = "decision to revise"
  wrapped = "unplaced: its attachment may not be a manuscript or a report"
  bare = "unplaced: no manuscript is attached"
  review = "Re: [review] MS-0001 Tides"
  revise = "Re: [revise] Tides"
  empty = [empty_file("a.pdf")]
  with_tides_in_review(() => {
    expect_import(
      "files",
      [
        (message("3", "rae", review, re: ["2"], files: ["smime.p7m"]), one, wrapped),
        (
          message("4", "rae", "[report] {review}", re: ["2"], files: ["winmail.dat"]),
          one,
          "report",
        ),
        (message("5", "ed", "[revise] Tides", re: ["1"], to: ["cy", "ann"]), one, asked),
        (message("6", "ann", revise, re: ["5"], files: ["WINMAIL.DAT"]), one, wrapped),
        (message("7", "ann", revise, re: ["5"], parts: empty), one, "correspondence"),
        (message("8", "ann", "[revision] {revise}", re: ["5"], parts: empty), one, bare),
        (message("9", "ann", revise, re: ["5"], files: ["v2.pdf", "winmail.dat"]), one, "revision"),
        (message("10", "ed", "[revise] {revise}", re: ["9"], to: ["ann"]), one, asked),
        (message("11", "cy", "[submission] Kelp", parts: empty), "-", bare),
      ],
      "5 placed, 0 rejected, 4 unplaced",
    )

    expect named_files(1) == ["1: tides.pdf", "4: winmail.dat", "9: v2.pdf", "9: winmail.dat"]
  })
}

// The first two of these leave MS-0001 in review, and MS-0003 to be revised.
const three_in_review: [u8] = embed "golden/three-in-review.mbox"
const quoted_numbers_and_tags: [u8] = embed "golden/quoted-numbers-and-tags.mbox"
const logos_and_figures: [u8] = embed "golden/logos-and-figures.mbox"

test "an import takes no step for a logo, and files figures" with scenarios {
  with_inbox([three_in_review.utf8_lossy()], () => {
    write_file("quoting", quoted_numbers_and_tags)
    write_file("files", logos_and_figures)
    _ = output_of("editors ed@j.example")
    _ = output_of("import inbox")
    _ = output_of("place 7 correspondence MS-0001")
    _ = output_of("import quoting")
    expect output_of("import files") == """
      MAIL  DATE        FROM           MANUSCRIPT  SUBJECT                          RESULT
      21    2026-03-22  bo@u.example   MS-0003     Re: [revise] MS-0003             correspondence
      22    2026-03-23  bo@u.example   MS-0003     Re: [revise] MS-0003             correspondence
      23    2026-03-24  bo@u.example   MS-0003     Re: [revise] MS-0003             correspondence
      24    2026-03-25  bo@u.example   MS-0003     Re: [revise] MS-0003             correspondence
      25    2026-03-26  rae@l.example  MS-0001     Re: [review] MS-0001             correspondence
      26    2026-03-27  bo@u.example   MS-0003     [revision] Re: [revise] MS-0003  revision
      27    2026-03-28  sam@l.example  MS-0003     Re: [review] MS-0003             unplaced: its attachment may not be a manuscript or a report
      28    2026-03-29  rae@l.example  MS-0001     Re: [review] MS-0001             report

      7 placed, 0 rejected, 1 unplaced, 0 seen before

      """

    expect output_of("place 27 report MS-0003 --mbox files") == """
      MAIL  DATE        FROM           MANUSCRIPT  SUBJECT               RESULT
      27    2026-03-28  sam@l.example  MS-0003     Re: [review] MS-0003  report, by hand

      """

    expect output_of("history MS-0003") == """
      MS-0003  Comment on MS-0001
      Author   bo@u.example
      State    in review

      MAIL  DATE        FROM           SUBJECT                          RESULT
      3     2026-03-04  bo@u.example   [submission] Comment on MS-0001  submission: version 1
      6     2026-03-07  ed@j.example   [review] MS-0003                 invitation to review
      20    2026-03-21  ed@j.example   [revise] MS-0003                 decision to revise
      21    2026-03-22  bo@u.example   Re: [revise] MS-0003             correspondence
      22    2026-03-23  bo@u.example   Re: [revise] MS-0003             correspondence
      23    2026-03-24  bo@u.example   Re: [revise] MS-0003             correspondence
      24    2026-03-25  bo@u.example   Re: [revise] MS-0003             correspondence
      26    2026-03-27  bo@u.example   [revision] Re: [revise] MS-0003  revision: version 2, replaces version 1
      27    2026-03-28  sam@l.example  Re: [review] MS-0003             unplaced: its attachment may not be a manuscript or a report
      27    2026-03-28  sam@l.example  Re: [review] MS-0003             report, by hand

      FILES
      manuscripts/MS-0003/2026-03-04-submission-b6ea617cd11c/1-comment.pdf
      manuscripts/MS-0003/2026-03-27-revision-5d3554283a8e/1-v2.pdf
      manuscripts/MS-0003/2026-03-27-revision-5d3554283a8e/2-fig1.tiff
      manuscripts/MS-0003/2026-03-28-report-49d43e8d4883/1-scan.jpg

      """
  })
}
