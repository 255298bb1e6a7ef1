// Ledgers that earlier releases saved, and the fingerprints by which they know their mail.
import server/scenarios { read_file, run_command, write_file }
import ./attachments { Piece, mail_of }
import ./filing
import ./mail { fingerprint_of, parse_text }
import ./main { failure, filed, named_files, output_of, saved, with_inbox }
import ./samples { address, attached_file, empty_file, mails, message, read_receipt, whole_story }
import ./saving { decode }

// Saved ledgers know their mail by these, so with any other it would be imported a second time.
test "a fingerprint is what the first release made it" {
  whole = mail_of(Piece.all[..=Int(Piece.calendar_entry)])
  garbled = whole.replace("name=key.asc", "name=key.asc\nContent-Transfer-Encoding: base64")
  texts = [whole, whole.replace("Message-ID", "X-Gone"), garbled]
  expect texts.map(text => fingerprint_of(text)) == [
    "bb049e142bcbbc9be89dd49c02e98cb078b926bc3cac68f098fc9e830cc457f3",
    "f22a4e2f877e396ef978d7bda15d8407dcacc60486671c8267a3ea49ea3228db",
    "29b2fcedb8f0488215ecb2728cbf7f3b58dc0b4838724eb12eb2b62fc0236174",
  ]

  expect fingerprint_of(mail_of(Piece.all[..=Int(Piece.figure_behind_link)]))
    == "4dc577f50788f66793252ebf78cd79c11847730c7c489a981465479c51019d25"
}

test "an empty file is no attachment, but its mail keeps the fingerprint that it had" {
  encoding = each("", "\nContent-Transfer-Encoding: base64")
  Parsed { mail, files, .. } = parse_text(mail_of([:paper]).replace("\n\n%PDF", "{encoding}\n\n"))
  expect mail.attachments.is_empty() and files.is_empty() and not mail.is_damaged
  expect mail.fingerprint == "52a5bbf4e221e4f9735ebc9b5e3054b551bd66762cfe652272a41a7cb6c1d4ba"
}

// The first release saved this, after Ed invited Rae and copied himself.
const ledger_before_invited_lists: [u8] = embed "golden/ledger-before-invited-lists.json"

test "a ledger that the first release saved still knows who was invited" {
  expect decode(ledger_before_invited_lists).entries.map(entry => entry.invited)
    == [[], [address("rae")]]
}

// An earlier release saved this, and its rules placed the last three of these mails differently.
const ledger_with_empty_revision: [u8] = embed "golden/ledger-with-empty-revision.json"

test "mail that was saved under older rules keeps its outcome and files, and counts as seen" {
  var ledger = decode(ledger_with_empty_revision)
  ledger.record_all(mails([
    whole_story()[0],
    message("r1", "rae", "[report]", re: ["s1"]),
    message("d1", "ed", "[revise]", re: ["s1"]),
    message("v2", "ann", "Here", re: ["d1"], parts: [
      empty_file("empty.pdf"),
      attached_file("winmail.dat", "wrapped"),
    ]),
    message("r2", "rae", "[report] Re: MS-0001", re: ["gone"]),
  ]))

  expect ledger.entries.map(entry => entry.outcome) == [
    :submitted(1),
    :applied(1, :report),
    :applied(1, :revise),
    :applied(1, :revision),
    :unplaced(none, :no_manuscript),
  ]
  expect filing.paths(ledger.entries[3]).map(path => "{path.cut_last('/').1 else ""}")
    == ["1-empty.pdf", "2-winmail.dat"]
}

test "the mail in a ledger that an earlier release saved is numbered in its order" {
  ledger = decode(ledger_with_empty_revision)
  expect ledger.entries.map(entry => Int(ledger.number_of(entry.mail))) == [1, 2, 3, 4, 5]
}

test "what an early release took for an attachment isn't filed, and makes no version"
    with scenarios {
  card = attached_file("me.vcf", "BEGIN:VCARD")
  inbox = [
    message("1", "bo", "Kelp", parts: [card, attached_file("kelp.pdf", "1: kelp.pdf")]),
    message("2", "cy", "Cod", parts: [card]),
    message("3", "di", "Read", parts: [read_receipt()]),
  ]

  with_inbox(inbox, () => {
    _ = output_of("import inbox")
    early = (saved() else "")
      .replace(`["kelp.pdf"]`, `["me.vcf","kelp.pdf"]`)
      .replace(`"attachments":[]`, `"attachments":["me.vcf"]`)
      .replace(`"is_auto_reply":true`, `"is_auto_reply":false`)
    write_file("manuscripts/ledger.json", early)
    _ = output_of("place 1 submission --mbox inbox")
    expect named_files(1) == ["1: kelp.pdf"]
    expect run_command("place 2 submission --mbox inbox")
      == failure("mail 2 can't be placed: no manuscript is attached")
    expect run_command("place 3 report 1 --mbox inbox")
      == failure("mail 3 can't be placed: it's an automatic reply")
  })
}

// The last release without mail numbers saved this ledger, after it imported the first export.
const ledger_before_mail_numbers: [u8] = embed "golden/ledger-before-mail-numbers.json"
const untagged_paper_and_spam: [u8] = embed "golden/untagged-paper-and-spam.mbox"
const late_report_and_revision: [u8] = embed "golden/late-report-and-coauthor-revision.mbox"

test "the editor clears up by hand, in a ledger that was saved without mail numbers"
    with scenarios {
  with_inbox([], () => {
    write_file("manuscripts/ledger.json", ledger_before_mail_numbers)
    write_file("inbox.mbox", untagged_paper_and_spam)
    write_file("later.mbox", late_report_and_revision)
    expect output_of("place 3 submission --mbox inbox.mbox") == """
      MAIL  DATE        FROM          MANUSCRIPT  SUBJECT   RESULT
      3     2026-03-04  bo@u.example  MS-0002     My paper  submission, by hand

      """
    expect run_command("place 6 report MS-0001 --for sam@l.example --mbox inbox.mbox") == failure(
      "mail 6 can't be placed: it's the author's own mail, and no author reviews their own manuscript"
    )

    expect output_of("place 5 report MS-0001") == """
      MAIL  DATE        FROM           MANUSCRIPT  SUBJECT               RESULT
      5     2026-03-11  rae@l.example  MS-0001     Re: [review] MS-0001  report, by hand

      """
    expect output_of("import inbox.mbox later.mbox") == """
      MAIL  DATE        FROM           MANUSCRIPT  SUBJECT                 RESULT
      7     2026-03-13  ed@j.example   MS-0002     [review] Fwd: My paper  invitation to review
      8     2026-03-14  ed@j.example   MS-0001     [revise] Tides          decision to revise
      9     2026-03-15  sam@l.example  MS-0001     Re: [review] MS-0001    rejected: no report in the state "revise"
      10    2026-03-16  cy@u.example   MS-0001     Re: [revise] Tides      unplaced: it has an attachment, but isn't from the author or an invited reviewer

      2 placed, 1 rejected, 1 unplaced, 6 seen before

      """
    expect output_of("place 10 revision MS-0001 --for ann@u.example --mbox later.mbox") == """
      MAIL  DATE        FROM          MANUSCRIPT  SUBJECT             RESULT
      10    2026-03-16  cy@u.example  MS-0001     Re: [revise] Tides  revision, by hand for ann@u.example

      """
    expect output_of("dismiss 6 4 6") == "Dismissed: 6, 4\n"
    expect output_of("unplaced --all") == """
      MAIL  DATE        FROM           MANUSCRIPT  SUBJECT               RESULT
      4     2026-03-05  ads@z.example  -           Cheap toner           unplaced: it isn't tagged [submission], and leads to no manuscript (dismissed)
      6     2026-03-12  ann@u.example  MS-0001     [report] Re: Tides    unplaced: its tag isn't one that this sender may use (dismissed)
      9     2026-03-15  sam@l.example  MS-0001     Re: [review] MS-0001  rejected: no report in the state "revise"

      """
    expect output_of("history MS-0001") == """
      MS-0001  Tides
      Author   ann@u.example
      State    in review

      MAIL  DATE        FROM           SUBJECT               RESULT
      1     2026-03-02  ann@u.example  [submission] Tides    submission: version 1
      2     2026-03-03  ed@j.example   [review] MS-0001      invitation to review
      3     2026-03-04  bo@u.example   My paper              unplaced: it has an attachment, but isn't from the author or an invited reviewer
      5     2026-03-11  rae@l.example  Re: [review] MS-0001  correspondence
      6     2026-03-12  ann@u.example  [report] Re: Tides    unplaced: its tag isn't one that this sender may use
      5     2026-03-11  rae@l.example  Re: [review] MS-0001  report, by hand
      8     2026-03-14  ed@j.example   [revise] Tides        decision to revise
      9     2026-03-15  sam@l.example  Re: [review] MS-0001  rejected: no report in the state "revise"
      10    2026-03-16  cy@u.example   Re: [revise] Tides    unplaced: it has an attachment, but isn't from the author or an invited reviewer
      10    2026-03-16  cy@u.example   Re: [revise] Tides    revision, by hand for ann@u.example: version 2, replaces version 1

      FILES
      manuscripts/MS-0001/2026-03-02-submission-0315051ebe68/1-tides.pdf
      manuscripts/MS-0001/2026-03-16-revision-b219aae0386f/1-winmail.dat

      """
    expect read_file("manuscripts/MS-0001/2026-03-16-revision-b219aae0386f/1-winmail.dat")
      == "10 winmail.dat"
  })
}

// The last release without withdrawals saved this, after it imported withdrawals.mbox and then Bo's
// [withdraw] with a letter, which it took for his revision.
const ledger_before_withdrawals: [u8] = embed "golden/ledger-before-withdrawals.json"
const withdrawals_export: [u8] = embed "golden/withdrawals.mbox"

test "a [withdraw] that an earlier release imported keeps its result until it's placed by hand"
    with scenarios {
  with_inbox([], () => {
    write_file("manuscripts/ledger.json", ledger_before_withdrawals)
    write_file("inbox.mbox", withdrawals_export)
    expect output_of("import inbox.mbox") == "0 placed, 0 rejected, 0 unplaced, 12 seen before\n"
    expect output_of("history 4").contains("[Withdrawn] MS-0004  correspondence\n")
    expect output_of("waiting").contains("MS-000{each(1..=4)}")

    _ = output_of("place 9 withdrawal 4")
    _ = output_of("place 10 withdrawal 1 --mbox inbox.mbox")
    expect filed() == [("MS-0001/2026-03-11-withdrawal/1-letter.pdf", "10 letter.pdf")]
    expect run_command("place 13 withdrawal 2")
      == failure("mail 13 can't be placed: it took a step already")

    _ = output_of("place 11 withdrawal 2 --for bo@u.example")
    _ = output_of("place 12 withdrawal 3 --for cy@u.example")
    expect output_of("waiting") == "Nothing is waiting.\n"
  })
}

// The last release that left out every inline picture saved this, after it imported that export.
// Mail 3 is a reviewer's scan, and mail 4 and 5 have only logos and the like.
const ledger_before_pictures: [u8] = embed "golden/ledger-before-pictures.json"
const pictures_and_extras: [u8] = embed "golden/inline-pictures-and-extras.mbox"

fn with_ledger_before_pictures(scene: fn()) {
  with_inbox([pictures_and_extras.utf8_lossy()], () => {
    write_file("manuscripts/ledger.json", ledger_before_pictures)
    write_file("garbled", pictures_and_extras.replace("/9j/4CBz", "/9j*4CB!"))
    scene()
  })
}

test "mail with pictures that an earlier release imported is still seen before" with scenarios {
  with_ledger_before_pictures(() => {
    expect output_of("import {each("inbox", "garbled")}")
      == "0 placed, 0 rejected, 0 unplaced, 5 seen before\n"
    expect saved() == ledger_before_pictures.utf8_lossy()
  })
}

test "placing old mail files the picture that wasn't listed, and no logo that was" with scenarios {
  with_ledger_before_pictures(() => {
    expect run_command("place 3 report 1 --mbox garbled")
      == failure("mail 3 can't be placed: the export doesn't have it whole, with its attachments")
    _ = output_of("place 3 report 1 --mbox inbox")
    _ = output_of("place {each(4, 5)} correspondence 1 --mbox inbox")
    expect filed().map(file => file.0) == ["MS-0001/2026-03-04-report/1-scan.jpg"]
  })
}

test "a mail for which the ledger lists no file needn't be in the export" with scenarios {
  with_ledger_before_pictures(() => {
    write_file("other", message("x", "rae", "Hello"))
    _ = output_of("place 3 correspondence 1 --mbox other")
    _ = output_of("import other")
    _ = output_of("place 6 correspondence 1 --mbox gone")
  })
}
