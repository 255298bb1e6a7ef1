// Reading exports: mail that was seen before, and exports that break off.
import server/scenarios { write_file }
import ./main { filed, output_of, saved, with_inbox }
import ./samples { message, whole_story }

test "importing the same mail again changes nothing" with scenarios {
  with_inbox(whole_story(), () => {
    expect output_of("import inbox inbox")
      .ends_with("6 placed, 0 rejected, 0 unplaced, 6 seen before\n")
    before = saved()

    // Another program may export it in another order, marked as read, and with CR LF.
    marked = whole_story().reversed().join("").replace("From:", "Status: RO\nFrom:")
    write_file("again", marked.replace("\n", "\r\n"))
    expect output_of("import again") == "0 placed, 0 rejected, 0 unplaced, 6 seen before\n"
    expect saved() == before
  })
}

test "only new mail gets a number, and it's the next one even if the mail is older" with scenarios {
  with_inbox(whole_story().first_items(2).reversed(), () => {
    _ = output_of("import inbox")
    write_file("next", whole_story()[1] + message("old", "eve", "Pens", day: 1))
    expect output_of("import next inbox").lines()[1].starts_with("3     2027-01-01  eve")
    expect output_of("history 1").contains("\n2     2027-01-02  ed")
  })
}

// A submission that's nothing but its attachment, so no boundary shows where it ends.
const lone_attachment = """
  From ann@example.org Mon Jan 04 09:00:00 2027
  From: ann@example.org
  Message-ID: <s1>
  Subject: [submission] Tides
  Content-Type: application/pdf; name=tides.pdf
  Content-Transfer-Encoding: base64

  czE6IHRp
  ZGVzLnBkZg==


  """

test "wherever an export breaks off, the next one files the whole manuscript once" with scenarios {
  multipart = message("s1", "ann", "[submission] Tides", files: ["tides.pdf"])
  whole = each(multipart, lone_attachment, lone_attachment.replace("\n", "\r\n"))
  with_inbox([whole], () => {
    write_file("cut", whole.first_bytes(each(whole.find_or_end('\n') + 1..whole.size)))
    _ = output_of("import cut")
    _ = output_of("import inbox")
    expect filed() == [("MS-0001/2027-01-04-submission/1-tides.pdf", "s1: tides.pdf")]

    // The piece isn't taken for a different mail with the same Message-ID.
    write_file("reply", whole_story()[1])
    expect output_of("import reply").contains("invitation to review")
  })
}

test "an export's last mail is whole even if it's plain text with no blank line after it"
    with scenarios {
  header = "From ed@example.org\nFrom: ed@example.org\nSubject: [review] MS-0001\n\n"
  with_inbox([lone_attachment, header + each("", "Please.", "Please.\n")], () => {
    expect output_of("import inbox").ends_with("2 placed, 0 rejected, 0 unplaced, 0 seen before\n")
  })
}
