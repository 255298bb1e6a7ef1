const revision = """
  From: "Lee, Ann" <Ann@Uni.example>
  To: Editor <ed@journal.example>, undisclosed-recipients:;
  Cc: bo@uni.example, ED@journal.example
  Date: Mon, 4 Jan 2027 10:00:00 +0100
  Subject: =?utf-8?Q?Re:_[revise]_Caf=C3=A9?=
  Message-ID: <3@uni.example>
  In-Reply-To: <2@journal.example>
  References: <0@uni.example>
   <1@journal.example>
  Content-Type: multipart/mixed; boundary=b

  --b

  Here it is.
  --b
  Content-Type: image/png; name=logo.png
  Content-ID: <logo>

  logo
  --b
  Content-Type: application/pdf
  Content-Disposition: inline; filename="../MS-0001.pdf"
  Content-Transfer-Encoding: base64

  JVBERi0x
  --b
  Content-Type: application/pkcs7-signature; name=smime.p7s

  signed
  --b--

  """

fn parse_text(text: Str) -> Parsed { parse(mbox.Message { bytes: text.bytes }) }

fn fingerprint_of(text: Str) -> Text { parse_text(text).mail.fingerprint }

test "a mail's sender, thread, subject and files are read" {
  Parsed { mail, files, .. } = parse_text(revision)
  expect mail.sender == Address.parse("ann@uni.example")
  expect "{mail.recipients.map(each => "{each}").join(" ")}" == "ed@journal.example bo@uni.example"
  expect mail.id == "3@uni.example"
  expect mail.ancestor_ids == ["2@journal.example", "1@journal.example", "0@uni.example"]
  expect mail.subject == "Re: [revise] Café"
  expect mail.arrived == time.parse("2027-01-04T09:00:00Z")
  expect mail.attachments == ["logo.png", "MS-0001.pdf"]
    and files.map(file => file.contents) == ["logo".bytes, "%PDF-1".bytes]
  expect mail.is_doubtful(0) and not mail.is_doubtful(1)
  expect not mail.is_damaged and not mail.is_auto_reply
}

test "the mailbox's time of arrival comes before the sender's date" {
  received_at = time.parse("2027-01-05T00:00:00Z")
  expect parse(mbox.Message { bytes: revision.bytes, received_at }).mail.arrived == received_at
}

test "a date that couldn't be saved is left out" {
  expect parse_text("Date: 31 Dec 9999 23:59:00 -1200\n\n").mail.arrived is none
}

test "a doubtful sender is no sender" {
  header = each("To: a@x", "From: a@x, b@x", "From: a@x\nFrom: b@x", "From: <a@x", "From: root")
  expect parse_text("{header}\n\nhello\n").mail.sender is none
}

test "a name that looks like an address isn't the sender" {
  expect parse_text("From: \"ed@journal.example\" <eve@x>\n\n").mail.sender
    == Address.parse("eve@x")
}

test "a mail that's cut short or garbled is damaged, and isn't taken for the whole one" {
  damaged = each(revision.replace("--b--", ""), revision.replace("JVBERi0x", "JV*ERi0x!"))
  expect parse_text(damaged).mail.is_damaged
  expect fingerprint_of(damaged) != fingerprint_of(revision)
}

test "flags and line endings don't change a fingerprint" {
  text = each(revision, revision.replace("Message-ID", "X-Gone"))
  expect fingerprint_of("Status: RO\n{text}".replace("\n", "\r\n")) == fingerprint_of(text)
}

test "different mails have different fingerprints, whatever their IDs" {
  expect fingerprint_of(revision.replace("Ann@", "Eve@")) != fingerprint_of(revision)
  expect fingerprint_of("From: a@x\n\none\n") != fingerprint_of("From: a@x\n\ntwo\n")
}

test "an out-of-office reply is noticed" {
  expect parse_text("Auto-Submitted: Auto-Replied\n{revision}").mail.is_auto_reply
}

test "a draft wasn't sent" {
  expect was_sent(mbox.Message { bytes: revision.bytes })
  flag = each("X-Status: T", "X-Gmail-Labels: Opened,Draft")
  expect not was_sent(mbox.Message { bytes: "{flag}\n{revision}".bytes })
}

// What a mail's parts may be, each as some mail program writes it. The sender chose to attach some,
// and the program adds the rest by itself. A new one goes last, since fingerprints are pinned.
type Piece =
  | paper
  | paper_in_body
  | source_text
  | figure
  | unnamed_file
  | logo
  | logo_marked_as_attachment
  | logo_of_no_type
  | other_version_of_body
  | reaction
  | signature
  | public_key
  | address_card
  | old_address_card
  | calendar_entry
  | metafile_logo
  | logo_with_escaped_link
  | logo_with_bare_id
  | unnamed_logo
  | binary_key
  | signature_of_no_type
  | calendar_entry_with_mark
  | address_card_in_utf16
  | rtf_version_of_body
  | unnamed_paper_in_body
  | word_file_in_body
  | encrypted_paper
  | slides_typed_as_key
  | rtf_paper_in_alternative
  | inline_figure
  | figure_named_in_plain_text
  | figure_behind_link
  | data_typed_as_card
  | data_typed_as_calendar
  | data_typed_as_signature
  | binary_signature
  | named_signature

// Returns the part's text, and the name and contents of its file if the sender attached it.
fn Piece.written(self) -> (Text, (Text, Text)?) {
  attached = "Content-Disposition: attachment"
  encoded = "{attached}\nContent-Transfer-Encoding: base64"
  untyped = "application/octet-stream"
  match self {
    :paper => (part("application/pdf; name=a.pdf", attached, "%PDF"), ("a.pdf", "%PDF"))
    :paper_in_body => (shown("application/pdf; name=b.pdf", "", "pdf"), ("b.pdf", "pdf"))
    :source_text => (part("text/x-tex; name=a.tex", "", "BEGIN"), ("a.tex", "BEGIN"))
    :figure =>
      (part("image/png; name=fig.png", "{attached}\nContent-ID: <fig>", "fig"), ("fig.png", "fig"))
    :unnamed_file => (part("text/rtf", attached, "rtf"), ("attachment", "rtf"))
    :logo => (shown("image/png", "", "logo"), none)
    :logo_marked_as_attachment => (shown("image/png; name=image.png", attached, "figlogo"), none)
    :logo_of_no_type => (shown("application/octet-stream; name=image001.JPG", "", "jpg"), none)
    :other_version_of_body => (part("text/watch-html", "", "Hello."), none)
    :reaction => (part("text/vnd.google.email-reaction+json", "", "\{}"), none)
    :signature => (part("application/pgp-signature", attached, "signed"), none)
    :public_key => (
      part("application/pgp-keys; name=key.asc", attached, "-----BEGIN PGP PUBLIC KEY BLOCK-----"),
      none,
    )
    :address_card => (part("text/vcard", attached, "BEGIN:VCARD"), none)
    :old_address_card => (part("text/directory; name=ann.vcf", attached, "begin:vcard"), none)
    :calendar_entry => (part("application/ics; name=invite.ics", attached, "BEGIN:VCALENDAR"), none)
    :metafile_logo => (shown("application/x-ms-wmz; name=image001.wmz", "", "wmz"), none)
    :logo_with_escaped_link =>
      (shown("image/png", attached, "logo@x").replace("cid:logo@x", "CID:logo%40x"), none)
    :logo_with_bare_id => (shown("image/png", attached, "bare").replace("<bare>", "bare"), none)
    :unnamed_logo => (shown(untyped, "", "png"), none)
    :binary_key => (part("application/pgp-keys; name=key.gpg", encoded, "mQENBA=="), none)
    :signature_of_no_type => (part("{untyped}; name=SMIME.p7s", encoded, "MIIBAA=="), none)
    :calendar_entry_with_mark =>
      (part("application/ics", attached, "\u{feff}BEGIN:VCALENDAR"), none)
    :address_card_in_utf16 => (part(untyped, encoded, "//5CAEUARwBJAE4AOgBWAEMAQQBSAEQA"), none)
    :rtf_version_of_body => (alternative(part("application/rtf", "", "rtf")), none)
    :unnamed_paper_in_body => (shown(untyped, "", "%PDF-1"), ("attachment", "%PDF-1"))
    :word_file_in_body => (shown("{untyped}; name=c.docx", "", "docx"), ("c.docx", "docx"))
    :encrypted_paper => (part("{untyped}; name=a.gpg", encoded, "hXg="), ("a.gpg", "\u{fffd}x"))
    :slides_typed_as_key =>
      (part("application/pgp-keys; name=a.key", attached, "PK"), ("a.key", "PK"))
    :rtf_paper_in_alternative =>
      (alternative(part("application/rtf; name=a.rtf", "", "rtf")), ("a.rtf", "rtf"))
    :inline_figure => (part("image/tiff; name=f.tiff", "Content-ID: <f>", "f"), ("f.tiff", "f"))
    :figure_named_in_plain_text =>
      (shown("image/png", "", "plain").replace("text/html", "text/plain"), ("attachment", "plain"))
    :figure_behind_link =>
      (shown("image/png", attached, "link").replace("img src", "a href"), ("attachment", "link"))
    :data_typed_as_card => (part("text/vcard; name=a.vcf", attached, "##"), ("a.vcf", "##"))
    :data_typed_as_calendar => (part("text/calendar; name=a.ics", "", "ics"), ("a.ics", "ics"))
    :data_typed_as_signature =>
      (part("application/pgp-signature; name=a.asc", attached, "1 2"), ("a.asc", "1 2"))
    :binary_signature => (part("application/pgp-signature; name=a.sig", encoded, "iQEzBA=="), none)
    :named_signature => (part("application/pgp-signature; name=signature.asc", "", "signed"), none)
  }
}

fn part(kind: Str, fields: Str, body: Str) -> Text {
  header = "Content-Type: {kind}\n{fields}"
  "{header.trim()}\n\n{body}"
}

// Returns an HTML body together with a part that it shows. That part's contents are its ID too.
fn shown(kind: Str, fields: Str, body: Str) -> Text {
  html = part("text/html", "", "<img src=\"cid:{body}\">")
  inner = part(kind, "Content-ID: <{body}>\n{fields}", body)
  part("multipart/related; boundary=r", "", "--r\n{html}\n--r\n{inner}\n--r--")
}

fn alternative(version: Str) -> Text {
  part("multipart/alternative; boundary=a", "", "--a\n\nHello.\n--a\n{version}\n--a--")
}

fn mail_of(pieces: [Piece]) -> Text {
  parts = pieces.map(piece => "--b\n{piece.written().0}\n").join("")
  "From: ann@x\nMessage-ID: <1@x>\nContent-Type: multipart/mixed; boundary=b\n\n"
    + "--b\n\nHello.\n{parts}--b--\n"
}

test "a mail's attachments are just the files that its sender attached" (pieces: List<Piece>) {
  attached = pieces.filter_map(piece => piece.written().1)
  Parsed { mail, files, .. } = parse_text(mail_of(pieces))
  expect mail.attachments == attached.map(file => file.0)
  expect files.map(file => (file.name, file.contents.utf8_lossy())) == attached
  expect not mail.is_damaged and not mail.is_auto_reply
}

test "a file is doubtful if it's an inline picture of any type, or is only typed as a card" {
  (kind, fields, is_doubtful) = each(
    ("image/jpeg", "Content-ID: <a>", true),
    ("application/x-ms-wmz; name=image001.wmz", "Content-ID: <a>", true),
    ("application/octet-stream", "Content-ID: <a>", true),
    ("text/vcard; name=variants.vcf", "Content-Disposition: attachment", true),
    ("image/jpeg", "Content-Disposition: inline", false),
    ("image/jpeg", "Content-ID: <a>\nContent-Disposition: attachment", false),
    ("application/pdf", "Content-ID: <a>", false),
    ("application/msword; name=a.doc", "Content-ID: <a>", false),
  )

  mail = parse_text(mail_of([]).replace("--b--", "--b\n{part(kind, fields, "x")}\n--b--")).mail
  expect mail.attachments.size == 1 and mail.is_doubtful(0) == is_doubtful
}

test "winmail.dat and smime.p7m are doubtful by their names alone" {
  wrapper = part("application/octet-stream; name={each("winmail.dat", "SMIME.P7M")}", "", "x")
  mail = parse_text(mail_of([]).replace("--b--", "--b\n{wrapper}\n--b--")).mail
  expect mail.is_doubtful(0) and not mail.may_be_extra(0)
}

test "a garbled figure damages its mail, and a garbled logo or signature doesn't" {
  piece = each(Piece.inline_figure, Piece.logo, Piece.signature)
  field = if piece == :signature { "Content-Disposition" } else { "Content-ID" }
  garbled = mail_of([piece]).replace(field, "Content-Transfer-Encoding: x-unknown\n{field}")
  expect parse_text(garbled).mail.is_damaged == (piece == :inline_figure)
}

test "a read receipt is an automatic reply, whatever else it holds" (pieces: List<Piece>) {
  kind = each("message/disposition-notification", "message/global-disposition-notification")
  receipt = part(kind, "", "Disposition: manual-action/MDN-sent-manually; displayed")
  expect parse_text(mail_of(pieces).replace("--b--", "--b\n{receipt}\n--b--")).mail.is_auto_reply
}

// Saved ledgers know their mail by these, so with any other it would be imported a second time.
test "a fingerprint is what the first release made it" {
  whole = mail_of(Piece.all[..=Int(Piece.calendar_entry)])
  garbled = whole.replace("name=key.asc", "name=key.asc\nContent-Transfer-Encoding: base64")
  texts = [whole, whole.replace("Message-ID", "X-Gone"), garbled]
  expect texts.map(text => fingerprint_of(text)) == [
    "bb049e142bcbbc9be89dd49c02e98cb078b926bc3cac68f098fc9e830cc457f3",
    "f22a4e2f877e396ef978d7bda15d8407dcacc60486671c8267a3ea49ea3228db",
    "29b2fcedb8f0488215ecb2728cbf7f3b58dc0b4838724eb12eb2b62fc0236174",
  ]

  expect fingerprint_of(mail_of(Piece.all[..=Int(Piece.figure_behind_link)]))
    == "4dc577f50788f66793252ebf78cd79c11847730c7c489a981465479c51019d25"
}

test "an empty file is no attachment, but its mail keeps the fingerprint that it had" {
  encoding = each("", "\nContent-Transfer-Encoding: base64")
  Parsed { mail, files, .. } = parse_text(mail_of([:paper]).replace("\n\n%PDF", "{encoding}\n\n"))
  expect mail.attachments.is_empty() and files.is_empty() and not mail.is_damaged
  expect mail.fingerprint == "52a5bbf4e221e4f9735ebc9b5e3054b551bd66762cfe652272a41a7cb6c1d4ba"
}
