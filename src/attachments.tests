// Which parts of a mail are its attachments. What they do is tested in routing_attachments.tests.
import ./mail { Parsed, parse_text }

// What a mail's parts may be, each as some mail program writes it. The sender chose to attach some,
// and the program adds the rest by itself. A new one goes last, since fingerprints are pinned.
pub type Piece =
  | paper
  | paper_in_body
  | source_text
  | figure
  | unnamed_file
  | logo
  | logo_marked_as_attachment
  | logo_of_no_type
  | other_version_of_body
  | reaction
  | signature
  | public_key
  | address_card
  | old_address_card
  | calendar_entry
  | metafile_logo
  | logo_with_escaped_link
  | logo_with_bare_id
  | unnamed_logo
  | binary_key
  | signature_of_no_type
  | calendar_entry_with_mark
  | address_card_in_utf16
  | rtf_version_of_body
  | unnamed_paper_in_body
  | word_file_in_body
  | encrypted_paper
  | slides_typed_as_key
  | rtf_paper_in_alternative
  | inline_figure
  | figure_named_in_plain_text
  | figure_behind_link
  | data_typed_as_card
  | data_typed_as_calendar
  | data_typed_as_signature
  | binary_signature
  | named_signature

// Returns the part's text, and the name and contents of its file if the sender attached it.
fn Piece.written(self) -> (Text, (Text, Text)?) {
  attached = "Content-Disposition: attachment"
  encoded = "{attached}\nContent-Transfer-Encoding: base64"
  untyped = "application/octet-stream"
  match self {
    :paper => (part("application/pdf; name=a.pdf", attached, "%PDF"), ("a.pdf", "%PDF"))
    :paper_in_body => (shown("application/pdf; name=b.pdf", "", "pdf"), ("b.pdf", "pdf"))
    :source_text => (part("text/x-tex; name=a.tex", "", "BEGIN"), ("a.tex", "BEGIN"))
    :figure =>
      (part("image/png; name=fig.png", "{attached}\nContent-ID: <fig>", "fig"), ("fig.png", "fig"))
    :unnamed_file => (part("text/rtf", attached, "rtf"), ("attachment", "rtf"))
    :logo => (shown("image/png", "", "logo"), none)
    :logo_marked_as_attachment => (shown("image/png; name=image.png", attached, "figlogo"), none)
    :logo_of_no_type => (shown("application/octet-stream; name=image001.JPG", "", "jpg"), none)
    :other_version_of_body => (part("text/watch-html", "", "Hello."), none)
    :reaction => (part("text/vnd.google.email-reaction+json", "", "\{}"), none)
    :signature => (part("application/pgp-signature", attached, "signed"), none)
    :public_key => (
      part("application/pgp-keys; name=key.asc", attached, "-----BEGIN PGP PUBLIC KEY BLOCK-----"),
      none,
    )
    :address_card => (part("text/vcard", attached, "BEGIN:VCARD"), none)
    :old_address_card => (part("text/directory; name=ann.vcf", attached, "begin:vcard"), none)
    :calendar_entry => (part("application/ics; name=invite.ics", attached, "BEGIN:VCALENDAR"), none)
    :metafile_logo => (shown("application/x-ms-wmz; name=image001.wmz", "", "wmz"), none)
    :logo_with_escaped_link =>
      (shown("image/png", attached, "logo@x").replace("cid:logo@x", "CID:logo%40x"), none)
    :logo_with_bare_id => (shown("image/png", attached, "bare").replace("<bare>", "bare"), none)
    :unnamed_logo => (shown(untyped, "", "png"), none)
    :binary_key => (part("application/pgp-keys; name=key.gpg", encoded, "mQENBA=="), none)
    :signature_of_no_type => (part("{untyped}; name=SMIME.p7s", encoded, "MIIBAA=="), none)
    :calendar_entry_with_mark =>
      (part("application/ics", attached, "\u{feff}BEGIN:VCALENDAR"), none)
    :address_card_in_utf16 => (part(untyped, encoded, "//5CAEUARwBJAE4AOgBWAEMAQQBSAEQA"), none)
    :rtf_version_of_body => (alternative(part("application/rtf", "", "rtf")), none)
    :unnamed_paper_in_body => (shown(untyped, "", "%PDF-1"), ("attachment", "%PDF-1"))
    :word_file_in_body => (shown("{untyped}; name=c.docx", "", "docx"), ("c.docx", "docx"))
    :encrypted_paper => (part("{untyped}; name=a.gpg", encoded, "hXg="), ("a.gpg", "\u{fffd}x"))
    :slides_typed_as_key =>
      (part("application/pgp-keys; name=a.key", attached, "PK"), ("a.key", "PK"))
    :rtf_paper_in_alternative =>
      (alternative(part("application/rtf; name=a.rtf", "", "rtf")), ("a.rtf", "rtf"))
    :inline_figure => (part("image/tiff; name=f.tiff", "Content-ID: <f>", "f"), ("f.tiff", "f"))
    :figure_named_in_plain_text =>
      (shown("image/png", "", "plain").replace("text/html", "text/plain"), ("attachment", "plain"))
    :figure_behind_link =>
      (shown("image/png", attached, "link").replace("img src", "a href"), ("attachment", "link"))
    :data_typed_as_card => (part("text/vcard; name=a.vcf", attached, "##"), ("a.vcf", "##"))
    :data_typed_as_calendar => (part("text/calendar; name=a.ics", "", "ics"), ("a.ics", "ics"))
    :data_typed_as_signature =>
      (part("application/pgp-signature; name=a.asc", attached, "1 2"), ("a.asc", "1 2"))
    :binary_signature => (part("application/pgp-signature; name=a.sig", encoded, "iQEzBA=="), none)
    :named_signature => (part("application/pgp-signature; name=signature.asc", "", "signed"), none)
  }
}

fn part(kind: Str, fields: Str, body: Str) -> Text {
  header = "Content-Type: {kind}\n{fields}"
  "{header.trim()}\n\n{body}"
}

// Returns an HTML body together with a part that it shows. That part's contents are its ID too.
fn shown(kind: Str, fields: Str, body: Str) -> Text {
  html = part("text/html", "", "<img src=\"cid:{body}\">")
  inner = part(kind, "Content-ID: <{body}>\n{fields}", body)
  part("multipart/related; boundary=r", "", "--r\n{html}\n--r\n{inner}\n--r--")
}

fn alternative(version: Str) -> Text {
  part("multipart/alternative; boundary=a", "", "--a\n\nHello.\n--a\n{version}\n--a--")
}

// Returns a mail with these pieces, and then these other parts.
pub fn mail_of(pieces: [Piece], others: [Text] = []) -> Text {
  texts = pieces.map(piece => piece.written().0) + others
  parts = texts.map(text => "--b\n{text}\n").join("")
  "From: ann@x\nMessage-ID: <1@x>\nContent-Type: multipart/mixed; boundary=b\n\n"
    + "--b\n\nHello.\n{parts}--b--\n"
}

test "a mail's attachments are just the files that its sender attached" (pieces: List<Piece>) {
  attached = pieces.filter_map(piece => piece.written().1)
  Parsed { mail, files, .. } = parse_text(mail_of(pieces))
  expect mail.attachments == attached.map(file => file.0)
  expect files.map(file => (file.name, file.contents.utf8_lossy())) == attached
  expect not mail.is_damaged and not mail.is_auto_reply
}

test "a file is doubtful if it's an inline picture of any type, or is only typed as a card" {
  (kind, fields, is_doubtful) = each(
    ("image/jpeg", "Content-ID: <a>", true),
    ("application/x-ms-wmz; name=image001.wmz", "Content-ID: <a>", true),
    ("application/octet-stream", "Content-ID: <a>", true),
    ("text/vcard; name=variants.vcf", "Content-Disposition: attachment", true),
    ("image/jpeg", "Content-Disposition: inline", false),
    ("image/jpeg", "Content-ID: <a>\nContent-Disposition: attachment", false),
    ("application/pdf", "Content-ID: <a>", false),
    ("application/msword; name=a.doc", "Content-ID: <a>", false),
  )

  mail = parse_text(mail_of([], [part(kind, fields, "x")])).mail
  expect mail.attachments.size == 1 and mail.is_doubtful(0) == is_doubtful
}

test "winmail.dat and smime.p7m are doubtful by their names alone" {
  wrapper = part("application/octet-stream; name={each("winmail.dat", "SMIME.P7M")}", "", "x")
  mail = parse_text(mail_of([], [wrapper])).mail
  expect mail.is_doubtful(0) and not mail.may_be_extra(0)
}

test "a garbled figure damages its mail, and a garbled logo or signature doesn't" {
  piece = each(Piece.inline_figure, Piece.logo, Piece.signature)
  field = if piece == :signature { "Content-Disposition" } else { "Content-ID" }
  garbled = mail_of([piece]).replace(field, "Content-Transfer-Encoding: x-unknown\n{field}")
  expect parse_text(garbled).mail.is_damaged == (piece == :inline_figure)
}

test "a read receipt is an automatic reply, whatever else it holds" (pieces: List<Piece>) {
  kind = each("message/disposition-notification", "message/global-disposition-notification")
  receipt = part(kind, "", "Disposition: manual-action/MDN-sent-manually; displayed")
  expect parse_text(mail_of(pieces, [receipt])).mail.is_auto_reply
}
