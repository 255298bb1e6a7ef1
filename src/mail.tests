const revision = """
  From: "Lee, Ann" <Ann@Uni.example>
  To: Editor <ed@journal.example>, undisclosed-recipients:;
  Cc: bo@uni.example, ED@journal.example
  Date: Mon, 4 Jan 2027 10:00:00 +0100
  Subject: =?utf-8?Q?Re:_[revise]_Caf=C3=A9?=
  Message-ID: <3@uni.example>
  In-Reply-To: <2@journal.example>
  References: <0@uni.example>
   <1@journal.example>
  Content-Type: multipart/mixed; boundary=b

  --b

  Here it is.
  --b
  Content-Type: image/png; name=logo.png
  Content-ID: <logo>

  logo
  --b
  Content-Type: application/pdf
  Content-Disposition: inline; filename="../MS-0001.pdf"
  Content-Transfer-Encoding: base64

  JVBERi0x
  --b
  Content-Type: application/pkcs7-signature; name=smime.p7s

  signed
  --b--

  """

pub fn parse_text(text: Str) -> Parsed { parse(mbox.Message { bytes: text.bytes }) }

pub fn fingerprint_of(text: Str) -> Text { parse_text(text).mail.fingerprint }

test "a mail's sender, thread, subject and files are read" {
  Parsed { mail, files, .. } = parse_text(revision)
  expect mail.sender == Address.parse("ann@uni.example")
  expect "{mail.recipients.map(each => "{each}").join(" ")}" == "ed@journal.example bo@uni.example"
  expect mail.id == "3@uni.example"
  expect mail.ancestor_ids == ["2@journal.example", "1@journal.example", "0@uni.example"]
  expect mail.subject == "Re: [revise] Café"
  expect mail.arrived == time.parse("2027-01-04T09:00:00Z")
  expect mail.attachments == ["logo.png", "MS-0001.pdf"]
    and files.map(file => file.contents) == ["logo".bytes, "%PDF-1".bytes]
  expect mail.is_doubtful(0) and not mail.is_doubtful(1)
  expect not mail.is_damaged and not mail.is_auto_reply
}

test "the mailbox's time of arrival comes before the sender's date" {
  received_at = time.parse("2027-01-05T00:00:00Z")
  expect parse(mbox.Message { bytes: revision.bytes, received_at }).mail.arrived == received_at
}

test "a date that couldn't be saved is left out" {
  expect parse_text("Date: 31 Dec 9999 23:59:00 -1200\n\n").mail.arrived is none
}

test "a doubtful sender is no sender" {
  header = each("To: a@x", "From: a@x, b@x", "From: a@x\nFrom: b@x", "From: <a@x", "From: root")
  expect parse_text("{header}\n\nhello\n").mail.sender is none
}

test "a name that looks like an address isn't the sender" {
  expect parse_text("From: \"ed@journal.example\" <eve@x>\n\n").mail.sender
    == Address.parse("eve@x")
}

test "a mail that's cut short or garbled is damaged, and isn't taken for the whole one" {
  cut_short: Text = revision.cut_text("--b--").0
  garbled = revision.replace("JVBERi0x", "JV*ERi0x!")
  damaged = each(cut_short, garbled)
  expect parse_text(damaged).mail.is_damaged
  expect fingerprint_of(damaged) != fingerprint_of(revision)
}

test "flags and line endings don't change a fingerprint" {
  text = each(revision, revision.replace("Message-ID", "X-Gone"))
  expect fingerprint_of("Status: RO\n{text}".replace("\n", "\r\n")) == fingerprint_of(text)
}

test "different mails have different fingerprints, whatever their IDs" {
  expect fingerprint_of(revision.replace("Ann@", "Eve@")) != fingerprint_of(revision)
  expect fingerprint_of("From: a@x\n\none\n") != fingerprint_of("From: a@x\n\ntwo\n")
}

test "an out-of-office reply is noticed" {
  expect parse_text("Auto-Submitted: Auto-Replied\n{revision}").mail.is_auto_reply
}

test "a draft wasn't sent" {
  expect was_sent(mbox.Message { bytes: revision.bytes })
  flag = each("X-Status: T", "X-Gmail-Labels: Opened,Draft")
  expect not was_sent(mbox.Message { bytes: "{flag}\n{revision}".bytes })
}
