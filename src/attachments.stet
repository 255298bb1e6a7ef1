// Tells the files that a sender attached from the extras that a mail program adds by itself:
// signatures, keys, address cards, calendar entries, other versions of the body and the logos in
// it. Those mustn't turn a thank-you into a revision, and nor must an empty file.
import extra/mime
import ./old_ledgers

// A file is kept even if it may be an extra, as a picture that's a scan or a stray logo is.
pub data File { name: Text, contents: List<u8>, may_be_extra: Bool }

// Outlook and S/MIME can put a whole mail in one of these, whether or not it has files.
pub fn is_wrapper(name: Str) -> Bool { name.lower_ascii() is "winmail.dat" | "smime.p7m" }

fn is_type_of_extra(kind: Str) -> Bool {
  kind.ends_with("-signature") or kind is "text/vcard" | "text/x-vcard" | "text/calendar"
}

// Returns true for a part that's sent as one that a body could show.
fn is_inline(headers: mime.Headers) -> Bool {
  headers.get("content-id") is not none and not is_marked_as_attachment(headers)
}

fn is_marked_as_attachment(headers: mime.Headers) -> Bool {
  headers.get("content-disposition") is some(value)
    and value.lower_ascii().starts_with("attachment")
}

pub fn name_of(part: mime.Part) -> Text { part.headers.file_name() else "attachment" }

// Returns the files that the sender attached, or none if a garbled part damages the mail.
pub fn files(root: mime.Part) -> List<File>? {
  claim if result is some(all) {
    every file in all { not file.contents.is_empty() }
  }

  body = Body(root)
  var found = List<File>()
  for part in root.attachments() {
    headers = part.headers
    contents = part.decoded_body_strict() catch _ {
      // Damage counts in a fingerprint, so an extra that always damaged its mail still has to.
      if old_ledgers.is_frozen_part(headers)
          or not is_extra(part, part.decoded_body_lossy(), body) {
        return none
      }

      continue
    }

    if contents.is_empty() or is_extra(part, contents, body) { continue }
    may_be_extra = is_type_of_extra(headers.content_type())
      or (is_inline(headers) and is_picture(headers, contents))
    found.push(File { name: name_of(part), contents, may_be_extra })
  }

  found
}

// Mail programs give these many types, so they're known by how they begin.
const extra_openings: List<Text> = [
  "begin:vcard",
  "begin:vcalendar",
  "-----begin pgp public key block",
  "-----begin pgp signature",
]

fn is_extra(part: mime.Part, contents: [u8], body: Body) -> Bool {
  headers = part.headers

  // A web page's decoder knows each byte order mark.
  opening = mime.decode_web_page_lossy(contents.first_items(80), "text/plain").lower_ascii()

  // Some programs show an attached PDF in the body too, so only a picture is left out for that.
  (is_type_of_extra(headers.content_type()) and not may_be_mistyped(headers))
    or body.has_version(part)
    or (is_picture(headers, contents) and body.shows(headers))
    or extra_openings.any(extra => opening.trim_start().starts_with(extra))
    or name_ending(headers) == "p7s"
    or is_binary_key_or_signature(headers, contents)
}

// Some programs choose a type by the name's ending, so data in variants.vcf is typed as a card.
fn may_be_mistyped(headers: mime.Headers) -> Bool {
  name_ending(headers) is not none
    and headers.file_name() is some(name)
    and not name.lower_ascii().contains("signature")
}

// An encrypted paper or a set of slides can have the same name and type, but not the first byte.
fn is_binary_key_or_signature(headers: mime.Headers, contents: [u8]) -> Bool {
  is_key = contents.first() is some(0x98 | 0x99 | 0x9a | 0xc6)
  is_signature = contents.first() is some(0x88 | 0x89 | 0x8a | 0xc2)
  (is_key or is_signature)
    and (headers.content_type() is "application/pgp-keys" | "application/pgp-signature"
      or name_ending(headers) is some("gpg" | "pgp"))
}

const picture_endings: List<Text> = [
  "png", "jpg", "jpeg", "gif", "bmp", "tif", "tiff", "svg", "webp", "ico", "wmf", "wmz", "emf",
  "emz",
]

// How PDF, RTF, and new and old Office files begin.
const document_openings: List<List<u8>> = [
  copy "%PDF".bytes,
  copy "\{\\rtf".bytes,
  copy "PK".bytes,
  [0xd0, 0xcf],
]

// Goes by the type or the name's ending. With no ending, it's a picture unless it's a known
// document.
fn is_picture(headers: mime.Headers, contents: [u8]) -> Bool {
  kind = headers.content_type()
  if kind.starts_with("image/") { return true }
  if name_ending(headers) is some(ending) { return picture_endings.has(ending) }
  kind != "application/pdf" and not document_openings.any(opening => contents.starts_with(opening))
}

fn name_ending(headers: mime.Headers) -> Text? {
  name = try headers.file_name()
  (try name.cut_last('.').1).lower_ascii()
}

// What a mail's body says of its other parts: the Content-IDs that its HTML shows, and where
// each part of a multipart/alternative starts.
data Body { shown: Set<Text>, alternatives: Set<Size> }

fn Body.new(root: mime.Part) -> Body {
  Body { shown: ids_shown_in_body(root), alternatives: Set.of(alternatives_in(root)) }
}

// Some programs leave out the angle brackets around a Content-ID.
fn Body.shows(self, headers: mime.Headers) -> Bool {
  id = headers.get("content-id") else return false
  @shown.has(id.utf8_lossy()) or mime.parse_message_ids(id).any(each => @shown.has(each))
}

fn Body.has_version(self, part: mime.Part) -> Bool {
  kind = part.headers.content_type()
  is_rtf = kind is "application/rtf" | "application/x-rtf"
  (kind.starts_with("text/") or (is_rtf and @alternatives.has(part.start)))
    and part.headers.file_name() is none
    and not is_marked_as_attachment(part.headers)
}

fn alternatives_in(part: mime.Part) -> List<Size> {
  if part.headers.content_type() == "multipart/alternative" {
    part.parts.flat_map(inner => alternatives_in(inner) + [inner.start])
  } else {
    part.parts.flat_map(inner => alternatives_in(inner))
  }
}

const link_endings = ascii_set("\"'>) \t\r\n")

// Returns the Content-IDs that the HTML body shows, as in <img src="cid:logo">. A link may or may
// not have escapes such as %40.
fn ids_shown_in_body(root: mime.Part) -> Set<Text> {
  var ids = Set<Text>()
  for part in root.body_parts("text/html") {
    if part.headers.content_type() != "text/html" { continue }
    html = part.text_lossy().replace("CID:", "cid:")
    pieces = html.split_text("cid:").list()
    for at, link in pieces[1..] {
      if ends_in_anchor(pieces[at]) { continue }
      id = link[..link.find_in(link_endings) else link.size]
      ids.add(id)
      if id.percent_decode() is some(decoded) { ids.add(decoded) }
    }
  }

  ids
}

// An <a> tag offers a file, and doesn't show it.
fn ends_in_anchor(html: Str) -> Bool {
  html.cut_last('<').1 is some(tag) and not tag.has('>') and tag.words().first() is some("a" | "A")
}
