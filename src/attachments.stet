// Tells the files that a sender attached from what a mail program adds by itself: signatures, keys,
// address cards, calendar entries, other versions of the body and the logos in it. Those mustn't
// turn a thank-you into a revision, and nor must an empty file.
import extra/mime

pub data File { name: Text, contents: List<u8> }

// Returns the parts whose headers alone don't rule them out. Their names go in the mail's
// fingerprint, so a change here would make saved mail look new. Add a rule to `is_extra` instead.
pub fn candidates(root: mime.Part) -> List<mime.Part> {
  root.attachments().filter(part => is_candidate(part.headers))
}

fn is_candidate(headers: mime.Headers) -> Bool {
  kind = headers.content_type()
  if kind.starts_with("image/") and headers.get("content-id") is not none {
    return is_marked_as_attachment(headers)
  }

  not kind.ends_with("-signature") and kind is not "text/vcard" | "text/x-vcard" | "text/calendar"
}

fn is_marked_as_attachment(headers: mime.Headers) -> Bool {
  headers.get("content-disposition") is some(value)
    and value.lower_ascii().starts_with("attachment")
}

pub fn name_of(part: mime.Part) -> Text { part.headers.file_name() else "attachment" }

// Returns the files that the sender attached, or none if any candidate is garbled.
pub fn files(root: mime.Part) -> List<File>? {
  claim if result is some(all) {
    every file in all { not file.contents.is_empty() }
  }

  shown = ids_shown_in_body(root)
  var found = List<File>()
  for part in candidates(root) {
    contents = part.decoded_body_strict() catch _ { return none }
    if not is_extra(part.headers, contents, shown) {
      found.push(File { name: name_of(part), contents })
    }
  }

  found
}

// Mail programs give these many types, so they're known by how they begin.
const extra_openings: List<Text> = [
  "begin:vcard",
  "begin:vcalendar",
  "-----begin pgp public key block",
  "-----begin pgp signature",
]

fn is_extra(headers: mime.Headers, contents: [u8], shown: Set<Text>) -> Bool {
  is_version_of_body = headers.content_type().starts_with("text/")
    and headers.file_name() is none
    and not is_marked_as_attachment(headers)
  ids = mime.parse_message_ids(headers.get("content-id") else [])
  opening = contents.first_items(40).lower_ascii()

  // Some programs show an attached PDF in the body too, so only an image is left out for that.
  contents.is_empty()
    or is_version_of_body
    or (is_image(headers) and ids.any(id => shown.has(id)))
    or extra_openings.any(extra => opening.starts_with(extra))
}

fn is_image(headers: mime.Headers) -> Bool {
  name = (headers.file_name() else "").lower_ascii()
  headers.content_type().starts_with("image/")
    or name.cut_last('.').1 is some("png" | "jpg" | "jpeg" | "gif")
}

const link_endings = ascii_set("\"'>) \t\r\n")

// Returns the Content-IDs that the HTML body links to, as in <img src="cid:logo">.
fn ids_shown_in_body(root: mime.Part) -> Set<Text> {
  var ids = Set<Text>()
  for part in root.body_parts("text/html") {
    html = part.text_lossy()
    for link in html.split_text("cid:").list()[1..] {
      ids.add(link[..link.find_in(link_endings) else link.size])
    }
  }

  ids
}
