// Finds tags such as [accept] in a subject, and manuscript numbers in a subject or a file name.
import unicode
import ./manuscripts { Number }

pub type Tag = submission | review | report | revise | revision | accept | decline | withdraw

pub fn Tag.is_decision(self) -> Bool { self is :revise | :accept | :decline }

table tag_named(word: Str) -> Tag? {
  "submission"                              => :submission
  "review"                                  => :review
  "report"                                  => :report
  "revise"                                  => :revise
  "revision" or "revised"                   => :revision
  "accept" or "accepted"                    => :accept
  "decline" or "declined" or "reject" or "rejected" => :decline
  "withdraw" or "withdrawn" or "withdrawal" => :withdraw
  else                                      => none
}

fn tag_spelling(word: Str) -> Text { word.trim().lower_ascii() }

// Returns what's inside each pair of square brackets.
fn bracketed_words(subject: Str) -> Set<Text> {
  var words = Set<Text>()
  for piece in subject.split('[').list()[1..] {
    if piece.cut(']') is (word, some(_)) { words.add(tag_spelling(word)) }
  }

  words
}

// Returns the bracketed words that none of the answered subjects has.
fn new_words(subject: Str, parent_subjects: [Str]) -> Set<Text> {
  var quoted = Set<Text>()
  for earlier in parent_subjects { quoted.add_all(bracketed_words(earlier)) }
  bracketed_words(subject).difference(quoted)
}

// Returns what comes before "Re:", "Fwd:" or the same in another language.
pub fn front(subject: Str) -> Str { subject.cut(':').0.cut_text("：").0 }

// Returns the tags that the sender wrote. A reply quotes the subject that it answers, and a quoted
// [accept] is no decision. So a tag counts only if it's at the front, or if none of the answered
// subjects has it. `parent_subjects` has them all, or is empty.
pub fn own_tags(subject: Str, parent_subjects: [Str]) -> Set<Tag> {
  var words = bracketed_words(front(subject))
  if not parent_subjects.is_empty() { words.add_all(new_words(subject, parent_subjects)) }
  Set.of(words.filter_map(word => tag_named(word)))
}

// Returns the tags that a reply repeats at its own front, if it leaves the subject unchanged.
pub fn front_tags(subject: Str) -> Set<Tag> { own_tags(subject, []) }

// Returns true if there's a word in brackets that the sender may have meant as a tag.
pub fn may_have_tag(subject: Str, parent_subjects: [Str]) -> Bool {
  new_words(subject, parent_subjects).any(word => not is_just_a_number(word))
}

const number_chars = ascii_set("0123456789-_ ")

fn is_just_a_number(word: Str) -> Bool {
  not numbers_in(word).is_empty() and word.trim_chars(number_chars) == "ms"
}

// Returns a submission's subject without its tags.
pub fn title(subject: Str) -> Text { without_words(subject, word => tag_named(word) is not none) }

// Returns a subject without labels such as [EXT], which a list or a filter may add to one copy.
pub fn unlabeled(subject: Str) -> Text { without_words(subject, word => tag_named(word) is none) }

fn without_words(subject: Str, is_dropped: fn(Str) -> Bool) -> Text {
  pieces = subject.split('[').list()
  var kept: Text = pieces[0]
  for piece in pieces[1..] {
    if piece.cut(']') is (word, some(rest)) and is_dropped(tag_spelling(word)) {
      kept.add(rest)
    } else {
      kept.add("[{piece}")
    }
  }

  unicode.trim(kept).words().list().join(" ")
}

const digits = ascii_set("0123456789")

// Finds numbers written like MS-0007, ms_0007 or MS0007. It takes four digits or more, since
// "ms-2.pdf" is likelier to be someone's second draft.
pub fn numbers_in(text: Str) -> Set<Number> {
  lower = text.bytes.lower_ascii()
  var numbers = Set<Number>()
  for at in 0..lower.size {
    if not lower[at..].starts_with("ms") or (at > 0 and lower[at - 1].is_letter()) { continue }
    start = if lower.get(at + 2) is some('-' | '_' | ' ') { at + 3 } else { at + 2 }
    written = lower[start..lower.skip(start, digits)]
    if written.size >= 4 and written.to_int() is some(value) and Number.of(value) is some(number) {
      numbers.add(number)
    }
  }

  numbers
}
