// The ledger: every mail that has been seen, what came of it, and the manuscripts that resulted.
import idmap { Id }
import ./address { Address }
import ./by_hand { Refusal, Request }
import ./intents { Problem }
import ./ledger_spec {
  author_in, can_follow, each_follows, history_in, is_known, is_latest, mails_in, position_of_id,
  state_in, submissions_in, thread_in, versions_in,
}
import ./mail { Fingerprint, Heading, Mail }
import ./manuscripts { Manuscripts, Number, Version }
import ./routing { Placement, route }
import ./steps { State, Step, next_state }
import ./subjects { front, numbers_in }

// Mail is numbered from 1, in the order that the ledger took it.
pub type MailNumber = Int where it >= 1

pub type Outcome =
  | submitted(Number)
  | applied(Number, Step)
  | rejected(Number, Step, State)  // The table doesn't allow the step from that state.
  | noted(Number)
  | unplaced(Number?, Problem)

pub fn Outcome.manuscript(self) -> Number? {
  match self {
    :submitted(number) | :applied(number, _) | :rejected(number, _, _) | :noted(number) => number
    :unplaced(number, _) => number
  }
}

pub fn Outcome.is_unplaced(self) -> Bool { self is :rejected(_, _, _) | :unplaced(_, _) }

// `invited` has an invitation's recipients, without those who were editors when it was recorded.
// A mail that's placed by hand gets a second entry, whose `placed_for` is whom it counts as sent
// by.
pub data Entry {
  mail: Mail,
  outcome: Outcome,
  invited: List<Address> = [],
  placed_for: Address? = none,
}

pub fn Entry.is_by_hand(self) -> Bool { @placed_for is not none }

// Returns whom the mail counts as sent by.
pub fn Entry.sender(self) -> Address? { @placed_for else @mail.sender }

// Returns true if the mail took a step or was placed by hand, after which it can't be placed again.
pub fn Entry.is_settled(self) -> Bool {
  @is_by_hand() or @outcome is :submitted(_) | :applied(_, _)
}

// Returns what the mail asked for, or none for a submission from nobody.
fn Entry.placement(self) -> Placement? {
  match @outcome {
    :submitted(_) => :submission(try @sender())
    :applied(number, step) | :rejected(number, step, _) => :step(number, step)
    :noted(number) => :note(number)
    :unplaced(number, problem) => :nowhere(number, problem)
  }
}

pub type Ledger {
  pub readonly editors: List<Address>,
  pub readonly entries: List<Entry> = [],
  pub readonly manuscripts: Manuscripts = Manuscripts(),
  pub readonly dismissed: Set<Fingerprint>,

  // These are indexes of `entries`. `seen` has each mail's latest entry, in the order of the mail's
  // numbers.
  seen: Map<Fingerprint, Size> = Map(),
  by_message_id: Map<Text, Size> = Map(),
  uses_of_id: Map<Text, List<Size>> = Map(),
  first_headings: Map<Text, Heading> = Map(),
  shared_ids: Set<Text> = Set(),
  histories: Map<Number, List<Size>> = Map(),
}
  // A mail counts as seen exactly if it has an entry.
  claim every entry in @entries { @seen.has(entry.mail.fingerprint) }
  claim every fingerprint, at in @seen {
    at < @entries.size and @entries[at].mail.fingerprint == fingerprint
  }

  // Mail is numbered in the order that it was imported.
  claim @seen.keys() == mails_in(@entries)

  // A mail only has a later entry if it took no step, and was then placed by hand.
  claim every at, entry in @entries {
    @seen.get(entry.mail.fingerprint) is some(latest)
      and (at == latest
        or (at < latest and not entry.is_settled() and @entries[latest].is_by_hand()))
  }

  // A Message-ID belongs to its first entry that's settled, or until then to the first whole mail
  // that had it. So only the editor can move a thread, and not from a mail that took a step.
  claim every id: Text {
    match @by_message_id.get(id) {
      some(at) => position_of_id(@entries, id) is some(first) and first == at
      none => position_of_id(@entries, id) is none
    }
  }

  // A Message-ID's uses are all the mail that has it, damaged or not.
  claim every id, positions in @uses_of_id {
    every at in positions { at < @entries.size and @entries[at].mail.id == id }
  }
  claim every at, entry in @entries {
    if entry.mail.id is some(id) { @uses_of_id.get(id) is some(positions) and positions.has(at) }
  }

  // A Message-ID is shared exactly if some mail with it differs from the first, damaged or not.
  claim every id, heading in @first_headings {
    any entry in @entries { entry.mail.id == id and entry.mail.heading() == heading }
  }
  claim every entry in @entries {
    if entry.mail.id is some(id) {
      @first_headings.get(id) is some(first)
        and (entry.mail.heading() == first or @shared_ids.has(id))
    }
  }
  claim every id in @shared_ids {
    @first_headings.get(id) is some(first)
      and any entry in @entries { entry.mail.id == id and entry.mail.heading() != first }
  }

  // An entry only names a manuscript that's there, and each history has just its own entries.
  claim every entry in @entries {
    if entry.outcome.manuscript() is some(number) { @manuscripts.has(number) }
  }
  claim every number: Number {
    match @histories.get(number) {
      some(positions) =>
        @manuscripts.has(number) and positions.map(at => Int(at)) == history_in(@entries, number)
      none => not @manuscripts.has(number) and history_in(@entries, number).size == 0
    }
  }

  // A manuscript's author is whoever submitted it. Each of its revisions and withdrawals counts as
  // sent by them, and none of its invitations, reports or decisions does.
  claim every entry in @entries {
    match entry.outcome {
      :submitted(number) => entry.sender() == @manuscripts.all[number - 1].author
      :applied(number, step) | :rejected(number, step, _) => entry.sender() is some(sender)
        and (step is :revision | :withdrawal) == (sender == @manuscripts.all[number - 1].author)
      :noted(_) | :unplaced(_, _) => true
    }
  }

  // Whomever it's placed for, an author's own mail can only revise or withdraw their manuscript.
  claim every entry in @entries {
    if entry.outcome is :applied(number, step) and step is not :revision | :withdrawal {
      entry.mail.sender != @manuscripts.all[number - 1].author
    }
  }

  // Each entry can follow those before it, and the manuscripts are what the entries made them.
  claim each_follows(@entries)
  claim @manuscripts.all.size == submissions_in(@entries)
  claim every at, manuscript in @manuscripts.all {
    state_in(@entries, at + 1) == manuscript.state
      and author_in(@entries, at + 1) == manuscript.author
  }

  // A manuscript's versions are its submission and its revisions, in the order of their entries.
  claim every number: Number {
    versions_in(@entries, number).size
      == if @manuscripts.has(number) {
        @manuscripts.versions.at(@manuscripts.all[number - 1].latest).ordinal
      } else {
        0
      }
  }
  claim every id: Id<Version> {
    if @manuscripts.versions.get(id) is some(version) {
      versions_in(@entries, version.manuscript).get(version.ordinal - 1) is some(at)
        and at == version.mail
    }
  }

  // No entry is ever changed or removed.
  claim every method { (old @entries).is_prefix_of(@entries) }

  // No mail's number changes.
  claim every method { (old @seen).keys().is_prefix_of(@seen.keys()) }

  // Mail that was dismissed stays dismissed.
  claim every method {
    every fingerprint in old @dismissed { @dismissed.has(fingerprint) }
  }

  // No manuscript is lost, and nothing leaves accepted, declined or withdrawn.
  claim every method {
    @manuscripts.all.size >= (old @manuscripts).all.size
      and every at, was in (old @manuscripts).all {
        if was.state is :accepted | :declined | :withdrawn { @manuscripts.all[at] == was }
      }
  }

pub fn Ledger.new(take editors: List<Address>, dismissed: [Fingerprint] = []) -> Ledger {
  Ledger { editors, dismissed: Set.of(dismissed) }
}

pub fn Ledger.set_editors(edit self, take editors: List<Address>) { @editors = editors }

pub fn Ledger.has_seen(self, mail: Mail) -> Bool { @has_fingerprint(mail.fingerprint) }

pub fn Ledger.has_fingerprint(self, fingerprint: Fingerprint) -> Bool { @seen.has(fingerprint) }

pub fn Ledger.number_of(self, mail: Mail) -> MailNumber {
  require @has_seen(mail)
  claim mails_in(@entries).get(result - 1) == mail.fingerprint

  (@seen.position(mail.fingerprint) else panic("mail that was seen has a position")) + 1
}

// Returns the latest entry of the mail with this number.
pub fn Ledger.entry_numbered(self, number: MailNumber) -> read Entry? {
  claim result?.mail.fingerprint == mails_in(@entries).get(number - 1)
  claim if result is some(entry) {
    any at, each in @entries { each == entry and is_latest(@entries, at) }
  }

  if number > @seen.size { return none }
  @entries[@seen.value_at(number - 1)]
}

pub fn Ledger.entry_with_id(self, message_id: Str) -> read Entry? {
  @entries[try @by_message_id.get(message_id)]
}

// Returns the positions in `entries` of all the mail that a reply may mean by this Message-ID.
pub fn Ledger.all_with_id(self, message_id: Text) -> [Size] {
  claim every at in result { at < @entries.size and @entries[at].mail.id == message_id }
  claim every at, entry in @entries {
    if entry.mail.id == message_id { result.has(at) }
  }

  @uses_of_id.get(message_id) else []
}

// Returns the position in `entries` of the mail that a reply means by this Message-ID. Returns none
// if the ledger has no whole mail with it, or if different mails share it.
pub fn Ledger.unshared_with_id(self, message_id: Text) -> Size? {
  claim match result {
    some(at) => is_known(@entries, message_id)
      and position_of_id(@entries, message_id) is some(known)
      and known == at
    none => not is_known(@entries, message_id)
  }

  if @shared_ids.has(message_id) { return none }
  @by_message_id.get(message_id)
}

// Returns the positions in `entries` of a manuscript's mail, oldest first.
pub fn Ledger.history(self, number: Number) -> [Size] {
  require @manuscripts.has(number)
  claim never panics
  claim result.map(at => Int(at)) == history_in(@entries, number)

  @histories.get(number) else panic("a manuscript's history begins with its submission")
}

// Returns the mail that was rejected as out of order, and the mail that had no place at all,
// even if it has been dismissed, but not if it has been placed by hand since.
pub fn Ledger.unplaced(self) -> List<Entry> {
  claim every entry in result {
    entry.outcome is not :submitted(_) | :applied(_, _) | :noted(_)
      and any at, each in @entries { each == entry and is_latest(@entries, at) }
  }

  claim every at, entry in @entries {
    if entry.outcome is :rejected(_, _, _) | :unplaced(_, _) and is_latest(@entries, at) {
      result.has(entry)
    }
  }

  @seen.values().filter(at => @entries[at].outcome.is_unplaced()).map(at => @entries[at])
}

// Dismissed mail can still be placed, and the entry that it gets then isn't dismissed.
pub fn Ledger.is_dismissed(self, entry: Entry) -> Bool {
  entry.outcome.is_unplaced() and @dismissed.has(entry.mail.fingerprint)
}

pub data NotListed { number: MailNumber }

// Takes all of this mail off the list of unplaced mail, or none of it if any isn't on that list.
pub fn Ledger.dismiss(edit self, numbers: [MailNumber]) {
  claim succeeds == every number in numbers { is_listed(old self, number) }
  claim if fails { identical(self, old self) }
  claim @entries == old @entries and @editors == old @editors
  claim if succeeds {
    every fingerprint: Fingerprint {
      @dismissed.has(fingerprint)
        == ((old @dismissed).has(fingerprint)
          or any number in numbers { mails_in(@entries).get(number - 1) == fingerprint })
    }
  }

  var chosen = List<Fingerprint>()
  for number in numbers {
    entry = @entry_numbered(number) else fail NotListed { number }
    if not entry.outcome.is_unplaced() or @is_dismissed(entry) { fail NotListed { number } }
    chosen.push(entry.mail.fingerprint)
  }

  @dismissed.extend(chosen)
}

spec fn is_listed(ledger: Ledger, number: MailNumber) -> Bool {
  ledger.entry_numbered(number) is some(entry)
    and entry.outcome is :rejected(_, _, _) | :unplaced(_, _)
    and not ledger.dismissed.has(entry.mail.fingerprint)
}

// No mail takes more than one step, or is placed by hand twice. Nor is it imported twice.
pub proof fn mail_is_settled_once(ledger: Ledger, first: Size, second: Size) {
  require first < second < ledger.entries.size
  require ledger.entries[first].mail.fingerprint == ledger.entries[second].mail.fingerprint
  claim ledger.entries[first].outcome is not :submitted(_) | :applied(_, _)
  claim ledger.entries[first].placed_for is none and ledger.entries[second].placed_for is not none
}

// No mail vanishes: one that was seen is in a manuscript's history, or is listed with its reason.
pub proof fn seen_mail_is_listed(ledger: Ledger, mail: Mail) {
  require ledger.has_seen(mail)
  claim any at, entry in ledger.entries {
    entry.mail.fingerprint == mail.fingerprint and match entry.outcome {
      :submitted(number) | :applied(number, _) | :noted(number) => ledger.history(number).has(at)
      :rejected(number, _, _) => ledger.history(number).has(at) and ledger.unplaced().has(entry)
      :unplaced(_, _) => ledger.unplaced().has(entry)
    }
  }
}

// Following a manuscript's links finds its revisions, newest first, and then its submission.
pub proof fn chain_follows_entries(ledger: Ledger, number: Number) {
  require ledger.manuscripts.has(number)
  claim ledger.manuscripts.chain(number).map(version => Int(version.mail))
    == versions_in(ledger.entries, number).reversed()
}

// Nobody loses their manuscript unless a withdrawal came from them, or was placed for them.
pub proof fn only_its_author_withdraws(ledger: Ledger, number: Number) {
  require ledger.manuscripts.has(number) and ledger.manuscripts.at(number).state == :withdrawn
  claim any entry in ledger.entries {
    entry.outcome == :applied(number, :withdrawal)
      and (entry.placed_for else entry.mail.sender) == ledger.manuscripts.at(number).author
  }

  withdrawal_has_entry(ledger.entries, number)
}

proof fn withdrawal_has_entry(entries: [Entry], number: Number) {
  require state_in(entries, number) == :withdrawn
  claim any entry in entries { entry.outcome == :applied(number, :withdrawal) }
}

// The entries settle every index and manuscript, so those don't have to be saved.
pub proof fn entries_settle_the_rest(a: Ledger, b: Ledger) {
  require a.entries == b.entries
  claim a.manuscripts.all.size == b.manuscripts.all.size
  claim every mail: Mail { a.has_seen(mail) == b.has_seen(mail) }
  claim every id: Text { a.entry_with_id(id) == b.entry_with_id(id) }
  claim every id: Text { a.unshared_with_id(id) == b.unshared_with_id(id) }
  claim every number in 1..=a.manuscripts.all.size {
    a.manuscripts.at(number).state == b.manuscripts.at(number).state
      and a.manuscripts.at(number).author == b.manuscripts.at(number).author
      and a.history(number) == b.history(number)
  }
}

pub fn Ledger.record_all(edit self, mails: [Mail]) {
  // Running over the same mail again, in any order, changes nothing.
  claim every each in mails { @has_seen(each) }
  claim every each: Mail {
    if (old self).has_seen(each) { @has_seen(each) }
  }

  claim if every each in mails { (old self).has_seen(each) } { identical(self, old self) }

  // Any new mail shows as a new entry, which is how an import knows to save.
  claim every each in mails {
    (old self).has_seen(each) or @entries.size > (old @entries).size
  }

  for at, next in mails {
    // The prover only finds these by a long search.
    invariant every each in mails[..at] { @has_seen(each) }
    invariant (old @entries).is_prefix_of(@entries)
    invariant every fingerprint, _ in old @seen { @seen.has(fingerprint) }

    @record(next)
  }
}

// Places a mail and takes its step, unless it has been seen before.
pub fn Ledger.record(edit self, mail: Mail) {
  // A new mail gets one entry, and a mail that was seen changes nothing.
  claim @has_seen(mail)
  claim every fingerprint, _ in old @seen { @seen.has(fingerprint) }
  claim if (old self).has_seen(mail) {
    identical(self, old self)
  } else {
    @entries.last() is some(entry)
      and entry.mail == mail
      and entry.placed_for is none
      and @entries == old @entries + [entry]
      and is_true_account(entry.outcome, old @manuscripts, @manuscripts)
  }

  // Only an editor decides, only the author revises or withdraws, and an author can do no more.
  claim every at, was in (old @manuscripts).all {
    now = @manuscripts.all[at]
    is_revised = now.latest != was.latest
    is_decided = now.state != was.state and now.state is :revise | :accepted | :declined
    is_withdrawn = now.state != was.state and now.state == :withdrawn
    now.author == was.author
      and (not is_decided or (mail.sender is some(sender) and @editors.has(sender)))
      and if mail.sender == was.author {
        is_revised or is_withdrawn or now == was
      } else {
        not is_revised and not is_withdrawn
      }
  }

  // A decision only moves a manuscript if it's addressed to that manuscript's author, or is a fresh
  // mail that names it before any colon.
  claim every at, was in (old @manuscripts).all {
    now = @manuscripts.all[at]
    if now.state != was.state and now.state is :revise | :accepted | :declined {
      mail.recipients.has(was.author)
        or (mail.is_fresh() and numbers_in(front(mail.subject)).has(at + 1))
    }
  }

  // No mail decides on or withdraws one manuscript while its subject names another.
  claim every at, was in (old @manuscripts).all {
    now = @manuscripts.all[at]
    if now.state != was.state and now.state is :revise | :accepted | :declined | :withdrawn {
      every other in numbers_in(mail.subject) {
        other == at + 1 or not (old @manuscripts).has(other)
      }
    }
  }

  // Only an editor invites or decides, and an editor neither submits nor reports.
  claim @editors == old @editors
  claim every entry in @entries[(old @entries).size..] {
    is_from_editor = mail.sender is some(sender) and @editors.has(sender)
    match entry.outcome {
      :applied(_, :invitation | :revise | :accept | :decline) => is_from_editor
      :submitted(_) | :applied(_, :report) => not is_from_editor
      else => true
    }
  }

  // An invitation invites all its recipients but the editors.
  claim every entry in @entries[(old @entries).size..] {
    if entry.outcome is :applied(_, :invitation) { entry.invited == invitees(mail, @editors) }
  }

  // The mail goes where `route` puts it, so all that's claimed of that holds for its entry.
  claim every entry in @entries[(old @entries).size..] {
    entry.placement() == route(old self, mail)
  }

  // A reply never lands on another manuscript than its thread's.
  claim every entry in @entries[(old @entries).size..] {
    if thread_in(old @entries, mail) is some(thread)
        and entry.outcome.manuscript() is some(number) {
      number == thread or entry.outcome is :submitted(_)
    }
  }

  if @has_seen(mail) { return }
  placement = route(self, mail)

  // Without this, the claim on decisions needs a long search.
  prove if placement is :step(number, :revise | :accept | :decline) {
    mail.recipients.has(@manuscripts.all[number - 1].author)
      or (mail.is_fresh() and numbers_in(front(mail.subject)).has(number))
  }

  @add(mail, placement, @invited_by(mail, placement), none)
}

// Places a mail as the editor asks, with the attachments that were read for it.
pub fn Ledger.place_by_hand(edit self, request: Request, attachments: [Text]) {
  claim succeeds
    == (by_hand.is_allowed(old self, request)
      and not (request.role is :submission | :revision and attachments.is_empty()))
  claim if fails { identical(self, old self) }
  claim @editors == old @editors

  // The mail gets one more entry, which says all that happened, and no new number.
  claim if succeeds {
    @entries.last() is some(entry)
      and @entries == old @entries + [entry]
      and mails_in(@entries) == mails_in(old @entries)
      and (old self).entry_numbered(request.mail) is some(earlier)
      and entry.mail == (Mail { ..earlier.mail, attachments })
      and entry.placed_for == (request.placed_for else earlier.mail.sender)
      and is_true_account(entry.outcome, old @manuscripts, @manuscripts)
  }

  // It goes where the editor asked, and never decides.
  claim every entry in @entries[(old @entries).size..] {
    match entry.outcome {
      :submitted(number) =>
        request.role == :submission and entry.placed_for == @manuscripts.all[number - 1].author
      :applied(number, :revision) => request.role == :revision and request.manuscript == number
      :applied(number, :report) => request.role == :report and request.manuscript == number
      :applied(number, :invitation) => request.role == :invitation
        and request.manuscript == number
        and entry.invited == invitees(entry.mail, @editors)
      :applied(number, :withdrawal) => request.role == :withdrawal and request.manuscript == number
      :noted(number) => request.role == :correspondence and request.manuscript == number
      else => false
    }
  }

  (placement, sender) = by_hand.check(self, request)
  if request.role.needs_attachment and attachments.is_empty() { fail Refusal.no_attachment }
  earlier = @entry_numbered(request.mail) else panic("a mail that passed the check is there")
  mail = Mail { ..earlier.mail, attachments }
  @add(mail, placement, @invited_by(mail, placement), sender)
}

fn Ledger.invited_by(self, mail: Mail, placement: Placement) -> List<Address> {
  if placement is :step(_, :invitation) { invitees(mail, @editors) } else { [] }
}

// Editors copy their invitations to the inbox, which doesn't make it a reviewer.
pub fn invitees(invitation: Mail, editors: [Address]) -> List<Address> {
  claim every person in result {
    invitation.recipients.has(person) and not editors.has(person)
  }

  claim every person in invitation.recipients { editors.has(person) or result.has(person) }

  invitation.recipients.filter(recipient => not editors.has(recipient))
}

// True if the outcome says all that happened to the manuscripts, and agrees with the table of
// steps.
spec fn is_true_account(outcome: Outcome, before: Manuscripts, after: Manuscripts) -> Bool {
  match outcome {
    :submitted(number) => number == before.all.size + 1
      and after.all.size == number
      and after.all[number - 1].state == :received
      and every at, was in before.all { after.all[at] == was }
    :applied(number, step) => number <= before.all.size
      and after.all.size == before.all.size
      and next_state(before.all[number - 1].state, step) == after.all[number - 1].state
      and every at, was in before.all { at == number - 1 or after.all[at] == was }
    :rejected(number, step, state) => number <= before.all.size
      and state == before.all[number - 1].state
      and next_state(state, step) is none
      and identical(after, before)
    :noted(_) | :unplaced(_, _) => identical(after, before)
  }
}

// Adds an entry that was saved, by taking its step again. So a loaded ledger keeps the same rules
// as any other. Returns false if the entry couldn't have followed those before it.
pub fn Ledger.restore(edit self, entry: Entry) -> Bool {
  claim result == can_follow(old @entries, entry)
  claim if result { @entries == old @entries + [entry] }
  claim @editors == old @editors and @dismissed == old @dismissed

  placement = entry.placement() else return false
  if placement.manuscript() is some(number) and not @manuscripts.has(number) { return false }
  if not @fits_author(placement, entry.sender()) { return false }
  if not @fits_earlier(entry.mail, placement, entry.is_by_hand()) { return false }
  @add(entry.mail, placement, entry.invited, entry.placed_for)
  @entries[@entries.size - 1].outcome == entry.outcome
}

// Who was an editor back then isn't saved, but who the author is never changes.
fn Ledger.fits_author(self, placement: Placement, sender: Address?) -> Bool {
  match placement {
    :submission(author) => sender == author
    :step(number, step) =>
      sender is some(known) and step.is_authors() == (known == @manuscripts.at(number).author)
    :note(_) | :nowhere(_, _) => true
  }
}

// An import only takes new mail. Placing by hand only takes mail that's in the ledger and isn't
// settled, and it never decides or leaves the mail unplaced.
fn Ledger.fits_earlier(self, mail: Mail, placement: Placement, is_by_hand: Bool) -> Bool {
  if not is_by_hand { return not @has_seen(mail) }
  earlier = @entries[@seen.get(mail.fingerprint) else return false]
  if earlier.is_settled() or mail.is_damaged or mail.is_auto_reply { return false }
  if mail != (Mail { ..earlier.mail, attachments: mail.attachments }) { return false }
  match placement {
    :submission(_) | :note(_) => true
    :step(number, step) => not step.is_decision()
      and next_state(@manuscripts.at(number).state, step) is not none
      and (step.is_authors() or mail.sender != @manuscripts.at(number).author)
    :nowhere(_, _) => false
  }
}

fn Ledger.add(
  edit self,
  mail: Mail,
  placement: Placement,
  invited: [Address],
  placed_for: Address?,
) {
  proved require if placement.manuscript() is some(number) { @manuscripts.has(number) }
  proved require @fits_author(placement, placed_for else mail.sender)
  proved require @fits_earlier(mail, placement, placed_for is not none)
  claim @editors == old @editors and @dismissed == old @dismissed and @has_seen(mail)
  claim every fingerprint, _ in old @seen { @seen.has(fingerprint) }
  claim @entries.last() is some(entry)
    and @entries == old @entries + [entry]
    and entry.mail == mail
    and entry.invited == invited
    and entry.placed_for == placed_for
    and entry.placement() == placement
    and is_true_account(entry.outcome, old @manuscripts, @manuscripts)
  claim every at, was in (old @manuscripts).all {
    now = @manuscripts.all[at]
    now.author == was.author
      and (now.latest != was.latest)
        == (@entries[@entries.size - 1].outcome is :applied(number, :revision) and number == at + 1)
  }

  position = @entries.size
  outcome: Outcome = match placement {
    :submission(author) => :submitted(@manuscripts.receive(author, position))
    :step(number, step) => if @manuscripts.apply(number, step, position) {
      :applied(number, step)
    } else {
      :rejected(number, step, @manuscripts.at(number).state)
    }
    :note(number) => :noted(number)
    :nowhere(number, problem) => :unplaced(number, problem)
  }

  prove every at, was in (old @manuscripts).all {
    @manuscripts.versions.at(@manuscripts.all[at].latest).ordinal
      == (old @manuscripts).versions.at(was.latest).ordinal
        + if outcome is :applied(own, :revision) and own == at + 1 { 1 } else { 0 }
  }

  prove if outcome is :submitted(own) {
    @manuscripts.versions.at(@manuscripts.all[own - 1].latest).ordinal == 1
      and versions_in(@entries, own).size == 0
  }

  if outcome.manuscript() is some(number) { @histories.get_or_insert(number, []).push(position) }

  entry = Entry { mail, outcome, invited, placed_for }

  // A damaged mail leaves its ID free for a whole copy, which the next export may have.
  if mail.id is some(id) and not mail.is_damaged {
    holder = @by_message_id.get_or_insert(id, position)
    if holder < position and entry.is_settled() and not @entries[holder].is_settled() {
      @by_message_id[id] = position
    }
  }

  if mail.id is some(id) {
    @uses_of_id.get_or_insert(id, []).push(position)
    heading = mail.heading()
    if @first_headings.get_or_insert(id, heading) != heading { @shared_ids.add(id) }
  }

  @seen[mail.fingerprint] = position
  @entries.push(entry)

  prove every number: Number {
    versions_in(@entries, number)
      == if outcome is :submitted(own) | :applied(own, :revision) and own == number {
        versions_in(old @entries, number) + [position]
      } else {
        versions_in(old @entries, number)
      }
  }
}
