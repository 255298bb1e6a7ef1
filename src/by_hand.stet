// Works out whether the editor may place a mail by hand as they ask. It changes nothing.
import ./address { Address }
import ./ledger { Ledger, MailNumber }
import ./manuscripts { Number, label }
import ./routing { Placement }
import ./steps { State, Step, next_state }

// What a mail can be placed as. Decisions only come by mail.
pub table Role   | step: Step? | needs_attachment: Bool | sender: Str {
  submission     | none        | true                   | "anyone but an editor"
  revision       | :revision   | true                   | "the author"
  report         | :report     | false                  | "anyone but the author or an editor"
  invitation     | :invitation | false                  | "an editor who isn't the author"
  withdrawal     | :withdrawal | false                  | "the author"
  correspondence | none        | false                  | "anyone"
}

table may_send(role: Role, is_author: Bool, is_editor: Bool) -> Bool {
  :submission     | _     | false => true
  :revision       | true  | _     => true
  :report         | false | false => true
  :invitation     | false | true  => true
  :withdrawal     | true  | _     => true
  :correspondence | _     | _     => true
  _               | _     | _     => false
}

// With `placed_for`, the mail counts as sent by that address and not by its sender.
pub data Request { mail: MailNumber, role: Role, manuscript: Number?, placed_for: Address? = none }
  where (role == :submission) == (manuscript is none)

pub type Refusal =
  | unknown_mail
  | unknown_manuscript(Number)
  | placed_already
  | took_step
  | damaged
  | auto_reply
  | no_sender
  | own_manuscript
  | wrong_sender(Role, Address)
  | no_attachment
  | no_export
  | not_exported
  | out_of_order(Step, State)

pub fn Refusal.message(self) -> Text {
  match self {
    :unknown_mail => "it isn't in the ledger"
    :unknown_manuscript(number) => "there's no manuscript {label(number)}"
    :placed_already => "it was placed by hand already"
    :took_step => "it took a step already"
    :damaged => "it's damaged or cut short"
    :auto_reply => "it's an automatic reply"
    :no_sender => "it doesn't have one clear sender, so name one with --for"
    :own_manuscript => "it's the author's own mail, and no author reviews their own manuscript"
    :wrong_sender(role, sender) =>
      "it counts as sent by {sender}, and the role {role.name} is for {role.sender}"
    :no_attachment => "no manuscript is attached"
    :no_export => "it has attachments, so name an export that has it with --mbox"
    :not_exported => "the export doesn't have it whole, with its attachments"
    :out_of_order(step, state) => "there can be no {step.label} in the state \"{state.label}\""
  }
}

// Returns where the mail goes, and whom it counts as sent by. Its attachments are judged later,
// once they've been read from an export.
pub fn check(ledger: Ledger, request: Request) -> (Placement, Address) {
  claim succeeds == is_allowed(ledger, request)

  entry = ledger.entry_numbered(request.mail) else fail Refusal.unknown_mail
  if request.manuscript is some(number) and not ledger.manuscripts.has(number) {
    fail Refusal.unknown_manuscript(number)
  }

  if entry.is_by_hand() { fail Refusal.placed_already }
  if entry.is_settled() { fail Refusal.took_step }
  if entry.mail.is_damaged { fail Refusal.damaged }
  if entry.mail.is_auto_reply { fail Refusal.auto_reply }

  role = request.role
  sender = request.placed_for else entry.mail.sender else fail Refusal.no_sender
  author = request.manuscript.map(number => ledger.manuscripts.at(number).author)
  if role is :report | :invitation and entry.mail.sender == author { fail Refusal.own_manuscript }
  if not may_send(role, sender == author, ledger.editors.has(sender)) {
    fail Refusal.wrong_sender(role, sender)
  }

  number = request.manuscript else return (:submission(sender), sender)
  step = role.step else return (:note(number), sender)
  state = ledger.manuscripts.at(number).state
  if next_state(state, step) is none { fail Refusal.out_of_order(step, state) }
  (:step(number, step), sender)
}

// True if none of the grounds for refusal applies, apart from those about attachments.
pub spec fn is_allowed(ledger: Ledger, request: Request) -> Bool {
  entry = ledger.entry_numbered(request.mail) else return false
  mail = entry.mail
  if entry.placed_for is not none or entry.outcome is :submitted(_) | :applied(_, _) {
    return false
  }

  if mail.is_damaged or mail.is_auto_reply { return false }

  sender = (request.placed_for else mail.sender) else return false
  is_editor = ledger.editors.has(sender)
  number = request.manuscript else return not is_editor
  manuscript = ledger.manuscripts.all.get(number - 1) else return false
  may_review = sender != manuscript.author
    and mail.sender != manuscript.author
    and manuscript.state is :received | :in_review
  match request.role {
    :revision => sender == manuscript.author and manuscript.state == :revise
    :report => may_review and not is_editor
    :invitation => may_review and is_editor
    :withdrawal =>
      sender == manuscript.author and manuscript.state is :received | :in_review | :revise
    :correspondence | :submission => true
  }
}
