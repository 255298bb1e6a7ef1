// The states of a manuscript, and the table of steps between them.

pub table State | label: Str {
  received      | "received"
  in_review     | "in review"
  revise        | "revise"
  accepted      | "accepted"
  declined      | "declined"
  withdrawn     | "withdrawn"
}

// What a mail can do to a manuscript that has been received.
pub table Step | label: Str {
  invitation   | "invitation to review"
  report       | "report"
  revise       | "decision to revise"
  revision     | "revision"
  accept       | "decision to accept"
  decline      | "decision to decline"
  withdrawal   | "withdrawal"
}

pub fn Step.is_decision(self) -> Bool { self is :revise | :accept | :decline }

// Returns true for a step that only the author takes. They take no other.
pub fn Step.is_authors(self) -> Bool { self is :revision | :withdrawal }

// The table of allowed steps. Returns none for a step that's out of order.
pub table next_state(state: State, step: Step) -> State? {
  :received or :in_review | :invitation or :report => :in_review
  :in_review              | :revise                => :revise
  :in_review              | :accept                => :accepted
  :in_review              | :decline               => :declined
  :revise                 | :revision              => :in_review
  :received or :in_review | :withdrawal            => :withdrawn
  :revise                 | :withdrawal            => :withdrawn
  _                       | _                      => none
}

// Nothing leaves accepted or declined.
claim every step: Step {
  next_state(:accepted, step) is none and next_state(:declined, step) is none
}

// No decision comes before review, or while the author is revising.
claim every state: State, step: Step {
  if next_state(state, step) is some(:revise | :accepted | :declined) { state == :in_review }
}

// Nothing but the decision to accept accepts a manuscript, and the same goes for declining.
claim every state: State, step: Step {
  (next_state(state, step) == :accepted) == (state == :in_review and step == :accept)
    and (next_state(state, step) == :declined) == (state == :in_review and step == :decline)
}

// Any open manuscript can be withdrawn, but only by a withdrawal, and then it never moves again.
claim every state: State, step: Step {
  (next_state(state, step) == :withdrawn)
      == (state is :received | :in_review | :revise and step == :withdrawal)
    and next_state(:withdrawn, step) is none
}

pub fn State.is_closed(self) -> Bool { self is :accepted | :declined | :withdrawn }

test "these steps are allowed, and no others" {
  var allowed = List<Text>()
  for state in State.all {
    for step in Step.all {
      if next_state(state, step) is some(next) {
        allowed.push("{state.name} + {step.name} = {next.name}")
      }
    }
  }

  expect allowed == [
    "received + invitation = in_review",
    "received + report = in_review",
    "received + withdrawal = withdrawn",
    "in_review + invitation = in_review",
    "in_review + report = in_review",
    "in_review + revise = revise",
    "in_review + accept = accepted",
    "in_review + decline = declined",
    "in_review + withdrawal = withdrawn",
    "revise + revision = in_review",
    "revise + withdrawal = withdrawn",
  ]
}
