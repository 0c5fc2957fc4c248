// A flight card: one flyer's request to fly one rocket, and the officer's answer.

// Only this module can make or change a Card, so this line has Card's `where` proved, and not just
// guarded. A `claim` on the type would prove it too, but it blocks the proofs in `State.rules`.
must only panic explicitly

import uuid
import server/store
import ./field_limits { Excess }
import ./launch { Launch }
import ./rocket { Line, Name, Rocket, fits }
import ./staging { Reason }

pub type Note = Line where fits(it, 500), "must be one line of 1 to 500 characters"

// A note counts as a reason not to fly, so only a card that's turned away can have one.
pub type Verdict = approved | turned_away(Note?)

// `launch` is the one that was open, with the limits that it had then. It's a copy, so a decided
// card's reasons rest on nothing but the card.
pub data Decision { verdict: Verdict, officer: Text, at: Moment, launch: Launch? = none }

// One opening of the entry form. With the entry, it leads to the card, so no card shows it.
pub type FormId = uuid.Uuid

// `number` is for people to call out. The id in a card's address is its key in the store.
pub type Card {
  pub readonly number: Int,
  pub readonly entered_at: Moment,
  pub readonly flyer: Name,
  pub readonly rocket: Rocket,
  pub readonly decision: Decision? = none,
  pub readonly form: FormId? = none,
  // The number of the first launch to close after this was entered. state.stet says why.
  pub readonly closes_with: Int = 1,
}
  // A card is never marked approved while it lists a reason not to fly. Saved cards are tested
  // against this as they're read, so a new kind of reason must not apply to earlier approvals.
  where if decision?.verdict is some(:approved) {
    staging.reasons_not_to_fly(rocket.stages).is_empty()
  },
    if decision?.verdict is some(:approved) and decision?.launch is some(launch) {
      field_limits.excesses(rocket, launch.limits).is_empty()
    }

pub Card is store.Row

pub fn Card.new(
  number: Int,
  entered_at: Moment,
  flyer: Name,
  rocket: Rocket,
  form: FormId? = none,
  closes_with: Int = 1,
) -> Card {
  Card { number, entered_at, flyer, rocket, form, closes_with }
}

// The launch whose limits apply to this card, given the one that's open now.
pub fn Card.launch(self, open: Launch?) -> Launch? {
  if @decision is some(decision) { decision.launch } else { open }
}

pub data Reasons { staging: List<Reason>, excesses: List<Excess> }

pub fn Reasons.is_empty(self) -> Bool { @staging.is_empty() and @excesses.is_empty() }

pub fn Card.reasons(self, open: Launch?) -> Reasons {
  // A decided card is judged by its own launch, whichever is open now.
  spec applies = if @decision is some(decision) { decision.launch } else { open }
  claim result.staging == staging.reasons_not_to_fly(@rocket.stages)
  claim match applies {
    some(launch) => result.excesses == field_limits.excesses(@rocket, launch.limits)
    none => result.excesses.is_empty()
  }

  Reasons {
    staging: staging.reasons_not_to_fly(@rocket.stages),
    excesses: if @launch(open) is some(launch) {
      field_limits.excesses(@rocket, launch.limits)
    } else {
      []
    },
  }
}

// Whether the two differ in nothing but their decisions.
pub fn Card.has_same_entry(self, other: Card) -> Bool {
  // `State.rules` rests on this, and would still be proved if it let more through.
  claim result == (Card { ..self, decision: none } == Card { ..other, decision: none })

  Card { number, entered_at, flyer, rocket, decision: _, form, closes_with } = other
  @number == number
    and @entered_at == entered_at
    and @flyer == flyer
    and @rocket == rocket
    and @form == form
    and @closes_with == closes_with
}

pub table Status | label: Str {
  waiting        | "waiting"
  approved       | "approved"
  turned_away    | "turned away"
}

pub fn Card.status(self) -> Status {
  claim if result is :approved {
    @note() is none and every open: Launch? { @reasons(open).is_empty() }
  }

  claim (result is :waiting) == (@decision is none)
  claim (result is :approved) == (@decision?.verdict is some(:approved))

  match @decision?.verdict {
    none => :waiting
    some(:approved) => :approved
    some(:turned_away(_)) => :turned_away
  }
}

pub fn Card.note(self) -> Note? {
  if @decision?.verdict is some(:turned_away(note)) { note } else { none }
}

pub type DecisionError = already_decided | cannot_fly

pub fn Card.decide(edit self, decision: Decision) {
  claim fails
    == (old @decision is not none
      or (decision.verdict is :approved and not (old self).reasons(decision.launch).is_empty()))
  claim if fails { self == old self } else { self == Card { ..old self, decision: some(decision) } }

  if @decision is not none { fail DecisionError.already_decided }
  if decision.verdict is :approved and not @reasons(decision.launch).is_empty() {
    fail DecisionError.cannot_fly
  }

  @decision = decision
}
