// These tests break each rule in `State.rules` on purpose. The routes never do, so nothing else
// would notice if a rule were weakened.
import ./card { Note }
import ./samples { safe_rocket, two_stage, unsafe_rocket }

fn waiting(rocket: Rocket) -> Card { Card(1, Moment.epoch(), "Ann", rocket) }

fn with_decision(take card: Card, verdict: Verdict, at: Moment = Moment.epoch()) -> Card {
  card.decide(Decision { verdict, officer: "rita", at })
  card
}

fn decided(verdict: Verdict) -> Card { with_decision(waiting(safe_rocket()), verdict) }

// Returns whether the rules let a caller with this role turn the first row into the second.
fn is_allowed(role: Int, was: Card?, now: Card?) -> Bool {
  var before = State {}, after = State {}
  if was is some(card) { before.cards.put("id", card) }
  if now is some(card) { after.cards.put("id", card) }
  var tx = saved_state.fake_tx("someone", Moment.epoch(), role: role)
  saved_state.run_rules(before, after, edit tx)
  tx.broken_rule is none
}

test "a card is never removed, and changes only by being decided once" {
  expect is_allowed(officer_role, waiting(safe_rocket()), decided(:approved))
  expect not is_allowed(officer_role, waiting(safe_rocket()), none)
  expect not is_allowed(officer_role, waiting(unsafe_rocket()), decided(:approved))
  expect not is_allowed(officer_role, decided(:turned_away(none)), decided(:approved))
  expect not is_allowed(officer_role, decided(:approved), waiting(safe_rocket()))
}

test "no part of an entry can change, with a decision or without" {
  altered = each(
    Card(2, Moment.epoch(), "Ann", safe_rocket()),
    Card(1, Moment.epoch() + 1ms, "Ann", safe_rocket()),
    Card(1, Moment.epoch(), "Bo", safe_rocket()),
    waiting(Rocket { ..safe_rocket(), name: "Apache" }),
    waiting(two_stage(:timer_ms(2_001))),
  )

  expect not is_allowed(officer_role, waiting(safe_rocket()), altered)
  expect not is_allowed(officer_role, waiting(safe_rocket()), with_decision(altered, :approved))
}

test "no part of a decision can change" {
  was = decided(:turned_away("A fin is loose."))
  expect not is_allowed(officer_role, was, decided(:turned_away(each<Note?>(none, "Too windy."))))
  expect not is_allowed(officer_role, was, none)
}

test "a decision is dated when it's made" {
  misdated = with_decision(waiting(safe_rocket()), :approved, Moment.epoch() + each(-1ms, 1ms))
  expect not is_allowed(officer_role, waiting(safe_rocket()), misdated)
}

test "only the officer decides a card" {
  expect is_allowed(0, none, waiting(safe_rocket()))
  expect not is_allowed(0, waiting(safe_rocket()), decided(:approved))
  expect not is_allowed(0, none, decided(:approved))
}

test "a decision at the stroke of midnight is in just the day that begins then" {
  var state = State {}
  state.cards.put("id", decided(:approved))
  midnight = Moment.epoch()
  expect state.decided_between(midnight - 24h, midnight).size == 0
  expect state.decided_between(midnight, midnight + 24h).size == 1
}
