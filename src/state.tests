// These tests break each rule in `State.rules` on purpose. The routes never do, so nothing else
// would notice if a rule were weakened.
import ./samples { safe_rocket, unsafe_rocket }

fn waiting(rocket: Rocket) -> Card { Card(1, Moment.epoch(), "Ann", rocket) }

fn decided(verdict: Verdict) -> Card {
  var card = waiting(safe_rocket())
  card.decide(Decision { verdict, officer: "rita", at: Moment.epoch() })
  card
}

// Returns whether the rules let a caller with this role turn the first row into the second.
fn is_allowed(role: Int, was: Card?, now: Card?) -> Bool {
  var before = State {}, after = State {}
  if was is some(card) { before.cards.put("id", card) }
  if now is some(card) { after.cards.put("id", card) }
  var tx = saved_state.fake_tx("someone", Moment.epoch(), role: role)
  saved_state.run_rules(before, after, edit tx)
  tx.broken_rule is none
}

test "a card is never removed, and changes only by being decided once" {
  expect is_allowed(officer_role, waiting(safe_rocket()), decided(:approved))
  expect not is_allowed(officer_role, waiting(safe_rocket()), none)
  expect not is_allowed(officer_role, waiting(unsafe_rocket()), decided(:approved))
  expect not is_allowed(officer_role, decided(:turned_away(none)), decided(:approved))
  expect not is_allowed(officer_role, decided(:approved), waiting(safe_rocket()))
}

test "only the officer decides a card" {
  expect is_allowed(0, none, waiting(safe_rocket()))
  expect not is_allowed(0, waiting(safe_rocket()), decided(:approved))
  expect not is_allowed(0, none, decided(:approved))
}

test "a decision at the stroke of midnight is in just the day that begins then" {
  var state = State {}
  state.cards.put("id", decided(:approved))
  midnight = Moment.epoch()
  expect state.decided_between(midnight - 24h, midnight).size == 0
  expect state.decided_between(midnight, midnight + 24h).size == 1
}
