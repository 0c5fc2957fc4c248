import ./samples { launch_up_to, safe_rocket, unsafe_rocket }

fn decision(verdict: Verdict) -> Decision {
  Decision { verdict, officer: "rita", at: Moment.epoch() }
}

test "a card with a reason not to fly can only be turned away" {
  var card = Card(1, Moment.epoch(), "Ann", unsafe_rocket())
  expect card.decide(decision(:approved)) fails :cannot_fly
  card.decide(decision(:turned_away(none)))
  expect card.decision == decision(:turned_away(none))
}

test "a decision is final" {
  verdicts: List<Verdict> = [:approved, :turned_away("A fin is loose.")]
  var card = Card(1, Moment.epoch(), "Ann", safe_rocket())
  card.decide(decision(each(verdicts)))
  expect card.decide(decision(each(verdicts))) fails :already_decided
}

test "a card that's over its launch's limit can only be turned away, and keeps that reason" {
  var card = Card(1, Moment.epoch(), "Ann", safe_rocket())
  launch = launch_up_to('C')
  reasons = card.reasons(launch)
  expect reasons.excesses.size == 1 and card.reasons(none).is_empty()
  expect card.decide(Decision { ..decision(:approved), launch }) fails :cannot_fly
  card.decide(Decision { ..decision(:turned_away(none)), launch })
  expect card.reasons(each<Launch?>(none, launch_up_to('A'), launch_up_to('Z'))) == reasons
}
