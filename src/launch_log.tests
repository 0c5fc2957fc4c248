import tasks
import ./card { Decision }
import ./samples { sized_rocket }

test "a log takes no more than 2 KB of memory for each card, whatever the size of its rocket" {
  (count, midnight) = (200, Moment.epoch())
  var card = Card(1, midnight, "Ann", sized_rocket(each(1, 10), each(1, 10, 100)))
  card.decide(Decision { verdict: :approved, officer: "rita", at: midnight })
  var state = State {}
  for index in 0..count { state.cards.put("{index}", card) }

  // That leaves room to work on one whole card at a time.
  limits = tasks.Limits { memory: count * 2_000 + 500_000 }
  log = tasks.isolated(limits, () => {
    var sheet = sheet_of(state, state.ids_decided_between(midnight, midnight + 24h), Zone.new_utc())
    sheet.take_text()
  })

  expect log.count("approved") == count
}
