// Most of these tests break a rule in state/rules.stet on purpose. The routes never do, so nothing
// else would notice if a rule were weakened. The last few are of the logs and the queue.
import uuid
import ./card { Note }
import ./impulse_class { Class }
import ./samples { launch_up_to, safe_rocket, sized_rocket, two_stage, unsafe_rocket }

fn waiting(rocket: Rocket = safe_rocket()) -> Card { Card(1, Moment.epoch(), "Ann", rocket) }

fn decided(
  take card: Card,
  verdict: Verdict,
  at: Moment = Moment.epoch(),
  launch: Launch? = none,
) -> Card {
  card.decide(Decision { verdict, officer: "rita", at, launch })
  card
}

fn closing_of(launch: Launch) -> Closing {
  Closing { launch, officer: "rita", at: Moment.epoch(), note: closing_note }
}

// It has one waiting card.
fn with_open_launch() -> State {
  var state = State { open_launch: launch_up_to('G') }
  state.cards.put("id", waiting())
  state
}

fn with_limit(before: State, max_class: Class) -> State {
  var after = copy before
  after.open_launch = launch_up_to(max_class)
  after
}

fn closed(before: State) -> State {
  var after = copy before
  after.open_launch = none
  after.closings.put(1, closing_of(launch_up_to('G')))
  after
}

fn keeps_rules(role: Int, before: State, after: State) -> Bool {
  var tx = saved_state.fake_tx("someone", Moment.epoch(), role: role)
  saved_state.run_rules(before, after, edit tx)
  tx.broken_rule is none
}

// Returns whether the rules let a caller with this role turn the first row into the second.
fn is_allowed(role: Int, was: Card?, now: Card?) -> Bool {
  var before = State {}, after = State {}
  if was is some(card) { before.cards.put("id", card) }
  if now is some(card) { after.cards.put("id", card) }
  keeps_rules(role, before, after)
}

// Returns whether the rules let a flyer's one change add `added`, beside the cards that are
// `there`.
fn may_add(there: [Card], added: [Card]) -> Bool {
  var before = State {}
  for index, card in there { before.cards.put("old {index}", card) }
  var after = copy before
  for index, card in added { after.cards.put("new {index}", card) }
  keeps_rules(0, before, after)
}

test "a card is never removed, and changes only by being decided once" {
  expect is_allowed(officer_role, waiting(), decided(waiting(), :approved))
  expect not is_allowed(officer_role, waiting(), none)
  expect not is_allowed(officer_role, waiting(unsafe_rocket()), decided(waiting(), :approved))
  expect not is_allowed(
    officer_role,
    decided(waiting(), :turned_away(none)),
    decided(waiting(), :approved),
  )
  expect not is_allowed(officer_role, decided(waiting(), :approved), waiting())
}

test "no part of an entry can change, with a decision or without" {
  altered = each(
    Card(2, Moment.epoch(), "Ann", safe_rocket()),
    Card(1, Moment.epoch() + 1ms, "Ann", safe_rocket()),
    Card(1, Moment.epoch(), "Bo", safe_rocket()),
    Card(1, Moment.epoch(), "Ann", safe_rocket(), uuid.nil),
    Card(1, Moment.epoch(), "Ann", safe_rocket(), none, 2),
    waiting(Rocket { ..safe_rocket(), name: "Apache" }),
    waiting(two_stage(:timer_ms(2_001))),
  )

  expect not is_allowed(officer_role, waiting(), altered)
  expect not is_allowed(officer_role, waiting(), decided(altered, :approved))
}

test "no part of a decision can change" {
  was = decided(waiting(), :turned_away("A fin is loose."))
  expect not is_allowed(
    officer_role,
    was,
    decided(waiting(), :turned_away(each<Note?>(none, "Too windy."))),
  )
  expect not is_allowed(officer_role, was, none)
}

test "a decision is dated when it's made" {
  misdated = decided(waiting(), :approved, Moment.epoch() + each(-1ms, 1ms))
  expect not is_allowed(officer_role, waiting(), misdated)
}

test "only the officer decides a card" {
  expect is_allowed(0, none, waiting())
  expect not is_allowed(0, waiting(), decided(waiting(), :approved))
  expect not is_allowed(0, none, decided(waiting(), :approved))
}

test "an unchanged form never has two cards waiting" {
  first = Card(1, Moment.epoch(), "Ann", safe_rocket(), uuid.nil)
  repeat = Card(2, Moment.epoch(), "Ann", safe_rocket(), uuid.nil)
  expect not may_add([first], [repeat]) and not may_add([], [first, repeat])
  expect may_add([decided(first, :approved)], [repeat])
  expect may_add([waiting()], [waiting()])
  expect may_add(
    [first],
    [
      each(
        Card(2, Moment.epoch(), "Bo", safe_rocket(), uuid.nil),
        Card(2, Moment.epoch(), "Ann", unsafe_rocket(), uuid.nil),
        Card(2, Moment.epoch(), "Ann", safe_rocket(), uuid.max_value),
      ),
    ],
  )
}

test "only the officer opens or closes a launch" {
  open = State { open_launch: launch_up_to('G') }
  expect keeps_rules(officer_role, State {}, open) and not keeps_rules(0, State {}, open)
  expect keeps_rules(officer_role, open, closed(open)) and not keeps_rules(0, open, closed(open))
}

test "a decision belongs to the open launch" {
  launches: List<Launch?> = [none, launch_up_to('G'), launch_up_to('Z')]
  (open, named) = (each(launches), each(launches))
  var after = State { open_launch: open }
  after.cards.put("id", decided(waiting(), :approved, launch: named))
  expect keeps_rules(officer_role, State { open_launch: open }, after) == (named == open)

  // Nor can a change that opens a launch slip a card past its limits.
  if open is not none { expect not keeps_rules(officer_role, State {}, after) }
}

test "only the officer changes a launch's limits, and only while it's open" {
  before = with_open_launch()
  after = with_limit(before, each('A', 'Z'))
  expect keeps_rules(officer_role, before, after) and not keeps_rules(0, before, after)

  var altered = closed(before)
  altered.closings.put(1, closing_of(launch_up_to('Z')))
  expect not keeps_rules(officer_role, closed(before), altered)
}

test "a launch's number, name and opening time never change" {
  launch = launch_up_to(each('G', 'Z'))
  var after = with_open_launch()
  after.open_launch = each(
    Launch { ..launch, number: 2 },
    Launch { ..launch, name: "Summer" },
    Launch { ..launch, opened_at: launch.opened_at + 1ms },
  )

  expect not keeps_rules(officer_role, with_open_launch(), after)
}

test "changing the limits decides no card" {
  before = with_open_launch()
  var deciding = with_limit(before, 'Z'), closing = with_limit(before, 'Z')
  verdict = each<Verdict>(:approved, :turned_away(none))
  deciding.cards.put("id", decided(waiting(), verdict, launch: launch_up_to(each('G', 'Z'))))
  closing.closings.put(1, closing_of(launch_up_to('G')))
  expect not keeps_rules(officer_role, before, deciding)
  expect not keeps_rules(officer_role, before, closing)
}

test "the limits may go below a decided card, which keeps those that it was decided under" {
  verdict = each<Verdict>(:approved, :turned_away(none))
  var before = with_open_launch()
  before.cards.put("id", decided(waiting(), verdict, launch: launch_up_to('G')))  // It's class D.
  expect keeps_rules(officer_role, before, with_limit(before, each('C', 'D')))

  var rewritten = with_limit(before, 'D')
  rewritten.cards.put("id", decided(waiting(), verdict, launch: launch_up_to('D')))
  expect not keeps_rules(officer_role, before, rewritten)
}

test "a card that a closing turned away can't be decided again" {
  before = closed(with_open_launch())
  var after = copy before
  after.cards.put("id", decided(waiting(), :approved))
  expect not keeps_rules(officer_role, before, after)
}

test "a new card closes with the next launch to close" {
  (before, closes_with) = (closed(with_open_launch()), each(1, 2, 3))
  var after = copy before
  after.cards.put("new", Card(2, Moment.epoch(), "Bo", safe_rocket(), none, closes_with))
  expect keeps_rules(0, before, after) == (closes_with == 2)
}

test "closing turns away every waiting card" {
  before = with_open_launch()
  expect keeps_rules(officer_role, before, closed(before))
  expect closed(before).card("id")?.decision == closing_of(launch_up_to('G')).decision()

  var unrecorded = copy before
  unrecorded.open_launch = each<Launch?>(none, Launch { ..launch_up_to('Z'), number: 2 })
  expect not keeps_rules(officer_role, before, unrecorded)

  var approving = closed(before)
  approving.cards.put("id", decided(waiting(), :approved, launch: launch_up_to('G')))
  expect not keeps_rules(officer_role, before, approving)
}

test "only the open launch closes, and just once" {
  (before, closing) = (with_open_launch(), closing_of(launch_up_to('G')))
  for (number, wrong) in [
    (2, closing),
    (1, closing_of(launch_up_to('Z'))),
    (1, Closing { ..closing, at: closing.at - 1ms }),
  ] {
    var after = copy before
    after.open_launch = none
    after.closings.put(number, wrong)
    expect not keeps_rules(officer_role, before, after)
  }

  var still_open = copy before
  still_open.closings.put(1, closing)
  expect not keeps_rules(officer_role, before, still_open)

  var reworded = closed(before)
  reworded.closings.put(1, Closing { ..closing, note: "Too windy." })
  expect not keeps_rules(officer_role, closed(before), reworded)
  expect not keeps_rules(officer_role, closed(before), before)
}

test "at one instant, the log has a closing's cards after earlier decisions and before later ones" {
  var state = State {}
  for (number, closes_with, is_decided) in [
    (1, 1, false),
    (2, 1, true),
    (3, 1, false),
    (4, 2, true),
  ] {
    card = Card(number, Moment.epoch(), "Ann", safe_rocket(), none, closes_with)
    state.cards.put("{number}", if is_decided { decided(card, :approved) } else { card })
  }

  state.closings.put(1, closing_of(launch_up_to('G')))
  expect state.ids_decided_between(Moment.epoch(), Moment.epoch() + 24h) == ["2", "1", "3", "4"]
  expect state.ids_decided_between(Moment.epoch() - 24h, Moment.epoch()) == []
}

test "a decision at the stroke of midnight is in just the day that begins then" {
  var state = State {}
  state.cards.put("id", decided(waiting(), :approved))
  midnight = Moment.epoch()
  expect state.ids_decided_between(midnight - 24h, midnight).size == 0
  expect state.ids_decided_between(midnight, midnight + 24h).size == 1
}

// These are a day's edges and its middle. With so few, decisions often tie.
table Instant   | since_midnight: Duration {
  just_before   | -1ms
  midnight      | 0s
  noon          | 12h
  last_instant  | 24h - 1ms
  next_midnight | 24h
}

type Fates = List<(Instant, Verdict)?> where it.size <= 12

test "each card is in the queue, or once and in order in its day's log" (fates: Fates) {
  midnight = Moment.epoch() + 48h
  var state = State {}, queue = List<Int>(), decisions = List<(Moment, Int)>()
  for index, fate in fates {
    var card = Card(index + 1, Moment.epoch(), "Ann", safe_rocket())
    if fate is some((instant, verdict)) {
      card = decided(card, verdict, midnight + instant.since_midnight)
      decisions.push((midnight + instant.since_midnight, card.number))
    } else {
      queue.push(card.number)
    }

    state.cards.put(card.number.zero_pad(2), card)
  }

  expect state.waiting_ids("").items.map(id => state.listed_card(id).number) == queue
  for start in [midnight - 24h, midnight, midnight + 24h] {
    that_day = decisions.filter(((at, _)) => start <= at < start + 24h).sorted()
    expect state.ids_decided_between(start, start + 24h).map(id => state.listed_card(id).number)
      == that_day.map(((_, number)) => number)
  }
}

test "a page of the queue has 50 cards, whatever the size of their rockets" {
  var state = State {}
  card = waiting(sized_rocket(each(1, 10), each(1, 10, 100)))
  for index in 0..51 { state.cards.put("{index}", card) }
  expect state.waiting_ids("").items.size == 50
}

// Each is for 25 cards in a row, so that a page is often left with none, some or all of its cards.
type StillWaiting = List<Bool> where it.size <= 7

test "whatever is decided, a page of the queue has the next cards, or else the oldest" (
  runs: StillWaiting,
) {
  var state = State {}
  numbers = List.filled_by(25 * runs.size, at => at + 1)
  for number in numbers {
    state.cards.put("{number}", Card(number, Moment.epoch(), "Ann", safe_rocket()))
  }

  var cursors: List<Text> = [""]
  while state.waiting_ids(cursors[cursors.size - 1]).next is some(next) { cursors.push(next) }

  queue = numbers.filter(number => runs[(number - 1) / 25])
  for number in numbers.filter(number => not queue.has(number)) {
    state.cards.put("{number}", decided(state.listed_card("{number}"), :approved))
  }

  for at, cursor in cursors {
    later = queue.filter(number => number > 50 * at)
    due = if later.is_empty() { queue } else { later }
    page = state.waiting_ids(cursor)
    expect page.items.is_empty() == queue.is_empty()
    expect page.items.map(id => state.listed_card(id).number) == due.first_items(50)
    expect (page.next is not none) == (due.size > 50)
  }
}
