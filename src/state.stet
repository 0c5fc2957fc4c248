// The stored data, and the rules that every change to it is proved to keep.
//
// Closing a launch turns away every waiting card without touching its row. It saves one `Closing`
// instead, since a change that rewrote each card would outgrow the store's time and memory, and a
// crash could split several changes. So each row's `closes_with` has the number of the first launch
// to close after it was entered, and a card is in one of three states:
//
//   The card is                 Its row's decision    Its `closes_with`
//   waiting                     none                  `next_to_close()`, which has no closing yet
//   turned away by a closing    none                  the number of that closing
//   decided on its own          the officer's         either
//
// A row with no decision may thus be a decided card, so read a card by `State.card`, which fills in
// a closing's decision. A claim gets the same from `decision_of`.
import error
import server/saved_state { Tx }
import server/store
import ./access { officer_role }
import ./card { Card, Decision, FormId, Verdict }
import ./closing { Closing, closing_note }
import ./field_limits { Limits }
import ./launch { Launch }
import ./rocket { Name, Rocket }
import ./staging

part state/cards, state/launches, state/rules

pub type State {
  // By their ids.
  pub cards: store.Table<Text, Card, store.InMemory, CardIndexes> = store.Table(),
  // Of the password that each officer was last started with, by their id as a member.
  pub password_hashes: store.Table<Text, Text> = store.Table(),
  pub open_launch: Launch? = none,
  // By their launches' numbers.
  pub closings: store.Table<Int, Closing> = store.Table(),
}

pub State is store.Tables

pub const database = saved_state.Database<State>.new()

// These go by the row alone. So `undecided` has both the waiting cards and those that a closing
// turned away, each under its `closes_with`, and `decided` has those that were decided on their
// own. Renaming one changes the saved layout, and the desk's links to later pages.
pub data CardIndexes {
  undecided: store.Index<(Int, Int)>,
  undecided_by_form: store.Index<(Int, FormId)>,
  decided: store.Index<Moment>,
  decided_by_launch: store.Index<Int>,
}

CardIndexes is store.Indexes<Text, Card> {
  fn add_keys(edit self, _id: Text, card: Card) {
    match card.decision {
      none => {
        @undecided.add((card.closes_with, card.number))
        if card.form is some(form) { @undecided_by_form.add((card.closes_with, form)) }
      }
      some(decision) => {
        @decided.add(decision.at)
        if decision.launch is some(launch) { @decided_by_launch.add(launch.number) }
      }
    }
  }
}

// The number of the open launch, or else of the next one to open.
fn State.next_to_close(self) -> Int { @closings.size() + 1 }

fn State.is_waiting(self, row: Card) -> Bool {
  row.decision is none and row.closes_with == @next_to_close()
}

// Launches close in order, and each row's `closes_with` has closed or is the next to. Every change
// is proved to keep this, and it's true of data from before launches.
spec fn State.is_valid(self) -> Bool {
  (if @open_launch is some(open) { open.number == @next_to_close() })
    and (every number: Int {
      if @closings.row(number) is some(closing) {
        closing.launch.number == number < @next_to_close()
      }
    })
    and every id: Text {
      if @cards.row(id) is some(row) {
        row.closes_with == @next_to_close() or @closings.row(row.closes_with) is not none
      }
    }
}

pub proof fn new_state_is_valid() { claim State {}.is_valid() }

spec fn State.decision_of(self, id: Text) -> Decision? {
  row = @cards.row(id) else return none
  if row.decision is not none { return row.decision }
  closing = @closings.row(row.closes_with) else return none
  closing.decision()
}

// Returns the card with its decision, which is a closing's if it was waiting at one.
pub fn State.card(self, id: Str) -> Card? {
  claim (result is none) == (@cards.row(id) is none)
  claim if @is_valid() and result is some(card) {
    card.decision == @decision_of(id) and @cards.row(id) is some(row) and card.has_same_entry(row)
  }

  var card = try @cards.get(id)
  if card.decision is none and not @is_waiting(card) {
    closing = @closings.get(card.closes_with) else panic("each earlier launch has a closing")
    card.decide(closing.decision()) catch _ { panic("a row with no decision can be turned away") }
  }

  card
}

pub fn State.waiting_count(self) -> Int {
  @cards.all_by(it => it.undecided).under(@next_to_close()).count()
}

// The lists below hold ids, since a card may be 200 KB. Fetch their cards one at a time.
pub fn State.listed_card(self, id: Str) -> Card {
  @card(id) else panic("the id came from one of this state's lists")
}

// One page of the officer's queue, oldest first. It's empty only if no card is waiting, since a
// cursor that has run out of cards gets the first page.
pub fn State.waiting_ids(self, cursor: Str) -> store.Page<Text> {
  page = @waiting_ids_after(cursor)
  if page.items.is_empty() { @waiting_ids_after("") } else { page }
}

fn State.waiting_ids_after(self, cursor: Str) -> store.Page<Text> {
  @cards.all_by(it => it.undecided).under(@next_to_close()).page<Text>(cursor, 50, (id, _) => id)
}

// `end` isn't included.
pub fn State.ids_decided_between(self, start: Moment, end: Moment) -> List<Text> {
  // It has just the cards that were decided then, in that order. That none is repeated is only
  // tested.
  claim every id: Text {
    if @decided_at(id) is some(at) and start <= at < end { result.has(id) }
  }

  claim every id in result { @decided_at(id) is some(at) and start <= at < end }
  claim every i in 1..result.size {
    if @decided_at(result[i - 1]) is some(earlier) and @decided_at(result[i]) is some(later) {
      earlier <= later
    }
  }

  @in_log_order(@ids_with_own_decision_between(start, end) + @ids_closed_between(start, end))
}

fn State.ids_with_own_decision_between(self, start: Moment, end: Moment) -> List<Text> {
  claim every id: Text {
    result.has(id) == (@cards.row(id)?.decision is some(decision) and start <= decision.at < end)
  }

  @cards.all_by(it => it.decided).from(start).before(end).keys()
}

fn State.ids_closed_between(self, start: Moment, end: Moment) -> List<Text> {
  claim every id: Text {
    result.has(id)
      == (@cards.row(id) is some(row)
        and row.decision is none
        and @closings.row(row.closes_with) is some(closing)
        and start <= closing.at < end)
  }

  @launches_closed_between(start, end).flat_map(number => @ids_closed_with(number))
}

fn State.launches_closed_between(self, start: Moment, end: Moment) -> List<Int> {
  claim every number: Int {
    result.has(number) == (@closings.row(number) is some(closing) and start <= closing.at < end)
  }

  @closings.all().keys().filter(number => {
    @closings.get(number) is some(closing) and start <= closing.at < end
  })
}

// Returns none if no launch has this number.
pub fn State.ids_decided_in(self, launch: Int) -> List<Text>? {
  // It has just the cards that belong to that launch.
  claim if @is_valid() and result is some(ids) {
    every id: Text { ids.has(id) == (@decision_of(id)?.launch?.number == launch) }
  }

  own = @ids_with_own_decision_in(launch)
  if @closings.has(launch) { return @in_log_order(own + @ids_closed_with(launch)) }
  if @open_launch?.number == launch { @in_log_order(own) } else { none }
}

fn State.ids_with_own_decision_in(self, launch: Int) -> List<Text> {
  claim every id: Text {
    result.has(id) == (@cards.row(id)?.decision?.launch?.number == launch)
  }

  @cards.all_with_key(it => it.decided_by_launch, launch).keys()
}

// The cards that this launch's closing turned away, in order of number.
fn State.ids_closed_with(self, launch: Int) -> List<Text> {
  claim every id: Text {
    result.has(id)
      == (@cards.row(id) is some(row) and row.decision is none and row.closes_with == launch)
  }

  @cards.all_by(it => it.undecided).under(launch).keys()
}

fn State.in_log_order(self, ids: [Text]) -> List<Text> {
  claim every id: Text { result.has(id) == ids.has(id) }
  claim every i in 1..result.size {
    if @decided_at(result[i - 1]) is some(earlier) and @decided_at(result[i]) is some(later) {
      earlier <= later
    }
  }

  ids.map(id => (@place_in_log(id), id)).sorted().map(((_, id)) => id)
}

// At one instant, a closing's cards follow those that were decided before it, and precede the rest.
fn State.place_in_log(self, id: Str) -> (Moment, Int, Bool) {
  claim @decided_at(id) == result.0

  (at, closes_with) = @cards.read(id, row => (row.decision?.at, row.closes_with))
    else panic("the id came from one of this state's lists")
  if at is some(own) { return (own, closes_with, false) }
  closing = @closings.get(closes_with) else panic("the log has only decided cards")
  (closing.at, closes_with, true)
}

spec fn State.decided_at(self, id: Text) -> Moment? { @decision_of(id)?.at }
