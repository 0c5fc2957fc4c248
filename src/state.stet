// The stored data. The parts in state/ change it, list it and have the rules that it keeps.
//
// Closing a launch turns away every waiting card without touching its row. It saves one `Closing`
// instead, since a change that rewrote each card would outgrow the store's time and memory, and a
// crash could split several changes. So each row's `closes_with` has the number of the first launch
// to close after it was entered, and a card is in one of three states:
//
//   The card is                 Its row's decision    Its `closes_with`
//   waiting                     none                  `next_to_close()`, which has no closing yet
//   turned away by a closing    none                  the number of that closing
//   decided on its own          the officer's         either
//
// A row with no decision may thus be a decided card, so read a card by `State.card`, which fills in
// a closing's decision. A claim gets the same from `decision_of`.
import error
import server/saved_state { Tx }
import server/store
import ./access { officer_role }
import ./card { Card, Decision, FormId, Verdict }
import ./closing { Closing, closing_note }
import ./field_limits { Limits }
import ./launch { Launch }
import ./rocket { Name, Rocket }
import ./staging

part state/cards, state/launches, state/logs, state/queue, state/rules

pub type State {
  // By their ids.
  pub cards: store.Table<Text, Card, store.InMemory, CardIndexes> = store.Table(),
  // Of the password that each officer was last started with, by their id as a member.
  pub password_hashes: store.Table<Text, Text> = store.Table(),
  pub open_launch: Launch? = none,
  // By their launches' numbers.
  pub closings: store.Table<Int, Closing> = store.Table(),
}

pub State is store.Tables

pub const database = saved_state.Database<State>.new()

// These go by the row alone. So `undecided` has both the waiting cards and those that a closing
// turned away, each under its `closes_with`, and `decided` has those that were decided on their
// own. Renaming one changes the saved layout, and the desk's links to later pages.
pub data CardIndexes {
  undecided: store.Index<(Int, Int)>,
  undecided_by_form: store.Index<(Int, FormId)>,
  decided: store.Index<Moment>,
  decided_by_launch: store.Index<Int>,
}

CardIndexes is store.Indexes<Text, Card> {
  fn add_keys(edit self, _id: Text, card: Card) {
    match card.decision {
      none => {
        @undecided.add((card.closes_with, card.number))
        if card.form is some(form) { @undecided_by_form.add((card.closes_with, form)) }
      }
      some(decision) => {
        @decided.add(decision.at)
        if decision.launch is some(launch) { @decided_by_launch.add(launch.number) }
      }
    }
  }
}

// The number of the open launch, or else of the next one to open.
fn State.next_to_close(self) -> Int { @closings.size() + 1 }

fn State.is_waiting(self, row: Card) -> Bool {
  row.decision is none and row.closes_with == @next_to_close()
}

// Launches close in order, and each row's `closes_with` has closed or is the next to. Every change
// is proved to keep this, and it's true of data from before launches.
spec fn State.is_valid(self) -> Bool {
  (if @open_launch is some(open) { open.number == @next_to_close() })
    and (every number: Int {
      if @closings.row(number) is some(closing) {
        closing.launch.number == number < @next_to_close()
      }
    })
    and every id: Text {
      if @cards.row(id) is some(row) {
        row.closes_with == @next_to_close() or @closings.row(row.closes_with) is not none
      }
    }
}

pub proof fn new_state_is_valid() { claim State {}.is_valid() }

spec fn State.decision_of(self, id: Text) -> Decision? {
  row = @cards.row(id) else return none
  if row.decision is not none { return row.decision }
  closing = @closings.row(row.closes_with) else return none
  closing.decision()
}

// Returns the card with its decision, which is a closing's if it was waiting at one.
pub fn State.card(self, id: Str) -> Card? {
  claim (result is none) == (@cards.row(id) is none)
  claim if @is_valid() and result is some(card) {
    card.decision == @decision_of(id) and @cards.row(id) is some(row) and card.has_same_entry(row)
  }

  var card = try @cards.get(id)
  if card.decision is none and not @is_waiting(card) {
    closing = @closings.get(card.closes_with) else panic("each earlier launch has a closing")
    card.decide(closing.decision()) catch _ { panic("a row with no decision can be turned away") }
  }

  card
}

// The queue and the logs list ids, since a card may be 200 KB. Fetch their cards one at a time.
pub fn State.listed_card(self, id: Str) -> Card {
  @card(id) else panic("the id came from one of this state's lists")
}
