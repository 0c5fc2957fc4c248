// The stored data, and the rules that every change to it has to pass.
import server/saved_state { Tx }
import server/store
import ./card { Card }
import ./rocket { Name, Rocket }

pub type State { pub cards: store.Table<Text, Card> = store.Table() }
pub State is store.Tables

pub const database = saved_state.Database<State>.new()

// Returns the new card and its id. No card is ever removed, so counting them gives a fresh number.
pub fn State.enter(edit self, edit tx: Tx, flyer: Name, rocket: Rocket) -> (Text, Card) {
  id = tx.new_id()
  card = Card { number: @cards.size() + 1, entered_at: tx.now, flyer, rocket }
  @cards.insert(id, card)
  (id, card)
}

// One page of the officer's queue, with each card's id. Ids sort in the order that they were made.
pub fn State.waiting_cards(self, cursor: Str) -> store.Page<(Text, Card)> {
  @cards.all().page<(Text, Card)>(cursor, 50, (id, card) => (id, card))
}

pub State is saved_state.Stored {
  keeps_members = true

  fn rules(before: State, after: State, edit tx: Tx) {
    State { cards } = after  // A new table won't compile until it's listed here.

    tx.guard_rule(
      "a card is never changed or removed",
      cards.all_old_rows(before.cards, _ => false),
    )
  }
}
