// The officer's queue of waiting cards.
part of state

pub fn State.waiting_count(self) -> Int {
  @cards.all_by(it => it.undecided).under(@next_to_close()).count()
}

// One page of the officer's queue, oldest first. It's empty only if no card is waiting, since a
// cursor that has run out of cards gets the first page.
pub fn State.waiting_ids(self, cursor: Str) -> store.Page<Text> {
  page = @waiting_ids_after(cursor)
  if page.items.is_empty() { @waiting_ids_after("") } else { page }
}

fn State.waiting_ids_after(self, cursor: Str) -> store.Page<Text> {
  @cards.all_by(it => it.undecided).under(@next_to_close()).page<Text>(cursor, 50, (id, _) => id)
}
