// The rules that every change to the data is proved to keep. They're also checked as it's made.
part of state

pub State is saved_state.Stored {
  keeps_members = true

  fn rules(before: State, after: State, edit tx: Tx) {
    // A new table won't compile until it's listed here.
    State { cards: _, password_hashes: _, open_launch: _, closings: _ } = after

    cards_change_only_by_decision(before, after, edit tx)
    only_officer_decides(before, after, edit tx)
    decisions_are_dated_now(before, after, edit tx)
    decisions_belong_to_open_launch(before, after, edit tx)
    forms_have_one_waiting_card(before, after, edit tx)
    only_officer_runs_launches(before, after, edit tx)
    launches_change_only_in_limits(before, after, edit tx)
    closing_turns_away_waiting_cards(before, after, edit tx)
    only_open_launch_closes(before, after, edit tx)

    if not tx.skips_proof {
      proved require if before.is_valid() { after.is_valid() }
    }
  }
}

fn cards_change_only_by_decision(before: State, after: State, edit tx: Tx) {
  holds = after.cards.all_changes(before.cards, (_, old_card, new_card) => {
    now = new_card else return false
    was = old_card else return now.closes_with == before.next_to_close()
    before.is_waiting(was) and now.has_same_entry(was)
  })

  kept = tx.keeps_rule("a card is never removed, and changes only by being decided once", holds)
  proved require kept
}

fn only_officer_decides(before: State, after: State, edit tx: Tx) {
  holds = after.cards.all_changes(before.cards, (_, _, new_card) => {
    new_card?.decision is none or tx.role >= officer_role
  })

  kept = tx.keeps_rule("only the officer decides a card", holds)
  proved require kept
}

// A decision that was dated earlier would change a log that may have been downloaded.
fn decisions_are_dated_now(before: State, after: State, edit tx: Tx) {
  holds = after.cards.all_changes(before.cards, (_, _, new_card) => {
    decision = new_card?.decision else return true
    decision.at == tx.now
  })

  kept = tx.keeps_rule("a decision is dated when it's made", holds)
  proved require kept
}

// Card's `where` then keeps an approved card within the limits that it was approved under.
fn decisions_belong_to_open_launch(before: State, after: State, edit tx: Tx) {
  holds = after.cards.all_changes(before.cards, (_, _, new_card) => {
    decision = new_card?.decision else return true
    decision.launch == before.open_launch
      and (after.open_launch is none or after.open_launch == before.open_launch)
  })

  kept = tx.keeps_rule("a decision belongs to the open launch", holds)
  proved require kept
}

fn forms_have_one_waiting_card(before: State, after: State, edit tx: Tx) {
  holds = after.cards.all_changes(before.cards, (id, _, new_card) => {
    card = new_card else return true
    form = card.form else return true
    card.decision is not none
      or after.waiting_ids_from(form, card.flyer, card.rocket).all(other => other == id)
  })

  kept = tx.keeps_rule("an unchanged form never has two cards waiting", holds)
  proved require kept
}

fn only_officer_runs_launches(before: State, after: State, edit tx: Tx) {
  holds = tx.role >= officer_role or after.open_launch == before.open_launch
  kept = tx.keeps_rule("only the officer opens, changes or closes a launch", holds)
  proved require kept
}

fn launches_change_only_in_limits(before: State, after: State, edit tx: Tx) {
  holds = if before.open_launch is some(was) and after.open_launch is some(now) and now != was {
    now == Launch { ..was, limits: now.limits } and changes_no_card(before, after)
  } else {
    true
  }

  kept = tx.keeps_rule("changing a launch changes only its limits", holds)
  proved require kept
}

// A closing covers the cards that were there before it, so no card may change along with it.
fn closing_turns_away_waiting_cards(before: State, after: State, edit tx: Tx) {
  holds = if closes_launch(before, after) {
    after.next_to_close() == before.next_to_close() + 1
      and after.closings.get(before.next_to_close())?.launch == before.open_launch
      and changes_no_card(before, after)
  } else {
    after.next_to_close() == before.next_to_close()
  }

  kept = tx.keeps_rule("closing turns away every waiting card", holds)
  proved require kept
}

fn only_open_launch_closes(before: State, after: State, edit tx: Tx) {
  holds = after.closings.all_changes(before.closings, (_, was, now) => {
    closes_launch(before, after) and was is none and now?.at == tx.now
  })

  kept = tx.keeps_rule("only the open launch closes, and just once", holds)
  proved require kept
}

fn changes_no_card(before: State, after: State) -> Bool {
  after.cards.all_changes(before.cards, (_, _, _) => false)
}

fn closes_launch(before: State, after: State) -> Bool {
  before.open_launch is not none and after.open_launch is none
}
