// Entering a card, and deciding it.
part of state

// Returns the new card's id. No card is ever removed, so counting them gives a fresh number.
pub fn State.enter(
  edit self,
  edit tx: Tx,
  flyer: Name,
  rocket: Rocket,
  form: FormId? = none,
) -> Text {
  // What's saved is what was entered, under an id that no other card has.
  claim (old @cards).row(result) is none and @cards.differs_only_at(old @cards, result)
  claim @is_waiting_as(result, form, flyer, rocket)

  // The id is the card's only protection, so it comes from the store and not from a counter.
  claim last Tx.new_id returned made and made == result

  id = tx.new_id()
  card = Card(@cards.size() + 1, tx.now, flyer, rocket, form, @next_to_close())
  @cards.insert(id, card)
  id
}

// Returns the id of the card that this form leads to, which is new unless it's a repeat.
pub fn State.send_form(edit self, edit tx: Tx, form: FormId?, flyer: Name, rocket: Rocket) -> Text {
  // It never leads to another form's card, to another flyer or rocket, or to a decided card.
  claim @is_waiting_as(result, form, flyer, rocket)

  // A repeat changes nothing, and anything else makes just one card.
  claim if form is not none
      and (any id: Text { (old self).is_waiting_as(id, form, flyer, rocket) }) {
    @cards.contents() == (old @cards).contents()
  } else {
    (old @cards).row(result) is none and @cards.differs_only_at(old @cards, result)
  }

  if form is some(known) and @waiting_ids_from(known, flyer, rocket).first() is some(id) {
    return id
  }

  @enter(edit tx, flyer, rocket, form)
}

spec fn State.is_waiting_as(self, id: Text, form: FormId?, flyer: Name, rocket: Rocket) -> Bool {
  @cards.row(id) is some(card)
    and @is_waiting(card)
    and card.form == form
    and card.flyer == flyer
    and card.rocket == rocket
}

fn State.waiting_ids_from(self, form: FormId, flyer: Name, rocket: Rocket) -> List<Text> {
  claim every id: Text { result.has(id) == @is_waiting_as(id, form, flyer, rocket) }

  @cards.all_with_key(it => it.undecided_by_form, (@next_to_close(), form)).keys().filter(id => {
    @cards.read(id, card => card.flyer == flyer and card.rocket == rocket) == true
  })
}

// Returns the card as it now is.
pub fn State.decide(edit self, tx: Tx, id: Str, verdict: Verdict) -> Card {
  // The rules would also hold if this refused everything, or saved another verdict.
  claim succeeds
    == (tx.members.get(tx.user_id) is not none
      and (old @cards).row(id) is some(was)
      and (old self).is_waiting(was)
      and (verdict is :turned_away(_) or may_fly(was.rocket, old @open_launch)))
  claim if succeeds {
    @cards.row(id) == result and result.decision?.verdict == verdict
  }

  claim @cards.differs_only_at(old @cards, id)

  officer = tx.members.get(tx.user_id) else fail error.forbidden()
  var card = error.found(@card(id))
  card.decide(Decision {
    verdict,
    officer: officer.name,
    at: tx.now,
    launch: @open_launch,
  }) catch e {
    fail match e {
      :already_decided =>
        error.conflict("This card has already been decided.", code: "already_decided")
      :cannot_fly => error.conflict("This card lists a reason not to fly.", code: "cannot_fly")
    }
  }

  @cards.put(id, card)
  card
}

spec fn may_fly(rocket: Rocket, open: Launch?) -> Bool {
  staging.reasons_not_to_fly(rocket.stages).is_empty()
    and if open is some(launch) { field_limits.excesses(rocket, launch.limits).is_empty() }
}
