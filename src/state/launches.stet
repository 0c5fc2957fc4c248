// Opening a launch, changing its limits and closing it.
part of state

pub fn State.open(edit self, tx: Tx, name: Name, limits: Limits) -> Launch {
  claim succeeds == (old @open_launch is none)
  claim if succeeds {
    @open_launch == result and result.name == name and result.limits == limits
  }

  claim every id: Text { @decision_of(id) == (old self).decision_of(id) }

  if @open_launch is not none {
    fail error.conflict("A launch is already open.", code: "launch_open")
  }

  launch = Launch { number: @next_to_close(), name, limits, opened_at: tx.now }
  @open_launch = launch
  launch
}

// Returns the launch as it now is. `shown` is for someone who saw the limits, and chose by them.
pub fn State.change_limits(
  edit self,
  number: Int,
  limits: Limits,
  shown: Limits? = none,
) -> Launch {
  // It replaces no limits but any that were shown, and asking for the present ones is always fine.
  // No card stands in the way. An approval is held only to the limits at the moment that it's made.
  claim if (old self).is_valid() {
    succeeds
      == (old @open_launch is some(was)
        and was.number == number
        and (shown is none or shown == was.limits or limits == was.limits))
  }

  claim if succeeds {
    @open_launch == result and old @open_launch is some(was) and result == Launch { ..was, limits }
  } else {
    @open_launch == old @open_launch
  }

  // No card is decided, or loses its place in the queue.
  claim @cards.contents() == (old @cards).contents()
    and @next_to_close() == (old self).next_to_close()
  claim every id: Text { @decision_of(id) == (old self).decision_of(id) }

  present = @launch_if_open(number)
  if shown is some(seen) and seen != present.limits and limits != present.limits {
    fail error.conflict(code: "limits_changed")
  }

  launch = Launch { ..present, limits }
  @open_launch = launch
  launch
}

// Turns away every waiting card, by saving one closing.
pub fn State.close(edit self, tx: Tx, number: Int) -> Closing {
  claim if (old self).is_valid() {
    succeeds == (tx.members.get(tx.user_id) is not none and (old @open_launch)?.number == number)
  }

  claim if succeeds { old @open_launch == result.launch and @open_launch is none }

  // No card is left without a decision.
  claim if succeeds and (old self).is_valid() {
    every id: Text {
      if @cards.row(id) is not none { @decision_of(id) is not none }
    }
  }

  // Each waiting card is turned away in this launch, and no other decision changes.
  claim every id: Text {
    if succeeds and (old @cards).row(id) is some(row) and (old self).is_waiting(row) {
      @decision_of(id) is some(decision)
        and decision.verdict == :turned_away(closing_note)
        and decision.launch == old @open_launch
    }
  }

  claim every id: Text {
    if fails or (old self).decision_of(id) is not none {
      @decision_of(id) == (old self).decision_of(id)
    }
  }

  officer = tx.members.get(tx.user_id) else fail error.forbidden()
  launch = @launch_if_open(number)
  closing = Closing { launch, officer: officer.name, at: tx.now, note: closing_note }
  @closings.insert(number, closing)
  @open_launch = none
  closing
}

pub fn State.launch_if_open(self, number: Int) -> Launch {
  if @closings.has(number) {
    fail error.conflict("This launch has already closed.", code: "launch_closed")
  }

  error.found(if number == @next_to_close() { @open_launch } else { none })
}

// Newest first.
pub fn State.launches(self) -> List<Launch> {
  closed = @closings.all().reversed().values().map(closing => closing.launch)
  if @open_launch is some(open) { [open] + closed } else { closed }
}
