// Which cards are in a day's log or a launch's. Each joins the cards that were decided on their own
// with those that a closing turned away.
part of state

// `end` isn't included.
pub fn State.ids_decided_between(self, start: Moment, end: Moment) -> List<Text> {
  // It has just the cards that were decided then, in that order. That none is repeated is only
  // tested.
  claim every id: Text {
    if @decided_at(id) is some(at) and start <= at < end { result.has(id) }
  }

  claim every id in result { @decided_at(id) is some(at) and start <= at < end }
  claim every i in 1..result.size {
    if @decided_at(result[i - 1]) is some(earlier) and @decided_at(result[i]) is some(later) {
      earlier <= later
    }
  }

  @in_log_order(@ids_with_own_decision_between(start, end) + @ids_closed_between(start, end))
}

fn State.ids_with_own_decision_between(self, start: Moment, end: Moment) -> List<Text> {
  claim every id: Text {
    result.has(id) == (@cards.row(id)?.decision is some(decision) and start <= decision.at < end)
  }

  @cards.all_by(it => it.decided).from(start).before(end).keys()
}

fn State.ids_closed_between(self, start: Moment, end: Moment) -> List<Text> {
  claim every id: Text {
    result.has(id)
      == (@cards.row(id) is some(row)
        and row.decision is none
        and @closings.row(row.closes_with) is some(closing)
        and start <= closing.at < end)
  }

  @launches_closed_between(start, end).flat_map(number => @ids_closed_with(number))
}

fn State.launches_closed_between(self, start: Moment, end: Moment) -> List<Int> {
  claim every number: Int {
    result.has(number) == (@closings.row(number) is some(closing) and start <= closing.at < end)
  }

  @closings.all().keys().filter(number => {
    @closings.get(number) is some(closing) and start <= closing.at < end
  })
}

// Returns none if no launch has this number.
pub fn State.ids_decided_in(self, launch: Int) -> List<Text>? {
  // It has just the cards that belong to that launch.
  claim if @is_valid() and result is some(ids) {
    every id: Text { ids.has(id) == (@decision_of(id)?.launch?.number == launch) }
  }

  own = @ids_with_own_decision_in(launch)
  if @closings.has(launch) { return @in_log_order(own + @ids_closed_with(launch)) }
  if @open_launch?.number == launch { @in_log_order(own) } else { none }
}

fn State.ids_with_own_decision_in(self, launch: Int) -> List<Text> {
  claim every id: Text {
    result.has(id) == (@cards.row(id)?.decision?.launch?.number == launch)
  }

  @cards.all_with_key(it => it.decided_by_launch, launch).keys()
}

// The cards that this launch's closing turned away, in order of number.
fn State.ids_closed_with(self, launch: Int) -> List<Text> {
  claim every id: Text {
    result.has(id)
      == (@cards.row(id) is some(row) and row.decision is none and row.closes_with == launch)
  }

  @cards.all_by(it => it.undecided).under(launch).keys()
}

fn State.in_log_order(self, ids: [Text]) -> List<Text> {
  claim every id: Text { result.has(id) == ids.has(id) }
  claim every i in 1..result.size {
    if @decided_at(result[i - 1]) is some(earlier) and @decided_at(result[i]) is some(later) {
      earlier <= later
    }
  }

  ids.map(id => (@place_in_log(id), id)).sorted().map(((_, id)) => id)
}

// At one instant, a closing's cards follow those that were decided before it, and precede the rest.
fn State.place_in_log(self, id: Str) -> (Moment, Int, Bool) {
  claim @decided_at(id) == result.0

  (at, closes_with) = @cards.read(id, row => (row.decision?.at, row.closes_with))
    else panic("the id came from one of this state's lists")
  if at is some(own) { return (own, closes_with, false) }
  closing = @closings.get(closes_with) else panic("the log has only decided cards")
  (closing.at, closes_with, true)
}

spec fn State.decided_at(self, id: Text) -> Moment? { @decision_of(id)?.at }
