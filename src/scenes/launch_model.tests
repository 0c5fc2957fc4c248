// Runs drawn launches on the server and on a plain list, and compares the two after each step.
import server/scenarios { TestClient, move_clock }
import ./helpers/cards {
  CardsAgo, decide, enter, launch_of, log_rows, new_card, reasons_of, status_of,
}
import ./helpers/launches { Field, over_g }
import ./helpers/server { cut_power, rita, with_server }
import /src/rocket { Delay, Impulse }
import /src/samples { coaster }

with scenarios

// Class G ends at 160,000 mNs, and class H at 320,000.
table Design | impulse_mns: Impulse | coast_ms: Delay | class: Char {
  modest     | 80_000               | 2_000           | 'G'
  strong     | 80_001               | 2_000           | 'H'
  patient    | 80_000               | 3_000           | 'G'
  extreme    | 160_000              | 3_000           | 'H'
}

fn Field.reasons(self, design: Design) -> List<Text> {
  var reasons = List<Text>()
  if design.class > @max_class { reasons.push(over_g) }
  if design.coast_ms > 2_000 and @max_coast == "2" {
    reasons.push("Stage 2 ignites after a coast of 3 s, over this launch's limit of 2 s.")
  }

  reasons
}

// 0 is the launch that opened last, and 1 the one before it.
type LaunchesAgo = Int where 0 <= it <= 1

type LaunchStep =
  | enter(Design)
  | decide(CardsAgo, approves: Bool)
  | open(Field)
  | change(Field, launches_ago: LaunchesAgo)
  | close(launches_ago: LaunchesAgo)
  | power_cut

type LaunchSteps = List<LaunchStep> where it.size <= 12

data PlainCard {
  id: Text,
  design: Design,
  status: Text = "waiting",
  reasons: List<Text> = [],
  launch: Int? = none,
}

// `open` is the last of the launches, which `opened` counts. `log` has the cards' places.
type PlainClub {
  cards: List<PlainCard> = [],
  opened: Int = 0,
  open: Field? = none,
  log: List<Int> = [],
}

fn PlainClub.recheck_waiting(edit self) {
  for edit card in @cards {
    if card.status != "waiting" { continue }
    card.reasons = if @open is some(field) { field.reasons(card.design) } else { [] }
  }
}

fn PlainClub.decide(edit self, at: Int, status: Str) {
  @cards[at].status = status
  @cards[at].launch = if @open is none { none } else { @opened }
  @log.push(at)
}

fn PlainClub.take_step(edit self, step: LaunchStep, officer: TestClient) {
  match step {
    :enter(design) => {
      rocket = coaster(design.impulse_mns, :after_burnout_ms(design.coast_ms))
      @cards.push(PlainCard { id: new_card("Ann", rocket), design })
    }
    :decide(cards_ago, approves) => {
      at = max(@cards.size - 1 - cards_ago, 0)
      card = @cards[at]
      is_allowed = card.status == "waiting" and (not approves or card.reasons.is_empty())
      expect decide(officer, card.id, approves, is_on_page: false).status()
        == if is_allowed { 200 } else { 409 }
      if is_allowed {
        @decide(at, if approves { "approved" } else { "turned_away" })
      }
    }
    :open(field) => {
      body = "name=L{@opened + 1}&max_class={field.max_class}&max_coast={field.max_coast}"
      expect officer.post("/launches", body, :form).status()
        == if @open is none { 303 } else { 409 }
      if @open is none { (@open, @opened) = (field, @opened + 1) }
    }
    :change(field, launches_ago) => {
      number = @opened - launches_ago
      is_allowed = @open is not none and launches_ago == 0
      expect officer.post("/launches/{number}/limits", field.typed(), :form).status()
        == if is_allowed { 303 } else if number >= 1 { 409 } else { 404 }
      if is_allowed { @open = field }
    }
    :close(launches_ago) => {
      number = @opened - launches_ago
      reply = officer.post("/api/launches/{number}/close", "")
      if @open is none or launches_ago > 0 {
        expect reply.status() == if number >= 1 { 409 } else { 404 }
        return
      }

      waiting = List.filled_by(@cards.size, at => at).filter(at => @cards[at].status == "waiting")
      expect reply.int_at("turned_away") == waiting.size
      for at in waiting { @decide(at, "turned_away") }
      @open = none
    }
    :power_cut => cut_power()
  }
}

fn PlainClub.check(self, officer: TestClient) {
  desk = officer.get("/desk")
  for card in @cards {
    expect (status_of(card.id), reasons_of(card.id), launch_of(card.id))
      == (card.status, card.reasons, card.launch)
    expect desk.contains(card.id) == (card.status == "waiting")
  }

  expect log_rows(officer).map(row => row.card - 1) == @log
  for number in 1..=@opened {
    expect log_rows(officer, "?launch={number}").map(row => row.card - 1)
      == @log.filter(at => @cards[at].launch == number)
  }
}

fn check_launches(steps: List<LaunchStep>) {
  with_server(() => {
    var club = PlainClub {}
    officer = rita()
    first: List<LaunchStep> = [:enter(:extreme)]
    last: List<LaunchStep> = [:close(0), :enter(:strong), :open(:small)]
    for step in first + steps + last {
      club.take_step(step, officer)
      club.recheck_waiting()
      club.check(officer)
      move_clock(1s)
    }
  })
}

test "through any launches, the cards, the desk and the logs agree with a plain list" (
  steps: LaunchSteps,
) {
  set_time_limit(120s)
  check_launches(steps)
}

// Drawn steps seldom approve a card in a launch and then change its limits.
test "any change after an approval agrees with the plain list" {
  set_time_limit(120s)
  check_launches([
    :open(:wide),
    :enter(each(Design.all)),
    :decide(0, true),
    :change(each(Field.all), 0),
  ])
}
