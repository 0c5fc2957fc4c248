// The JSON routes.
import error
import json { Json }
import server/http { Anyone, Request, Response }
import server/rules
import server/verbs { Verbs }
import ./access { Flyer, Officer }
import ./card { Card, Note, Verdict }
import ./impulse_class { class_of }
import ./launch { Launch }
import ./rocket { Name, Rocket }
import ./state { State, database }
import ./timeline
import ./wording

pub fn add_routes(edit router: http.Router<Text>) {
  router.write("POST /api/cards", enter)
  router.read("GET /api/cards/:id", show)
  router.write("POST /api/cards/:id/approve", approve)
  router.write("POST /api/cards/:id/turn-away", turn_away)
}

data CardReply is Json {
  id: Text,
  number: Int,
  entered_at: Moment,
  flyer: Text,
  rocket: Rocket,
  total_impulse_mns: Int,
  class: Text,
  reasons: List<Text>,
  timeline: List<EventReply>,
  status: Text,
  officer: Text?,
  decided_at: Moment?,
  note: Text?,
  launch: Int?,
}

data EventReply { at_ms: Int, event: Text }

fn CardReply.new(id: Str, card: Card, open: Launch?) -> CardReply {
  CardReply {
    id,
    number: card.number,
    entered_at: card.entered_at,
    flyer: card.flyer,
    rocket: card.rocket,
    total_impulse_mns: card.rocket.total_impulse(),
    class: "{class_of(card.rocket)}",
    reasons: wording.reasons(card.reasons(open)),
    timeline: timeline.events(card.rocket.stages)
      .map(event => EventReply { at_ms: event.at_ms, event: wording.event(event) }),
    status: card.status().name,
    officer: card.decision?.officer,
    decided_at: card.decision?.at,
    note: card.note(),
    launch: card.decision?.launch?.number,
  }
}

data NewCard is Json { flyer: Name, rocket: Rocket }

// What the store keeps for a repeat under an idempotency key. It won't keep over 2,000 bytes for a
// flyer, and a card can be far larger. Earlier builds kept the whole card, whose `id` this reads
// too.
data Entered is Json { id: Text }

fn enter(_: Flyer, request: Request, new: NewCard) -> Response {
  kept = database.write(request, rules.no_caller(), (state, tx) => {
    http.json_of(201, Entered { id: state.enter(edit tx, new.flyer, new.rocket) })
  })

  entered = json.decode<Entered>(kept.bytes() else panic("the kept reply has no secret")) catch _ {
    panic("the kept reply has the card's id")
  }

  reply = card_reply(database.state(), entered.id, 201)
  if kept.is_repeat { reply.as_repeat() } else { reply }
}

fn show(_: Anyone, id: Str) -> Response { card_reply(database.state(), id, 200) }

// privacy.stet's proof covers this and not `enter` or `show`, so put any new logic here.
pub fn card_reply(state: State, id: Str, status: http.Success) -> Response {
  http.json_of(status, CardReply(id, error.found(state.card(id)), state.open_launch))
}

fn approve(officer: Officer, request: Request, id: Str) -> Response {
  decide(officer, request, id, :approved)
}

data TurnAway is Json { note: Note? = none }

fn turn_away(officer: Officer, request: Request, id: Str, given: TurnAway) -> Response {
  decide(officer, request, id, :turned_away(given.note))
}

fn decide(officer: Officer, request: Request, id: Str, verdict: Verdict) -> Response {
  database.write(request, officer, (state, tx) => {
    card = state.decide(tx, id, verdict)
    http.json_of(200, CardReply(id, card, state.open_launch))
  })
}
