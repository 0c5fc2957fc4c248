// The JSON routes.
import error
import json { Json }
import server/http { Anyone, Created, Reply, Request, Response }
import server/rules
import server/verbs { Verbs }
import ./access { Flyer, Officer }
import ./card { Card, Note }
import ./impulse_class { class_of }
import ./rocket { Name, Rocket }
import ./state { State, database }
import ./timeline
import ./wording

pub fn add_routes(edit router: http.Router<Text>) {
  router.write("POST /api/cards", enter)
  router.read("GET /api/cards/:id", show)
  router.write("POST /api/cards/:id/approve", approve)
  router.write("POST /api/cards/:id/turn-away", turn_away)
}

data CardReply is Json {
  id: Text,
  number: Int,
  entered_at: Moment,
  flyer: Text,
  rocket: Rocket,
  total_impulse_mns: Int,
  class: Text,
  reasons: List<Text>,
  timeline: List<EventReply>,
  status: Text,
  officer: Text?,
  decided_at: Moment?,
  note: Text?,
}

data EventReply { at_ms: Int, event: Text }

fn CardReply.new(id: Str, card: Card) -> CardReply {
  CardReply {
    id,
    number: card.number,
    entered_at: card.entered_at,
    flyer: card.flyer,
    rocket: card.rocket,
    total_impulse_mns: card.rocket.total_impulse(),
    class: "{class_of(card.rocket)}",
    reasons: card.reasons().map(wording.reason),
    timeline: timeline.events(card.rocket.stages)
      .map(event => EventReply { at_ms: event.at_ms, event: wording.event(event) }),
    status: card.status().name,
    officer: card.decision?.officer,
    decided_at: card.decision?.at,
    note: card.note(),
  }
}

data NewCard is Json { flyer: Name, rocket: Rocket }

fn enter(_: Flyer, request: Request, new: NewCard) -> Response {
  database.write(request, rules.no_caller(), (state, tx) => {
    (id, card) = state.enter(edit tx, new.flyer, new.rocket)
    Created(CardReply(id, card)).respond()
  })
}

fn show(_: Anyone, id: Str) -> Response { card_reply(database.state(), id) }

// privacy.stet's proof covers this and not `show`, so put any new logic here.
pub fn card_reply(state: State, id: Str) -> Response {
  http.json_of(200, CardReply(id, error.found(state.cards.get(id))))
}

fn approve(officer: Officer, request: Request, id: Str) -> Response {
  database.write(
    request,
    officer,
    (state, tx) => http.json_of(200, CardReply(id, state.decide(tx, id, :approved))),
  )
}

data TurnAway is Json { note: Note? = none }

fn turn_away(officer: Officer, request: Request, id: Str, given: TurnAway) -> Response {
  database.write(request, officer, (state, tx) => {
    http.json_of(200, CardReply(id, state.decide(tx, id, :turned_away(given.note))))
  })
}
