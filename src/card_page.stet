// The printable flight card, on which the officer also decides it.
import error
import markup
import zone { Zone }
import server/http { IfSignedIn, Request, Response }
import server/verbs { Verbs }
import ./access { Officer, officer_role }
import ./card { Card, Note, Reasons, Verdict }
import ./club_time { club_zone }
import ./forms { Mistake }
import ./impulse_class { class_of }
import ./launch { Launch }
import ./layout
import ./rocket { Stage, Stages }
import ./state { State, database }
import ./timeline
import ./wording { seconds }

pub fn add_routes(edit router: http.Router<Text>) {
  router.read("GET /cards/:id", show)
  router.write("POST /cards/:id/approve", approve)
  router.write("POST /cards/:id/turn-away", turn_away)
}

fn show(visitor: IfSignedIn<Text>, id: Str) -> Response {
  is_officer = visitor.caller is some(caller) and caller.role >= officer_role
  card_reply(database.state(), id, is_officer, club_zone())
}

// privacy.stet's proof covers this and not `show`, so put any new logic here.
pub fn card_reply(state: State, id: Str, is_officer: Bool, club: Zone) -> Response {
  page(id, error.found(state.card(id)), state.open_launch, is_officer, club)
}

fn page(id: Str, card: Card, open: Launch?, is_officer: Bool, club: Zone) -> Response {
  reasons = card.reasons(open)
  controls: Html = if is_officer and card.decision is none {
    decision_forms(id, reasons)
  } else {
    ""
  }

  stages = card.rocket.stages
  var stage_tables = List<Html>()
  for index, stage in stages { stage_tables.push(stage_table(index, stage)) }

  layout.respond(
    200,
    "Flight card {card.number}: {card.rocket.name}",
    """
      <p class="class">Class <b>{class_of(card.rocket)}</b> {card.rocket.total_impulse().with_commas()} mNs</p>
      <h1>Flight card {card.number}: {card.rocket.name}</h1>
      <p>Flyer: <b>{card.flyer}</b><br>Entered {club_time.shown(club, card.entered_at)}</p>
      {layout.launch_box(card.launch(open))}
      {standing(card, club)}
      {reason_list(reasons)}
      {controls}
      {stage_tables}
      {timeline_table(stages)}
      """,
  )
}

fn approve(officer: Officer, request: Request, id: Str) -> Response {
  decide(officer, request, id, :approved)
}

data TurnAway is http.Form { note: Text = "" }

fn turn_away(officer: Officer, request: Request, id: Str, form: TurnAway) -> Response {
  text = forms.read_line(form.note, "The note") catch Mistake(mistake) {
    fail error.bad_request(mistake.text)
  }

  note: Note? = if text.is_empty() {
    none
  } else {
    error.check_field("note", Note.of(text), "must be one line of up to 500 characters")
  }

  decide(officer, request, id, :turned_away(note))
}

fn decide(officer: Officer, request: Request, id: Str, verdict: Verdict) -> Response {
  database.write(request, officer, (state, tx) => {
    _ = state.decide(tx, id, verdict)
    http.redirect("/cards/{id}")
  })
}

fn standing(card: Card, club: Zone) -> Html {
  decision = card.decision
    else return "<p class='box status'><b>Waiting</b> for the range safety officer.</p>"
  status = card.status()
  """
    <p class="box status {status.name}"><b>{status.label}</b> by {decision.officer},
    {club_time.shown(club, decision.at)}. {card.note() else ""}</p>
    """
}

fn decision_forms(id: Str, reasons: Reasons) -> Html {
  """
    <div class="box screen-only">
    <form method="post" action="/cards/{id}/approve">
    <p><button disabled={not reasons.is_empty()}>Approve</button></p>
    </form>
    <form method="post" action="/cards/{id}/turn-away">
    <p><label>Note <input name="note" maxlength="500"></label> <button>Turn away</button></p>
    </form>
    </div>
    """
}

fn reason_list(reasons: Reasons) -> Html {
  items: List<Html> = wording.reasons(reasons).map<Html>(reason => "<li>{reason}</li>")
  if items.is_empty() {
    return "<p>The staging check found no reason not to fly.</p>"
  }

  "<div class='box bad'><b>This rocket can't fly.</b><ul>{items}</ul></div>"
}

fn stage_table(index: Size, stage: Stage) -> Html {
  var rows = List<Html>()
  for at, motor in stage.motors {
    delay = if motor.ejection is :delay_ms(ms) { seconds(ms) } else { "plugged" }
    rows.push("""
      <tr><td>{at + 1}</td><td>{motor.name else ""}</td>
      <td class="number">{motor.impulse_mns.with_commas()} mNs</td>
      <td class="number">{seconds(motor.burn_ms)}</td><td class="number">{delay}</td></tr>
      """)
  }

  """
    <h2>Stage {index + 1}, lit {wording.ignition(stage.ignition)}</h2>
    <table>
    <thead><tr><th>Motor</th><th>Name</th><th class="number">Impulse</th>
    <th class="number">Burn time</th><th class="number">Ejection delay</th></tr></thead>
    {rows}
    </table>
    """
}

fn timeline_table(stages: Stages) -> Html {
  rows = timeline.events(stages).map<Html>(event => {
    weight = if event.happening is :ignition | :burnout { "major" } else { "minor" }
    """
      <tr class="{weight}"><td class="number">{seconds(event.at_ms)}</td><td>{wording.event(event)}</td></tr>
      """
  })

  """
    <h2>Timeline</h2>
    <table><thead><tr><th class="number time">From liftoff</th><th>Event</th></tr></thead>{rows}</table>
    """
}
