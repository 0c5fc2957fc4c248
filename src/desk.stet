// The officer's page, with the cards that are waiting for a decision.
import markup
import time { Date }
import zone { Zone }
import server/http { Request, Response }
import server/verbs { Verbs }
import ./access { Officer }
import ./card { Card }
import ./club_time
import ./impulse_class { class_of }
import ./launch { Launch }
import ./launch_forms
import ./layout
import ./state { State, database }

pub fn add_routes(edit router: http.Router<Text>) { router.read("GET /desk", show) }

data Cursor is http.Query { from: Text = "" }

fn show(_: Officer, request: Request, cursor: Cursor) -> Response {
  club = club_time.club_zone()
  today = club_time.today(club)
  database.read(request, state => page(state, cursor.from, today, club))
}

fn page(state: State, cursor: Str, today: Date, club: Zone) -> Response {
  waiting = state.waiting_ids(cursor)
  rows = waiting.items.map(id => row(id, state.listed_card(id), state.open_launch))
  queue: Html = if rows.is_empty() {
    "<p>No cards are waiting.</p>"
  } else {
    """
      <table>
      <thead><tr><th>Card</th><th>Flyer</th><th>Rocket</th><th>Class</th><th>Check</th></tr></thead>
      {rows}
      </table>
      """
  }

  more: Html = if waiting.next is some(next) {
    "<p><a href='/desk?from={next}'>More cards</a></p>"
  } else {
    ""
  }

  layout.respond(
    200,
    "Officer's desk",
    """
      <h1>Officer's desk</h1>
      {layout.launch_box(state.open_launch)}
      <h2>Waiting, oldest first</h2>
      {queue}
      {more}
      {launch_forms.controls(state)}
      <h2>Launch log</h2>
      <form action="/log.csv">
      <label>Day <input type="date" name="date" value="{today.text()}"></label> <button>Download</button>
      </form>
      {launch_forms.list(state, club)}
      <form method="post" action="/logout"><p><button>Log out</button></p></form>
      """,
  )
}

fn row(id: Str, card: Card, open: Launch?) -> Html {
  verdict: Html = if card.reasons(open).is_empty() {
    "passed"
  } else {
    "<b class='bad'>can't fly</b>"
  }

  """
    <tr><td><a href="/cards/{id}">Card {card.number}</a></td><td>{card.flyer}</td>
    <td>{card.rocket.name}</td><td>{class_of(card.rocket)}</td><td>{verdict}</td></tr>
    """
}
