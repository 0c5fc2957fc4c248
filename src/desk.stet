// The officer's page, with the cards that are waiting for a decision.
import markup
import server/http { Request, Response }
import server/verbs { Verbs }
import ./access { Officer }
import ./card { Card }
import ./club_time
import ./impulse_class { class_of }
import ./launch { Launch }
import ./layout
import ./state { database }

pub fn add_routes(edit router: http.Router<Text>) { router.read("GET /desk", show) }

data Cursor is http.Query { from: Text = "" }

fn show(_: Officer, request: Request, cursor: Cursor) -> Response {
  (rows, next_cursor, open) = database.read(request, state => {
    waiting = state.waiting_ids(cursor.from)
    (
      waiting.items.map(id => row(id, state.listed_card(id), state.open_launch)),
      waiting.next,
      state.open_launch,
    )
  })

  queue: Html = if rows.is_empty() {
    "<p>No cards are waiting.</p>"
  } else {
    """
      <table>
      <thead><tr><th>Card</th><th>Flyer</th><th>Rocket</th><th>Class</th><th>Check</th></tr></thead>
      {rows}
      </table>
      """
  }

  more: Html = if next_cursor is some(next) {
    "<p><a href='/desk?from={next}'>More cards</a></p>"
  } else {
    ""
  }

  today = club_time.today(club_time.club_zone()).text()
  layout.respond(
    200,
    "Officer's desk",
    """
      <h1>Officer's desk</h1>
      {layout.launch_box(open)}
      <h2>Waiting, oldest first</h2>
      {queue}
      {more}
      <h2>Launch log</h2>
      <form action="/log.csv">
      <label>Day <input type="date" name="date" value="{today}"></label> <button>Download</button>
      </form>
      <form method="post" action="/logout"><p><button>Log out</button></p></form>
      """,
  )
}

fn row(id: Str, card: Card, open: Launch?) -> Html {
  verdict: Html = if card.reasons(open).is_empty() {
    "passed"
  } else {
    "<b class='bad'>can't fly</b>"
  }

  """
    <tr><td><a href="/cards/{id}">Card {card.number}</a></td><td>{card.flyer}</td>
    <td>{card.rocket.name}</td><td>{class_of(card.rocket)}</td><td>{verdict}</td></tr>
    """
}
