// The parts of the officer's desk that open, close and list launches. limits_form.stet changes one.
import format { Flat }
import markup
import zone { Zone }
import server/http { Request, Response }
import server/verbs { Verbs }
import ./access { Officer }
import ./club_time
import ./field_limits { Limits }
import ./forms { Mistake }
import ./limits_form
import ./rocket { Name }
import ./state { State, database }
import ./typed_limits { TypedLimits }

pub fn add_routes(edit router: http.Router<Text>) {
  router.write("POST /launches", open)
  router.write("POST /launches/:number/close", close)
}

data OpeningForm is http.Form { name: Text, limits: Flat<TypedLimits> }

const blank_form = OpeningForm { name: "", limits: Flat(TypedLimits { max_class: "" }) }

fn OpeningForm.finish(self) -> (Name, Limits) {
  name = Name.of(forms.read_line(@name, "The launch's name"))
    else fail Mistake { text: "Give the launch's name, in up to 100 characters." }
  (name, @limits.value.finish())
}

fn OpeningForm.html(self) -> Html {
  """
    <h2>Open a launch</h2>
    <form method="post" action="/launches">
    <p><label>Name <input name="name" value="{@name}" required></label></p>
    {@limits.value.inputs()}
    <p><button>Open the launch</button></p>
    </form>
    """
}

fn open(officer: Officer, request: Request, posted: OpeningForm) -> Response {
  (name, limits) = posted.finish() catch Mistake(mistake) {
    return forms.send_back(400, "Open a launch", mistake.text, posted.html())
  }

  database.write(request, officer, (state, tx) => {
    _ = state.open(tx, name, limits)
    http.redirect("/desk")
  })
}

fn close(officer: Officer, request: Request, number: Int) -> Response {
  database.write(request, officer, (state, tx) => {
    _ = state.close(tx, number)
    http.redirect("/desk")
  })
}

pub fn controls(state: State) -> Html {
  launch = state.open_launch else return blank_form.html()
  """
    {limits_form.fresh(launch)}
    <h2>Close the launch</h2>
    <form method="post" action="/launches/{launch.number}/close">
    <p>Closing will turn away {state.waiting_count().with_noun("card", "cards")}. It can't be undone.</p>
    <p><button>Close the launch</button></p>
    </form>
    """
}

pub fn list(state: State, club: Zone) -> Html {
  launches = state.launches()
  if launches.is_empty() { return "" }
  items = launches.map<Html>(launch => """
    <li><a href="/log.csv?launch={launch.number}">Log of launch {launch.number}, {launch.name}</a>,
    opened {club_time.shown(club, launch.opened_at)}</li>
    """)

  "<h2>Launches, newest first</h2><ul>{items}</ul>"
}
