// The parts of the officer's desk that open, change, close and list launches.
import error
import format { Flat }
import markup
import url
import zone { Zone }
import server/http { Request, Response }
import server/verbs { Verbs }
import ./access { Officer }
import ./club_time
import ./field_limits { Class, Limits }
import ./forms { Mistake }
import ./layout
import ./rocket { Delay, Name }
import ./state { State, database }
import ./typed_limits { TypedLimits }

pub fn add_routes(edit router: http.Router<Text>) {
  router.write("POST /launches", open)
  router.write("POST /launches/:number/limits", change_limits)
  router.write("POST /launches/:number/close", close)
}

data OpeningForm is http.Form { name: Text, limits: Flat<TypedLimits> }

fn OpeningForm.finish(self) -> (Name, Limits) {
  name = Name.of(forms.read_line(@name, "The launch's name"))
    else fail Mistake { text: "Give the launch's name, in up to 100 characters." }
  (name, @limits.value.finish())
}

// The last two are hidden, and are the limits that the form's page showed. A script needn't send
// them.
data ChangeForm {
  limits: Flat<TypedLimits>,
  shown_class: Class? = none,
  shown_coast_ms: Delay? = none,
}

// A blank `shown_class` mustn't pass for a post that has none.
ChangeForm is http.Form { null_is_none = false }

const only_limits = "Give only the highest class and the longest coast."

fn ChangeForm.shown(self) -> Limits? {
  error.check(@shown_class is not none or @shown_coast_ms is none, only_limits)
  Limits { max_class: try @shown_class, max_coast_ms: @shown_coast_ms }
}

fn open(officer: Officer, request: Request, posted: OpeningForm) -> Response {
  (name, limits) = posted.finish() catch Mistake(mistake) {
    return send_back(400, "Open a launch", mistake.text, opening_form(posted))
  }

  database.write(request, officer, (state, tx) => {
    _ = state.open(tx, name, limits)
    http.redirect("/desk")
  })
}

fn change_limits(
  officer: Officer,
  request: Request,
  number: Int,
  posted: ChangeForm,
  body: http.Body,
) -> Response {
  // `posted` skips any other field, so a misnamed coast would lift the limit.
  error.check(
    url.parse_query(body.bytes.utf8_lossy())
      .all(field => field.name is "max_class" | "max_coast" | "shown_class" | "shown_coast_ms"),
    only_limits,
  )

  (title, shown) = ("Change the limits", posted.shown())
  typed = posted.limits.value
  limits = typed.finish() catch Mistake(mistake) {
    return send_back(400, title, mistake.text, limits_form(number, shown, typed))
  }

  database.write(request, officer, (state, _) => {
    _ = state.change_limits(number, limits, shown) catch error.Error {
      code: "limits_changed",
      ..,
    } {
      present = state.launch_if_open(number).limits
      return send_back(409, title, limits_changed, fresh_limits_form(number, present))
    }

    http.redirect("/desk")
  })
}

const limits_changed: error.Sentence = "The limits have changed since your page loaded, so nothing was saved. These are the present ones."

fn send_back(status: u16, title: Str, problem: error.Sentence, form: Html) -> Response {
  layout.respond(status, title, "{forms.notice(problem)}{form}")
}

fn close(officer: Officer, request: Request, number: Int) -> Response {
  database.write(request, officer, (state, tx) => {
    _ = state.close(tx, number)
    http.redirect("/desk")
  })
}

pub fn controls(state: State) -> Html {
  launch = state.open_launch
    else return opening_form(OpeningForm { name: "", limits: Flat(TypedLimits { max_class: "" }) })
  """
    {fresh_limits_form(launch.number, launch.limits)}
    <h2>Close the launch</h2>
    <form method="post" action="/launches/{launch.number}/close">
    <p>Closing will turn away {state.waiting_count().with_noun("card", "cards")}. It can't be undone.</p>
    <p><button>Close the launch</button></p>
    </form>
    """
}

fn opening_form(posted: OpeningForm) -> Html {
  """
    <h2>Open a launch</h2>
    <form method="post" action="/launches">
    <p><label>Name <input name="name" value="{posted.name}" required></label></p>
    {posted.limits.value.inputs()}
    <p><button>Open the launch</button></p>
    </form>
    """
}

fn fresh_limits_form(number: Int, present: Limits) -> Html {
  limits_form(number, present, TypedLimits(present))
}

fn limits_form(number: Int, shown: Limits?, typed: TypedLimits) -> Html {
  """
    <h2>Change the limits</h2>
    <form method="post" action="/launches/{number}/limits">
    {shown_fields(shown)}
    {typed.inputs()}
    <p><button>Change the limits</button></p>
    </form>
    """
}

fn shown_fields(shown: Limits?) -> Html {
  limits = shown else return ""
  class: Html = """
    <input type="hidden" name="shown_class" value="{limits.max_class}">
    """
  ms = limits.max_coast_ms else return class
  """
    {class}<input type="hidden" name="shown_coast_ms" value="{ms}">
    """
}

pub fn list(state: State, club: Zone) -> Html {
  launches = state.launches()
  if launches.is_empty() { return "" }
  items = launches.map<Html>(launch => """
    <li><a href="/log.csv?launch={launch.number}">Log of launch {launch.number}, {launch.name}</a>,
    opened {club_time.shown(club, launch.opened_at)}</li>
    """)

  "<h2>Launches, newest first</h2><ul>{items}</ul>"
}
