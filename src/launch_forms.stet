// The parts of the officer's desk that open, change, close and list launches.
import error
import markup
import url
import zone { Zone }
import server/http { Request, Response }
import server/verbs { Verbs }
import ./access { Officer }
import ./club_time
import ./field_limits { Class, Limits }
import ./forms { Mistake }
import ./layout
import ./rocket { Delay, Name }
import ./state { State, database }
import ./wording

pub fn add_routes(edit router: http.Router<Text>) {
  router.write("POST /launches", open)
  router.write("POST /launches/:number/limits", change_limits)
  router.write("POST /launches/:number/close", close)
}

data Posted is http.Form { name: Text, max_class: Text, max_coast: Text = "" }

fn Posted.finish(self) -> (Name, Limits) {
  name = Name.of(forms.read_line(@name, "The launch's name"))
    else fail Mistake { text: "Give the launch's name, in up to 100 characters." }
  (name, @limits().finish())
}

fn Posted.limits(self) -> PostedLimits {
  PostedLimits { max_class: @max_class, max_coast: @max_coast }
}

// The last two are hidden, and are the limits that the form's page showed. A script needn't send
// them.
data PostedChange {
  max_class: Text,
  max_coast: Text = "",
  shown_class: Class? = none,
  shown_coast_ms: Delay? = none,
}

// A blank `shown_class` mustn't pass for a post that has none.
PostedChange is http.Form { null_is_none = false }

const only_limits = "Give only the highest class and the longest coast."

fn PostedChange.shown(self) -> Limits? {
  error.check(@shown_class is not none or @shown_coast_ms is none, only_limits)
  Limits { max_class: try @shown_class, max_coast_ms: @shown_coast_ms }
}

data PostedLimits { max_class: Text, max_coast: Text }

fn PostedLimits.new(limits: Limits) -> PostedLimits {
  PostedLimits {
    max_class: "{limits.max_class}",
    max_coast: if limits.max_coast_ms is some(ms) { wording.in_seconds(ms) } else { "" },
  }
}

fn PostedLimits.finish(self) -> Limits {
  max_class = read_class(@max_class)
    else fail Mistake { text: "Give the highest class, as one capital letter." }
  max_coast_ms: Delay? = if @max_coast.is_blank() {
    none
  } else {
    forms.read_delay(@max_coast) else fail Mistake {
      text: "Give the longest coast as 0 to 3600 seconds, or leave it blank for no limit.",
    }
  }

  Limits { max_class, max_coast_ms }
}

fn read_class(text: Str) -> Class? {
  [letter] = text.char_list() else return none
  Class.of(letter)
}

fn open(officer: Officer, request: Request, posted: Posted) -> Response {
  (name, limits) = posted.finish() catch Mistake(mistake) {
    return send_back(400, "Open a launch", mistake.text, opening_form(posted))
  }

  database.write(request, officer, (state, tx) => {
    _ = state.open(tx, name, limits)
    http.redirect("/desk")
  })
}

fn change_limits(
  officer: Officer,
  request: Request,
  number: Int,
  posted: PostedChange,
  body: http.Body,
) -> Response {
  // `posted` skips any other field, so a misnamed coast would lift the limit.
  error.check(
    url.parse_query(body.bytes.utf8_lossy())
      .all(field => field.name is "max_class" | "max_coast" | "shown_class" | "shown_coast_ms"),
    only_limits,
  )

  (title, shown) = ("Change the limits", posted.shown())
  typed = PostedLimits { max_class: posted.max_class, max_coast: posted.max_coast }
  limits = typed.finish() catch Mistake(mistake) {
    return send_back(400, title, mistake.text, limits_form(number, shown, typed))
  }

  database.write(request, officer, (state, _) => {
    _ = state.change_limits(number, limits, shown) catch error.Error {
      code: "limits_changed",
      ..,
    } {
      present = state.launch_if_open(number).limits
      return send_back(409, title, limits_changed, fresh_limits_form(number, present))
    }

    http.redirect("/desk")
  })
}

const limits_changed: error.Sentence = "The limits have changed since your page loaded, so nothing was saved. These are the present ones."

fn send_back(status: u16, title: Str, problem: error.Sentence, form: Html) -> Response {
  layout.respond(status, title, "{forms.notice(problem)}{form}")
}

fn close(officer: Officer, request: Request, number: Int) -> Response {
  database.write(request, officer, (state, tx) => {
    _ = state.close(tx, number)
    http.redirect("/desk")
  })
}

pub fn controls(state: State) -> Html {
  launch = state.open_launch else return opening_form(Posted { name: "", max_class: "" })
  """
    {fresh_limits_form(launch.number, launch.limits)}
    <h2>Close the launch</h2>
    <form method="post" action="/launches/{launch.number}/close">
    <p>Closing will turn away {state.waiting_count().with_noun("card", "cards")}. It can't be undone.</p>
    <p><button>Close the launch</button></p>
    </form>
    """
}

fn opening_form(posted: Posted) -> Html {
  """
    <h2>Open a launch</h2>
    <form method="post" action="/launches">
    <p><label>Name <input name="name" value="{posted.name}" required></label></p>
    {limit_fields(posted.limits())}
    <p><button>Open the launch</button></p>
    </form>
    """
}

fn fresh_limits_form(number: Int, present: Limits) -> Html {
  limits_form(number, present, PostedLimits(present))
}

fn limits_form(number: Int, shown: Limits?, posted: PostedLimits) -> Html {
  """
    <h2>Change the limits</h2>
    <form method="post" action="/launches/{number}/limits">
    {shown_fields(shown)}
    {limit_fields(posted)}
    <p><button>Change the limits</button></p>
    </form>
    """
}

fn shown_fields(shown: Limits?) -> Html {
  limits = shown else return ""
  class: Html = """
    <input type="hidden" name="shown_class" value="{limits.max_class}">
    """
  ms = limits.max_coast_ms else return class
  """
    {class}<input type="hidden" name="shown_coast_ms" value="{ms}">
    """
}

fn limit_fields(posted: PostedLimits) -> Html {
  classes = "ABCDEFGHIJKLMNOPQRSTUVWXYZ".char_list().map<Html>(class => {
    "<option value='{class}' selected={read_class(posted.max_class) == class}>{class}</option>"
  })

  """
    <p><label>Highest class <select name="max_class" required>
    <option value="">Choose one</option>{classes}</select></label></p>
    <p><label>Longest coast (s) <input name="max_coast" size="6" value="{posted.max_coast}"></label>
    Leave it blank for no limit.</p>
    """
}

pub fn list(state: State, club: Zone) -> Html {
  launches = state.launches()
  if launches.is_empty() { return "" }
  items = launches.map<Html>(launch => """
    <li><a href="/log.csv?launch={launch.number}">Log of launch {launch.number}, {launch.name}</a>,
    opened {club_time.shown(club, launch.opened_at)}</li>
    """)

  "<h2>Launches, newest first</h2><ul>{items}</ul>"
}
