// The desk's form for changing the open launch's limits. It sends back the limits that its page
// showed, so that an old desk can't undo a change that was made since.
import error { Sentence }
import format { Flat }
import markup
import url
import server/http { Request, Response }
import server/verbs { Verbs }
import ./access { Officer }
import ./field_limits { Limits }
import ./forms { Mistake }
import ./impulse_class { Class }
import ./launch { Launch }
import ./rocket { Delay }
import ./state { database }
import ./typed_limits { TypedLimits }

pub fn add_routes(edit router: http.Router<Text>) {
  router.write("POST /launches/:number/limits", change)
}

data LimitsForm is http.Form { typed: Flat<TypedLimits>, shown: Flat<ShownLimits> }

// These inputs are hidden. A script needn't send them.
data ShownLimits { shown_class: Class? = none, shown_coast_ms: Delay? = none }

// A blank `shown_class` mustn't pass for a post that has none.
ShownLimits is http.Form { null_is_none = false }

const field_names: List<Str> = format.names_of<LimitsForm, http.InForm>()

const stray_field = "Give only the highest class and the longest coast."

// The library skips a field that a form doesn't have, so a misnamed coast would lift the limit.
// Only the body itself shows that one was sent.
fn refuse_stray_fields(body: http.Body) {
  sent = url.parse_query(body.bytes.utf8_lossy())
  error.check(sent.all(field => field_names.has(field.name)), stray_field)
}

fn ShownLimits.finish(self) -> Limits? {
  error.check(@shown_class is not none or @shown_coast_ms is none, stray_field)
  Limits { max_class: try @shown_class, max_coast_ms: @shown_coast_ms }
}

fn change(
  officer: Officer,
  request: Request,
  number: Int,
  posted: LimitsForm,
  body: http.Body,
) -> Response {
  refuse_stray_fields(body)
  (shown, typed) = (posted.shown.value.finish(), posted.typed.value)
  limits = typed.finish() catch Mistake(mistake) {
    return forms.send_back(400, title, mistake.text, html(number, shown, typed))
  }

  save(officer, request, number, limits, shown)
}

// An old desk gets the form back, with the present limits.
fn save(
  officer: Officer,
  request: Request,
  number: Int,
  limits: Limits,
  shown: Limits?,
) -> Response {
  database.write(request, officer, (state, _) => {
    _ = state.change_limits(number, limits, shown) catch error.Error {
      code: "limits_changed",
      ..,
    } {
      return forms.send_back(409, title, limits_changed, fresh(state.launch_if_open(number)))
    }

    http.redirect("/desk")
  })
}

const title = "Change the limits"

const limits_changed: Sentence = "The limits have changed since your page loaded, so nothing was saved. These are the present ones."

// The form, with the launch's present limits.
pub fn fresh(launch: Launch) -> Html {
  html(launch.number, launch.limits, TypedLimits(launch.limits))
}

fn html(number: Int, shown: Limits?, typed: TypedLimits) -> Html {
  """
    <h2>Change the limits</h2>
    <form method="post" action="/launches/{number}/limits">
    {shown_fields(shown)}
    {typed.inputs()}
    <p><button>Change the limits</button></p>
    </form>
    """
}

fn shown_fields(shown: Limits?) -> Html {
  limits = shown else return ""
  class: Html = """
    <input type="hidden" name="shown_class" value="{limits.max_class}">
    """
  ms = limits.max_coast_ms else return class
  """
    {class}<input type="hidden" name="shown_coast_ms" value="{ms}">
    """
}
