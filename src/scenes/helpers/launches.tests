// Opens, changes and closes launches, and has what the pages then say.
import json
import server/scenarios { Reply, anonymous }
import ./cards { approve, new_card }
import ./server { rita }
import /src/pages { form_body, lines_of }
import /src/samples { cluster_of, gapped_rocket, timed_rocket }

pub const spring = `{"name":"Spring","max_class":"G","max_coast_ms":2000}`
pub const summer = `{"name":"Summer","max_class":"A"}`
pub const windy = `{"max_class":"F","max_coast_ms":1000}`
pub const typed_park = "name=Park&max_class=D&max_coast=1.5"

pub const spring_lines: List<Text> = [
  "Launch: Spring",
  "Limits: up to class G, and a coast of up to 2 s",
]

pub const summer_lines: List<Text> = ["Launch: Summer", "Limits: up to class A, and any coast"]

pub const over_g = "Class H is over this launch's limit of class G."
pub const over_f = "Class G is over this launch's limit of class F."
pub const closing_note = "The launch closed before this card was decided."

pub fn open_launch(body: Str) -> Reply { rita().post("/api/launches", body) }

pub fn change_limits(number: Int, body: Str) -> Reply {
  rita().post("/api/launches/{number}/limits", body)
}

pub fn close_launch(number: Int) -> Reply { rita().post("/api/launches/{number}/close", "") }

pub fn current_launch() -> Reply { anonymous().get("/api/launch") }

pub fn current_limits() -> (Text, Int?) {
  launch = current_launch()
  (launch.text_at("max_class"), json.parse(launch.body).at("max_coast_ms").opt_int())
}

// Returns the page's lines about a launch.
pub fn launch_lines(page: Reply) -> List<Text> {
  lines_of(page.body).filter(line => line.starts_with("Launch: ") or line.starts_with("Limits: "))
}

pub fn closing_warning() -> Text? {
  lines_of(rita().get("/desk").body).first_where(line => line.starts_with("Closing"))
}

// Returns what a browser would post from this launch's form on the page.
pub fn limits_form(page: Reply, number: Int) -> Text {
  form = page.body.cut_text("action=\"/launches/{number}/limits\"").1 else ""
  form_body(form.cut_text("</form>").0)
}

// Loads the desk, while the first launch is open.
pub fn desk_form() -> Text { limits_form(rita().get("/desk"), 1) }

// Returns the form's body with `typed` in this field.
pub fn retyped(body: Str, field: Str, typed: Str) -> Text {
  expect body.split('&').any(pair => pair.starts_with("{field}="))
  body.split('&').map<Text>(pair => if pair.cut('=').0 == field { "{field}={typed}" } else { pair })
    .join("&")
}

pub fn send_limits(body: Str) -> Reply { rita().post("/launches/1/limits", body, :form) }

// Returns the ids of seven cards. The first is approved before Spring opens, and the third and the
// fifth after. The others are over its limits, and are left waiting.
pub fn seven_cards_at_spring() -> List<Text> {
  (one, two) = (new_card("Ann", cluster_of([200_000])), new_card("Bo", cluster_of([200_000])))
  _ = approve(rita(), one)
  _ = open_launch(spring)
  three = new_card("Cy", cluster_of([80_000, 80_000]))
  _ = approve(rita(), three)
  four = new_card("Di", cluster_of([80_000, 80_001]))
  five = new_card("Ed", timed_rocket(3_900))
  _ = approve(rita(), five)
  (six, seven) = (new_card("Flo", timed_rocket(3_901)), new_card("Gus", gapped_rocket()))
  [one, two, three, four, five, six, seven]
}

// The limits that a drawn step chooses from.
pub table Field | max_class: Char | max_coast: Str {
  small         | 'G'             | "2"
  narrow        | 'G'             | ""
  low           | 'H'             | "2"
  wide          | 'H'             | ""
}

pub fn Field.typed(self) -> Text { "max_class={@max_class}&max_coast={@max_coast}" }
