// The scenes that range over all of the routes. Those on one subject are in scenes/.
import server/access_test { Customer }
import server/request_search
import server/scenarios { Reply, anonymous, served_routes, set_disk_fault }
import ./pages { lines_of }
import ./samples { safe_rocket, unsafe_rocket }
import ./scenes/helpers/cards { approve, new_card, turn_away }
import ./scenes/helpers/launches { current_launch, spring, typed_park, windy }
import ./scenes/helpers/server { rita, with_server }
import ./scenes/helpers/typing { filled_in, open_form, typed_booster, typed_sustainer }

with scenarios

// A new route that anyone may call has to be added here, and to privacy.stet if it reads cards.
test "every route needs a login, but for these" {
  with_server(() => {
    id = new_card("Ann", safe_rocket())
    var open = List<Text>()
    for (method, pattern) in served_routes() {
      reply = anonymous().call(method, pattern.replace(":id", id).replace(":number", "1"), "")
      if reply.status() != 401 { open.push("{method} {pattern}") }
    }

    expect open.sorted() == [
      "GET /",
      "GET /api/cards/:id",
      "GET /api/launch",
      "GET /cards/:id",
      "GET /healthz",
      "GET /login",
      "POST /api/cards",
      "POST /cards",
      "POST /draft",
      "POST /login",
    ]
  })
}

test "each refusal that a person can meet is explained in words" {
  set_time_limit(120s)
  with_server(() => {
    (flyer, officer, id) = (anonymous(), rita(), new_card("Ann", unsafe_rocket()))
    var refusals: List<Reply> = [
      flyer.get("/cards/nothing"),
      flyer.get("/draft"),
      flyer.post("/draft", "flyer={"x".repeat(600_000)}", :form),
      officer.get("/log.csv?date=today"),
      officer.post("/cards/{id}/approve", "", :form),
      flyer.post("/login", "password=a+guess", :form),
    ]

    set_disk_fault(:full)
    refusals.push(flyer.post("/cards", typed_booster, :form))
    set_disk_fault(:ok)

    // A form that's sent back for a mistake counts toward the hourly limit too.
    for _ in 0..600 { _ = flyer.post("/cards", "flyer=&rocket=", :form) }
    refusals.push(flyer.post("/cards", typed_booster, :form))

    expect refusals.map(reply => reply.status()) == [404, 405, 413, 400, 409, 400, 507, 429]
    for reply in refusals {
      message = lines_of(reply.body)[1]
      expect message.has(' ') and not message.has('_')
    }
  })
}

// Takes cards through each route, for the search below to start from.
fn set_up_launch(name: Str) -> Customer {
  officer = rita()
  _ = officer.post("/api/launches", spring)
  _ = approve(officer, new_card(name, safe_rocket()))
  _ = turn_away(officer, new_card(name, unsafe_rocket()), "No.")
  _ = officer.post("/cards/{new_card(name, safe_rocket())}/approve", "", :form)
  _ = officer.post("/cards/{new_card(name, unsafe_rocket())}/turn-away", "note=No.", :form)
  _ = officer.post("/api/launches/{current_launch().int_at("number")}/limits", windy)
  _ = officer.post("/api/launches/{current_launch().int_at("number")}/close", "")
  _ = officer.post("/draft", "{typed_booster}&{typed_sustainer}", :form)
  _ = officer.post("/cards", "{typed_booster}&{typed_sustainer}", :form)
  _ = officer.post("/cards", filled_in(open_form()), :form)
  _ = officer.post("/launches", typed_park, :form)
  _ = officer.post(
    "/launches/{current_launch().int_at("number")}/limits",
    "shown_class=D&shown_coast_ms=1500&max_class=E&max_coast=1",
    :form,
  )
  _ = officer.post(
    "/launches/{current_launch().int_at("number")}/limits",
    "max_class=E&max_coast=1",
    :form,
  )
  _ = officer.post("/launches/{current_launch().int_at("number")}/close", "", :form)
  _ = officer.get("/log.csv?launch=1")
  Customer { people: [officer] }
}

// This sends thousands of generated requests, and fails on a broken rule, a panic or a 500.
test "no sequence of requests breaks a rule" (seed: request_search.Seed) {
  request_search.run(with_server, seed, set_up_launch)
}
