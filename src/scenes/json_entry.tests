// Entering a card by the JSON. retries.tests has entries that are sent again.
import tasks
import server/scenarios { set_disk_fault }
import ./helpers/cards { card_page, enter, new_card }
import ./helpers/server { post_raw, restart, rita, with_server }
import /src/samples { entry, safe_rocket, unsafe_rocket }

with scenarios

test "cards are numbered in order, across a crash" {
  with_server(() => {
    expect enter(entry("Ann", safe_rocket())).int_at("number") == 1
    restart()
    expect enter(entry("Bo", safe_rocket())).int_at("number") == 2
  })
}

test "a design that makes no sense is refused, and nothing is saved" {
  with_server(() => {
    good = entry("Ann", safe_rocket())
    for (right, wrong, field) in [
      (`"Ann"`, `" "`, "flyer"),
      (`"Ann"`, `"A\nnn"`, "flyer"),
      (`"impulse_mns":5000`, `"impulse_mns":0`, "rocket.stages[0].motors[0].impulse_mns"),
      (`"impulse_mns":5000`, `"impulse_mns":83886080000`, "rocket.stages"),
      (`"burn_ms":800`, `"burn_ms":0`, "rocket.stages[0].motors[0].burn_ms"),
      (`,"ejection":{"delay_ms":5000}`, "", "rocket.stages[1].motors[0].ejection"),
      (`"timer_ms":2000`, `"timer_ms":-1`, "rocket.stages[1].ignition.timer_ms"),
      (`"ignition":{"timer_ms":2000},`, "", "rocket.stages"),
      (`"launch_pad"`, `"ejection_charge"`, "rocket.stages"),
    ] {
      refusal = enter(good.replace(right, wrong))
      expect refusal.status() == 400 and refusal.text_at("field") == field
    }

    expect enter(`{"flyer":"Ann","rocket":{"name":"Empty","stages":[]}}`).status() == 400
    expect enter(`{"flyer":"Ann","rocket":{"name":"Glider","stages":[{"motors":[]}]}}`).status()
      == 400
    expect enter(good).int_at("number") == 1
  })
}

test "flyers who enter cards at once each get their own, and one who hangs up gets none" {
  with_server(() => {
    replies = simulate(only: [], () => tasks.map_index(4, i => {
      body = entry("Flyer {i}", if i == 1 { unsafe_rocket() } else { safe_rocket() })
      post_raw("/api/cards", body, hangs_up: i == 3)
    }))

    for i, reply in replies[..3] {
      expect reply.starts_with("HTTP/1.1 201") and reply.contains("Flyer {i}")
      expect reply.contains(`"reasons":[]`) == (i != 1)
    }

    expect [1, 2, 3].all(
      number => replies.count(reply => reply.contains("\"number\":{number},")) == 1
    )
    expect rita().get("/desk").body.count("/cards/") == 3
  })
}

test "a full disk refuses a new card, and the old ones can still be printed" {
  with_server(() => {
    id = new_card("Ann", safe_rocket())
    set_disk_fault(:full)
    expect enter(entry("Bo", safe_rocket())).status() == 507
    expect card_page(id).status() == 200
    set_disk_fault(:ok)
    expect enter(entry("Bo", safe_rocket())).int_at("number") == 2
  })
}
