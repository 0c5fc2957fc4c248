// The limit of 600 tries an hour from one address.
import server/scenarios { anonymous, wait }
import ./helpers/cards { enter, enter_under }
import ./helpers/server { from_address, proxied, restart, with_server }
import ./helpers/typing { filled_in, open_form, post_form, send_form, typed_booster }
import /src/pages { lines_of }
import /src/samples { entry, safe_rocket }

with scenarios

test "one address may enter 600 cards in any hour, by the form and the JSON together" {
  set_time_limit(120s)
  with_server(() => {
    restart(proxied)
    (field, body) = (from_address("203.0.113.1"), entry("Ann", safe_rocket()))
    id = field.post("/api/cards", body).text_at("id")
    wait(30m)
    for _ in 1..300 { expect field.post("/api/cards", body).status() == 201 }
    for _ in 0..300 {
      expect field.post("/cards", typed_booster, :form).status() == 303
    }

    expect field.post("/api/cards", body).status() == 429
    refusal = field.post("/cards", typed_booster, :form)
    expect refusal.status() == 429
    expect lines_of(refusal.body)[1]
      == "There have been too many tries from your network. Wait a while, and try again."
    expect field.get("/cards/{id}").status() == 200
    expect from_address("203.0.113.2").post("/api/cards", body).int_at("number") == 601

    // Only the first card is then an hour old.
    wait(29m)
    expect field.post("/api/cards", body).status() == 429
    wait(1m)
    expect field.post("/api/cards", body).int_at("number") == 602
    expect field.post("/api/cards", body).status() == 429
  })
}

test "refused entries use up the tries, which a new row doesn't need and a restart gives back" {
  set_time_limit(120s)
  with_server(() => {
    for _ in 0..600 { expect enter(`{}`).status() == 400 }
    good = entry("Ann", safe_rocket())
    expect enter(good).status() == 429
    taller = anonymous().post("/draft", typed_booster, :form)
    expect taller.status() == 200 and taller.contains("Stage 2")

    restart()
    entered = enter(good)
    expect entered.status() == 201 and entered.int_at("number") == 1
  })
}

test "a repeat of a form counts as a try" {
  set_time_limit(120s)
  with_server(() => {
    body = filled_in(open_form())
    id = send_form(body)
    for _ in 1..600 { expect send_form(body) == id }
    expect post_form(body).status() == 429
  })
}

test "a repeat under a key counts as a try, and gets its card once the hour is up" {
  set_time_limit(120s)
  with_server(() => {
    body = entry("Ann", safe_rocket())
    for _ in 0..600 {
      expect enter_under(anonymous(), "key", body).int_at("number") == 1
    }

    expect enter_under(anonymous(), "key", body).status() == 429
    wait(1h)
    expect enter_under(anonymous(), "key", body).int_at("number") == 1
  })
}
