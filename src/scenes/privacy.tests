// That a flyer learns nothing of another's card. privacy.stet proves part of this.
import json
import server/scenarios { anonymous, as_user }
import server/two_worlds
import ./helpers/cards { enter_under, new_card }
import ./helpers/server { log_in, post_raw, with_server }
import ./helpers/typing { typed_booster }
import /src/samples { entry, four_stage, safe_rocket, unsafe_rocket }

with scenarios

// `two_worlds` gives outsiders each id that a test client has seen, and a card's id is all that it
// takes to read it. It doesn't see this request or its reply, whose body this returns.
fn post_unseen(path: Str, body: Str, cookie: Str = "") -> Text {
  reply = post_raw(path, body, cookie)
  expect reply.starts_with("HTTP/1.1 20")
  reply.cut_text("\r\n\r\n").1 else ""
}

// Bo does learn that there was a card before his, since his is number 2.
test "nothing that Bo is sent depends on what's on another's card, or on its decision" {
  two_worlds.run(with_server, worlds => {
    (login, bo) = (log_in("rita"), anonymous())
    _ = worlds.secretly_either(
      owner: as_user("rita").with_login(login),
      outsiders: [bo],
      () => {
        id = json.parse(post_unseen("/api/cards", entry("Ann", four_stage()))).at("id").text()
        _ = post_unseen("/api/cards/{id}/approve", "", login.header("set-cookie").cut(';').0)
        bo.get("/")
      },
      () => {
        _ = post_unseen("/api/cards", entry("Bo", unsafe_rocket()))
        bo.get("/")
      },
    )

    own = bo.post("/api/cards", entry("Bo", safe_rocket())).text_at("id")
    _ = bo.post("/cards", typed_booster, :form)
    worlds.also_get(["/cards/{own}", "/api/cards/{own}"])
  })
}

test "a card's address isn't in another card, and a near guess at it finds nothing" {
  with_server(() => {
    (ann, bo) = (new_card("Ann", safe_rocket()), new_card("Bo", safe_rocket()))
    route = each("/cards", "/api/cards")
    own = anonymous().get("{route}/{bo}")
    expect own.contains("Bo") and not own.contains(ann[14..])

    nothing = anonymous().get("{route}/nothing")
    for guess in [
      "1",
      ann[..14],
      ann[..31],
      ann[14..],
      ann[..14] + bo[14..],
      bo[..14] + ann[14..],
    ] {
      reply = anonymous().get("{route}/{guess}")
      expect reply.status() == 404 and reply.body == nothing.body
    }
  })
}

// An id's first 14 digits say when it was made. A counter or a clock in the rest would leave some
// of its digits the same from one card to the next.
test "the last 18 digits of an address all vary" {
  with_server(() => {
    ids = List.filled_by(20, _ => new_card("Ann", safe_rocket()))
    for digit in 14..32 { expect Set.of(ids.map(id => id[digit])).size >= 4 }
  })
}

test "using another flyer's idempotency key doesn't show their card" {
  with_server(() => {
    ann = enter_under(anonymous(), "1", entry("Ann", safe_rocket())).text_at("id")
    reply = enter_under(anonymous(), "1", entry("Bo", safe_rocket()))
    expect reply.status() == 409 and not reply.contains(ann) and not reply.contains("Ann")
  })
}
