// Opening, closing and listing launches on the desk. old_data.tests takes a browser through a whole
// launch.
import json
import server/scenarios { move_clock }
import ./helpers/launches { close_launch, current_launch, open_launch, spring, summer, typed_park }
import ./helpers/server { rita, with_server }
import ./helpers/typing { not_allowed }
import /src/pages { form_body, lines_of }

with scenarios

test "on the desk, a launch's name is tidied, and its coast is in seconds or blank" {
  with_server(() => {
    (typed, ms) = each<(Text, Int?)>(("", none), ("+", none), ("0", 0), ("3600", 3_600_000))
    name = " \u{202a}<b>Park</b>\u{202c} ".percent_encode()
    _ = rita().post("/launches", "name={name}&max_class=Z&max_coast={typed}", :form)
    expect current_launch().text_at("name") == "<b>Park</b>"
    expect json.parse(current_launch().body).at("max_coast_ms").opt_int() == ms
    expect rita().get("/desk").body.count("&lt;b&gt;Park") == 2
  })
}

test "a mistake in a launch on the desk is explained, keeps what was typed, and opens nothing" {
  with_server(() => {
    mistakes: List<(Text, List<Text>, Text)> = [
      ("Park", ["", "+", "%E2%80%8E", "x".repeat(101)], "in up to 100 characters"),
      ("Park", ["A%09B", "A%0AB"], not_allowed),
      ("=D", ["=", "=DD", "=d", "=1"], "one capital letter"),
      ("1.5", ["-1", "3600.001", "1.5005", "soon"], "0 to 3600 seconds"),
    ]

    for (right, wrongs, explanation) in mistakes {
      for wrong in wrongs {
        refusal = rita().post("/launches", typed_park.replace(right, wrong), :form)
        expect refusal.status() == 400 and refusal.contains(explanation)
      }
    }

    mistyped = typed_park.replace("1.5", "soon")
    expect form_body(rita().post("/launches", mistyped, :form).body) == mistyped
    expect current_launch().status() == 404
  })
}

test "an old desk neither opens a second launch nor closes a later one" {
  with_server(() => {
    _ = open_launch(spring)
    _ = close_launch(1)
    _ = open_launch(summer)
    refusals = [
      ("/launches", typed_park),
      ("/launches/1/close", ""),
      ("/launches/3/close", ""),
    ].map(((path, body)) => rita().post(path, body, :form))
    expect refusals.map(reply => reply.status()) == [409, 409, 404]
    expect refusals[..2].map(reply => lines_of(reply.body)[1])
      == ["A launch is already open.", "This launch has already closed."]
    expect current_launch().text_at("name") == "Summer"
  })
}

test "the desk lists the launches, newest first, each with a link to its log" {
  with_server(() => {
    for number in 1..=2 {
      _ = open_launch(spring)
      _ = close_launch(number)
      move_clock(24h)
    }

    _ = open_launch(summer)
    desk = rita().get("/desk").body
    expect lines_of(desk).filter(line => line.starts_with("Log of")) == [
      "Log of launch 3, Summer, opened 2027-03-03 02:00 MST",
      "Log of launch 2, Spring, opened 2027-03-02 02:00 MST",
      "Log of launch 1, Spring, opened 2027-03-01 02:00 MST",
    ]

    for number in 1..=3 {
      expect desk.contains("/log.csv?launch={number}\">Log of launch {number}")
    }
  })
}
