// Changing the open launch's limits. limits_form.tests has the desk's form for that.
import server/scenarios { anonymous, move_clock }
import ./helpers/cards { approve, card_page, desk_rows, new_card, reasons_of, status_of, turn_away }
import ./helpers/launches {
  change_limits, close_launch, current_launch, current_limits, desk_form, launch_lines, open_launch,
  over_f, retyped, send_limits, seven_cards_at_spring, spring, spring_lines, windy,
}
import ./helpers/server { cut_power, race, restart, rita, with_server }
import /src/samples { cluster_of, coasting_rocket }

with scenarios

test "waiting cards gain and lose reasons as the limits change" {
  with_server(() => {
    opened = open_launch(spring)
    (one, two) = (new_card("Ann", cluster_of([80_001])), new_card("Bo", coasting_rocket()))
    expect reasons_of(one) == [] and reasons_of(two) == []
    move_clock(5m)
    changed = change_limits(1, windy)
    expect changed.status() == 200 and current_launch().body == changed.body
    expect changed.body == opened.body.replace(`"G","max_coast_ms":2000`, `"F","max_coast_ms":1000`)

    restart()
    expect status_of(one) == "waiting" and status_of(two) == "waiting"
    expect desk_rows() == ["Card 1|Ann|Alpha|G|can't fly", "Card 2|Bo|Coaster|D|can't fly"]
    expect reasons_of(one) == [over_f]
    expect reasons_of(two)
      == ["Stage 2 ignites after a coast of 1.5 s, over this launch's limit of 1 s."]
    for refusal in [approve(rita(), one), approve(rita(), two)] {
      expect refusal.status() == 409 and refusal.text_at("error") == "cannot_fly"
    }

    expect current_launch().body == changed.body
    for _ in 0..2 {
      lifted = change_limits(1, `{"max_class":"F"}`)
      expect lifted.status() == 200
        and lifted.body == changed.body.replace(`"max_coast_ms":1000,`, "")
    }

    expect reasons_of(one) == [over_f] and reasons_of(two) == []

    _ = change_limits(1, `{"max_class":"H","max_coast_ms":0}`)
    expect desk_rows() == ["Card 1|Ann|Alpha|G|passed", "Card 2|Bo|Coaster|D|can't fly"]
    expect approve(rita(), one).int_at("launch") == 1
  })
}

test "a change by a flyer, of an unknown launch or to limits that make no sense is refused" {
  with_server(() => {
    _ = open_launch(spring)
    changed = change_limits(1, windy)
    expect anonymous().post("/api/launches/1/limits", `{"max_class":"Z"}`).status() == 401
    expect change_limits(9, `{"max_class":"Z"}`).status() == 404
    for wrong in [
      `{"max_class":"GG"}`,
      `{"max_coast_ms":500}`,
      `{"max_class":"Z","max_coast_ms":-1}`,
      `{"max_class":"Z","max_coast_ms":null}`,
      `{"max_class":"Z","max_coast_ms":3600001}`,
      `{"max_class":"Z","max_coast":1}`,
      `{"max_class":"Z","name":"Spring"}`,
    ] {
      expect change_limits(1, wrong).status() == 400
    }

    expect current_launch().body == changed.body
  })
}

test "the limits can go below approved cards, which stay as they were" {
  with_server(() => {
    opened = open_launch(spring)
    (one, two) = (new_card("Ann", cluster_of([110_000])), new_card("Bo", cluster_of([110_000])))
    three = new_card("Cy", coasting_rocket())
    expect approve(rita(), one).status() == 200 and approve(rita(), three).status() == 200
    log = rita().get("/log.csv?launch=1").body

    changed = change_limits(1, `{"max_class":"F","max_coast_ms":500}`)
    expect changed.status() == 200
    expect changed.body == opened.body.replace(`"G","max_coast_ms":2000`, `"F","max_coast_ms":500`)
    expect status_of(two) == "waiting" and reasons_of(two) == [over_f]
    refusal = approve(rita(), two)
    expect refusal.status() == 409 and refusal.text_at("error") == "cannot_fly"

    restart()
    expect current_launch().body == changed.body and rita().get("/log.csv?launch=1").body == log
    for id in [one, three] {
      expect status_of(id) == "approved" and reasons_of(id) == []
      expect launch_lines(card_page(id)) == spring_lines
    }

    // Nor do they stand in the way of the desk's form.
    expect send_limits(retyped(desk_form(), "max_class", "E")).header("location") == "/desk"
    expect current_limits() == ("E", 500)
  })
}

test "no decision stops a change, and no decided card or log changes with the limits" {
  with_server(() => {
    (ids, officer) = (seven_cards_at_spring(), rita())
    _ = close_launch(1)
    _ = open_launch(spring)
    (flown, sound, heavy) = (
      new_card("Ann", coasting_rocket()),
      new_card("Bo", coasting_rocket()),
      new_card("Cy", cluster_of([200_000])),
    )

    expect approve(rita(), flown).status() == 200
    for id in [sound, heavy] { _ = turn_away(officer, id) }
    paths = (ids + [flown, sound, heavy]).flat_map<Text>(id => ["/cards/{id}", "/api/cards/{id}"])
      + ["/log.csv", "/log.csv?launch=1", "/log.csv?launch=2"]
    shown = paths.map(path => officer.get(path).body)
    for limits in [`{"max_class":"A","max_coast_ms":0}`, `{"max_class":"Z"}`] {
      expect change_limits(2, limits).status() == 200
      expect paths.map(path => officer.get(path).body) == shown
    }
  })
}

test "whatever fails, both limits change or neither does, and the cards still wait" {
  set_time_limit(120s)
  with_server(() => {
    (id, officer) = (new_card("Ann", cluster_of([80_001])), rita())
    opened = open_launch(spring)
    reply = simulate(() => officer.post("/api/launches/1/limits", windy))
    cut_power()
    is_changed = current_launch().body != opened.body
    if reply.end is :status(200) { expect is_changed }
    if is_changed { expect current_launch().contains(`"F","max_coast_ms":1000,`) }
    expect status_of(id) == "waiting" and reasons_of(id) == if is_changed { [over_f] } else { [] }
  })
}

test "when lower limits race with an approval that's over them, it's before them or refused" {
  with_server(() => {
    (id, officer) = (new_card("Ann", cluster_of([80_001])), rita())
    _ = open_launch(spring)
    calls: List<(Text, Text)> = [("/api/launches/1/limits", windy), ("/api/cards/{id}/approve", "")]
    codes = race(officer, calls).map(reply => reply.status())
    is_approved = status_of(id) == "approved"
    expect codes == [200, if is_approved { 200 } else { 409 }]
    expect current_launch().text_at("max_class") == "F"
    expect reasons_of(id) == if is_approved { [] } else { [over_f] }
    expect (launch_lines(card_page(id)) == spring_lines) == is_approved
  })
}

test "limits that change as the launch closes are wholly before or after that" {
  with_server(() => {
    (id, officer) = (new_card("Ann", cluster_of([80_001])), rita())
    _ = open_launch(spring)
    calls: List<(Text, Text)> = [("/api/launches/1/limits", windy), ("/api/launches/1/close", "")]
    replies = race(officer, calls)
    is_changed = replies[1].text_at("max_class") == "F"
    expect replies[0].status() == if is_changed { 200 } else { 409 }
    expect reasons_of(id) == if is_changed { [over_f] } else { [] }
    expect current_launch().status() == 404
  })
}
