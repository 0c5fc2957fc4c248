// Opening a launch, and how its limits apply to cards.
import json
import server/scenarios { anonymous, move_clock, power_loss }
import ./helpers/cards {
  approve, card_json, card_page, desk_rows, enter, first_logged, launch_of, new_card, reasons_of,
  status_of, turn_away,
}
import ./helpers/launches {
  close_launch, closing_note, current_launch, launch_lines, open_launch, over_g,
  seven_cards_at_spring, spring, spring_lines, summer, summer_lines,
}
import ./helpers/server { race, rita, starts_as, with_server }
import ./helpers/typing { post_form, typed_booster }
import /src/pages { lines_of }
import /src/samples { cluster_of, entry, gapped_rocket, safe_rocket, timed_rocket }

with scenarios

const gapped_reasons: List<Text> = [
  "Stage 2 never ignites: it needs an ejection charge, and every motor in stage 1 is plugged.",
  over_g,
  "Stage 3 ignites after a coast of 4 s, over this launch's limit of 2 s.",
]

test "the officer opens one launch at a time, and anyone may read it" {
  with_server(() => {
    expect anonymous().post("/api/launches", spring).status() == 401
    expect current_launch().status() == 404
    move_clock(5m)
    opened = open_launch(spring)
    expect opened.status() == 201
      and opened.body.starts_with(
        `{"number":1,"name":"Spring","max_class":"G","max_coast_ms":2000,"opened_at":"2027-03-01T09:05:`
      )

    second = open_launch(summer)
    expect second.status() == 409 and second.text_at("error") == "launch_open"
    expect current_launch().body == opened.body
  })
}

test "a launch that makes no sense is refused, and nothing opens" {
  with_server(() => {
    for (field, right, wrongs) in [
      ("name", `"Spring"`, [`""`, `" "`, `"A\tB"`, `"\u200eA"`, json.quote("x".repeat(101)), "1"]),
      ("max_class", `"G"`, [`"GG"`, `"g"`, `""`, `"@"`, `"["`, "71"]),
      ("max_coast_ms", "2000", ["-1", "3600001", "1.5", `"2000"`, "null", "true"]),
    ] {
      for wrong in wrongs {
        refusal = open_launch(spring.replace(right, wrong))
        expect refusal.status() == 400 and refusal.text_at("field") == field
      }
    }

    expect open_launch(`{"name":"Spring"}`).status() == 400
    expect open_launch(spring.replace("max_coast_ms", "max_coast")).status() == 400
    expect current_launch().status() == 404
  })
}

test "a launch's coast is 0 to an hour, or is left out" {
  with_server(() => {
    fields = `"max_class":"Z",` + each(`"max_coast_ms":0,`, `"max_coast_ms":3600000,`, "")
    expect open_launch("\{{fields}\"name\":\"Spring\"}").contains("{fields}\"opened_at\"")
  })
}

test "a launch stays open through a restart, midnight and a change of officer" {
  with_server(() => {
    opened = open_launch(spring)
    move_clock(48h)
    power_loss()
    expect starts_as("sam", "sam password") and current_launch().body == opened.body
  })
}

test "when openings race with an approval, one launch opens, and has no approval over its limit" {
  with_server(() => {
    (id, officer) = (new_card("Ann", cluster_of([200_000])), rita())
    calls: List<(Text, Text)> = [
      ("/api/launches", spring),
      ("/api/launches", summer),
      ("/api/cards/{id}/approve", ""),
    ]
    codes = race(officer, calls).map(reply => reply.status())
    expect codes[..2] == if current_launch().contains("Spring") { [201, 409] } else { [409, 201] }
    expect codes[2] == if status_of(id) == "approved" { 200 } else { 409 }
    expect launch_of(id) is none
  })
}

test "a launch's limits apply to every waiting card, and to none that was decided before" {
  with_server(() => {
    expect current_launch().status() == 404
    (one, two) = (new_card("Ann", cluster_of([200_000])), new_card("Bo", cluster_of([200_000])))
    expect reasons_of(one) == [] and reasons_of(two) == [] and approve(rita(), one).status() == 200

    expect open_launch(spring).int_at("number") == 1
    expect reasons_of(two) == [over_g] and desk_rows() == ["Card 2|Bo|Alpha|H|can't fly"]
    refusal = approve(rita(), two)
    expect refusal.status() == 409 and refusal.text_at("error") == "cannot_fly"
    expect status_of(one) == "approved" and reasons_of(one) == []
    expect not card_json(one).contains(`"launch"`) and not card_json(two).contains(`"launch"`)

    three = new_card("Cy", cluster_of([80_000, 80_000]))
    expect reasons_of(three) == [] and approve(rita(), three).int_at("launch") == 1
    four = new_card("Di", cluster_of([80_000, 80_001]))
    expect reasons_of(four) == [over_g]

    five = new_card("Ed", timed_rocket(3_900))
    expect reasons_of(five) == [] and approve(rita(), five).status() == 200
    six = new_card("Flo", timed_rocket(3_901))
    expect reasons_of(six)
      == ["Stage 2 ignites after a coast of 2.001 s, over this launch's limit of 2 s."]

    seven = new_card("Gus", gapped_rocket())
    expect reasons_of(seven) == gapped_reasons
    expect [one, two, three, four, five, six, seven].map(launch_of)
      == [none, none, 1, none, 1, none, none]
  })
}

test "the page, the JSON and the log each give a launch's reasons after the others" {
  with_server(() => {
    _ = open_launch(spring)
    (entered, officer) = (enter(entry("Ann", gapped_rocket())), rita())
    id = entered.text_at("id")
    expect entered.json_at("reasons") == json.encode(gapped_reasons)
    expect lines_of(officer.get("/cards/{id}").body).join("|").contains(gapped_reasons.join("|"))
    expect turn_away(officer, id).json_at("reasons") == json.encode(gapped_reasons)
    expect first_logged(officer).has(gapped_reasons.join(" "))
  })
}

test "a card that's over a limit can't be approved from a page that was opened earlier" {
  with_server(() => {
    (id, officer) = (new_card("Ann", cluster_of([200_000])), rita())
    expect not officer.get("/cards/{id}").body.contains("<button disabled")
    _ = open_launch(spring)
    expect officer.post("/cards/{id}/approve", "", :form).status() == 409
    expect officer.get("/cards/{id}").body.contains("<button disabled")
  })
}

test "the entry form, the desk and a waiting card show the open launch" {
  with_server(() => {
    id = new_card("Ann", safe_rocket())
    (body, lines) = each((spring, spring_lines), (summer, summer_lines))
    for is_open in [false, true] {
      if is_open { _ = open_launch(body) }
      for page in [
        anonymous().get("/"),
        anonymous().post("/draft", typed_booster, :form),
        post_form(typed_booster.replace("8800", "8.8")),
        card_page(id),
        rita().get("/desk"),
      ] {
        expect launch_lines(page) == if is_open { lines } else { [] }
      }
    }
  })
}

test "a decided card's page shows its own launch, and stays the same as others open and close" {
  with_server(() => {
    ids = seven_cards_at_spring()
    _ = close_launch(1)
    shown = ids.map(id => card_page(id))
    expect shown.map(launch_lines) == [List<Text>()] + List.filled(6, spring_lines)
    expect lines_of(shown[1].body)[3..9]
      == ["Entered 2027-03-01 02:00 MST"] + spring_lines + [
        "turned away by rita, 2027-03-01 02:00 MST. {closing_note}",
        "This rocket can't fly.",
        over_g,
      ]

    _ = open_launch(summer)
    for at, id in ids { expect card_page(id).body == shown[at].body }
    _ = close_launch(2)
    for at, id in ids { expect card_page(id).body == shown[at].body }
    expect launch_lines(anonymous().get("/")) == []
  })
}
