// What a card shows, as JSON and on its printed page.
import json
import server/scenarios { move_clock }
import ./helpers/cards {
  approve, card_json, card_lines, card_page, enter, first_logged, new_card, reasons_of, turn_away,
}
import ./helpers/server { rita, with_server }
import /src/rocket { Rocket }
import /src/samples {
  entry, faulty_rocket, four_stage, safe_rocket, skipping_rocket, tied_rocket, uneven_cluster,
  unsafe_rocket,
}

with scenarios

const motor_columns = "Motor|Name|Impulse|Burn time|Ejection delay"

test "a card is found only by its id" {
  with_server(() => {
    expect card_json(new_card("Ann", safe_rocket())).text_at("flyer") == "Ann"
    expect card_json("1").text_at("error") == "not_found"
    missing = card_page("1")
    expect missing.status() == 404 and missing.header("content-type").starts_with("text/html")
  })
}

test "a card gives the rocket's total impulse and class" {
  with_server(() => {
    card = enter(entry("Ann", safe_rocket()))
    expect card.int_at("total_impulse_mns") == 15_000 and card.text_at("class") == "D"
  })
}

test "a card lists the reasons that its rocket can't fly" {
  with_server(() => {
    expect enter(entry("Ann", safe_rocket())).json_at("reasons") == "[]"
    expect enter(entry("Bo", unsafe_rocket())).json_at("reasons")
      == `["Stage 2 ignites at 0.8 s, before stage 1 burns out at 1.9 s."]`
  })
}

test "a card has the flight's timeline" {
  with_server(() => {
    card = enter(entry("Ann", safe_rocket()))
    expect card.int_at("timeline.size") == 9
    expect card.json_at("timeline.6") == `{"at_ms":2000,"event":"Stage 2 ignites"}`
  })
}

test "a card's JSON has the design as it was entered, and who decided it when" {
  with_server(() => {
    id = new_card("Ann", four_stage())
    move_clock(5m)
    _ = approve(rita(), id)
    card = card_json(id)
    expect json.decode<Rocket>(card.json_at("rocket")) == four_stage()
    expect card.text_at("id") == id and card.text_at("officer") == "rita"
    expect card.text_at("entered_at").starts_with("2027-03-01T09:00:")
    expect card.text_at("decided_at").starts_with("2027-03-01T09:05:")
  })
}

test "the printed card shows the class, the motors, the timeline and the reasons" {
  with_server(() => {
    card = card_page(new_card("<b>Ann</b>", unsafe_rocket()))
    for text in [
      "Class <b>D</b> 15,000 mNs",
      "Entered 2027-03-01 02:00 MST",
      "<li>Stage 2 ignites at 0.8 s, before stage 1 burns out at 1.9 s.</li>",
      "Stage 2, lit by an ejection charge from the stage below",
      "1.9 s</td><td>Stage 1 burns out",
      "&lt;b&gt;Ann&lt;/b&gt;",
    ] {
      expect card.body.contains(text)
    }

    safe = card_page(new_card("Bo", safe_rocket()))
    expect safe.contains("found no reason not to fly") and not safe.contains("can't fly")
  })
}

test "every line of a printed card is right, with each number under its own heading" {
  with_server(() => {
    id = new_card("Ann", four_stage())
    move_clock(5m)
    _ = approve(rita(), id)
    expect card_lines(id) == [
      "Class F 62,000 mNs",
      "Flight card 1: Ladder",
      "Flyer: Ann",
      "Entered 2027-03-01 02:00 MST",
      "approved by rita, 2027-03-01 02:05 MST.",
      "The staging check found no reason not to fly.",
      "Stage 1, lit on the launch pad",
      motor_columns,
      "1|E9-P|28,500 mNs|3.1 s|plugged",
      "2|D12-3|16,800 mNs|1.65 s|3 s",
      "Stage 2, lit by an ejection charge from the stage below",
      motor_columns,
      "1|C6-5|8,800 mNs|1.9 s|5 s",
      "2||4,300 mNs|0.8 s|plugged",
      "Stage 3, lit 0.25 s after the stage below burns out",
      motor_columns,
      "1||2,400 mNs|0.7 s|2 s",
      "Stage 4, lit by a timer, 8 s after liftoff",
      motor_columns,
      "1||1,200 mNs|0.4 s|plugged",
      "Timeline",
      "From liftoff|Event",
      "0 s|Stage 1 ignites",
      "1.65 s|Stage 1, motor 2 burns out",
      "3.1 s|Stage 1, motor 1 burns out",
      "3.1 s|Stage 1 burns out",
      "4.65 s|Stage 1, motor 2 fires its ejection charge",
      "4.65 s|Stage 2 ignites",
      "5.45 s|Stage 2, motor 2 burns out",
      "6.55 s|Stage 2, motor 1 burns out",
      "6.55 s|Stage 2 burns out",
      "6.8 s|Stage 3 ignites",
      "7.5 s|Stage 3 burns out",
      "8 s|Stage 4 ignites",
      "8.4 s|Stage 4 burns out",
      "9.5 s|Stage 3, motor 1 fires its ejection charge",
      "11.55 s|Stage 2, motor 1 fires its ejection charge",
    ]
  })
}

test "a timer still lights its stage when the stage below never lights" {
  with_server(() => {
    lines = card_lines(new_card("Ann", skipping_rocket()))
    expect lines[5..9] == [
      "This rocket can't fly.",
      "Stage 2 never ignites: it needs an ejection charge, and every motor in stage 1 is plugged.",
      "Stage 3 ignites at 0.5 s, before stage 1 burns out at 2 s.",
      "Stage 1, lit on the launch pad",
    ]

    expect lines.last_items(5) == [
      "From liftoff|Event",
      "0 s|Stage 1 ignites",
      "0.5 s|Stage 3 ignites",
      "1.7 s|Stage 3 burns out",
      "2 s|Stage 1 burns out",
    ]
  })
}

test "of two stages below that burn out together, a reason names the upper" {
  with_server(() => {
    id = new_card("Ann", tied_rocket())
    expect card_json(id).text_at("class") == "E"
    expect reasons_of(id) == [
      "Stage 2 ignites at 1 s, before stage 1 burns out at 5 s.",
      "Stage 3 ignites at 2 s, before stage 2 burns out at 5 s.",
    ]
  })
}

test "a charge that fires under thrust is on the timeline, and is no reason not to fly" {
  with_server(() => {
    id = new_card("Ann", uneven_cluster())
    expect card_lines(id).has("1 s|Stage 1, motor 2 fires its ejection charge")
    expect card_lines(id).has("2 s|Stage 1 burns out")
    expect reasons_of(id) == [] and approve(rita(), id).text_at("status") == "approved"
  })
}

test "the page, the JSON and the log each give all of a rocket's reasons" {
  with_server(() => {
    reasons: List<Text> = [
      "Stage 2 ignites at 1 s, before stage 1 burns out at 5 s.",
      "Stage 3 ignites at 2.7 s, before stage 1 burns out at 5 s.",
      "Stage 4 never ignites: it needs an ejection charge, and every motor in stage 3 is plugged.",
    ]

    (id, officer) = (new_card("Ann", faulty_rocket()), rita())
    expect card_lines(id)[4..10]
      == ["Waiting for the range safety officer.", "This rocket can't fly."]
        + reasons
        + ["Stage 1, lit on the launch pad"]
    expect turn_away(officer, id).json_at("reasons") == json.encode(reasons)
    expect first_logged(officer).has(reasons.join(" "))
  })
}
