// Building a rocket on the entry form. resent_forms.tests has forms that are sent again.
import json
import server/scenarios { anonymous }
import ./helpers/cards { card_json, desk_rows, none_waiting }
import ./helpers/server { rita, with_server }
import ./helpers/typing {
  add_motor, hidden_fields, open_form, post_form, send_form, typed_booster, typed_sustainer,
}
import /src/pages { form_body, lines_of }
import /src/rocket { Rocket }
import /src/samples { four_stage }

with scenarios

const typed_four_stage: List<Text> = [
  "flyer=Ann&rocket=Ladder",
  "stage=0&name=E9-P&impulse=28500&burn=3.1&delay=P",
  "stage=0&name=D12-3&impulse=16800&burn=1.65&delay=3",
  "lighter=ejection_charge&stage_delay=",
  "stage=1&name=C6-5&impulse=8800&burn=1.9&delay=5",
  "stage=1&name=&impulse=4300&burn=0.8&delay=P",
  "lighter=after_burnout&stage_delay=0.25",
  "stage=2&name=&impulse=2400&burn=0.7&delay=2",
  "lighter=timer&stage_delay=8",
  "stage=3&name=&impulse=1200&burn=0.4&delay=P",
]

fn is_disabled(form: Str, button: Str) -> Bool {
  (before, after) = form.cut_text(">{button}</button>")
  expect after is not none
  (before.cut_last('<').1 else "").contains("disabled")
}

test "a flyer builds a rocket on the form, and lands on its card" {
  with_server(() => {
    var browser = anonymous().with_cookies()
    expect browser.get("/").body.count(`name="impulse"`) == 1
    taller = browser.post("/draft", typed_booster).body
    expect taller.contains("Stage 2") and taller.contains(`value="C6-0"`)
    wider = browser.post("/draft", "{typed_booster}&{typed_sustainer}&add_to_stage=0").body
    expect wider.count(`name="stage" value="0"`) == 2 and wider.count(`name="stage" value="1"`) == 1
    expect wider.contains("'ejection_charge' selected")

    card = browser.post("/cards", "{typed_booster}&{typed_sustainer}")
    expect card.contains("Flight card 1") and card.contains("Class <b>C</b> 10,000 mNs")
    expect card.contains("1.9 s</td><td>Stage 2 ignites") and card.contains("plugged")
  })
}

test "what's typed stays under its own heading on the form, and is the rocket that's checked" {
  with_server(() => {
    typed = hidden_fields(open_form()) + typed_four_stage.join("&")
    form = anonymous().post("/draft", "{typed}&add_to_stage=3", :form).body
    expect form_body(form) == "{typed}&stage=3&name=&impulse=&burn=&delay="
    expect lines_of(form)
      .has("Motor|Name (optional)|Impulse (mNs)|Burn time (s)|Ejection delay (s)")

    card = card_json(send_form(form_body(form)))
    expect card.text_at("flyer") == "Ann"
    expect json.decode<Rocket>(card.json_at("rocket")) == four_stage()
  })
}

test "a mistake on the form keeps what was typed, and saves nothing" {
  with_server(() => {
    again = post_form(typed_booster.replace("8800", "8.8"))
    expect again.status() == 400
      and again.contains("Stage 1, motor 1")
      and again.contains(`value="8.8"`)
    for extra in ["stage=0", "burn=1", "lighter=timer", "stage=1&name=&impulse=&burn=&delay="] {
      expect post_form("{typed_booster}&{extra}").status() == 400
    }

    expect anonymous().post("/draft", "{typed_booster}&add_to_stage=1", :form).status() == 400
    expect rita().get("/desk").contains(none_waiting)
  })
}

test "a blank stage below another is a mistake, and isn't left out" {
  with_server(() => {
    blank = "lighter=timer&stage_delay=2&stage=1&name=&impulse=&burn=&delay="
    top = "lighter=timer&stage_delay=3&stage=2&name=&impulse=8800&burn=1&delay=P"
    refusal = post_form("{typed_booster}&{blank}&{top}")
    expect refusal.status() == 400 and refusal.contains("Stage 2: give it 1 to 100 motors.")
    expect desk_rows() == []
  })
}

test "the form offers no eleventh stage, and no 101st motor" {
  with_server(() => {
    var tall = open_form(), wide = open_form()
    for _ in 1..10 {
      expect not is_disabled(tall, "Add a stage")
      tall = anonymous().post("/draft", form_body(tall), :form).body
    }

    expect tall.count("<legend>Stage") == 10 and is_disabled(tall, "Add a stage")

    for _ in 1..100 {
      expect not is_disabled(wide, "Add a motor")
      wide = add_motor(wide)
    }

    expect wide.count(`name="impulse"`) == 100 and is_disabled(wide, "Add a motor")
    expect not is_disabled(wide, "Add a stage")
  })
}
