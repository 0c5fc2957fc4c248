import ./samples { safe_rocket }

fn row(burn: Str, delay: Str) -> MotorRow { MotorRow { impulse: "5000", burn, delay } }

fn comanche() -> Draft {
  Draft {
    flyer: " Ann ",
    rocket: "Comanche",
    stages: [
      StageDraft { rows: [row(".8", "0"), MotorRow {}, row(" 1.9", "0")] },
      StageDraft { lighter: :timer, delay: "2", rows: [row("1.600", "5")] },
      StageDraft {},
    ],
  }
}

// Returns what the flyer is told about the draft, once it has been edited.
fn mistake(make_edit: fn(edit Draft)) -> Text {
  var draft = comanche()
  make_edit(edit draft)
  _ = draft.finish() catch Mistake(found) { return "{found.text}" }
  ""
}

test "a draft becomes a rocket, without its blank rows and top stages" {
  expect comanche().finish() == ("Ann", safe_rocket())
}

test "a row with only a direction mark in it is blank" {
  var draft = comanche()
  draft.stages[2].rows[0].name = "\u{200e}"
  expect draft.finish() == ("Ann", safe_rocket())
}

test "each way to light a stage is read" {
  expect StageDraft { lighter: :ejection_charge }.ignition("") == :ejection_charge
  expect StageDraft { lighter: :after_burnout, delay: "0.25" }.ignition("")
    == :after_burnout_ms(250)
}

test "a motor is plugged only if the flyer says so" {
  expect read_ejection(each("P", " p")) == some(:plugged)
  expect read_ejection("") is none
}

test "a time is never rounded or guessed" {
  expect read_delay(each("1.8995", "-1", "3600.001", "1,5", "soon", "99999999999999999999")) is none
  expect read_burn_time("0") is none
}

test "a mistake says where it is" {
  expect mistake(draft => draft.flyer = "").starts_with("Give your name")
  expect mistake(draft => draft.rocket = " ").starts_with("Give the rocket's name")
  expect mistake(draft => draft.flyer = "A\tB").starts_with("Your name has a tab")
  expect mistake(draft => draft.rocket = "A\tB").starts_with("The rocket's name has a tab")
  expect mistake(draft => draft.stages[1].rows[0].name = "A\tB")
    .starts_with("Stage 2, motor 1: its name has a tab")
  expect mistake(draft => draft.stages = []).contains("at least one motor")
  expect mistake(draft => draft.stages[0].rows[2].impulse = "8.8")
    .starts_with("Stage 1, motor 3: give its impulse")
  expect mistake(draft => draft.stages[0].rows = []).starts_with("Stage 1: give it 1 to")
  expect mistake(draft => draft.stages[1].lighter = :unchosen).starts_with("Stage 2: choose")
  expect mistake(draft => draft.stages[1].delay = "").starts_with("Stage 2: give its delay")
  expect mistake(draft => draft.stages[1].lighter = :ejection_charge)
    .starts_with("Stage 2: leave its delay blank")
  expect mistake(draft => draft.stages[1].rows[0].impulse = "83886080000")
    .contains("no more impulse than class Z")
}
