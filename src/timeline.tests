import ./rocket { Stage }
import ./samples { four_stage, plugged, unsafe_rocket }
import ./wording

fn lines(stages: Stages) -> List<Text> {
  events(stages).map(event => "{event.at_ms} {wording.event(event)}")
}

test "the timeline is in order of time, with a cause before its effect" {
  expect lines(unsafe_rocket().stages) == [
    "0 Stage 1 ignites",
    "800 Stage 1, motor 1 burns out",
    "800 Stage 1, motor 1 fires its ejection charge",
    "800 Stage 2 ignites",
    "1900 Stage 1, motor 2 burns out",
    "1900 Stage 1 burns out",
    "1900 Stage 1, motor 2 fires its ejection charge",
    "2400 Stage 2 burns out",
    "7400 Stage 2, motor 1 fires its ejection charge",
  ]
}

test "an upper stage's motors are timed from its own ignition" {
  expect lines(four_stage().stages) == [
    "0 Stage 1 ignites",
    "1650 Stage 1, motor 2 burns out",
    "3100 Stage 1, motor 1 burns out",
    "3100 Stage 1 burns out",
    "4650 Stage 1, motor 2 fires its ejection charge",
    "4650 Stage 2 ignites",
    "5450 Stage 2, motor 2 burns out",
    "6550 Stage 2, motor 1 burns out",
    "6550 Stage 2 burns out",
    "6800 Stage 3 ignites",
    "7500 Stage 3 burns out",
    "8000 Stage 4 ignites",
    "8400 Stage 4 burns out",
    "9500 Stage 3, motor 1 fires its ejection charge",
    "11550 Stage 2, motor 1 fires its ejection charge",
  ]
}

test "the timeline leaves out a stage that never lights" {
  stages: Stages = [
    Stage { motors: [plugged(800)] },
    Stage { ignition: :ejection_charge, motors: [plugged(800)] },
  ]

  expect lines(stages) == ["0 Stage 1 ignites", "800 Stage 1 burns out"]
}
