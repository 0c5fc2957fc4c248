import ./field_limits { HighClass, LongCoast }
import ./staging { EarlyIgnition }

test ignition {
  :launch_pad            => "on the launch pad"
  :ejection_charge       => "by an ejection charge from the stage below"
  :timer_ms(2_000)       => "by a timer, 2 s after liftoff"
  :after_burnout_ms(250) => "0.25 s after the stage below burns out"
}

test "a reason names the stage that's still burning, however far below it is" {
  expect reason(:early(EarlyIgnition { upper: 3, ignition_ms: 2_500, lower: 1, burnout_ms: 5_000 }))
    == "Stage 4 ignites at 2.5 s, before stage 2 burns out at 5 s."
}

test "a reason names the stage that never lights, and the plugged one below it" {
  expect reason(:never_lit(2))
    == "Stage 3 never ignites: it needs an ejection charge, and every motor in stage 2 is plugged."
}

test "a reason names what's over the launch's limit, and the limit" {
  expect excess(:class(HighClass { class: 'H', limit: 'G' }))
    == "Class H is over this launch's limit of class G."
  expect excess(:coast(LongCoast { stage: 1, coast_ms: 7_000, limit_ms: 2_000 }))
    == "Stage 2 ignites after a coast of 7 s, over this launch's limit of 2 s."
}

// No flight lasts longer than a burn and a delay of an hour each, in each of ten stages.
type FlightTime = Int where 0 <= it <= 72_000_000

test "a time is shown to the millisecond" (ms: FlightTime) {
  (whole, fraction) = (seconds(ms).strip_suffix(" s") else "").cut('.')
  expect "{whole}{(fraction else "").pad_end(3, '0')}".to_int() == ms
}
