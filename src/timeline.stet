// Every ignition, burnout and ejection charge of a flight, in order.
import ./rocket { Stages }
import ./staging

// A case that holds a number is about that motor of the stage. `burnout` is the whole stage's.
pub type Happening = ignition | motor_burnout(Size) | burnout | ejection(Size)

pub data Event { at_ms: Int, stage: Size, happening: Happening }

pub fn events(stages: Stages) -> List<Event> {
  var found = List<Event>()
  for stage, burn in staging.burns(stages) {
    motors = stages[stage].motors
    found.push(Event { at_ms: burn.ignition_ms, stage, happening: :ignition })

    // A lone motor's burnout is its stage's.
    if motors.size > 1 {
      for index, motor in motors {
        found.push(Event {
          at_ms: burn.ignition_ms + motor.burn_ms,
          stage,
          happening: :motor_burnout(index),
        })
      }
    }

    found.push(Event { at_ms: burn.burnout_ms, stage, happening: :burnout })
    for index, motor in motors {
      time = staging.charge_time(motor) else continue
      found.push(Event { at_ms: burn.ignition_ms + time, stage, happening: :ejection(index) })
    }
  }

  // The sort is stable, so at one instant a burnout or a charge comes before what it lights.
  found.sort_by(event => event.at_ms)
  found
}
