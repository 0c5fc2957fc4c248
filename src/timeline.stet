// Every ignition, burnout and ejection charge of a flight, in order.
import ./rocket { Cluster, Motor, Stages }
import ./staging { Burn }

// A case that holds a number is about that motor of the stage. `burnout` is the whole stage's.
pub type Happening = ignition | motor_burnout(Size) | burnout | ejection(Size)

pub data Event { at_ms: Int, stage: Size, happening: Happening }

pub fn events(stages: Stages) -> List<Event> {
  // Each event happens when it's said to, none is left out or repeated, and they're in order.
  spec flight = staging.burns(stages)
  claim every event in result {
    event.stage < stages.size
      and flight[event.stage] is some(burn)
      and happens_in(event, stages[event.stage].motors, burn)
  }

  claim every stage in 0..stages.size {
    flight[stage] is none or lists_stage(result, stage, stages[stage].motors)
  }

  claim has_no_repeat(result)
  claim every i in 1..result.size { result[i - 1].at_ms <= result[i].at_ms }

  // A timer runs whatever happens below it. This doesn't rest on `staging.burns`.
  claim every index, stage in stages {
    if stage.ignition is :timer_ms(time) {
      result.has(Event { at_ms: time, stage: index, happening: :ignition })
    }
  }

  var found = List<Event>()
  for stage, burn in staging.burns(stages) {
    invariant every event in found { event.stage < stage }
    invariant every done in 0..stage {
      flight[done] is none or lists_stage(found, done, stages[done].motors)
    }

    found.append(stage_events(stage, stages[stage].motors, burn else continue))
  }

  // The sort is stable, so at one instant a burnout or a charge comes before what it lights.
  found.sort_by(event => event.at_ms)
  found
}

fn stage_events(stage: Size, motors: Cluster, burn: Burn) -> List<Event> {
  claim every event in result { event.stage == stage and happens_in(event, motors, burn) }
  claim lists_stage(result, stage, motors)
  claim has_no_repeat(result)

  var found: List<Event> = [Event { at_ms: burn.ignition_ms, stage, happening: :ignition }]

  // A lone motor's burnout is its stage's.
  if motors.size > 1 {
    for index, motor in motors {
      invariant every done in 0..index { lists(found, stage, :motor_burnout(done)) }
      invariant every event in found {
        event.happening is :ignition or (event.happening is :motor_burnout(done) and done < index)
      }

      found.push(Event {
        at_ms: burn.ignition_ms + motor.burn_ms,
        stage,
        happening: :motor_burnout(index),
      })
    }
  }

  found.push(Event { at_ms: burn.burnout_ms, stage, happening: :burnout })
  for index, motor in motors {
    invariant every done in 0..index {
      motors[done].ejection is :plugged or lists(found, stage, :ejection(done))
    }

    invariant every event in found {
      if event.happening is :ejection(done) { done < index }
    }

    time = staging.charge_time(motor) else continue
    found.push(Event { at_ms: burn.ignition_ms + time, stage, happening: :ejection(index) })
  }

  found
}

// What the claims mean. These call none of the code above, and `staging.burns` has its own claim.

spec fn happens_in(event: Event, motors: [Motor], burn: Burn) -> Bool {
  match event.happening {
    :ignition => event.at_ms == burn.ignition_ms
    :burnout => event.at_ms == burn.burnout_ms
    :motor_burnout(index) =>
      motors.get(index) is some(motor) and event.at_ms == burn.ignition_ms + motor.burn_ms
    :ejection(index) => motors.get(index) is some(motor)
      and motor.ejection is :delay_ms(delay)
      and event.at_ms == burn.ignition_ms + motor.burn_ms + delay
  }
}

spec fn has_no_repeat(events: [Event]) -> Bool {
  every j in 0..events.size {
    every i in 0..j { events[i] != events[j] }
  }
}

spec fn lists(events: [Event], stage: Int, happening: Happening) -> Bool {
  any event in events { event.stage == stage and event.happening == happening }
}

spec fn lists_stage(events: [Event], stage: Int, motors: [Motor]) -> Bool {
  lists(events, stage, :ignition)
    and lists(events, stage, :burnout)
    and every index, motor in motors {
      (motors.size == 1 or lists(events, stage, :motor_burnout(index)))
        and (motor.ejection is :plugged or lists(events, stage, :ejection(index)))
    }
}
