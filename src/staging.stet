// When each stage burns, and the reasons that a rocket can't fly. Times are in milliseconds from
// liftoff, and stages are counted from 0 at the bottom.
import ./rocket { BurnTime, Cluster, Motor, Stage, Stages }

pub data Burn { ignition_ms: Int, burnout_ms: Int }

// `never_lit` is for a stage that needs a charge from motors that are all plugged. One that only
// waits on an unlit stage has no fault of its own.
pub type Reason = early(EarlyIgnition) | never_lit(Size)

// `lower` is the stage below `upper` that burns out last.
pub data EarlyIgnition { upper: Size, ignition_ms: Int, lower: Size, burnout_ms: Int }

// How long after its ignition a motor's charge fires, or none if it's plugged.
pub fn charge_time(motor: Motor) -> Int? {
  match motor.ejection {
    :plugged => none
    :delay_ms(delay) => motor.burn_ms + delay
  }
}

fn first_charge_time(motors: Cluster) -> Int? {
  claim (result is none) == all_plugged(motors)
  claim if result is some(time) { is_first_charge(motors, time) }

  motors.filter_map(motor => charge_time(motor)).min()
}

fn burn_time(motors: Cluster) -> BurnTime {
  claim is_longest_burn(motors, result)

  var longest = motors[0].burn_ms
  for motor in motors { longest = max(longest, motor.burn_ms) }
  longest
}

// A timer runs from liftoff, so it lights its stage even if the one below never lights.
fn ignition_time(stage: Stage, below: Stage, below_burn: Burn?) -> Int? {
  match stage.ignition {
    :launch_pad => 0
    :timer_ms(time) => time
    :after_burnout_ms(delay) => (try below_burn).burnout_ms + delay
    :ejection_charge => (try below_burn).ignition_ms + (try first_charge_time(below.motors))
  }
}

// Returns each stage's burn, or none for a stage that never lights.
pub fn burns(stages: Stages) -> List<Burn?> {
  claim is_flight_of(stages, result)
  claim never panics
  claim terminates

  var flight: List<Burn?> = [Burn { ignition_ms: 0, burnout_ms: burn_time(stages[0].motors) }]
  for upper in 1..stages.size {
    if ignition_time(stages[upper], stages[upper - 1], flight[upper - 1]) is some(ignition_ms) {
      flight.push(Burn { ignition_ms, burnout_ms: ignition_ms + burn_time(stages[upper].motors) })
    } else {
      flight.push(none)
    }
  }

  flight
}

pub fn reasons_not_to_fly(stages: Stages) -> List<Reason> {
  // A rocket is cleared just when every stage lights, and none does while a motor below it burns.
  claim result.is_empty() == is_safe(stages, burns(stages))

  // Each reason is true, down to the stages and times that it names, and each fault has a reason.
  claim every reason in result { is_true_of(reason, stages, burns(stages)) }
  claim every upper in 1..stages.size { covers_faults(result, stages, burns(stages), upper) }
  claim never panics
  claim terminates

  flight = burns(stages)
  var reasons = List<Reason>(), lower: Size = 0, burnout_ms: Int = burn_time(stages[0].motors)
  for upper in 1..stages.size {
    invariant lower < upper and flight[lower]?.burnout_ms == burnout_ms
    invariant are_out_by(flight, upper, burnout_ms)

    // The lowest stage that stays unlit is one that lacks a charge, so it has a reason.
    invariant if reasons.is_empty() {
      every done in 0..upper { flight[done] is not none }
    }

    if stages[upper].ignition is :ejection_charge
        and first_charge_time(stages[upper - 1].motors) is none {
      reasons.push(:never_lit(upper))
    }

    burn = flight[upper] else continue
    if burn.ignition_ms < burnout_ms {
      reasons.push(:early(EarlyIgnition {
        upper,
        ignition_ms: burn.ignition_ms,
        lower,
        burnout_ms,
      }))
    }

    if burn.burnout_ms >= burnout_ms { (lower, burnout_ms) = (upper, burn.burnout_ms) }
  }

  reasons
}

// What the claims mean. These are written from the rules, and call none of the code above.

spec fn is_longest_burn(motors: [Motor], time: Int) -> Bool {
  (every motor in motors { motor.burn_ms <= time })
    and (any motor in motors { motor.burn_ms == time })
}

spec fn all_plugged(motors: [Motor]) -> Bool {
  every motor in motors { motor.ejection is :plugged }
}

spec fn is_first_charge(motors: [Motor], time: Int) -> Bool {
  (every motor in motors {
    if motor.ejection is :delay_ms(delay) { time <= motor.burn_ms + delay }
  })
    and (any motor in motors {
      motor.ejection is :delay_ms(delay) and time == motor.burn_ms + delay
    })
}

spec fn is_ignition(stage: Stage, below: Stage, below_burn: Burn?, time: Int) -> Bool {
  match stage.ignition {
    :launch_pad => time == 0
    :timer_ms(timer) => time == timer
    :after_burnout_ms(delay) => below_burn is some(burn) and time == burn.burnout_ms + delay
    :ejection_charge =>
      below_burn is some(burn) and is_first_charge(below.motors, time - burn.ignition_ms)
  }
}

spec fn lacks_charge(stage: Stage, below: Stage) -> Bool {
  stage.ignition is :ejection_charge and all_plugged(below.motors)
}

spec fn stays_unlit(stage: Stage, below: Stage, below_burn: Burn?) -> Bool {
  lacks_charge(stage, below)
    or (below_burn is none and stage.ignition is :ejection_charge | :after_burnout_ms(_))
}

spec fn is_flight_of(stages: [Stage], flight: [Burn?]) -> Bool {
  1 <= flight.size == stages.size
    and flight[0]?.ignition_ms == 0
    and (every i in 0..flight.size {
      if flight[i] is some(burn) {
        is_longest_burn(stages[i].motors, burn.burnout_ms - burn.ignition_ms)
      }
    })
    and every i in 1..flight.size {
      match flight[i] {
        some(burn) => is_ignition(stages[i], stages[i - 1], flight[i - 1], burn.ignition_ms)
        none => stays_unlit(stages[i], stages[i - 1], flight[i - 1])
      }
    }
}

spec fn is_safe(stages: [Stage], flight: [Burn?]) -> Bool {
  flight.size == stages.size and every upper in 0..flight.size {
    flight[upper] is some(burn) and every lower in 0..upper {
      flight[lower] is some(below) and every motor in stages[lower].motors {
        below.ignition_ms + motor.burn_ms <= burn.ignition_ms
      }
    }
  }
}

// Whether each stage that lights below `upper` has burned out by this time.
pub spec fn are_out_by(flight: [Burn?], upper: Int, time: Int) -> Bool {
  every lower in 0..min(upper, flight.size) {
    if flight[lower] is some(below) { below.burnout_ms <= time }
  }
}

spec fn is_true_of(reason: Reason, stages: [Stage], flight: [Burn?]) -> Bool {
  match reason {
    :never_lit(upper) => 0 < upper < stages.size and lacks_charge(stages[upper], stages[upper - 1])
    :early(early) => early.lower < early.upper < flight.size
      and flight[early.upper]?.ignition_ms == early.ignition_ms
      and flight[early.lower]?.burnout_ms == early.burnout_ms
      and early.ignition_ms < early.burnout_ms
      and are_out_by(flight, early.upper, early.burnout_ms)
  }
}

spec fn covers_faults(reasons: [Reason], stages: [Stage], flight: [Burn?], upper: Int) -> Bool {
  0 < upper < flight.size == stages.size
    and (if lacks_charge(stages[upper], stages[upper - 1]) {
      any reason in reasons { reason is :never_lit(stage) and stage == upper }
    })
    and (if flight[upper] is some(burn) and not are_out_by(flight, upper, burn.ignition_ms) {
      any reason in reasons { reason is :early(early) and early.upper == upper }
    })
}
