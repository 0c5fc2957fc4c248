// When each stage burns, and the reasons that a rocket can't fly. Times are in milliseconds from
// liftoff, and stages are counted from 0 at the bottom.
import ./rocket { BurnTime, Cluster, Motor, Stage, Stages }

pub data Burn { ignition_ms: Int, burnout_ms: Int }

pub type Reason = early(EarlyIgnition) | never_lit(Size)

// `lower` is the stage below `upper` that burns out last.
pub data EarlyIgnition { upper: Size, ignition_ms: Int, lower: Size, burnout_ms: Int }

// How long after its ignition a motor's charge fires, or none if it's plugged.
pub fn charge_time(motor: Motor) -> Int? {
  match motor.ejection {
    :plugged => none
    :delay_ms(delay) => motor.burn_ms + delay
  }
}

fn first_charge_time(motors: Cluster) -> Int? {
  claim (result is none) == all_plugged(motors)
  claim if result is some(time) { is_first_charge(motors, time) }

  motors.filter_map(motor => charge_time(motor)).min()
}

fn burn_time(motors: Cluster) -> BurnTime {
  claim is_longest_burn(motors, result)

  var longest = motors[0].burn_ms
  for motor in motors { longest = max(longest, motor.burn_ms) }
  longest
}

// Returns each stage's burn, up to the first stage that nothing lights.
pub fn burns(stages: Stages) -> List<Burn> {
  claim is_flight_of(stages, result)
  claim never panics
  claim terminates

  var lit: List<Burn> = [Burn { ignition_ms: 0, burnout_ms: burn_time(stages[0].motors) }]
  for upper in 1..stages.size {
    below = lit[upper - 1]
    ignition_ms = match stages[upper].ignition {
      :launch_pad => 0
      :timer_ms(time) => time
      :after_burnout_ms(delay) => below.burnout_ms + delay
      :ejection_charge =>
        below.ignition_ms + (first_charge_time(stages[upper - 1].motors) else break)
    }

    lit.push(Burn { ignition_ms, burnout_ms: ignition_ms + burn_time(stages[upper].motors) })
  }

  lit
}

pub fn reasons_not_to_fly(stages: Stages) -> List<Reason> {
  // A rocket is cleared just when every stage lights, and none does while a motor below it burns.
  claim result.is_empty() == is_safe(stages, burns(stages))

  // Each reason is true, down to the stages and times that it names, and each fault has a reason.
  claim every reason in result { is_true_of(reason, stages, burns(stages)) }
  claim covers_faults(result, stages, burns(stages))
  claim never panics
  claim terminates

  lit = burns(stages)
  var reasons = List<Reason>(), lower: Size = 0
  for upper in 1..lit.size {
    invariant lower < upper and every i in 0..upper { lit[i].burnout_ms <= lit[lower].burnout_ms }
    invariant every reason in reasons { is_true_of(reason, stages, lit) }
    invariant every done in 0..upper {
      if is_early(lit, done) { blames(reasons, done) }
    }

    (ignition_ms, burnout_ms) = (lit[upper].ignition_ms, lit[lower].burnout_ms)
    if ignition_ms < burnout_ms {
      reasons.push(:early(EarlyIgnition { upper, ignition_ms, lower, burnout_ms }))
    }

    if lit[upper].burnout_ms >= burnout_ms { lower = upper }
  }

  if lit.size < stages.size { reasons.push(:never_lit(lit.size)) }
  reasons
}

// What the claims mean. These are written from the rules, and call none of the code above.

spec fn is_longest_burn(motors: [Motor], time: Int) -> Bool {
  (every motor in motors { motor.burn_ms <= time })
    and (any motor in motors { motor.burn_ms == time })
}

spec fn all_plugged(motors: [Motor]) -> Bool {
  every motor in motors { motor.ejection is :plugged }
}

spec fn is_first_charge(motors: [Motor], time: Int) -> Bool {
  (every motor in motors {
    if motor.ejection is :delay_ms(delay) { time <= motor.burn_ms + delay }
  })
    and (any motor in motors {
      motor.ejection is :delay_ms(delay) and time == motor.burn_ms + delay
    })
}

spec fn is_ignition(stage: Stage, below: Stage, below_burn: Burn, time: Int) -> Bool {
  match stage.ignition {
    :launch_pad => time == 0
    :timer_ms(timer) => time == timer
    :after_burnout_ms(delay) => time == below_burn.burnout_ms + delay
    :ejection_charge => is_first_charge(below.motors, time - below_burn.ignition_ms)
  }
}

spec fn is_flight_of(stages: [Stage], lit: [Burn]) -> Bool {
  1 <= lit.size <= stages.size
    and lit[0].ignition_ms == 0
    and (every i in 0..lit.size {
      is_longest_burn(stages[i].motors, lit[i].burnout_ms - lit[i].ignition_ms)
    })
    and (every i in 1..lit.size {
      is_ignition(stages[i], stages[i - 1], lit[i - 1], lit[i].ignition_ms)
    })
    and (lit.size == stages.size
      or (stages[lit.size].ignition is :ejection_charge
        and all_plugged(stages[lit.size - 1].motors)))
}

spec fn is_safe(stages: [Stage], lit: [Burn]) -> Bool {
  lit.size == stages.size and every upper in 0..lit.size {
    every lower in 0..upper {
      every motor in stages[lower].motors {
        lit[lower].ignition_ms + motor.burn_ms <= lit[upper].ignition_ms
      }
    }
  }
}

spec fn is_true_of(reason: Reason, stages: [Stage], lit: [Burn]) -> Bool {
  match reason {
    :never_lit(stage) => stage == lit.size and stage < stages.size
    :early(early) => early.lower < early.upper < lit.size
      and early.ignition_ms == lit[early.upper].ignition_ms
      and early.burnout_ms == lit[early.lower].burnout_ms
      and early.ignition_ms < early.burnout_ms
      and every below in lit[..early.upper] { below.burnout_ms <= early.burnout_ms }
  }
}

spec fn is_early(lit: [Burn], upper: Int) -> Bool {
  0 <= upper < lit.size and any lower in 0..upper { lit[upper].ignition_ms < lit[lower].burnout_ms }
}

spec fn blames(reasons: [Reason], upper: Int) -> Bool {
  any reason in reasons { reason is :early(early) and early.upper == upper }
}

spec fn covers_faults(reasons: [Reason], stages: [Stage], lit: [Burn]) -> Bool {
  (every upper in 0..lit.size {
    if is_early(lit, upper) { blames(reasons, upper) }
  }) and (lit.size == stages.size or any reason in reasons { reason is :never_lit(_) })
}
