// What the field allows at one launch, and the ways that a rocket can go over it. Stages are
// counted from 0 at the bottom.
import ./impulse_class { Class, class_of, limit_of, limits_grow }
import ./rocket { Delay, Rocket }
import ./staging { Burn, are_out_by }

pub data Limits { max_class: Class, max_coast_ms: Delay? }

pub type Excess = class(HighClass) | coast(LongCoast)

pub data HighClass { class: Class, limit: Class }
pub data LongCoast { stage: Size, coast_ms: Int, limit_ms: Int }

// The class comes first, and then each coast from the bottom up.
pub fn excesses(rocket: Rocket, limits: Limits) -> List<Excess> {
  // A rocket passes just when its impulse is within the class, and no stage lights later after the
  // motors below it than the limit allows.
  spec sum = rocket.stages.sum(stage => stage.motors.sum(motor => motor.impulse_mns))
  claim result.is_empty()
    == (sum <= limit_of(Int(limits.max_class)) and every stage in 1..rocket.stages.size {
      not is_late(staging.burns(rocket.stages), stage, limits)
    })

  // Each excess is true, down to the numbers that it names, and each fault has one.
  claim every excess in result {
    is_true_of(excess, rocket, staging.burns(rocket.stages), limits)
  }

  claim if class_of(rocket) > limits.max_class { result.first() is some(:class(_)) }
  claim every stage in 1..rocket.stages.size {
    if is_late(staging.burns(rocket.stages), stage, limits) {
      any excess in result { excess is :coast(long) and long.stage == stage }
    }
  }

  var found = List<Excess>()
  class = class_of(rocket)
  proof limits_grow(Int(class), Int(limits.max_class))
  proof limits_grow(Int(limits.max_class), Int(class) - 1)
  if class > limits.max_class {
    found.push(:class(HighClass { class, limit: limits.max_class }))
  }

  limit_ms = limits.max_coast_ms else return found
  flight = staging.burns(rocket.stages)
  for stage in 1..flight.size {
    if coast(flight, stage) is some(coast_ms) and coast_ms > limit_ms {
      found.push(:coast(LongCoast { stage, coast_ms, limit_ms }))
    }
  }

  found
}

// A stage that lights early, or never, has none.
fn coast(flight: [Burn?], stage: Size) -> Int? {
  require stage < flight.size
  claim if result is some(ms) { is_coast(flight, stage, ms) }
  claim if result is none and flight[stage] is some(burn) and flight[0] is not none and stage > 0 {
    not are_out_by(flight, stage, burn.ignition_ms)
  }

  ignition_ms = (try flight[stage]).ignition_ms
  burnout_ms = try flight[..stage].filter_map(below => below?.burnout_ms).max()
  if ignition_ms < burnout_ms { none } else { ignition_ms - burnout_ms }
}

// What the claims mean. These are written from the rules.

spec fn is_coast(flight: [Burn?], stage: Int, ms: Int) -> Bool {
  0 < stage < flight.size
    and ms >= 0
    and flight[stage] is some(burn)
    and are_out_by(flight, stage, burn.ignition_ms - ms)
    and any lower in 0..stage { flight[lower]?.burnout_ms == burn.ignition_ms - ms }
}

// Whether it lights when everything below it has been out for longer than the limit.
spec fn is_late(flight: [Burn?], stage: Int, limits: Limits) -> Bool {
  0 < stage < flight.size
    and limits.max_coast_ms is some(limit_ms)
    and flight[stage] is some(burn)
    and are_out_by(flight, stage, burn.ignition_ms - limit_ms - 1)
}

spec fn is_true_of(excess: Excess, rocket: Rocket, flight: [Burn?], limits: Limits) -> Bool {
  match excess {
    :class(high) => class_of(rocket) == high.class > high.limit == limits.max_class
    :coast(long) => is_coast(flight, long.stage, long.coast_ms)
      and limits.max_coast_ms == long.limit_ms
      and long.coast_ms > long.limit_ms
  }
}
