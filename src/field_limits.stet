// What the field allows at one launch, and the ways that a rocket can go over it. Stages are
// counted from 0 at the bottom.
import ./impulse_class { class_of }
import ./rocket { Delay, Rocket }
import ./staging { Burn }

pub type Class = Char where it is 'A'..='Z', "must be one capital letter"

pub data Limits { max_class: Class, max_coast_ms: Delay? }

pub type Excess = class(HighClass) | coast(LongCoast)

pub data HighClass { class: Char, limit: Char }
pub data LongCoast { stage: Size, coast_ms: Int, limit_ms: Int }

// The class comes first, and then each coast from the bottom up.
pub fn excesses(rocket: Rocket, limits: Limits) -> List<Excess> {
  var found = List<Excess>()
  class = class_of(rocket)
  if class > limits.max_class {
    found.push(:class(HighClass { class, limit: limits.max_class }))
  }

  limit_ms = limits.max_coast_ms else return found
  flight = staging.burns(rocket.stages)
  for stage in 1..flight.size {
    if coast(flight, stage) is some(coast_ms) and coast_ms > limit_ms {
      found.push(:coast(LongCoast { stage, coast_ms, limit_ms }))
    }
  }

  found
}

// A stage that lights early, or never, has none.
fn coast(flight: [Burn?], stage: Size) -> Int? {
  require stage < flight.size

  ignition_ms = (try flight[stage]).ignition_ms
  burnout_ms = try flight[..stage].filter_map(below => below?.burnout_ms).max()
  if ignition_ms < burnout_ms { none } else { ignition_ms - burnout_ms }
}
