// Rockets for the other tests.
import json
import ./rocket { BurnTime, Delay, Ignition, Motor, Rocket, Stage }

pub fn motor(burn_ms: BurnTime, delay_ms: Delay) -> Motor {
  Motor { impulse_mns: 5_000, burn_ms, ejection: :delay_ms(delay_ms) }
}

pub fn plugged(burn_ms: BurnTime) -> Motor {
  Motor { impulse_mns: 5_000, burn_ms, ejection: :plugged }
}

// The booster's motors burn out at 0.8 s and 1.9 s, and each fires its charge at once.
pub fn two_stage(ignition: Ignition) -> Rocket {
  Rocket {
    name: "Comanche",
    stages: [
      Stage { motors: [motor(800, 0), motor(1_900, 0)] },
      Stage { ignition, motors: [motor(1_600, 5_000)] },
    ],
  }
}

pub fn safe_rocket() -> Rocket { two_stage(:timer_ms(2_000)) }

pub fn unsafe_rocket() -> Rocket { two_stage(:ejection_charge) }

// The body of a request for a new card.
pub fn entry(flyer: Str, rocket: Rocket) -> Text {
  json.object().put("flyer", flyer).put("rocket", rocket).finish()
}
