// Motors, rockets and launches for the other tests.
import json
import ./field_limits { Limits }
import ./impulse_class { Class }
import ./launch { Launch }
import ./rocket { BurnTime, Delay, Ejection, Ignition, Impulse, Motor, Rocket, Stage }

pub fn motor(burn_ms: BurnTime, delay_ms: Delay) -> Motor {
  Motor { impulse_mns: 5_000, burn_ms, ejection: :delay_ms(delay_ms) }
}

pub fn plugged(burn_ms: BurnTime) -> Motor {
  Motor { impulse_mns: 5_000, burn_ms, ejection: :plugged }
}

pub const c6: Motor = Motor {
  name: "C6-5",
  impulse_mns: 8_800,
  burn_ms: 1_900,
  ejection: :delay_ms(5_000),
}

const longest_named: Motor = Motor { ..plugged(800), name: "🚀".repeat(24) }

// It has a C6's impulse, with any burn.
pub fn c_motor(burn_ms: BurnTime, ejection: Ejection) -> Motor {
  Motor { impulse_mns: 8_800, burn_ms, ejection }
}

// Each motor is plugged, and burns for 1 s.
pub fn motors_of(impulses: [Impulse]) -> List<Motor> {
  impulses.map(impulse_mns => Motor { ..plugged(1_000), impulse_mns })
}

pub fn cluster_of(impulses: [Impulse]) -> Rocket {
  Rocket { name: "Alpha", stages: [Stage { motors: motors_of(impulses) }] }
}

// The booster's motors burn out at 0.8 s and 1.9 s, and each fires its charge at once.
pub fn two_stage(ignition: Ignition) -> Rocket {
  Rocket {
    name: "Comanche",
    stages: [
      Stage { motors: [motor(800, 0), motor(1_900, 0)] },
      Stage { ignition, motors: [motor(1_600, 5_000)] },
    ],
  }
}

pub fn safe_rocket() -> Rocket { two_stage(:timer_ms(2_000)) }

pub fn unsafe_rocket() -> Rocket { two_stage(:ejection_charge) }

// A sound rocket with each way to light a stage, and a cluster in an upper one. No two of its
// numbers are alike, so one that's shown in another's place is noticed.
pub fn four_stage() -> Rocket {
  Rocket {
    name: "Ladder",
    stages: [
      Stage {
        motors: [
          Motor { name: "E9-P", impulse_mns: 28_500, burn_ms: 3_100, ejection: :plugged },
          Motor { name: "D12-3", impulse_mns: 16_800, burn_ms: 1_650, ejection: :delay_ms(3_000) },
        ],
      },
      Stage {
        ignition: :ejection_charge,
        motors: [
          Motor { name: "C6-5", impulse_mns: 8_800, burn_ms: 1_900, ejection: :delay_ms(5_000) },
          Motor { impulse_mns: 4_300, burn_ms: 800, ejection: :plugged },
        ],
      },
      Stage {
        ignition: :after_burnout_ms(250),
        motors: [Motor { impulse_mns: 2_400, burn_ms: 700, ejection: :delay_ms(2_000) }],
      },
      Stage {
        ignition: :timer_ms(8_000),
        motors: [Motor { impulse_mns: 1_200, burn_ms: 400, ejection: :plugged }],
      },
    ],
  }
}

// Its second and third stages light while the first still burns, and its fourth never lights.
pub fn faulty_rocket() -> Rocket {
  Rocket {
    name: "Hasty",
    stages: [
      Stage { motors: [plugged(5_000)] },
      Stage { ignition: :timer_ms(1_000), motors: [plugged(1_200)] },
      Stage { ignition: :after_burnout_ms(500), motors: [plugged(900)] },
      Stage { ignition: :ejection_charge, motors: [plugged(700)] },
    ],
  }
}

// Its second stage never lights, and a timer lights its third while the first still burns.
pub fn skipping_rocket() -> Rocket {
  Rocket {
    name: "Skipper",
    stages: [
      Stage { motors: [plugged(2_000)] },
      Stage { ignition: :ejection_charge, motors: [plugged(1_000)] },
      Stage { ignition: :timer_ms(500), motors: [plugged(1_200)] },
    ],
  }
}

// Both upper stages light early, and the lower two burn out together, at 5 s.
pub fn tied_rocket() -> Rocket {
  Rocket {
    name: "Tie",
    stages: [
      Stage { motors: [c_motor(5_000, :plugged)] },
      Stage { ignition: :timer_ms(1_000), motors: [c_motor(4_000, :plugged)] },
      Stage { ignition: :timer_ms(2_000), motors: [c_motor(1_000, :plugged)] },
    ],
  }
}

// Its second motor fires its charge at 1 s, and its first burns until 2 s.
pub fn uneven_cluster() -> Rocket {
  motors: List<Motor> = [c_motor(2_000, :delay_ms(0)), c_motor(1_000, :delay_ms(0))]
  Rocket { name: "Uneven", stages: [Stage { motors }] }
}

// It's class H. Its second stage never lights, and its third does after a coast of 4 s.
pub fn gapped_rocket() -> Rocket {
  motors = motors_of([60_000])
  Rocket {
    name: "Gap",
    stages: [
      Stage { motors },
      Stage { ignition: :ejection_charge, motors },
      Stage { ignition: :timer_ms(5_000), motors },
    ],
  }
}

// Its first stage burns out at 1.9 s.
pub fn timed_rocket(timer_ms: Delay) -> Rocket {
  motor = motors_of([8_800])[0]
  Rocket {
    name: "Timed",
    stages: [
      Stage { motors: [motor, Motor { ..motor, burn_ms: 1_900 }] },
      Stage { ignition: :timer_ms(timer_ms), motors: [motor] },
    ],
  }
}

// Each of its two stages has one motor of this impulse, which burns for 1 s.
pub fn coaster(impulse_mns: Impulse, ignition: Ignition) -> Rocket {
  motors = motors_of([impulse_mns])
  Rocket { name: "Coaster", stages: [Stage { motors }, Stage { ignition, motors }] }
}

// It's class D, and coasts for 1.5 s.
pub fn coasting_rocket() -> Rocket { coaster(8_800, :timer_ms(2_500)) }

// Each stage has `width` of this motor, and is lit by the charge below it, or else at the burnout.
pub fn stack(height: Size, width: Size, each_motor: Motor) -> List<Stage> {
  upper: Ignition = if each_motor.ejection is :plugged {
    :after_burnout_ms(0)
  } else {
    :ejection_charge
  }

  List.filled_by(height, index => Stage {
    ignition: if index == 0 { :launch_pad } else { upper },
    motors: List.filled(width, each_motor),
  })
}

// A sound rocket of this size.
pub fn sized_rocket(height: Size, width: Size, each_motor: Motor = longest_named) -> Rocket {
  Rocket { name: "Big", stages: stack(height, width, each_motor) }
}

pub fn launch_up_to(max_class: Class) -> Launch {
  limits = Limits { max_class, max_coast_ms: none }
  Launch { number: 1, name: "Spring", limits, opened_at: Moment.epoch() }
}

// The body of a request for a new card.
pub fn entry(flyer: Str, rocket: Rocket) -> Text {
  json.object().put("flyer", flyer).put("rocket", rocket).finish()
}
