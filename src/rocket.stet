// A rocket's design, as its flyer enters it. Each type tests its own range as it's read.
import json { Json }
import unicode

// These are far beyond any hobby rocket. They only bound what one request can store.
pub const max_stages = 10
pub const max_motors_per_stage = 100
pub const max_time_ms = 3_600_000

// Class Z ends here, and a larger sum would have no letter.
pub const max_impulse_mns = 2_500 * (1 << 25)

pub type Impulse = Int where 1 <= it <= max_impulse_mns
pub type BurnTime = Int where 1 <= it <= max_time_ms
pub type Delay = Int where 0 <= it <= max_time_ms

pub type Line = Text
  where not it.char_list().any(char => char.is_unsafe_to_print()),
    "has a control character, such as a tab or a direction mark, and such characters aren't allowed"

pub type Name = Line where fits(it, 100), "must be one line of 1 to 100 characters"

// Such as "C6-5".
pub type MotorName = Line where fits(it, 24), "must be one line of 1 to 24 characters"

pub fn fits(text: Str, max_chars: Int) -> Bool {
  not unicode.trim(text).is_empty() and text.char_count() <= max_chars
}

// The delay runs from the motor's own burnout. A plugged motor has no ejection charge.
pub type Ejection = plugged | delay_ms(Delay)

// `ejection` has no default, since a charge that was left out could hide an early ignition.
pub data Motor {
  name: MotorName? = none,
  impulse_mns: Impulse,
  burn_ms: BurnTime,
  ejection: Ejection,
}

// How a stage is lit. All of its motors light together.
pub type Ignition =
  | launch_pad
  | ejection_charge          // by the first charge to fire in the stage below
  | timer_ms(Delay)          // this long after liftoff
  | after_burnout_ms(Delay)  // this long after the stage below burns out

pub type Cluster = List<Motor>
  where 1 <= it.size <= max_motors_per_stage, "must have 1 to 100 motors"

pub data Stage { ignition: Ignition = :launch_pad, motors: Cluster }

// From the bottom of the rocket to the top.
pub type Stages = List<Stage>
  where 1 <= it.size <= max_stages, "must have 1 to 10 stages",
    every index in 0..it.size { (it[index].ignition is :launch_pad) == (index == 0) },
    "the launch pad must light the first stage, and each upper stage needs another ignition",
    sum_impulse(it) <= max_impulse_mns, "must not have more impulse than class Z"

pub data Rocket { name: Name, stages: Stages }
pub Rocket is Json

pub fn Rocket.total_impulse(self) -> Int { sum_impulse(@stages) }

fn sum_impulse(stages: [Stage]) -> Int {
  stages.sum(stage => stage.motors.sum(motor => motor.impulse_mns))
}
