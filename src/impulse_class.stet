// The letter for a total impulse.
import ./rocket { Rocket, max_impulse_mns }

pub type Class = Char where it is 'A'..='Z', "must be one capital letter"

// From the lowest to the highest.
pub const all_classes: List<Class> = List.filled_by(26, step => Char(u8('A' + step)))

pub type Total = Int where 0 <= it <= max_impulse_mns

// The largest sum that takes this letter.
pub spec fn limit_of(letter: Int) -> Int {
  if letter <= 'A' { 2_500 } else { 2 * limit_of(letter - 1) }
}

pub proof fn limits_grow(lower: Int, higher: Int) {
  claim if lower <= higher { 0 < limit_of(lower) <= limit_of(higher) }

  if 'A' < higher { limits_grow(min(lower, higher - 1), higher - 1) }
}

fn class_for(total_mns: Total) -> Class {
  claim total_mns <= limit_of(Int(result))
  claim result == 'A' or total_mns > limit_of(Int(result) - 1)

  var letter: u8 = 'A', limit = 2_500
  while total_mns > limit {
    invariant limit == limit_of(letter)

    letter += 1
    limit *= 2
  }

  Char(letter)
}

pub fn class_of(rocket: Rocket) -> Class {
  spec sum = rocket.stages.sum(stage => stage.motors.sum(motor => motor.impulse_mns))
  claim sum <= limit_of(Int(result))
  claim result == 'A' or sum > limit_of(Int(result) - 1)

  class_for(rocket.total_impulse())
}
