// A card as it's being typed into the entry form, where times are in seconds.
import error { Sentence }
import ./forms { Mistake, read_delay, read_line }
import ./rocket {
  BurnTime, Cluster, Delay, Ejection, Ignition, Impulse, Motor, MotorName, Name, Rocket, Stage,
  Stages,
}

pub table Lighter | label: Str {
  unchosen        | "Choose one"
  ejection_charge | "an ejection charge from the stage below"
  timer           | "a timer, from liftoff"
  after_burnout   | "a delay, from the burnout of the stage below"
}

pub data MotorRow { name: Text = "", impulse: Text = "", burn: Text = "", delay: Text = "" }

// The first stage doesn't use `lighter` or `delay`.
pub data StageDraft {
  lighter: Lighter = :unchosen,
  delay: Text = "",
  rows: List<MotorRow> = [MotorRow {}],
}

pub data Draft { flyer: Text = "", rocket: Text = "", stages: List<StageDraft> = [StageDraft {}] }

// Returns the flyer and the rocket. Blank rows are left out, and so are blank stages at the top,
// which is how a flyer removes one.
pub fn Draft.finish(self) -> (Name, Rocket) {
  flyer = Name.of(read_line(@flyer, "Your name"))
    else fail Mistake { text: "Give your name, in up to 100 characters." }
  name = Name.of(read_line(@rocket, "The rocket's name"))
    else fail Mistake { text: "Give the rocket's name, in up to 100 characters." }
  top = @stages.find_last_where(stage => not stage.rows.all(row => row.is_blank()))
    else fail Mistake { text: "Give the rocket at least one motor." }

  var read_stages = List<Stage>()
  for index, stage in @stages[..top + 1] {
    place: Sentence = "Stage {index + 1}"
    ignition: Ignition = if index == 0 { :launch_pad } else { stage.ignition(place) }
    read_stages.push(Stage { ignition, motors: stage.motors(place) })
  }

  stages = Stages.of(read_stages) else fail Mistake {
    text: "A rocket may have up to 10 stages, and no more impulse than class Z.",
  }

  (flyer, Rocket { name, stages })
}

fn StageDraft.ignition(self, place: Sentence) -> Ignition {
  match @lighter {
    :unchosen => fail Mistake { text: "{place}: choose how it's lit." }
    :timer => :timer_ms(@delay_ms(place))
    :after_burnout => :after_burnout_ms(@delay_ms(place))
    :ejection_charge if @delay.is_blank() => :ejection_charge
    :ejection_charge => fail Mistake {
      text: "{place}: leave its delay blank, since the motors below set that.",
    }
  }
}

fn StageDraft.delay_ms(self, place: Sentence) -> Delay {
  read_delay(@delay) else fail Mistake { text: "{place}: give its delay as 0 to 3600 seconds." }
}

fn StageDraft.motors(self, place: Sentence) -> Cluster {
  var motors = List<Motor>()
  for index, row in @rows {
    if row.is_blank() { continue }
    motor = row.motor() catch Mistake(mistake) {
      fail Mistake { text: "{place}, motor {index + 1}: {mistake.text}" }
    }

    motors.push(motor)
  }

  Cluster.of(motors) else fail Mistake { text: "{place}: give it 1 to 100 motors." }
}

fn MotorRow.has_no_name(self) -> Bool { forms.tidy(@name).is_blank() }

fn MotorRow.is_blank(self) -> Bool {
  @has_no_name() and @impulse.is_blank() and @burn.is_blank() and @delay.is_blank()
}

// A mistake's text follows the row's place, which the caller adds.
fn MotorRow.motor(self) -> Motor {
  name: MotorName? = if @has_no_name() {
    none
  } else {
    MotorName.of(read_line(@name, "its name"))
      else fail Mistake { text: "give its name in up to 24 characters." }
  }

  impulse_mns = read_impulse(@impulse)
    else fail Mistake { text: "give its impulse as a whole number of mNs, within class Z." }

  burn_ms = read_burn_time(@burn)
    else fail Mistake { text: "give its burn time as 0.001 to 3600 seconds." }
  ejection = read_ejection(@delay) else fail Mistake {
    text: "give its ejection delay as 0 to 3600 seconds, or P if it's plugged.",
  }

  Motor { name, impulse_mns, burn_ms, ejection }
}

fn read_impulse(text: Str) -> Impulse? { Impulse.of(try text.trim().to_int()) }
fn read_burn_time(text: Str) -> BurnTime? { BurnTime.of(try read_delay(text)) }

fn read_ejection(text: Str) -> Ejection? {
  if text.trim().equals_no_case_ascii("P") { :plugged } else { :delay_ms(try read_delay(text)) }
}
