// A card as it's being typed into the entry form, where times are in seconds.
import ./rocket {
  BurnTime, Cluster, Delay, Ejection, Ignition, Impulse, Line, Motor, MotorName, Name, Rocket,
  Stage, Stages,
}
import ./typed
import ./wording { Seconds }

pub table Lighter | label: Str {
  unchosen        | "Choose one"
  ejection_charge | "an ejection charge from the stage below"
  timer           | "a timer, from liftoff"
  after_burnout   | "a delay, from the burnout of the stage below"
}

pub data MotorRow { name: Text = "", impulse: Text = "", burn: Text = "", delay: Text = "" }

// The first stage doesn't use `lighter` or `delay`.
pub data StageDraft {
  lighter: Lighter = :unchosen,
  delay: Text = "",
  rows: List<MotorRow> = [MotorRow {}],
}

pub data Draft { flyer: Text = "", rocket: Text = "", stages: List<StageDraft> = [StageDraft {}] }

// What has to be corrected in a form.
pub data Mistake { text: Text }

// Returns the flyer and the rocket. Blank rows are left out, and so are blank stages at the top,
// which is how a flyer removes one.
pub fn Draft.finish(self) -> (Name, Rocket) {
  flyer = Name.of(read_name(@flyer, "Your name"))
    else fail Mistake { text: "Give your name, in up to 100 characters." }
  name = Name.of(read_name(@rocket, "The rocket's name"))
    else fail Mistake { text: "Give the rocket's name, in up to 100 characters." }
  top = @stages.find_last_where(stage => not stage.rows.all(row => row.is_blank()))
    else fail Mistake { text: "Give the rocket at least one motor." }

  var read_stages = List<Stage>()
  for index, stage in @stages[..top + 1] {
    place = "Stage {index + 1}"
    ignition: Ignition = if index == 0 { :launch_pad } else { stage.ignition(place) }
    read_stages.push(Stage { ignition, motors: stage.motors(place) })
  }

  stages = Stages.of(read_stages) else fail Mistake {
    text: "A rocket may have up to 10 stages, and no more impulse than class Z.",
  }

  (flyer, Rocket { name, stages })
}

fn StageDraft.ignition(self, place: Str) -> Ignition {
  match @lighter {
    :unchosen => fail Mistake { text: "{place}: choose how it's lit." }
    :timer => :timer_ms(@delay_ms(place))
    :after_burnout => :after_burnout_ms(@delay_ms(place))
    :ejection_charge if @delay.is_blank() => :ejection_charge
    :ejection_charge => fail Mistake {
      text: "{place}: leave its delay blank, since the motors below set that.",
    }
  }
}

fn StageDraft.delay_ms(self, place: Str) -> Delay {
  read_delay(@delay) else fail Mistake { text: "{place}: give its delay as 0 to 3600 seconds." }
}

fn StageDraft.motors(self, place: Str) -> Cluster {
  var motors = List<Motor>()
  for index, row in @rows {
    if not row.is_blank() { motors.push(row.motor("{place}, motor {index + 1}")) }
  }

  Cluster.of(motors) else fail Mistake { text: "{place}: give it 1 to 100 motors." }
}

fn MotorRow.has_no_name(self) -> Bool { typed.tidy(@name).is_blank() }

fn MotorRow.is_blank(self) -> Bool {
  @has_no_name() and @impulse.is_blank() and @burn.is_blank() and @delay.is_blank()
}

fn MotorRow.motor(self, place: Str) -> Motor {
  name: MotorName? = if @has_no_name() {
    none
  } else {
    MotorName.of(read_name(@name, "{place}: its name"))
      else fail Mistake { text: "{place}: give its name in up to 24 characters." }
  }

  impulse_mns = read_impulse(@impulse) else fail Mistake {
    text: "{place}: give its impulse as a whole number of mNs, within class Z.",
  }

  burn_ms = read_burn_time(@burn)
    else fail Mistake { text: "{place}: give its burn time as 0.001 to 3600 seconds." }
  ejection = read_ejection(@delay) else fail Mistake {
    text: "{place}: give its ejection delay as 0 to 3600 seconds, or P if it's plugged.",
  }

  Motor { name, impulse_mns, burn_ms, ejection }
}

// `label` is what a mistake calls it. Its length is left to the caller.
pub fn read_name(text: Str, label: Str) -> Line {
  Line.of(typed.tidy(text)) else fail Mistake { text: "{label} {typed.not_a_line}." }
}

fn read_impulse(text: Str) -> Impulse? { Impulse.of(try text.trim().to_int()) }
fn read_burn_time(text: Str) -> BurnTime? { BurnTime.of(try read_delay(text)) }
pub fn read_delay(text: Str) -> Delay? { Delay.of((try Seconds.read(text.trim())).units) }

fn read_ejection(text: Str) -> Ejection? {
  if text.trim().equals_no_case_ascii("P") { :plugged } else { :delay_ms(try read_delay(text)) }
}
