// The words that people read. Here stages and motors are counted from 1.
import ./card { Reasons }
import ./field_limits { Excess, Limits }
import ./rocket { Ignition }
import ./staging { Reason }
import ./timeline { Event }

pub type Seconds = Decimal(3)

// As in "1.9 s". It's exact, so two times that differ never look the same.
pub fn seconds(ms: Int) -> Text { "{in_seconds(ms)} s" }

// As it's typed into a form, with no unit.
pub fn in_seconds(ms: Int) -> Text { Seconds.units(ms).text().without_trailing_zeros() }

// This follows the word "lit".
pub fn ignition(how: Ignition) -> Text {
  match how {
    :launch_pad => "on the launch pad"
    :ejection_charge => "by an ejection charge from the stage below"
    :timer_ms(ms) => "by a timer, {seconds(ms)} after liftoff"
    :after_burnout_ms(ms) => "{seconds(ms)} after the stage below burns out"
  }
}

pub fn limits(allowed: Limits) -> Text {
  coast: Text = if allowed.max_coast_ms is some(ms) {
    "a coast of up to {seconds(ms)}"
  } else {
    "any coast"
  }

  "up to class {allowed.max_class}, and {coast}"
}

pub fn reasons(all: Reasons) -> List<Text> { all.staging.map(reason) + all.excesses.map(excess) }

fn reason(why: Reason) -> Text {
  match why {
    :early(early) => "Stage {early.upper + 1} ignites at {seconds(early.ignition_ms)}, "
      + "before stage {early.lower + 1} burns out at {seconds(early.burnout_ms)}."
    :never_lit(stage) => "Stage {stage + 1} never ignites: it needs an ejection charge, "
      + "and every motor in stage {stage} is plugged."
  }
}

fn excess(what: Excess) -> Text {
  match what {
    :class(high) => "Class {high.class} is over this launch's limit of class {high.limit}."
    :coast(long) => "Stage {long.stage + 1} ignites after a coast of {seconds(long.coast_ms)}, "
      + "over this launch's limit of {seconds(long.limit_ms)}."
  }
}

pub fn event(what: Event) -> Text {
  stage = "Stage {what.stage + 1}"
  match what.happening {
    :ignition => "{stage} ignites"
    :motor_burnout(motor) => "{stage}, motor {motor + 1} burns out"
    :burnout => "{stage} burns out"
    :ejection(motor) => "{stage}, motor {motor + 1} fires its ejection charge"
  }
}

expect [seconds(0), seconds(1_899), seconds(10_000)] == ["0 s", "1.899 s", "10 s"]
expect reason(:never_lit(1)).starts_with("Stage 2 never ignites")
