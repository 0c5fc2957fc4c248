import ./field_limits { Excess, Limits, LongCoast }
import ./rocket { Ignition, Rocket }
import ./samples { motor, plugged, two_stage }
import ./timeline

fn early(upper: Size, ignition_ms: Int, lower: Size, burnout_ms: Int) -> Reason {
  :early(EarlyIgnition { upper, ignition_ms, lower, burnout_ms })
}

test "a stage may light at the cluster's last burnout, and not a millisecond sooner" {
  expect reasons_not_to_fly(two_stage(:timer_ms(1_900)).stages) == []
  expect reasons_not_to_fly(two_stage(:after_burnout_ms(0)).stages) == []
  expect reasons_not_to_fly(two_stage(:timer_ms(1_899)).stages) == [early(1, 1_899, 0, 1_900)]
}

test "in a mixed cluster, the short motor's charge lights the next stage too soon" {
  expect reasons_not_to_fly(two_stage(:ejection_charge).stages) == [early(1, 800, 0, 1_900)]
}

test "plugging the short motor leaves the long one to light the next stage" {
  stages: Stages = [
    Stage { motors: [plugged(800), motor(1_900, 0)] },
    Stage { ignition: :ejection_charge, motors: [motor(1_600, 5_000)] },
  ]

  expect reasons_not_to_fly(stages) == []
  expect burns(stages)[1] == Burn { ignition_ms: 1_900, burnout_ms: 3_500 }
}

test "plugged motors can't light a stage" {
  stages: Stages = [
    Stage { motors: [plugged(800)] },
    Stage { ignition: :ejection_charge, motors: [motor(1_600, 5_000)] },
  ]

  expect reasons_not_to_fly(stages) == [:never_lit(1)]
}

test "each stage that lacks a charge is named, but not one that only waits on an unlit stage" {
  stages: Stages = [
    Stage { motors: [plugged(800)] },
    Stage { ignition: :ejection_charge, motors: [motor(800, 0)] },
    Stage { ignition: :ejection_charge, motors: [plugged(800)] },
    Stage { ignition: :after_burnout_ms(0), motors: [plugged(800)] },
    Stage { ignition: :ejection_charge, motors: [plugged(800)] },
  ]

  expect reasons_not_to_fly(stages) == [:never_lit(1), :never_lit(4)]
}

test "a stage waits for every stage below it, and not just the next" {
  stages: Stages = [
    Stage { motors: [plugged(5_000)] },
    Stage { ignition: :timer_ms(1_000), motors: [plugged(1_000)] },
    Stage { ignition: :after_burnout_ms(500), motors: [plugged(1_000)] },
  ]

  expect reasons_not_to_fly(stages) == [early(1, 1_000, 0, 5_000), early(2, 2_500, 0, 5_000)]
}

// Flies the rocket a millisecond at a time. Returns when each stage lit, if it did.
fn fly(stages: [Stage]) -> List<Int?> {
  var lit_at = List<Int?>.filled(stages.size, none)
  lit_at[0] = 0
  for now in 0..40 {
    for upper in 1..stages.size {
      below = stages[upper - 1].motors
      is_lit_now = match (stages[upper].ignition, lit_at[upper - 1]) {
        (:timer_ms(time), _) => now == time
        (:after_burnout_ms(delay), some(at)) => below.all(m => at + m.burn_ms + delay <= now)
        (:ejection_charge, some(at)) =>
          below.any(m => m.ejection is :delay_ms(delay) and at + m.burn_ms + delay == now)
        else => false
      }

      if is_lit_now and lit_at[upper] is none { lit_at[upper] = now }
    }
  }

  lit_at
}

// Whether the stage lit while a motor below it had yet to burn out.
fn lit_too_soon(stages: [Stage], lit_at: [Int?], upper: Int) -> Bool {
  now = lit_at[upper] else return false
  for lower in 0..upper {
    if lit_at[lower] is some(at) and stages[lower].motors.any(m => now < at + m.burn_ms) {
      return true
    }
  }

  false
}

// Small times make ties common.
type Tick = Int where 0 <= it <= 3
type SmallCluster = List<(Tick, Tick?)> where 1 <= it.size <= 3
type Lighter = charge | timer | burnout
type UpperStages = List<(Lighter, Tick, SmallCluster)> where it.size <= 3

fn cluster(small: SmallCluster) -> Cluster {
  small.map(((burn, delay)) => if delay is some(ms) {
    motor(burn + 1, ms)
  } else {
    plugged(burn + 1)
  })
}

fn drawn_stages(first: SmallCluster, upper_stages: UpperStages) -> Stages {
  var stages: List<Stage> = [Stage { motors: cluster(first) }]
  for (lighter, time, motors) in upper_stages {
    ignition: Ignition = match lighter {
      :charge => :ejection_charge
      :timer => :timer_ms(time * 3)
      :burnout => :after_burnout_ms(time)
    }

    stages.push(Stage { ignition, motors: cluster(motors) })
  }

  stages
}

test "the timeline and the reasons match a simulated flight" (
  first: SmallCluster,
  upper_stages: UpperStages,
) {
  stages = drawn_stages(first, upper_stages)
  (lit_at, reasons, events) = (fly(stages), reasons_not_to_fly(stages), timeline.events(stages))
  for stage, time in lit_at {
    ignition = events.first_where(event => event.stage == stage and event.happening is :ignition)
    expect ignition?.at_ms == time
    expect reasons.count(reason => reason is :early(found) and found.upper == stage)
      == if lit_too_soon(stages, lit_at, stage) { 1 } else { 0 }

    // If the stage below lit and this one didn't, the fault is this one's own.
    if time is none and lit_at[stage - 1] is not none {
      expect reasons.count(reason => reason == :never_lit(stage)) == 1
    }

    if time is not none { expect not reasons.has(:never_lit(stage)) }
  }
}

// Steps back from the stage's ignition until a motor below it has yet to burn out.
fn counted_coast(stages: [Stage], lit_at: [Int?], upper: Int) -> Int {
  var sooner = copy lit_at, coast_ms = 0
  loop {
    sooner[upper] = (sooner[upper] else return 0) - 1
    if lit_too_soon(stages, sooner, upper) { return coast_ms }
    coast_ms += 1
  }
}

test "the coasts that are over a limit match a simulated flight" (
  first: SmallCluster,
  upper_stages: UpperStages,
  limit_ms: Tick,
) {
  stages = drawn_stages(first, upper_stages)
  lit_at = fly(stages)
  var expected = List<Excess>()
  for stage in 1..stages.size {
    coast_ms = counted_coast(stages, lit_at, stage)
    if coast_ms > limit_ms {
      expected.push(:coast(LongCoast { stage, coast_ms, limit_ms }))
    }
  }

  limits = Limits { max_class: 'Z', max_coast_ms: limit_ms }
  expect field_limits.excesses(Rocket { name: "Any", stages }, limits) == expected
}
