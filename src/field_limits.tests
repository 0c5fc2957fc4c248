import ./rocket { Stage, Stages }
import ./samples { cluster_of, four_stage, plugged, two_stage }

fn long_coast(stage: Size, coast_ms: Int, limit_ms: Int) -> Excess {
  :coast(LongCoast { stage, coast_ms, limit_ms })
}

fn coasts_over(limit_ms: Delay?, stages: Stages) -> List<Excess> {
  excesses(Rocket { name: "Any", stages }, Limits { max_class: 'Z', max_coast_ms: limit_ms })
}

test "a class on the limit passes, and one more mNs doesn't" {
  limits = Limits { max_class: 'G', max_coast_ms: none }
  expect excesses(cluster_of([80_000, 80_000]), limits) == []
  expect excesses(cluster_of([80_000, 80_001]), limits)
    == [:class(HighClass { class: 'H', limit: 'G' })]
}

test "a coast runs from the cluster's last burnout, and one on the limit passes" {
  expect coasts_over(2_000, two_stage(:timer_ms(3_900)).stages) == []
  expect coasts_over(2_000, two_stage(:timer_ms(3_901)).stages) == [long_coast(1, 2_001, 2_000)]
}

test "a limit of 0 allows no coast, and no limit allows any" {
  expect coasts_over(0, two_stage(:after_burnout_ms(0)).stages) == []
  expect coasts_over(0, two_stage(:after_burnout_ms(1)).stages) == [long_coast(1, 1, 0)]
  expect coasts_over(none, two_stage(:after_burnout_ms(3_600_000)).stages) == []
}

test "a coast runs from the last burnout of any stage below, and an early or unlit stage has none" {
  stages: Stages = [
    Stage { motors: [plugged(5_000)] },
    Stage { ignition: :timer_ms(1_000), motors: [plugged(1_000)] },
    Stage { ignition: :ejection_charge, motors: [plugged(9_000)] },
    Stage { ignition: :timer_ms(5_500), motors: [plugged(1_000)] },
  ]

  expect coasts_over(0, stages) == [long_coast(3, 500, 0)]
}

test "the class comes first, and then each coast from the bottom up" {
  expect excesses(four_stage(), Limits { max_class: 'E', max_coast_ms: 250 }) == [
    :class(HighClass { class: 'F', limit: 'E' }),
    long_coast(1, 1_550, 250),
    long_coast(3, 500, 250),
  ]
}
