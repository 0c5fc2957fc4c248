import ./card { Note }
import ./samples { plugged, stack }

test "a rocket has up to 10 stages, of up to 100 motors" {
  expect Stages.of(stack(10, 1, plugged(800))) is not none
    and Stages.of(stack(11, 1, plugged(800))) is none
  expect Cluster.of(List.filled(100, plugged(800))) is not none
  expect Cluster.of(List.filled(101, plugged(800))) is none
}

test "a time may be up to an hour" {
  expect BurnTime.of(3_600_000) is not none and BurnTime.of(3_600_001) is none
  expect Delay.of(3_600_000) is not none and Delay.of(3_600_001) is none
}

test "a name's limit counts characters, and not bytes" {
  expect Name.of("é".repeat(100)) is not none and Name.of("é".repeat(101)) is none
  expect MotorName.of("é".repeat(24)) is not none and MotorName.of("é".repeat(25)) is none
  expect Note.of("é".repeat(500)) is not none and Note.of("é".repeat(501)) is none
}
