import ./samples { safe_rocket }

test "the letters agree with the published ranges" {
  for (total, letter) in [
    (1, 'A'),
    (2_500, 'A'),
    (2_501, 'B'),
    (5_000, 'B'),
    (5_001, 'C'),
    (160_000, 'G'),
    (160_001, 'H'),
    (40_960_000, 'O'),
    (40_960_001, 'P'),
    (83_886_080_000, 'Z'),
  ] {
    expect class_for(total) == letter
  }
}

test "a sum on a limit takes the lower letter, and one more takes the next" {
  step = each(0..25)
  limit = 2_500 * 2.pow(step)
  expect Int(class_for(limit)) == 65 + step
  expect Int(class_for(limit + 1)) == 66 + step
}

test "every motor of every stage counts" {
  expect class_of(safe_rocket()) == 'D'  // three B motors
}

expect all_classes.map<Text>(class => "{class}").join("") == "ABCDEFGHIJKLMNOPQRSTUVWXYZ"
