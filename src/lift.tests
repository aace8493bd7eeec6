test "a line has a sequence number and a weight" {
  expect Lift.parse("17 2.5") == Lift { sequence: 17, weight: 2.5 }
  expect Lift.parse(" 0\t0 \r") == Lift { sequence: 0, weight: 0 }
  expect Lift.parse("9223372036854775807 0.001")
    == Lift { sequence: Int.max_value(), weight: 0.001 }
}

test "any other line is refused" {
  expect Lift.parse(each("", "17", "17 2 5")) fails :wrong_shape
  expect Lift.parse(each("-1 5", "1.5 5", "x 5", "9223372036854775808 5")) fails :bad_sequence
  expect Lift.parse(
    each("1 -5", "1 2.0001", "1 2,5", "1 NaN", "1 99999999999999999999")
  ) fails :bad_weight
}

test "every lift can be written as a line" (lift: Lift) {
  expect Lift.parse("{lift.sequence} {lift.weight}") == lift
}
