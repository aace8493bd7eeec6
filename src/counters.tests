import ./lift { Weight }

fn lift(sequence: Sequence, weight: Weight) -> Lift { Lift { sequence, weight } }

test "each lift counts once, with the weight that came first" {
  var counters = Counters.new([2.5, 5])
  expect counters.add_all([lift(2, 2.5), lift(1, 9), lift(2, 4)]) == [true, true, false]
  expect counters.add_all([lift(1, 9), lift(7, 0)]) == [false, true]
  expect counters.report() == "up to 2.5: 2\nover 2.5, up to 5: 0\nover 5: 1\ntotal: 3\n"
}
