import ./lift { Sequence, Weight }

fn lift(sequence: Sequence, weight: Weight) -> Lift { Lift { sequence, weight } }

test "each lift counts once, with the weight that came first" {
  var counters = Counters.new([2.5, 5])
  expect counters.add_all(0, [lift(2, 2.5), lift(1, 9), lift(2, 4)]) == [true, true, false]
  expect counters.add_all(0, [lift(1, 9), lift(7, 0)]) == [false, true]
  expect counters.report() == "up to 2.5: 2\nover 2.5, up to 5: 0\nover 5: 1\ntotal: 3\n"
}

test "counters that were saved before there were loggers are the original logger's" {
  var included = SequenceSet.new(), counters = Counters.new([5])
  included.add_all([1, 7])
  _ = counters.add_all(0, [lift(1, 9), lift(7, 9)])
  saved = bytes.encode(CountersV1 { limits: [5], counts: [0, 2], included })
  expect bytes.try_decode<Counters>(saved) == counters
}
