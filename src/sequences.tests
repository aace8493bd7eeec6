type Small = Int where 0 <= it <= 12  // So that numbers often repeat and runs often meet.

test "it agrees with a plain set" (batches: List<List<Small>>) {
  var set = SequenceSet.new(), plain = Set<Int>()
  for batch in batches {
    var new_numbers = List<Sequence>()
    for number in batch {
      if plain.add(number) { new_numbers.push(number) }
    }

    set.add_all(new_numbers.sorted())
    for number in 0..=13 { expect set.contains(number) == plain.has(number) }
    expect set.runs.size == plain.count(number => not plain.has(number - 1))
  }
}

test "filling the gaps leaves one run" {
  var set = SequenceSet.new()
  for number in [5, 1, 3, 2, 4] { set.add_all([number]) }
  expect set.runs == [Run { first: 1, last: 5 }]
}

test "the lowest and highest numbers are held like any other" {
  var set = SequenceSet.new()
  ends = [Int.max_value(), 0, Int.max_value() - 1]
  for number in ends {
    expect not set.contains(number)
    set.add_all([number])
  }

  for number in ends { expect set.contains(number) }
}
