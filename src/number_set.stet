// A set of sequence numbers, for claims to use. Unlike a SpecSet it keeps them in order, so two
// sets with the same numbers are one value, and a proof can put either for the other, even in a
// list of tallies.

pub spec type NumberSet { sorted: List<Int> }
  claim is_rising(@sorted)

spec fn is_rising(numbers: [Int]) -> Bool {
  every later in 0..numbers.size {
    0 <= numbers[later] <= Int.max_value() and every at in 0..later { numbers[at] < numbers[later] }
  }
}

pub spec fn NumberSet.empty() -> NumberSet {
  claim result.size() == 0 and every number: Int { not result.has(number) }

  NumberSet { sorted: [] }
}

pub spec fn NumberSet.has(self, number: Int) -> Bool {
  opaque

  @sorted.has(number)
}

pub spec fn NumberSet.size(self) -> Int { @sorted.size }

pub spec fn NumberSet.with_key(self, number: Int) -> NumberSet {
  opaque

  require 0 <= number <= Int.max_value()
  claim every other: Int { result.has(other) == (@has(other) or other == number) }
  claim result.size() == @size() + Int(not @has(number))

  NumberSet { sorted: inserted(@sorted, number) }
}

spec fn inserted(numbers: [Int], number: Int) -> [Int] {
  require is_rising(numbers), 0 <= number <= Int.max_value()
  claim is_rising(result) and result.size == numbers.size + Int(not numbers.has(number))
  claim every other: Int { result.has(other) == (numbers.has(other) or other == number) }

  highest = numbers.last() else return [number]
  if number == highest { return numbers }
  if number > highest { return numbers + [number] }
  inserted(numbers[..numbers.size - 1], number) + [highest]
}

pub proof fn same_numbers_make_one_set(one: NumberSet, other: NumberSet) {
  require every number: Int { one.has(number) == other.has(number) }
  claim identical(one, other)

  same_numbers_rise_alike(one.sorted, other.sorted)
}

proof fn same_numbers_rise_alike(one: [Int], other: [Int]) {
  require is_rising(one),
    is_rising(other),
    every number: Int { one.has(number) == other.has(number) }
  claim one == other

  if not one.is_empty() {
    same_numbers_rise_alike(one[..one.size - 1], other[..other.size - 1])
  }
}
