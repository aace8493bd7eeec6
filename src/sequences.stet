// A set of sequence numbers, kept as runs of consecutive ones. It outlives the log, so it has to
// stay small: a crane that skips no number needs one run for its whole life.
import bytes { Bytes }
import ./lift { Sequence }

data Run { first: Sequence, last: Sequence } where first <= last

pub type SequenceSet { runs: List<Run> = [] }
  // The runs are in order, with a gap between each two.
  claim every i in 1..@runs.size { @runs[i - 1].last < @runs[i].first - 1 }

pub SequenceSet is Bytes

pub fn SequenceSet.new() -> SequenceSet {
  claim every number: Sequence { not result.has(number) }
  claim result.size() == 0

  SequenceSet {}
}

pub spec fn SequenceSet.has(self, number: Int) -> Bool {
  any run in @runs { run.first <= number <= run.last }
}

pub spec fn SequenceSet.size(self) -> Int { @runs.sum(run => run.last - run.first + 1) }

// The plain set that the runs stand for.
pub spec fn SequenceSet.numbers(self) -> SpecSet<Int> {
  claim every number: Int { result.has(number) == @has(number) }
  claim result.size() == @size()

  numbers_in(@runs)
}

spec fn numbers_in(runs: [Run]) -> SpecSet<Int> {
  require every i in 1..runs.size { runs[i - 1].last < runs[i].first }
  claim every number: Int {
    result.has(number) == any run in runs { run.first <= number <= run.last }
  }

  claim result.size() == runs.sum(run => run.last - run.first + 1)

  run = runs.last() else return SpecSet<Int>()
  with_range(numbers_in(runs[..runs.size - 1]), run.first, run.last)
}

spec fn with_range(numbers: SpecSet<Int>, first: Int, last: Int) -> SpecSet<Int> {
  require 0 <= first <= last + 1, last <= Int.max_value()
  require every number: Int {
    if numbers.has(number) { number < first }
  }

  decreases last - first + 1
  claim every number: Int {
    result.has(number) == (numbers.has(number) or first <= number <= last)
  }

  claim result.size() == numbers.size() + last - first + 1

  if last < first { numbers } else { with_range(numbers, first, last - 1).with_key(last) }
}

// Returns false if the set already had the number.
pub fn SequenceSet.add(edit self, number: Sequence) -> Bool {
  claim result == not (old self).has(number)
  claim every other: Sequence { @has(other) == (other == number or (old self).has(other)) }
  claim result or self == old self
  claim @size() == (old self).size() + if result { 1 } else { 0 }

  at = @runs.partition_point(run => run.last < number)
  if at < @runs.size and @runs[at].first <= number { return false }

  joins_earlier = at > 0 and @runs[at - 1].last == number - 1
  joins_later = at < @runs.size and @runs[at].first - 1 == number
  if joins_earlier and joins_later {
    @runs[at - 1].last = @runs[at].last
    @runs.remove(at)
  } else if joins_earlier {
    @runs[at - 1].last = number
  } else if joins_later {
    @runs[at].first = number
  } else {
    @runs.insert(at, Run { first: number, last: number })
  }

  true
}
