// A set of sequence numbers, kept as runs of consecutive ones. It outlives the log, so it has to
// stay small: a logger that skips no number needs one run for its whole life.
import bytes { Bytes }
import ./lift { Sequence }
import ./number_set { NumberSet }

data Run { first: Sequence, last: Sequence } where first <= last

// The numbers between two runs.
pub data Gap { first: Sequence, last: Sequence } where first <= last

pub type SequenceSet { runs: List<Run> = [] }
  // The runs are in order, with a gap between each two.
  claim every i in 1..@runs.size { @runs[i - 1].last < @runs[i].first - 1 }

pub SequenceSet is Bytes

pub fn SequenceSet.new() -> SequenceSet {
  claim every number: Sequence { not result.has(number) }
  claim result.size() == 0

  SequenceSet {}
}

pub spec fn SequenceSet.has(self, number: Int) -> Bool { covers(@runs, number) }

pub spec fn SequenceSet.size(self) -> Int { @runs.sum(run => run.last - run.first + 1) }

// The plain set that the runs stand for.
pub spec fn SequenceSet.numbers(self) -> NumberSet {
  claim every number: Int { result.has(number) == @has(number) }
  claim result.size() == @size()

  numbers_in(@runs)
}

spec fn numbers_in(runs: [Run]) -> NumberSet {
  require every i in 1..runs.size { runs[i - 1].last < runs[i].first }
  claim every number: Int {
    result.has(number) == any run in runs { run.first <= number <= run.last }
  }

  claim result.size() == runs.sum(run => run.last - run.first + 1)

  run = runs.last() else return NumberSet.empty()
  with_range(numbers_in(runs[..runs.size - 1]), run.first, run.last)
}

spec fn with_range(numbers: NumberSet, first: Int, last: Int) -> NumberSet {
  require 0 <= first <= last + 1, last <= Int.max_value()
  require every number: Int {
    if numbers.has(number) { number < first }
  }

  decreases last - first + 1
  claim every number: Int {
    result.has(number) == (numbers.has(number) or first <= number <= last)
  }

  claim result.size() == numbers.size() + last - first + 1

  if last < first { numbers } else { with_range(numbers, first, last - 1).with_key(last) }
}

pub fn SequenceSet.contains(self, number: Sequence) -> Bool {
  claim result == @has(number)

  at = @runs.partition_point(run => run.last < number)
  at < @runs.size and @runs[at].first <= number
}

pub fn SequenceSet.lowest(self) -> Sequence? {
  claim if result is some(number) { @has(number) } else { @size() == 0 }
  claim every other: Int {
    if @has(other) { result is some(number) and number <= other }
  }

  @runs.first()?.first
}

pub fn SequenceSet.highest(self) -> Sequence? {
  claim if result is some(number) { @has(number) } else { @size() == 0 }
  claim every other: Int {
    if @has(other) { result is some(number) and other <= number }
  }

  @runs.last()?.last
}

pub fn SequenceSet.gaps(self) -> List<Gap> {
  // They have just the numbers between the lowest and the highest that the set lacks.
  claim every number: Int {
    is_in_gap(result, number) == (@spans(number) and not @has(number))
  }

  // They're in order, and none is split in two.
  claim every i in 1..result.size { result[i - 1].last < result[i].first - 1 }

  var gaps = List<Gap>()
  for at in 1..@runs.size {
    gaps.push(Gap { first: @runs[at - 1].last + 1, last: @runs[at].first - 1 })
  }

  gaps
}

pub spec fn is_in_gap(gaps: [Gap], number: Int) -> Bool {
  any gap in gaps { gap.first <= number <= gap.last }
}

pub spec fn SequenceSet.spans(self, number: Int) -> Bool {
  @lowest() is some(lowest) and @highest() is some(highest) and lowest <= number <= highest
}

// Adds numbers that the set doesn't have, in one pass. Inserting each by itself would move all the
// runs above it each time, which takes minutes for a long backlog of late lifts.
pub fn SequenceSet.add_all(edit self, numbers: [Sequence]) {
  proved require every i in 1..numbers.size { numbers[i - 1] < numbers[i] }
  proved require every number in numbers { not @has(number) }
  claim every other: Int {
    @has(other) == ((old self).has(other) or is_among(numbers, other))
  }

  claim @size() == (old self).size() + numbers.size
  claim if numbers.is_empty() { self == old self }

  lowest = numbers.first() else return
  later = @runs.split_off(@runs.partition_point(run => run.last < lowest))

  spec earlier = self
  var next: Size = 0
  for at, number in numbers {
    invariant @size() == earlier.size() + size_of(later[..next]) + at
    invariant if at < numbers.size { @is_below(numbers[at]) }
    invariant if next < later.size { @is_below(later[next].first) }

    while next < later.size and later[next].last < number {
      invariant every other: Int {
        @has(other)
          == (earlier.has(other) or covers(later[..next], other) or is_among(numbers[..at], other))
      }

      invariant @size() == earlier.size() + size_of(later[..next]) + at
      invariant if next < later.size { @is_below(later[next].first) }

      @push(later[next])
      next += 1
    }

    @push(Run { first: number, last: number })
  }

  for at in next..later.size {
    invariant every other: Int {
      @has(other) == (earlier.has(other) or covers(later[..at], other) or is_among(numbers, other))
    }

    invariant @size() == earlier.size() + size_of(later[..at]) + numbers.size
    invariant if at < later.size { @is_below(later[at].first) }

    @push(later[at])
  }
}

spec fn covers(runs: [Run], number: Int) -> Bool {
  any run in runs { run.first <= number <= run.last }
}

spec fn is_among(numbers: [Sequence], wanted: Int) -> Bool {
  any number in numbers { number == wanted }
}

spec fn size_of(runs: [Run]) -> Int { runs.sum(run => run.last - run.first + 1) }

spec fn SequenceSet.is_below(self, number: Int) -> Bool {
  if @runs.last() is some(top) { top.last < number } else { true }
}

// Adds a run that's above every number in the set.
fn SequenceSet.push(edit self, run: Run) {
  proved require @is_below(run.first)
  claim every other: Int {
    @has(other) == ((old self).has(other) or run.first <= other <= run.last)
  }

  claim @size() == (old self).size() + run.last - run.first + 1
  claim @runs.last() is some(top) and top.last == run.last

  if @runs.size > 0 and @runs[@runs.size - 1].last == run.first - 1 {
    @runs[@runs.size - 1].last = run.last
  } else {
    @runs.push(run)
  }
}
