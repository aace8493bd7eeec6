// One logger's lifetime counts by load class. They know which lifts they include, so adding a lift
// again changes nothing, whether it was sent again or read from a log that a checkpoint didn't get
// to trim.
import bytes { Bytes }
import ./classes { Limits, class_of, is_in_class }
import ./lift { Lift, Sequence }
import ./log_mark { Progress }
import ./logger { Generation, LoggerName }
import ./number_set { same_numbers_make_one_set }
import ./sequences { Gap, SequenceSet, is_in_gap }
import ./tally { Tally, has_number }

// A logger that has been removed has no name, and only holds its id's place.
pub type LoggerCounters {
  pub readonly name: LoggerName?,
  pub readonly generation: Generation = 0,
  pub readonly counts: List<Size>,
  pub readonly included: SequenceSet,
}
  // The total is how many numbers are included. Counters that are read from a file are tested for
  // this.
  claim @counts.sum() == @included.size()

  // Every lift belongs to a logger that's still there.
  claim @name is not none or @included.size() == 0

pub LoggerCounters is Bytes

pub fn LoggerCounters.new(
  name: LoggerName,
  limits: Limits,
  generation: Generation = 0,
) -> LoggerCounters {
  claim result.counts.all(count => count == 0)
  claim every number: Sequence { not result.includes(number) }
  claim result.tally(limits) == Tally.empty(name, limits, generation)

  LoggerCounters {
    name,
    generation,
    counts: List.filled(limits.size + 1, 0),
    included: SequenceSet.new(),
  }
}

pub fn LoggerCounters.of(
  name: LoggerName,
  take counts: List<Size>,
  take included: SequenceSet,
) -> LoggerCounters {
  proved require counts.sum() == included.size()

  LoggerCounters { name, counts, included }
}

pub spec fn LoggerCounters.includes(self, number: Int) -> Bool { @included.has(number) }

pub spec fn LoggerCounters.tally(self, limits: Limits) -> Tally {
  claim result.counts.sum() == result.numbers.size()

  Tally {
    name: @name,
    generation: @generation,
    limits,
    numbers: @included.numbers(),
    counts: @counts,
  }
}

// Counts the lifts that aren't included yet. Returns, for each lift, whether it was new.
pub fn LoggerCounters.add_all(edit self, limits: Limits, lifts: [Lift]) -> List<Bool> {
  proved require @counts.size == limits.size + 1, @name is not none or lifts.is_empty()
  claim @tally(limits) == (old self).tally(limits).plus_all(lifts)

  // A lift is new if its number is neither in the counters nor earlier in the list.
  claim result.size == lifts.size
  claim every at, lift in lifts {
    result[at] == not ((old self).includes(lift.sequence) or has_number(lifts[..at], lift.sequence))
  }

  // Each new lift adds one to its own class, and nothing else changes a count.
  claim @name == old @name and @counts.size == old @counts.size
  claim every class, count in @counts {
    count
      == (old @counts)[class] + range_list(0, lifts.size)
        .count(at => result[at] and is_in_class(limits, class, lifts[at].weight))
  }

  // Whatever the limits and weights are, no new lift is left out of the total or is in it twice.
  claim @counts.sum() == (old @counts).sum() + result.count(is_new => is_new)

  // No number is forgotten, and none is taken as counted unless it was sent.
  claim every number: Sequence {
    @includes(number) == ((old self).includes(number) or has_number(lifts, number))
  }

  // Lifts that are all included change nothing.
  claim if every lift in lifts { (old self).includes(lift.sequence) } { self == old self }

  var are_new = List<Bool>(), new_numbers = Set<Sequence>()
  for at, lift in lifts {
    invariant @counts == (old self).tally(limits).plus_all(lifts[..at]).counts
    invariant every number: Sequence {
      new_numbers.has(number) == (has_number(lifts[..at], number) and not @includes(number))
    }

    invariant are_new.size == at and every i in 0..at {
      are_new[i] == not (@includes(lifts[i].sequence) or has_number(lifts[..i], lifts[i].sequence))
    }

    invariant new_numbers.size == are_new.count(is_new => is_new)
    invariant @counts.sum() == (old @counts).sum() + new_numbers.size
    invariant every class, count in @counts {
      count
        == (old @counts)[class]
          + range_list(0, at).count(i => are_new[i] and is_in_class(limits, class, lifts[i].weight))
    }

    is_new = not @included.contains(lift.sequence) and new_numbers.add(lift.sequence)
    if is_new { @counts[class_of(limits, lift.weight)] += 1 }
    are_new.push(is_new)
  }

  @included.add_all(new_numbers.keys().sorted())
  prove every number: Sequence {
    @includes(number) == ((old self).includes(number) or has_number(lifts, number))
  }

  prove every number: Int {
    @includes(number) == ((old self).includes(number) or has_number(lifts, number))
  }

  proof same_numbers_make_one_set(
    @included.numbers(),
    (old self).tally(limits).plus_all(lifts).numbers,
  )
  are_new
}

pub fn LoggerCounters.remove(edit self) {
  proved require @included.size() == 0

  @name = none
}

pub fn LoggerCounters.progress(self) -> Progress {
  highest = @included.highest() else return :no_lifts(@generation)
  :lifts(@total(), highest)
}

pub fn LoggerCounters.falls_short_of(self, marked: Progress) -> Bool {
  match marked {
    :no_lifts(generation) => @generation < generation
    :lifts(total, highest) => @total() < total or not @included.contains(highest)
  }
}

// Whether it has taken the id of the mark's logger. One that had lifts can't have been removed.
pub fn LoggerCounters.is_newer_than(self, marked: Progress) -> Bool {
  marked is :no_lifts(generation) and @generation > generation
}

pub fn LoggerCounters.total(self) -> Int { @counts.sum(count => Int(count)) }

// A line such as "original: 6 counted, from 1 to 9, missing 5 7-8". A removed logger has none.
pub fn LoggerCounters.summary(self) -> Text {
  spec named = if @name is some(given) { given.bytes } else { [] }
  spec counted = named + ": " + signed_decimal(@included.size()) + " counted"
  claim result
    == if @name is none {
      []
    } else if @included.lowest() is some(lowest) and @included.highest() is some(highest) {
      counted
        + ", from "
        + signed_decimal(lowest)
        + " to "
        + signed_decimal(highest)
        + ", missing"
        + gaps_bytes(@included.gaps())
        + "\n"
    } else {
      counted + "\n"
    }

  name = @name else return ""
  (some(from), some(to)) =
    (@included.lowest(), @included.highest()) else return "{name}: 0 counted\n"
  "{name}: {@total()} counted, from {from} to {to}, missing{listed(@included.gaps())}\n"
}

spec fn gaps_bytes(gaps: [Gap]) -> [u8] {
  if gaps.is_empty() { return " none" }
  gaps.flat_map(
    gap => [' ']
      + signed_decimal(gap.first)
      + if gap.last > gap.first { ['-'] + signed_decimal(gap.last) } else { [] }
  )
}

fn listed(gaps: [Gap]) -> Text {
  claim result == gaps_bytes(gaps)

  if gaps.is_empty() { return " none" }
  var text = ""
  for gap in gaps {
    text.add(if gap.first == gap.last { " {gap.first}" } else { " {gap.first}-{gap.last}" })
  }

  text
}

// A number between the lowest and the highest is in a gap just if a lift with it would be new.
pub proof fn a_missing_lift_is_a_new_one(counters: LoggerCounters, lift: Lift, limits: Limits) {
  require counters.included.spans(lift.sequence)
  claim is_in_gap(counters.included.gaps(), lift.sequence)
    == (counters.tally(limits).new_among([lift]) == [lift])
}
