// What it means to count each lift exactly once. The claims on the counters and the store are in
// these terms, and none of this is built into the program.
import ./classes { is_in_class }
import ./lift { Lift, Weight }
import ./log_mark { Progress }
import ./logger { LoggerName }
import ./number_set { NumberSet, same_numbers_make_one_set }

// The sequence numbers that have been counted for one logger, and its count in each class.
pub spec data Tally {
  name: LoggerName?,  // A logger that has been removed has none.
  generation: Int,
  limits: List<Weight>,
  numbers: NumberSet,
  counts: List<Int>,
}

pub spec fn Tally.empty(name: LoggerName, limits: [Weight], generation: Int) -> Tally {
  Tally {
    name,
    generation,
    limits,
    numbers: NumberSet.empty(),
    counts: range_list(0, limits.size + 1).map(_ => 0),
  }
}

// A lift with a new number adds one to its class. Any other changes nothing.
pub spec fn Tally.plus(self, lift: Lift) -> Tally {
  if @numbers.has(lift.sequence) { return self }
  Tally {
    ..self,
    numbers: @numbers.with_key(lift.sequence),
    counts: range_list(0, @counts.size)
      .map(class => @counts[class] + Int(is_in_class(@limits, class, lift.weight))),
  }
}

pub spec fn Tally.plus_all(self, lifts: [Lift]) -> Tally {
  claim result.name == @name and result.generation == @generation
  claim result.limits == @limits and result.counts.size == @counts.size
  claim result.numbers.size() >= @numbers.size()
  claim every number: Int {
    result.numbers.has(number) == (@numbers.has(number) or has_number(lifts, number))
  }

  lift = lifts.last() else return self
  @plus_all(lifts[..lifts.size - 1]).plus(lift)
}

// The lifts whose numbers are neither counted already nor earlier in the list.
pub spec fn Tally.new_among(self, lifts: [Lift]) -> [Lift] {
  claim every lift in result { lifts.has(lift) }

  lift = lifts.last() else return []
  earlier = lifts[..lifts.size - 1]
  if @numbers.has(lift.sequence) or has_number(earlier, lift.sequence) {
    @new_among(earlier)
  } else {
    @new_among(earlier) + [lift]
  }
}

// It has fewer lifts, or else the later one has none and is a newer logger's.
pub spec fn Tally.is_behind(self, later: Tally) -> Bool {
  if later.numbers.size() == 0 { return 0 <= @generation < later.generation }
  @numbers.size() < later.numbers.size()
}

// It's an earlier logger's, or lacks some of the lifts that the mark was made from.
pub spec fn Tally.falls_short_of(self, marked: Progress) -> Bool {
  match marked {
    :no_lifts(generation) => @generation < generation
    :lifts(total, highest) => @numbers.size() < total or not @numbers.has(highest)
  }
}

// It's a later logger's than the one that the mark was made for.
pub spec fn Tally.is_newer_than(self, marked: Progress) -> Bool {
  marked is :no_lifts(generation) and @generation > generation
}

// It's the same logger, which may have gained lifts or been removed, or else a newer one in the
// place of a logger that had none.
pub spec fn Tally.follows(self, earlier: Tally) -> Bool {
  if @generation > earlier.generation { return earlier.numbers.size() == 0 }
  @generation == earlier.generation
    and @numbers.size() >= earlier.numbers.size()
    and (@name == earlier.name or @name is none)
}

// The mark has this tally's total, and one of its numbers, or its generation if it has none.
pub spec fn Tally.is_marked_by(self, marked: Progress) -> Bool {
  match marked {
    :no_lifts(generation) => @numbers.size() == 0 and @generation == generation
    :lifts(total, highest) => @numbers.size() == total and @numbers.has(highest)
  }
}

pub spec fn has_number(lifts: [Lift], number: Int) -> Bool {
  any lift in lifts { lift.sequence == number }
}

// No count ever falls, and each rises by just the new lifts that are in its class.
pub proof fn each_new_lift_counts_once(tally: Tally, lifts: [Lift]) {
  claim every class, count in tally.plus_all(lifts).counts {
    count
      == tally.counts[class]
        + tally.new_among(lifts).count(lift => is_in_class(tally.limits, class, lift.weight))
  }
}

// Lifts that are all counted change nothing.
pub proof fn repeats_change_nothing(tally: Tally, lifts: [Lift]) {
  require every lift in lifts { tally.numbers.has(lift.sequence) }
  claim tally.plus_all(lifts) == tally
}

// So it's enough to log the new ones.
pub proof fn only_new_lifts_matter(tally: Tally, lifts: [Lift]) {
  claim identical(tally.plus_all(tally.new_among(lifts)), tally.plus_all(lifts))
}

// It makes no difference where one batch ends and the next begins.
pub proof fn batches_add_up(tally: Tally, first: [Lift], second: [Lift]) {
  claim identical(tally.plus_all(first + second), tally.plus_all(first).plus_all(second))
}

// If only some of the new lifts were kept, in any order, sending them all again counts each once.
pub proof fn sending_again_counts_once(tally: Tally, sent: [Lift], kept: [Lift]) {
  require every lift in kept { tally.new_among(sent).has(lift) }
  claim tally.plus_all(kept).plus_all(sent) == tally.plus_all(sent)

  if kept.last() is some(lift) {
    earlier = kept[..kept.size - 1]
    sending_again_counts_once(tally, sent, earlier)
    new_lifts_are_first(tally, sent)
    a_first_lift_may_come_early(tally.plus_all(earlier), sent, lift)
  }
}

// The list has this lift, and none with its number before that.
spec fn is_first(lifts: [Lift], lift: Lift) -> Bool {
  last = lifts.last() else return false
  earlier = lifts[..lifts.size - 1]
  if has_number(earlier, lift.sequence) { is_first(earlier, lift) } else { last == lift }
}

proof fn new_lifts_are_first(tally: Tally, lifts: [Lift]) {
  claim every lift in tally.new_among(lifts) { is_first(lifts, lift) }
}

proof fn a_first_lift_may_come_early(tally: Tally, lifts: [Lift], lift: Lift) {
  require is_first(lifts, lift)
  claim tally.plus(lift).plus_all(lifts) == tally.plus_all(lifts)

  earlier = lifts[..lifts.size - 1]
  if has_number(earlier, lift.sequence) {
    a_first_lift_may_come_early(tally, earlier, lift)
  } else {
    other_numbers_may_come_first(tally, earlier, lift)
  }
}

proof fn other_numbers_may_come_first(tally: Tally, lifts: [Lift], lift: Lift) {
  require not has_number(lifts, lift.sequence)
  claim tally.plus(lift).plus_all(lifts) == tally.plus_all(lifts).plus(lift)

  same_numbers_make_one_set(
    tally.plus(lift).plus_all(lifts).numbers,
    tally.plus_all(lifts).plus(lift).numbers,
  )
}
