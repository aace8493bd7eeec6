// A crane's lifetime counts by load class, which are kept apart for each of its loggers.
import bytes { Bytes }
import ./classes { Limits }
import ./crane_tally { CraneTally }
import ./lift { Lift, LoggedLift, Sequence, logged_for, sent_by }
import ./log_mark { Mark }
import ./logger { LoggerId, LoggerName, max_loggers, original }
import ./logger_counters { LoggerCounters }
import ./refusal { Refusal }
import ./sequences { SequenceSet }
import ./tally { Tally, has_number }

// The loggers are in the order of their ids.
pub type Counters { pub readonly limits: Limits, pub readonly loggers: List<LoggerCounters> }
  claim 1 <= @loggers.size <= max_loggers and @loggers[0].name == original
  claim every logger in @loggers { logger.counts.size == @limits.size + 1 }

  // allow(slow-guard): there are at most 100 loggers
  claim every id, logger in @loggers {
    logger.name is none or every earlier in 0..id { @loggers[earlier].name != logger.name }
  }

pub Counters is Bytes {
  is_saved = true
  version = 2

  fn upgrade(take old: CountersV1) -> Counters {
    Counters {
      limits: old.limits,
      loggers: [LoggerCounters.of(original, old.counts, old.included)],
    }
  }
}

// The counters as they were saved before a store could have several loggers.
type CountersV1 { limits: Limits, counts: List<Size>, included: SequenceSet }
  claim @counts.size == @limits.size + 1
  claim @counts.sum() == @included.size()

pub CountersV1 is Bytes

pub fn Counters.new(limits: Limits) -> Counters {
  claim result.limits == limits and result.tally().loggers == [Tally.empty(original, limits, 0)]

  Counters { limits, loggers: [LoggerCounters.new(original, limits)] }
}

pub spec fn Counters.tally(self) -> CraneTally {
  claim result.hides_no_lift()

  CraneTally { loggers: @loggers.map(logger => logger.tally(@limits)) }
}

pub fn Counters.find(self, name: LoggerName) -> LoggerId? {
  claim (result is not none) == @tally().has_logger(name)
  claim if result is some(id) { id < @loggers.size and @loggers[id].name == name }

  try @loggers.find_where(logger => logger.name == name)
}

fn Counters.has_id(self, id: LoggerId) -> Bool {
  claim result == @tally().has_id(id)

  id < @loggers.size and @loggers[id].name is not none
}

// The name may be left out while there's just one logger.
pub fn Counters.id_of(self, name: LoggerName?) -> LoggerId {
  claim every id: Int { @tally().means(name, id) == (succeeds and result == id) }

  if name is some(given) { return @find(given) else fail Refusal.unknown_logger(given) }
  if @loggers[1..].any(logger => logger.name is not none) { fail Refusal.unnamed_logger }
  0
}

pub fn Counters.has_room(self) -> Bool {
  claim result == @tally().has_room()

  @loggers.count(logger => logger.name is not none) < max_loggers
}

// A removed logger's id is the last resort, since only a mark can tell two loggers with one id
// apart.
pub fn Counters.add_logger(edit self, name: LoggerName) {
  proved require @tally().has_room(), not @tally().has_logger(name)
  claim @tally() == (old self).tally().plus_logger(name)

  if @loggers.size < max_loggers {
    @loggers.push(LoggerCounters.new(name, @limits))
    return
  }

  free = @loggers.find_where(logger => logger.name is none) else panic("there's room")
  latest = @loggers.map(logger => logger.generation).max() else panic("there are loggers")
  @loggers[free] = LoggerCounters.new(name, @limits, latest + 1)
}

pub fn Counters.remove_logger(edit self, name: LoggerName) {
  claim succeeds == (old self).tally().may_remove(name)
  claim if succeeds { @tally() == (old self).tally().minus_logger(name) }

  if name == original { fail Refusal.is_original }
  id = @id_of(name)
  if @loggers[id].total() > 0 { fail Refusal.has_lifts(name) }
  @loggers[id].remove()
}

// Counts the lifts that this logger doesn't include yet. Returns, for each, whether it was new.
pub fn Counters.add_all(edit self, logger: LoggerId, lifts: [Lift]) -> List<Bool> {
  proved require @tally().has_id(logger)
  claim @tally() == (old self).tally().plus_all(logged_for(logger, lifts))

  // No other logger has any say in the answers, and none is changed.
  claim result.size == lifts.size and every at, lift in lifts {
    result[at]
      == not ((old self).tally().has(logger, lift.sequence)
        or has_number(lifts[..at], lift.sequence))
  }

  claim @limits == old @limits and @loggers.size == old @loggers.size
  claim every id, other in @loggers { id == logger or other == (old @loggers)[id] }

  @loggers[logger].add_all(@limits, lifts)
}

// Returns the counters with the logged lifts that they don't include yet.
pub fn Counters.folded(take self, logged: [LoggedLift]) -> Counters {
  proved require every lift in logged { @tally().has_id(lift.logger) }
  claim result.tally() == (old self).tally().plus_all(logged)
  claim every id: LoggerId {
    every number: Sequence {
      result.tally().has(id, number)
        == ((old self).tally().has(id, number) or has_number(sent_by(id, logged), number))
    }
  }

  for id, lifts in by_logger(logged, @loggers.size) {
    invariant every at in 0..id {
      @loggers[at].tally(@limits) == (old @loggers)[at].tally(@limits).plus_all(sent_by(at, logged))
    }

    _ = @loggers[id].add_all(@limits, lifts)
  }

  self
}

fn by_logger(logged: [LoggedLift], logger_count: Size) -> List<List<Lift>> {
  proved require every lift in logged { lift.logger < logger_count }
  claim result.size == logger_count and every id, lifts in result { lifts == sent_by(id, logged) }

  var groups = List.filled(logger_count, List<Lift>())
  for entry in logged { groups[entry.logger].push(entry.lift) }
  groups
}

// A mark for each id that's been used, unless the store is still as `init` made it.
pub fn Counters.marks(self) -> List<Mark> {
  claim @tally().is_marked_by(result)

  marks =
    List.filled_by(@loggers.size, id => Mark { logger: id, progress: @loggers[id].progress() })
  if marks is [only] and only.progress is :no_lifts(0) { [] } else { marks }
}

pub fn Counters.falls_short_of(self, mark: Mark) -> Bool {
  claim result == @tally().falls_short_of(mark)

  mark.logger >= @loggers.size or @loggers[mark.logger].falls_short_of(mark.progress)
}

// How counters can lack a logger that a log needs. If several apply, the first does.
pub type MissingLogger =
  | never_added  // A mark or a lift has an id that they've never given out.
  | removed      // A lift's id is no logger's now.
  | replaced     // A lift's id is a newer logger's than the log's mark for it says.

// A removed logger's mark alone is harmless, and a killed `add-logger` may leave one.
pub fn Counters.missing_logger(self, lifts: [LoggedLift], marks: [Mark]) -> MissingLogger? {
  claim (result is not none)
    == (@tally().lacks_a_sender(lifts, marks) or any mark in marks { mark.logger >= @loggers.size })

  used_ids = @loggers.size
  if marks.any(mark => mark.logger >= used_ids) or lifts.any(lift => lift.logger >= used_ids) {
    return :never_added
  }

  if lifts.any(lift => not @has_id(lift.logger)) { return :removed }
  outdated = marks.filter(mark => @loggers[mark.logger].is_newer_than(mark.progress))
  if outdated.any(mark => lifts.any(lift => lift.logger == mark.logger)) { :replaced } else { none }
}

// The counts of all the loggers together.
pub fn Counters.report(self) -> Text {
  // Each class has the sum of the loggers' counts, and the total is how many numbers they include.
  claim result == report_bytes(
    @limits,
    range_list(0, @limits.size + 1).map(class => count_in(@loggers, class)),
    @loggers.sum(logger => logger.included.size()),
  )

  var counts = List.filled(@limits.size + 1, Size(0))
  for id, logger in @loggers {
    invariant counts
      == range_list(0, @limits.size + 1).map(class => count_in(@loggers[..id], class))
    invariant counts.sum() == @loggers[..id].sum(earlier => earlier.included.size())

    add_counts(edit counts, logger.counts)
  }

  report_of(@limits, counts)
}

// The same lines, for one logger alone.
pub fn Counters.report_for(self, name: LoggerName) -> Text {
  claim succeeds == @tally().has_logger(name)
  claim if succeeds {
    every logger in @loggers {
      if logger.name == name {
        result == report_bytes(@limits, logger.counts, logger.included.size())
      }
    }
  }

  report_of(@limits, @loggers[@id_of(name)].counts)
}

// A line for each logger, in the order that they were added, which is by generation and then by id.
pub fn Counters.summaries(self) -> Text {
  @loggers.sorted_by(logger => logger.generation).map(logger => logger.summary()).join("")
}

fn add_counts(edit sums: [Size], counts: [Size]) {
  proved require sums.size == counts.size
  claim every class, count in counts { sums[class] == (old sums)[class] + count }
  claim sums.sum() == (old sums).sum() + counts.sum()

  for class, count in counts { sums[class] += count }
}

spec fn count_in(loggers: [LoggerCounters], class: Int) -> Int {
  loggers.sum(logger => logger.counts.get(class) else 0)
}

// A line for each class, with its own count, and one for them all.
spec fn report_bytes(limits: Limits, counts: [Int], total: Int) -> [u8] {
  require counts.size == limits.size + 1

  range_list(0, counts.size).flat_map(
    class => classes.label(limits, class).bytes + ": " + signed_decimal(counts[class]) + "\n"
  )
    + "total: "
    + signed_decimal(total)
    + "\n"
}

fn report_of(limits: Limits, counts: [Size]) -> Text {
  proved require counts.size == limits.size + 1
  claim result == report_bytes(limits, counts, counts.sum())

  var report = ""
  for class, count in counts { report.add("{classes.label(limits, class)}: {count}\n") }
  report + "total: {counts.sum(count => Int(count))}\n"
}
