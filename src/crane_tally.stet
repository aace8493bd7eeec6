// What it means to count each lift for the logger that sent it: every logger has a tally of its
// own, which sees only its own lifts. None of this is built into the program.
import ./lift { Lift, LoggedLift, logged_for, sent_by }
import ./log_mark { Mark }
import ./logger { LoggerId, LoggerName }
import ./tally { Tally }

// The loggers are in the order of their ids.
pub spec data CraneTally { loggers: List<Tally> }

pub spec fn CraneTally.plus_all(self, lifts: [LoggedLift]) -> CraneTally {
  opaque

  claim result.loggers.size == @loggers.size
  claim every id in 0..@loggers.size {
    result.loggers[id] == @loggers[id].plus_all(sent_by(id, lifts))
  }

  CraneTally {
    loggers: range_list(0, @loggers.size).map(id => @loggers[id].plus_all(sent_by(id, lifts))),
  }
}

// There are fewer than 100 loggers, apart from those that were removed.
pub spec fn CraneTally.has_room(self) -> Bool {
  @loggers.count(logger => logger.name is not none) < 100
}

// A new logger has the same classes as the others, and no lifts. It takes a new id while there's
// one left, and then the first that's free.
pub spec fn CraneTally.plus_logger(self, name: LoggerName) -> CraneTally {
  first = @loggers.first() else return self
  if @loggers.size < 100 {
    return CraneTally { loggers: @loggers + [Tally.empty(name, first.limits, 0)] }
  }

  free = @loggers.find_where(logger => logger.name is none) else return self
  added = Tally.empty(name, first.limits, latest_generation(@loggers) + 1)
  CraneTally {
    loggers: range_list(0, @loggers.size).map(id => if id == free { added } else { @loggers[id] }),
  }
}

spec fn latest_generation(loggers: [Tally]) -> Int {
  claim result >= 0 and every logger in loggers { logger.generation <= result }
  claim result == 0 or any logger in loggers { logger.generation == result }

  logger = loggers.last() else return 0
  max(latest_generation(loggers[..loggers.size - 1]), logger.generation)
}

// The logger loses its name, and nothing else changes.
pub spec fn CraneTally.minus_logger(self, name: LoggerName) -> CraneTally {
  CraneTally {
    loggers: @loggers.map(logger => if logger.name == name {
      Tally { ..logger, name: none }
    } else {
      logger
    }),
  }
}

pub spec fn CraneTally.may_remove(self, name: LoggerName) -> Bool {
  name != "original"
    and any logger in @loggers { logger.name == name and logger.numbers.size() == 0 }
}

// No logger that has been removed has a lift.
pub spec fn CraneTally.hides_no_lift(self) -> Bool {
  every id in 0..@loggers.size { @has_id(id) or @loggers[id].numbers.size() == 0 }
}

// A logger has this id, and hasn't been removed.
pub spec fn CraneTally.has_id(self, id: Int) -> Bool {
  0 <= id < @loggers.size and @loggers[id].name is not none
}

pub spec fn CraneTally.has_logger(self, name: LoggerName) -> Bool {
  any logger in @loggers { logger.name == name }
}

// A command that gives this name means this logger. One that gives none means the only logger.
pub spec fn CraneTally.means(self, name: LoggerName?, id: Int) -> Bool {
  @has_id(id)
    and if name is some(given) {
      @loggers[id].name == given
    } else {
      every other in 0..@loggers.size { other == id or not @has_id(other) }
    }
}

// The lifts that have to be logged when this logger sends these.
pub spec fn CraneTally.new_among(self, logger: LoggerId, lifts: [Lift]) -> [LoggedLift] {
  require logger < @loggers.size

  logged_for(logger, @loggers[logger].new_among(lifts))
}

pub spec fn CraneTally.has(self, logger: Int, number: Int) -> Bool {
  0 <= logger < @loggers.size and @loggers[logger].numbers.has(number)
}

// No logger has been added, and no lift counted.
pub spec fn CraneTally.is_new(self) -> Bool {
  @loggers.size == 1 and @loggers[0].numbers.size() == 0 and @loggers[0].generation == 0
}

// It has the original logger, as all counters do, but lacks a later id, or is behind for any.
pub spec fn CraneTally.is_behind(self, later: CraneTally) -> Bool {
  @loggers.size > 0 and any id in 0..later.loggers.size {
    id >= @loggers.size or @loggers[id].is_behind(later.loggers[id])
  }
}

// It could be a later copy of the same store's counters. The original logger is never replaced.
pub spec fn CraneTally.follows(self, earlier: CraneTally) -> Bool {
  @loggers.size >= earlier.loggers.size and every id, logger in earlier.loggers {
    @loggers[id].follows(logger) and (id > 0 or @loggers[id].generation == logger.generation)
  }
}

// It lacks the mark's logger, or some of the lifts that the mark was made from.
pub spec fn CraneTally.falls_short_of(self, mark: Mark) -> Bool {
  mark.logger >= @loggers.size or @loggers[mark.logger].falls_short_of(mark.progress)
}

// One of a log's lifts has an id that's now no logger's, or a newer logger's than the log's mark.
pub spec fn CraneTally.lacks_a_sender(self, lifts: [LoggedLift], marks: [Mark]) -> Bool {
  any lift in lifts {
    not @has_id(lift.logger) or any mark in marks {
      mark.logger == lift.logger and @loggers[lift.logger].is_newer_than(mark.progress)
    }
  }
}

// Each logger has its mark. Only a new store goes without.
pub spec fn CraneTally.is_marked_by(self, marks: [Mark]) -> Bool {
  if marks.is_empty() { return @is_new() }
  marks.size == @loggers.size and every id, mark in marks {
    mark.logger == id and @loggers[id].is_marked_by(mark.progress)
  }
}

// ## Adding and removing loggers

// Whichever id a new logger takes, it displaces nobody, and the earlier counters are behind.
pub proof fn a_new_logger_only_adds(crane: CraneTally, name: LoggerName) {
  require crane.loggers.size >= 1, crane.has_room(), crane.hides_no_lift()
  require every logger in crane.loggers { logger.generation >= 0 }

  spec added = crane.plus_logger(name)
  claim crane.is_behind(added) and added.loggers.size >= crane.loggers.size
  claim every id, logger in crane.loggers {
    added.loggers[id] == logger
      or (not crane.has_id(id) and added.loggers[id].generation > logger.generation)
  }
}

// It can be removed at once, and that leaves just the earlier loggers, each as it was.
pub proof fn a_mistake_can_be_undone(crane: CraneTally, name: LoggerName) {
  require crane.has_room(), crane.has_logger("original"), not crane.has_logger(name)

  spec undone = crane.plus_logger(name).minus_logger(name)
  claim crane.plus_logger(name).may_remove(name)
  claim every id: Int {
    undone.has_id(id) == crane.has_id(id)
      and if crane.has_id(id) { undone.loggers[id] == crane.loggers[id] }
  }
}

// So it's enough that each save follows the one before.
pub proof fn following_carries_on(first: CraneTally, second: CraneTally, third: CraneTally) {
  require second.follows(first), third.follows(second)
  claim third.follows(first)
}

// Beside the marks that they made, counters lack no sender but one whose id is no logger's.
pub proof fn a_marked_logger_may_send(
  crane: CraneTally,
  marks: [Mark],
  earlier: [LoggedLift],
  added: [LoggedLift],
) {
  require crane.is_marked_by(marks), not crane.lacks_a_sender(earlier, marks)
  require every lift in added { crane.has_id(lift.logger) }
  claim not crane.lacks_a_sender(earlier + added, marks)
}

// ## What tally.stet proves of one logger holds for the crane

pub proof fn every_lift_is_counted(crane: CraneTally, lifts: [LoggedLift]) {
  require every logged in lifts { logged.logger < crane.loggers.size }
  claim every logged in lifts {
    crane.plus_all(lifts).has(logged.logger, logged.lift.sequence)
  }
}

pub proof fn repeats_change_nothing(crane: CraneTally, lifts: [LoggedLift]) {
  require every logged in lifts { crane.has(logged.logger, logged.lift.sequence) }
  claim crane.plus_all(lifts) == crane

  prove every id, logger in crane.loggers { logger.plus_all(sent_by(id, lifts)) == logger } by {
    tally.repeats_change_nothing(logger, sent_by(id, lifts))
  }
}

pub proof fn only_new_lifts_matter(crane: CraneTally, logger: LoggerId, lifts: [Lift]) {
  require logger < crane.loggers.size
  claim identical(
    crane.plus_all(crane.new_among(logger, lifts)),
    crane.plus_all(logged_for(logger, lifts)),
  )
}

pub proof fn batches_add_up(crane: CraneTally, first: [LoggedLift], second: [LoggedLift]) {
  claim identical(crane.plus_all(first + second), crane.plus_all(first).plus_all(second))
}

pub proof fn sending_again_counts_once(
  crane: CraneTally,
  logger: LoggerId,
  lifts: [Lift],
  kept: [LoggedLift],
) {
  require logger < crane.loggers.size
  require every lift in kept { crane.new_among(logger, lifts).has(lift) }

  spec sent = logged_for(logger, lifts)
  claim crane.plus_all(kept).plus_all(sent) == crane.plus_all(sent)

  prove every id in 0..crane.loggers.size { id == logger or sent_by(id, kept).is_empty() }
  tally.sending_again_counts_once(crane.loggers[logger], lifts, sent_by(logger, kept))
}
