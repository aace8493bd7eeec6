// What a store's two files stand for, and what a crash can do to that. None of this is built into
// the program.
import ./crane_tally { CraneTally }
import ./lift { Lift, LoggedLift, logged_for, sent_by }
import ./lift_log { batch_bytes, is_torn_from, is_whole, lifts_in, marks_in, trimmed_bytes }
import ./log_mark { Mark }
import ./logger { LoggerId, LoggerName }
import ./tally { has_number }

pub spec data Files { saved: CraneTally, log: List<u8> }

pub spec fn Files.tally(self) -> CraneTally { @saved.plus_all(lifts_in(@log)) }

pub spec fn Files.has(self, logger: Int, number: Int) -> Bool {
  @saved.has(logger, number) or has_number(sent_by(logger, lifts_in(@log)), number)
}

// One of the files is an older copy, and they can't be used together.
pub spec fn Files.are_mismatched(self) -> Bool {
  (any mark in marks_in(@log) { @saved.falls_short_of(mark) })
    or @saved.lacks_a_sender(lifts_in(@log), marks_in(@log))
}

// The files stand for just this tally, and aren't refused.
pub spec fn Files.open_as(self, expected: CraneTally) -> Bool {
  @tally() == expected and not @are_mismatched()
}

// The log is whole and has just the counters' marks. After a removed logger's mark, a newer one's
// lift would look like the removed one's.
pub spec fn Files.are_ready(self) -> Bool { is_whole(@log) and @saved.is_marked_by(marks_in(@log)) }

// If the counters were deleted, or replaced by any that are behind them, the log would show it.
pub spec fn Files.would_show_lost_counters(self) -> Bool {
  (@tally().is_new() or not @log.is_empty()) and every other: CraneTally {
    if other.is_behind(@saved) { @with_saved(other).are_mismatched() }
  }
}

pub spec fn Files.with_saved(self, saved: CraneTally) -> Files { Files { saved, log: @log } }

pub spec fn Files.trimmed(self, marks: [Mark]) -> Files {
  Files { saved: @saved, log: trimmed_bytes(marks) }
}

pub spec fn Files.appended(self, bytes: [u8]) -> Files {
  Files { saved: @saved, log: @log + bytes }
}

// After either step of a checkpoint that saves these counters, the files stand for just them.
pub spec fn Files.survive_a_checkpoint(self, saved: CraneTally) -> Bool {
  @with_saved(saved).open_as(saved) and every marks: List<Mark> {
    if saved.is_marked_by(marks) { @with_saved(saved).trimmed(marks).open_as(saved) }
  }
}

// Whatever a crash leaves of `batch`, the store opens with all that it had, and with nothing else
// but some of the lifts that were sent. Sending those again then counts each exactly once.
pub spec fn Files.survive_a_crash_in(self, batch: [u8], sent: [LoggedLift]) -> Bool {
  opaque

  every torn: List<u8> {
    if is_torn_from(torn, batch) {
      @appended(torn).open_as(@tally().plus_all(lifts_in(torn)))
        and (every lift in lifts_in(torn) { sent.has(lift) })
        and @appended(torn).tally().plus_all(sent) == @tally().plus_all(sent)
    }
  }
}

// A checkpoint changes nothing, whether or not it gets as far as trimming the log.
pub proof fn a_checkpoint_changes_nothing(files: Files, saved: CraneTally) {
  require files.open_as(saved)
  claim files.survive_a_checkpoint(saved)

  // The new counters have every logged lift, so an untrimmed log holds only repeats.
  crane_tally.every_lift_is_counted(files.saved, lifts_in(files.log))
  saving_every_lift_is_safe(files, saved)
}

// Nor does one that adds a logger change anything else.
pub proof fn adding_a_logger_changes_no_count(files: Files, name: LoggerName, saved: CraneTally) {
  require not files.are_mismatched(), saved == files.tally().plus_logger(name)
  require files.saved.loggers.size >= 1, files.tally().has_room(), files.tally().hides_no_lift()
  require every logger in files.tally().loggers { logger.generation >= 0 }
  claim files.survive_a_checkpoint(saved)
  claim files.saved.is_behind(saved)

  crane_tally.a_new_logger_only_adds(files.tally(), name)
  crane_tally.every_lift_is_counted(files.saved, lifts_in(files.log))
  saving_every_lift_is_safe(files, saved)
}

// Nor does one that removes a logger with no lifts.
pub proof fn removing_a_logger_changes_no_count(files: Files, name: LoggerName, saved: CraneTally) {
  require not files.are_mismatched(), saved == files.tally().minus_logger(name)
  require saved.hides_no_lift()
  claim files.survive_a_checkpoint(saved)

  crane_tally.every_lift_is_counted(files.saved, lifts_in(files.log))
  prove every logged in lifts_in(files.log) { saved.has_id(logged.logger) }
  saving_every_lift_is_safe(files, saved)
}

proof fn saving_every_lift_is_safe(files: Files, saved: CraneTally) {
  require every logged in lifts_in(files.log) { saved.has(logged.logger, logged.lift.sequence) }
  require not files.with_saved(saved).are_mismatched()
  claim files.survive_a_checkpoint(saved)

  crane_tally.repeats_change_nothing(saved, lifts_in(files.log))
  prove every marks: List<Mark> {
    if saved.is_marked_by(marks) { files.with_saved(saved).trimmed(marks).open_as(saved) }
  } by {
    lift_log.marks_read_back(marks)
  }
}

// Logging just the new lifts adds all that were sent, if the log has only the counters' marks and
// whole batches.
pub proof fn recording_is_safe(
  files: Files,
  marks: [Mark],
  batches: [u8],
  loaded: CraneTally,
  logger: LoggerId,
  lifts: [Lift],
) {
  require files.saved.is_marked_by(marks), files.log == trimmed_bytes(marks) + batches
  require is_whole(batches), marks_in(batches).is_empty()
  require files.open_as(loaded), loaded.has_id(logger)

  spec sent = logged_for(logger, lifts)
  spec batch = batch_bytes(loaded.new_among(logger, lifts))
  claim files.appended(batch).open_as(loaded.plus_all(sent))
    and files.survive_a_crash_in(batch, sent)
  claim files.appended(batch).would_show_lost_counters()
  claim is_whole(files.log + batch)

  lift_log.marks_stay(marks, batches)
  a_batch_adds_its_lifts(files, loaded, logger, lifts)
  marks_show_lost_counters(files.appended(batch), marks, batches + batch)
}

// Files that stand for a batch more have each of its numbers, and all that they had before.
pub proof fn no_number_is_missing(found: Files, now: Files, logger: LoggerId, lifts: [Lift]) {
  require not found.are_mismatched(), found.saved.has_id(logger)
  require now.tally() == found.tally().plus_all(logged_for(logger, lifts))
  claim every number: Int {
    every id: LoggerId {
      if (id == logger and has_number(lifts, number)) or found.has(id, number) {
        now.has(id, number)
      }
    }
  }
}

// A log that starts with its counters' marks shows their loss, whatever has been added since.
pub proof fn marks_show_lost_counters(files: Files, marks: [Mark], batches: [u8]) {
  require files.saved.is_marked_by(marks), files.log == trimmed_bytes(marks) + batches
  claim files.would_show_lost_counters()

  lift_log.marks_stay(marks, batches)
}

// If a log is put back beside any later counters and the store opens, each of its lifts counts for
// the very logger that it did before.
pub proof fn an_earlier_log_moves_no_lift(
  earlier: Files,
  marks: [Mark],
  batches: [u8],
  latest: CraneTally,
) {
  require earlier.saved.is_marked_by(marks), earlier.log == trimmed_bytes(marks) + batches
  require not earlier.are_mismatched(), latest.follows(earlier.saved)
  require not earlier.with_saved(latest).are_mismatched()
  claim every lift in lifts_in(earlier.log) {
    latest.loggers[lift.logger].name == earlier.saved.loggers[lift.logger].name
      and latest.loggers[lift.logger].generation == earlier.saved.loggers[lift.logger].generation
  }

  lift_log.marks_stay(marks, batches)
}

proof fn a_batch_adds_its_lifts(files: Files, loaded: CraneTally, logger: LoggerId, lifts: [Lift]) {
  require files.are_ready(), files.open_as(loaded), loaded.has_id(logger)

  spec sent = logged_for(logger, lifts)
  spec batch = batch_bytes(loaded.new_among(logger, lifts))
  claim files.appended(batch).open_as(loaded.plus_all(sent)) and is_whole(files.log + batch)
  claim files.survive_a_crash_in(batch, sent)

  new = loaded.new_among(logger, lifts)
  crane_tally.a_marked_logger_may_send(files.saved, marks_in(files.log), lifts_in(files.log), new)
  lift_log.a_batch_reads_back(files.log, new)
  crane_tally.batches_add_up(files.saved, lifts_in(files.log), new)
  crane_tally.only_new_lifts_matter(loaded, logger, lifts)
  prove every torn: List<u8> {
    if is_torn_from(torn, batch) {
      files.appended(torn).open_as(files.tally().plus_all(lifts_in(torn)))
        and (every lift in lifts_in(torn) { sent.has(lift) })
        and files.appended(torn).tally().plus_all(sent) == files.tally().plus_all(sent)
    }
  } by {
    lift_log.a_torn_batch_does_no_harm(files.log, new, torn)
    crane_tally.a_marked_logger_may_send(
      files.saved,
      marks_in(files.log),
      lifts_in(files.log),
      lifts_in(torn),
    )
    crane_tally.batches_add_up(files.saved, lifts_in(files.log), lifts_in(torn))
    crane_tally.sending_again_counts_once(files.tally(), logger, lifts, lifts_in(torn))
  }
}
