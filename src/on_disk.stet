// What a store's two files stand for, and what a crash can do to that. None of this is built into
// the program.
import ./lift { Lift, logged_for, sent_by }
import ./lift_log { batch_bytes, is_torn_from, is_whole, lifts_in, marks_in, trimmed_bytes }
import ./log_mark { Mark }
import ./tally { Tally, has_number }

pub spec data Files { saved: Tally, log: List<u8> }

pub spec fn Files.tally(self) -> Tally { @saved.plus_all(sent_by(0, lifts_in(@log))) }

pub spec fn Files.has(self, number: Int) -> Bool {
  @saved.numbers.has(number) or has_number(sent_by(0, lifts_in(@log)), number)
}

pub spec fn Files.have_older_counters(self) -> Bool {
  any mark in marks_in(@log) { @saved.falls_short_of(mark) }
}

// The files stand for just this tally, and aren't refused.
pub spec fn Files.open_as(self, expected: Tally) -> Bool {
  @tally() == expected and not @have_older_counters()
}

// If the counters were deleted, or replaced by any with fewer lifts, the log would show it.
pub spec fn Files.would_show_lost_counters(self) -> Bool {
  (@tally().numbers.size() == 0 or not @log.is_empty()) and every other: Tally {
    if other.numbers.size() < @saved.numbers.size() { @with_saved(other).have_older_counters() }
  }
}

pub spec fn Files.with_saved(self, saved: Tally) -> Files { Files { saved, log: @log } }

pub spec fn Files.trimmed(self, mark: Mark?) -> Files {
  Files { saved: @saved, log: trimmed_bytes(mark) }
}

pub spec fn Files.appended(self, bytes: [u8]) -> Files {
  Files { saved: @saved, log: @log + bytes }
}

// Whatever a crash leaves of `batch`, the store opens with all that it had, and with nothing else
// but some of the lifts that were sent. Sending those again then counts each exactly once.
pub spec fn Files.survive_a_crash_in(self, batch: [u8], sent: [Lift]) -> Bool {
  opaque

  every torn: List<u8> {
    if is_torn_from(torn, batch) {
      @appended(torn).open_as(@tally().plus_all(sent_by(0, lifts_in(torn))))
        and (every lift in sent_by(0, lifts_in(torn)) { sent.has(lift) })
        and @appended(torn).tally().plus_all(sent) == @tally().plus_all(sent)
    }
  }
}

// A checkpoint changes nothing, whether or not it gets as far as trimming the log.
pub proof fn a_checkpoint_changes_nothing(files: Files, saved: Tally, mark: Mark?) {
  require files.open_as(saved), saved.is_marked_by(mark)
  claim files.with_saved(saved).open_as(files.tally())
  claim files.with_saved(saved).trimmed(mark).open_as(files.tally())

  lift_log.a_mark_reads_back(mark)
  tally.repeats_change_nothing(saved, sent_by(0, lifts_in(files.log)))
}

// Logging just the new lifts adds all that were sent, whether that follows a checkpoint or a whole
// log.
pub proof fn recording_is_safe(files: Files, loaded: Tally, mark: Mark?, sent: [Lift]) {
  require files.open_as(loaded), loaded.is_marked_by(mark)

  spec batch = batch_bytes(logged_for(0, loaded.new_among(sent)))
  spec recovered = files.with_saved(loaded).trimmed(mark)
  claim files.with_saved(loaded).open_as(files.tally()) and recovered.open_as(files.tally())
  claim recovered.accept(batch, sent, files.tally().plus_all(sent))
  claim if is_whole(files.log) { files.accept(batch, sent, files.tally().plus_all(sent)) }

  a_checkpoint_changes_nothing(files, loaded, mark)
  tally.equal_tallies_stay_equal(files.tally(), loaded, sent)
  a_batch_adds_its_lifts(recovered, loaded, sent)
  if is_whole(files.log) { a_batch_adds_its_lifts(files, loaded, sent) }
}

// A log that starts with its counters' mark shows their loss, whatever has been added since.
pub proof fn a_mark_shows_lost_counters(files: Files, mark: Mark?, batches: [u8]) {
  require files.saved.is_marked_by(mark), files.log == trimmed_bytes(mark) + batches
  claim files.would_show_lost_counters()
}

// Appending `batch` is safe, and leaves a whole log and the expected tally.
pub spec fn Files.accept(self, batch: [u8], sent: [Lift], expected: Tally) -> Bool {
  @appended(batch).open_as(expected) and is_whole(@log + batch) and @survive_a_crash_in(batch, sent)
}

proof fn a_batch_adds_its_lifts(files: Files, loaded: Tally, sent: [Lift]) {
  require is_whole(files.log), files.open_as(loaded)

  spec batch = batch_bytes(logged_for(0, loaded.new_among(sent)))
  claim files.appended(batch).open_as(loaded.plus_all(sent)) and is_whole(files.log + batch)
  claim files.survive_a_crash_in(batch, sent)

  new = loaded.new_among(sent)
  lift_log.a_batch_reads_back(files.log, logged_for(0, new))
  tally.batches_add_up(files.saved, sent_by(0, lifts_in(files.log)), new)
  tally.only_new_lifts_matter(loaded, sent)
  prove every torn: List<u8> {
    if is_torn_from(torn, batch) {
      files.appended(torn).open_as(files.tally().plus_all(sent_by(0, lifts_in(torn))))
        and (every lift in sent_by(0, lifts_in(torn)) { sent.has(lift) })
        and files.appended(torn).tally().plus_all(sent) == files.tally().plus_all(sent)
    }
  } by {
    lift_log.a_torn_batch_does_no_harm(files.log, logged_for(0, new), torn)
    tally.batches_add_up(files.saved, sent_by(0, lifts_in(files.log)), sent_by(0, lifts_in(torn)))
    tally.equal_tallies_stay_equal(files.tally(), loaded, sent)
    tally.sending_again_counts_once(files.tally(), sent, sent_by(0, lifts_in(torn)))
  }
}
