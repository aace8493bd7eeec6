// Recording a batch of lifts.
part of store

// A log with this many lifts gets a checkpoint, however rarely one was asked for.
pub const full_log_lifts = 10_000

// ## What the claims say about a batch

// The logger that this call is recording for.
spec fn sender() -> LoggerId {
  if last Counters.id_of returned id { id } else { 0 }
}

spec fn is_for_the_logger_named(name: LoggerName?) -> Bool {
  files_found() is some(found) and found.saved.means(name, sender())
}

spec fn has_no_logger_named(name: LoggerName?) -> Bool {
  files_found() is some(found) and every id: Int { not found.saved.means(name, id) }
}

// The log has only bytes that are known to be on the disk: the marks, and then these.
spec fn log_is_marks_and(synced_batches: [u8]) -> Bool {
  files_found() is some(found)
    and files_now(found).log == trimmed_bytes(marks_now()) + synced_batches
}

// The files have all that they had, and a crash while the batch is written will do no harm.
spec fn would_survive_a_crash_in(batch: [u8], lifts: [Lift]) -> Bool {
  files_found() is some(found)
    and files_now(found).open_as(found.tally())
    and files_now(found).survive_a_crash_in(batch, logged_for(sender(), lifts))
}

// The files have all that they had, with each new lift counted once.
spec fn has_counted_once(lifts: [Lift]) -> Bool {
  files_found() is some(found)
    and files_now(found).open_as(found.tally().plus_all(logged_for(sender(), lifts)))
}

// A lift is answered as new just if its number was neither among the sender's in the files nor
// earlier in the list.
spec fn has_told_which_are_new(lifts: [Lift], are_new: [Bool]) -> Bool {
  files_found() is some(found) and are_new.size == lifts.size and every at, lift in lifts {
    are_new[at]
      == not (found.has(sender(), lift.sequence) or has_number(lifts[..at], lift.sequence))
  }
}

// None of these lifts, nor any that a logger had before, is missing from the files.
spec fn has_lost_no_lift(lifts: [Lift]) -> Bool {
  files_found() is some(found) and every number: Int {
    every id: LoggerId {
      if (id == sender() and has_number(lifts, number)) or found.has(id, number) {
        files_now(found).has(id, number)
      }
    }
  }
}

// The counters couldn't be lost, or go back to fewer lifts, with nothing to show for it.
spec fn would_show_lost_counters() -> Bool {
  files_found() is some(found) and files_now(found).would_show_lost_counters()
}

// ## Recording

// Logs the lifts that are new for the named logger, and returns for each lift whether it was. Once
// this returns, all of them are on the disk and may be confirmed.
pub fn Store.record(
  edit self,
  name: LoggerName?,
  lifts: [Lift],
  checkpoint_after: Int,
) -> List<Bool> {
  claim never uses files except [
    Store.lock,
    Store.load,
    Store.keep_log,
    Store.save_counters,
    Store.trim_log,
    Store.append,
  ]

  claim before Store.trim_log(_, _) { has_saved_what_it_loaded() }
  claim before Store.append(store, _) { log_is_marks_and(store.synced_batches) }
  claim before Store.append(_, batch) { would_survive_a_crash_in(batch, lifts) }
  claim if succeeds or has_written() { is_for_the_logger_named(name) }
  claim if succeeds { has_counted_once(lifts) }
  claim if succeeds { has_told_which_are_new(lifts, result) }
  claim if succeeds { has_lost_no_lift(lifts) }
  claim if succeeds { would_show_lost_counters() }
  claim if succeeds { io.File.sync returned _ }
  claim if fails {
    Store.lock failed _ or Store.load failed _ or has_failed_to_write() or has_no_logger_named(name)
  }

  _lock = @lock()
  var contents = @load()
  logger = contents.counters.id_of(name)
  spec loaded = contents.counters.tally()
  proof on_disk.a_checkpoint_changes_nothing(contents.files, loaded)
  if @needs_recovery(contents) or @is_checkpoint_due(checkpoint_after) {
    @take_checkpoint(contents)
  }

  spec ready = files_now(contents.files)
  proof on_disk.recording_is_safe(ready, marks_now(), @synced_batches, loaded, logger, lifts)
  (are_new, new_lifts) = count_batch(edit contents.counters, logger, lifts)
  proof lift_log.a_batch_reads_back(@synced_batches, new_lifts)
  @append(lift_log.encode_batch(new_lifts))
  proof on_disk.no_number_is_missing(contents.files, files_now(contents.files), logger, lifts)
  are_new
}

// Bytes that another run left may be torn, or may read back without being on the disk. So nothing
// is added to them or confirmed from them until a checkpoint has saved their lifts anew. A mark is
// on the disk whoever wrote it, since it came by a save. A log that lacks one gets it that way too.
fn Store.needs_recovery(self, contents: Contents) -> Bool {
  claim result == (contents.log != trimmed_bytes(contents.saved_marks) + @synced_batches)

  contents.log.strip_prefix(lift_log.encode_trimmed(contents.saved_marks)) != @synced_batches
}

fn Store.is_checkpoint_due(self, checkpoint_after: Int) -> Bool {
  @synced_batches.size / lift_log.entry_size >= min(checkpoint_after, full_log_lifts)
}

// Counts the lifts, and returns whether each was new, with those that were.
fn count_batch(
  edit counters: Counters,
  logger: LoggerId,
  lifts: [Lift],
) -> (List<Bool>, List<LoggedLift>) {
  proved require counters.tally().has_id(logger)
  claim result.1 == (old counters).tally().new_among(logger, lifts)
  claim result.0.size == lifts.size and every at, lift in lifts {
    result.0[at]
      == not ((old counters).tally().has(logger, lift.sequence)
        or has_number(lifts[..at], lift.sequence))
  }

  are_new = counters.add_all(logger, lifts)
  var new_lifts = List<LoggedLift>()
  for at, lift in lifts {
    if are_new[at] { new_lifts.push(LoggedLift { logger, lift }) }
  }

  (are_new, new_lifts)
}
