// Recording a batch of lifts.
part of store

// A log with this many lifts gets a checkpoint, however rarely one was asked for.
pub const full_log_lifts = 10_000

// The logger that this call is recording for.
spec fn sender() -> LoggerId {
  if last Counters.id_of returned id { id } else { 0 }
}

// Logs the lifts that are new for the named logger, and returns for each lift whether it was. Once
// this returns, all of them are on the disk and may be confirmed. It first takes a checkpoint if
// the log has `checkpoint_after` lifts, is full, or needs recovery.
pub fn Store.record(
  edit self,
  name: LoggerName?,
  lifts: [Lift],
  checkpoint_after: Int,
) -> List<Bool> {
  claim before Store.trim_log(_, _) { has_saved_what_it_loaded() }
  claim never uses files except [
    Store.lock,
    Store.load,
    Store.keep_log,
    Store.save_counters,
    Store.trim_log,
    Store.append,
  ]

  // The sender is the logger that was named. If there's no such logger, nothing is written.
  claim if succeeds or has_written() {
    files_found() is some(found) and found.saved.means(name, sender())
  }

  // A batch only follows bytes that are known to be on the disk, and a crash in it does no harm.
  claim before Store.append(store, _) {
    files_found() is some(found)
      and files_now(found).log == trimmed_bytes(marks_now()) + store.synced_batches
  }

  claim before Store.append(_, batch) {
    files_found() is some(found)
      and files_now(found).open_as(found.tally())
      and files_now(found).survive_a_crash_in(batch, logged_for(sender(), lifts))
  }

  // The files end up with all that they had, and with each new lift counted once.
  claim if succeeds {
    files_found() is some(found)
      and files_now(found).open_as(found.tally().plus_all(logged_for(sender(), lifts)))
  }

  // A lift is answered as new just if its number was neither among the sender's in the files nor
  // earlier in the list.
  claim if succeeds {
    files_found() is some(found) and result.size == lifts.size and every at, lift in lifts {
      result[at]
        == not (found.has(sender(), lift.sequence) or has_number(lifts[..at], lift.sequence))
    }
  }

  // No lift that's about to be confirmed, or that any logger had before, is missing from the files.
  claim if succeeds {
    files_found() is some(found) and every number: Int {
      every id: LoggerId {
        if (id == sender() and has_number(lifts, number)) or found.has(id, number) {
          files_now(found).has(id, number)
        }
      }
    }
  }

  // Nor could the counters then be lost, or go back to fewer lifts, with nothing to show for it.
  claim if succeeds {
    files_found() is some(found) and files_now(found).would_show_lost_counters()
  }

  claim if succeeds { io.File.sync returned _ }

  // It refuses no lift, unless the store can't be opened or written, or has no such logger.
  claim if fails {
    Store.lock failed _
      or Store.load failed _
      or has_failed_to_write()
      or (files_found() is some(found) and every id: Int { not found.saved.means(name, id) })
  }

  _lock = @lock()
  var contents = @load()
  logger = contents.counters.id_of(name)
  spec loaded = contents.counters.tally()
  prove contents.files.saved.means(name, logger)
  proof on_disk.recording_is_safe(contents.files, loaded, contents.counters.marks(), logger, lifts)
  proof lift_log.marks_stay(contents.saved_marks, @synced_batches)

  // Bytes that another run left may be torn, or may read back without being on the disk. So nothing
  // is added to them or confirmed from them until a checkpoint has saved their lifts anew. A mark
  // is on the disk whoever wrote it, since it came by a save. A log that lacks one gets it here.
  logged = contents.log.strip_prefix(lift_log.encode_trimmed(contents.saved_marks))
  needs_recovery = logged != @synced_batches
  is_due = @synced_batches.size / lift_log.entry_size >= min(checkpoint_after, full_log_lifts)
  if needs_recovery or is_due { @take_checkpoint(contents) }

  // With a checkpoint or without, the files are now ready for the batch.
  spec ready = files_now(contents.files)
  prove ready.log == trimmed_bytes(marks_now()) + @synced_batches
      and ready.saved.is_marked_by(marks_now()) by {
    cases Store.trim_log returned _
  }

  spec due = batch_bytes(loaded.new_among(logger, lifts))
  prove ready.accept(
    due,
    logged_for(logger, lifts),
    contents.files.tally().plus_all(logged_for(logger, lifts)),
  ) by {
    cases Store.trim_log returned _
  }

  are_new = contents.counters.add_all(logger, lifts)
  var new_lifts = List<LoggedLift>()
  for at, lift in lifts {
    invariant new_lifts == loaded.new_among(logger, lifts[..at])

    if are_new[at] { new_lifts.push(LoggedLift { logger, lift }) }
  }

  proof lift_log.a_batch_reads_back(@synced_batches, new_lifts)
  @append(lift_log.encode_batch(new_lifts))
  prove identical(files_now(contents.files), ready.appended(due))  // That's all that was added.
  proof on_disk.marks_show_lost_counters(files_now(contents.files), marks_now(), @synced_batches)
  proof on_disk.no_number_is_missing(contents.files, files_now(contents.files), logger, lifts)
  are_new
}
