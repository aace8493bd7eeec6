// Adding and removing loggers.
part of store

// A logger is added by a checkpoint, so it's there as soon as the counters have been replaced, and
// its mark then shows up any counters from before it. It's safe to repeat, as after a crash.
pub fn Store.add_logger(edit self, name: LoggerName) {
  claim never uses files except [
    Store.lock,
    Store.load,
    Store.keep_log,
    Store.save_counters,
    Store.trim_log,
    io.sync,
  ]

  claim before Counters.add_logger(_, added) { added == name }
  claim if succeeds {
    files_found() is some(found)
      and if found.saved.has_logger(name) {
        not has_written() and last io.sync(path) returned _ and path == @folder
      } else {
        files_now(found).open_as(found.tally().plus_logger(name))
          and files_now(found).would_show_lost_counters()
          and files_now(found).with_saved(found.saved).are_mismatched()
      }
  }

  // A store that can be opened and written refuses only a 101st logger, and then writes nothing.
  claim if fails {
    Store.lock failed _
      or Store.load failed _
      or io.sync failed _
      or has_failed_to_write()
      or (files_found() is some(found)
        and not found.saved.has_room()
        and not found.saved.has_logger(name)
        and not has_written())
  }

  _lock = @lock()
  var contents = @load()
  if contents.counters.find(name) is not none {
    io.sync(@folder)  // The run that added it may have been killed before it did this.
    return
  }

  if not contents.counters.has_room() { fail Refusal.too_many_loggers }
  contents.counters.add_logger(name)
  proof on_disk.adding_a_logger_changes_no_count(contents.files, name, contents.counters.tally())
  @take_checkpoint(contents)
  proof on_disk.marks_show_lost_counters(files_now(contents.files), marks_now(), [])
}

spec fn has_found_cause_to_warn() -> Bool {
  (files_found() is some(found) and is_suspect(found.log))
    or (last Store.find_kept_logs returned kept and not kept.is_empty())
}

// A logger is removed by a checkpoint too. Every id keeps its place, so the new counters suit the
// log whether or not it gets trimmed.
pub fn Store.remove_logger(edit self, name: LoggerName) {
  claim never uses files except [
    Store.lock,
    Store.load,
    Store.keep_log,
    Store.save_counters,
    Store.trim_log,
    io.list_names,
  ]

  claim before Counters.remove_logger(_, removed) { removed == name }

  // Nothing is written unless the logger is there, has no lifts and isn't the original.
  claim if succeeds or has_written() {
    files_found() is some(found) and found.tally().may_remove(name)
  }

  claim if succeeds {
    files_found() is some(found)
      and files_now(found).open_as(found.tally().minus_logger(name))
      and files_now(found).would_show_lost_counters()
  }

  // A store that can be read and written refuses no other removal, unless `totals` would warn.
  claim if fails {
    Store.lock failed _
      or Store.load failed _
      or Store.find_kept_logs failed _
      or has_failed_to_write()
      or (files_found() is some(found) and not found.tally().may_remove(name))
      or (has_found_cause_to_warn() and not has_written())
  }

  _lock = @lock()
  var contents = @load()
  contents.counters.remove_logger(name)
  @each_cause_to_warn(contents, _ => fail Refusal.may_have_lost_lifts)

  proof on_disk.removing_a_logger_changes_no_count(contents.files, name, contents.counters.tally())
  @take_checkpoint(contents)
  proof on_disk.marks_show_lost_counters(files_now(contents.files), marks_now(), [])
}
