// The storage engine. A store is a folder with two files: `counters`, as of the last checkpoint,
// and `log`, which has the lifts since. A checkpoint replaces the counters and then trims the log
// to just their marks, each by a rename. If it's killed in between, both files have the same lifts,
// and the counters' sequence numbers say so. A suspect log is first kept under another name.
//
// Each call takes the lock and reads both files afresh, so several processes can share a store.
//
// This file has the claims that all the commands share, after the words that those use, and then
// `init` and `checkpoint`. The other commands, and the reads and writes, are in its parts.
part store/files, store/loggers, store/recording, store/totals

import bytes
import io
import ./checksum
import ./classes { Limits }
import ./counters { Counters }
import ./crane_tally { CraneTally }
import ./kept_logs
import ./lift { Lift, LoggedLift, logged_for }
import ./lift_log { is_suspect, is_whole, marks_in, trimmed_bytes }
import ./log_mark { Mark }
import ./logger { LoggerId, LoggerName, original }
import ./mismatch
import ./on_disk { Files }
import ./refusal { Refusal }
import ./tally { Tally, has_number }
import ./warning { Warning, warn }

// ## What the claims say about a call so far

// The counters, with the log's lifts folded in, have been saved. Only then may the log be trimmed.
spec fn has_saved_what_it_loaded() -> Bool {
  last Store.load returned contents
    and last Store.save_counters(_, saved) returned _
    and saved == contents.counters
}

// What the files held when this call loaded them.
spec fn files_found() -> Files? {
  if last Store.load returned contents { contents.files } else { none }
}

// What they stood for, with any logger that this call is adding, and without any that it's
// removing.
spec fn tally_to_save(found: Files) -> CraneTally {
  if last Counters.add_logger(_, name) returned _ {
    found.tally().plus_logger(name)
  } else if last Counters.remove_logger(_, name) returned _ {
    found.tally().minus_logger(name)
  } else {
    found.tally()
  }
}

// What they hold after the writes that this call has made since.
spec fn files_now(found: Files) -> Files {
  saved = if last Store.save_counters(_, folded) returned _ { folded.tally() } else { found.saved }
  start = if last Store.trim_log(_, marks) returned _ { trimmed_bytes(marks) } else { found.log }
  added = if last Store.append(_, batch) returned _ { batch } else { [] }
  Files { saved, log: start + added }
}

// The log isn't suspect, and this call has looked for kept logs and found none.
spec fn is_all_clear(found: Files) -> Bool {
  not is_suspect(found.log) and last Store.find_kept_logs returned kept and kept.is_empty()
}

// The marks of the counters that are now saved.
spec fn marks_now() -> [Mark] {
  found = if last Store.load returned contents { contents.saved_marks } else { [] }
  if last Store.trim_log(_, marks) returned _ { marks } else { found }
}

// Nothing is written to files that couldn't be loaded, after a failed write, or after a batch. So
// `files_now` has the writes in their real order, and leaves out none that half happened.
spec fn may_write() -> Bool {
  Store.load returned _ and not has_failed_to_write() and not Store.append called
}

spec fn has_written() -> Bool {
  Store.keep_log called
    or Store.save_counters called
    or Store.trim_log called
    or Store.append called
}

spec fn has_failed_to_write() -> Bool {
  Store.keep_log failed _
    or Store.save_counters failed _
    or Store.trim_log failed _
    or Store.append failed _
}

// ## What every command has to keep to

// `synced_batches` is what this Store has itself appended and synced since its last checkpoint.
pub type Store { folder: Path, synced_batches: List<u8> = [] }
  claim is_whole(@synced_batches) and marks_in(@synced_batches).is_empty()

  // A method that edits the Store takes the lock, and loads the files once, before anything else.
  claim every pub method {
    before Store.load(_) { Store.lock returned _ and Store.load never called }
  }

  claim every pub method {
    before Store.append(_, _) { may_write() }
  }

  // Each batch reads the whole log again, so none is added to a log that has 10,000 lifts.
  claim every pub method {
    before Store.append(store, _) { store.synced_batches.size < 10_000 * lift_log.entry_size }
  }

  // Neither step of a checkpoint changes what the files stand for, except by a logger that's being
  // added or removed. So a kill may come at any point.
  claim every pub method {
    before Store.save_counters(_, folded) {
      may_write()
        and files_found() is some(found)
        and files_now(found).with_saved(folded.tally()).open_as(tally_to_save(found))
    }
  }

  claim every pub method {
    before Store.trim_log(_, marks) {
      may_write()
        and files_found() is some(found)
        and files_now(found).trimmed(marks).open_as(tally_to_save(found))
    }
  }

  // Each save of the counters follows the last, so an earlier log's marks still say whose its lifts
  // are.
  claim every pub method {
    before Store.save_counters(_, folded) {
      files_found() is some(found) and folded.tally().follows(found.saved)
    }
  }

  // A suspect log is never trimmed until all of its bytes have been kept, and no other is kept.
  claim every pub method {
    before Store.trim_log(_, _) {
      files_found() is some(found)
        and if is_suspect(found.log) {
          last Store.keep_log(_, kept) returned _ and kept == found.log
        }
    }
  }

  claim every pub method {
    before Store.keep_log(_, _) {
      may_write() and files_found() is some(found) and is_suspect(found.log)
    }
  }

  // No counters are saved without one of the store's loggers while `totals` would warn.
  claim every pub method {
    before Store.save_counters(_, folded) {
      files_found() is some(found) and every id: LoggerId {
        if found.saved.has_id(id) and not folded.tally().has_id(id) { is_all_clear(found) }
      }
    }
  }

// ## Making a store, and taking a checkpoint

pub fn Store.at(folder: Path) -> Store { Store { folder } }

// Makes an empty store. It's safe to repeat, as after a crash.
pub fn Store.init(self, limits: Limits) {
  claim never uses files except [
    files.read,
    io.make_folders,
    io.sync,
    io.open_to_write,
    Store.lock,
    Store.save_counters,
  ]

  claim before io.exists(_) { Store.lock returned _ }

  // It starts from zero, and only where there are no counters and the log is empty.
  claim before Store.save_counters(_, first) {
    first.tally().loggers == [Tally.empty(original, limits, 0)]
      and last io.exists(path) returned false
      and path == @counters_path()
      and last io.File.size returned 0
  }

  io.make_folders(@folder)
  _lock = @lock()
  if io.exists(@counters_path()) {
    if @load().counters.limits != limits { fail Refusal.other_limits }
    io.sync(@folder)  // The run that made it may have been killed before it did this.
    return
  }

  // The log comes first, so that no crash leaves counters without one.
  if io.open_to_write(@log_path()).size() > 0 { fail Refusal.missing_counters }
  @save_counters(Counters.new(limits))
}

pub fn Store.checkpoint(edit self) {
  claim before Store.trim_log(_, _) { has_saved_what_it_loaded() }
  claim never uses files except [
    Store.lock,
    Store.load,
    Store.keep_log,
    Store.save_counters,
    Store.trim_log,
  ]
  claim if succeeds {
    files_found() is some(found)
      and files_now(found).open_as(found.tally())
      and files_now(found).log == trimmed_bytes(marks_now())
      and files_now(found).would_show_lost_counters()
  }

  _lock = @lock()
  contents = @load()
  proof on_disk.a_checkpoint_changes_nothing(contents.files, contents.counters.tally())
  @take_checkpoint(contents)
  proof on_disk.marks_show_lost_counters(files_now(contents.files), marks_now(), [])
}

// Once the store has been made, these steps are the only way that its counters change.
fn Store.take_checkpoint(edit self, contents: Contents) {
  if contents.has_suspect_log { @keep_log(contents.log) }
  @save_counters(contents.counters)
  @trim_log(contents.counters.marks())
}
