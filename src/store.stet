// The storage engine. A store is a folder with two files: `counters`, as of the last checkpoint,
// and `log`, which has the lifts since. A checkpoint replaces the counters and then empties the
// log, each by a rename. If it's killed in between, both files have the same lifts, and the
// counters' sequence numbers say so.
//
// Each call takes the lock and reads both files afresh, so several processes can share a store.
import bytes
import io
import ./checksum
import ./classes { Limits }
import ./counters { Counters }
import ./lift { Lift }
import ./lift_log { batch_bytes, is_damaged, is_whole, lifts_in }

pub table Problem  | message: LogLine {
  no_store         | "there's no store here, so run init first"
  other_limits     | "there's already a store here, with other limits"
  damaged_counters | "the counters file is damaged"
  missing_counters | "there's a log here, but the counters file is missing"
  damaged_log      | "the log is damaged before its last batch"
  missing_log      | "the log is missing"
}

// `synced_log` is what this Store has itself written and synced since its last checkpoint.
pub type Store { folder: Path, synced_log: List<u8> = [] }

// What the files hold: the log's bytes, and the saved counters with the logged lifts folded in.
type Contents { log: List<u8>, counters: Counters }

pub fn Store.at(folder: Path) -> Store { Store { folder } }

// Makes an empty store. It's safe to repeat, as after a crash.
pub fn Store.init(self, limits: Limits) {
  io.make_folders(@folder)
  _lock = @lock()
  if io.exists(@counters_path()) {
    if @load().counters.limits != limits { fail Problem.other_limits }
    io.sync(@folder)  // The run that made it may have been killed before it did this.
    return
  }

  // The log comes first, so that no crash leaves counters without one.
  if io.open_to_write(@log_path()).size() > 0 { fail Problem.missing_counters }
  @save_counters(Counters.new(limits))
}

// Logs the lifts that are new, and returns for each lift whether it was. Once this returns, all of
// them are on the disk and may be confirmed. It first takes a checkpoint if the log has
// `checkpoint_after` lifts, or needs recovery.
pub fn Store.record(edit self, lifts: [Lift], checkpoint_after: Int) -> List<Bool> {
  claim before Store.trim_log(_) { has_saved_what_it_loaded() }

  _lock = @lock()
  var contents = @load()

  // Bytes that another run left may be torn, or may read back without being on the disk. So nothing
  // is added to them or confirmed from them until a checkpoint has saved their lifts anew.
  needs_recovery = contents.log != @synced_log
  if needs_recovery or contents.log.size / lift_log.entry_size >= checkpoint_after {
    @save_and_trim(contents.counters)
  }

  are_new = contents.counters.add_all(lifts)
  var new_lifts = List<Lift>()
  for at, lift in lifts {
    if are_new[at] { new_lifts.push(lift) }
  }

  @append(lift_log.encode_batch(new_lifts))
  are_new
}

pub fn Store.checkpoint(edit self) {
  claim before Store.trim_log(_) { has_saved_what_it_loaded() }

  _lock = @lock()
  @save_and_trim(@load().counters)
}

// The counters, with the log's lifts folded in, have been saved. Only then may the log be trimmed.
spec fn has_saved_what_it_loaded() -> Bool {
  last Store.load returned contents
    and last Store.save_counters(_, saved) returned _
    and saved == contents.counters
}

// Changes no file, so it works on a full disk.
pub fn Store.totals(self) -> Counters {
  _lock = @lock(shared: true)
  @load().counters
}

// The lock is on the folder, since its files get replaced.
fn Store.lock(self, shared: Bool = false) -> io.Lock {
  io.lock("{@folder}/", shared: shared) catch io.Error { reason: :missing, .. } {
    fail Problem.no_store
  }
}

fn Store.counters_path(self) -> Path { "{@folder}/counters" }

fn Store.log_path(self) -> Path { "{@folder}/log" }

fn Store.load(self) -> Contents {
  claim never uses files except [files.read]
  claim Store.load_counters.calls.size <= 1
  claim before Store.load_counters(store) { store == self }
  claim if succeeds {
    last Store.load_counters returned saved
      and last io.read(path, _) returned log
      and path == @log_path()
      and result.log == log
      and not is_damaged(log)
      and result.counters.tally() == saved.tally().plus_all(lifts_in(log))
  }

  // Nothing but a failed read or damage stops the store from opening.
  claim if fails {
    Store.load_counters failed _
      or io.read failed _
      or (last io.read returned log and is_damaged(log))
  }

  saved = @load_counters()
  log = io.read(@log_path()) catch io.Error { reason: :missing, .. } { fail Problem.missing_log }
  logged = lift_log.decode(log) else fail Problem.damaged_log
  Contents { log, counters: saved.folded(logged) }
}

spec fn is_file_of(stored: [u8], counters: Counters) -> Bool {
  checksum.is_intact(stored) and bytes.spells(stored[..stored.size - checksum.size], counters)
}

fn Store.load_counters(self) -> Counters {
  claim if succeeds {
    last io.read(path, _) returned stored
      and path == @counters_path()
      and checksum.is_intact(stored)
  }

  // Counters that were saved read back as they were.
  claim every io.read(_, _) returned stored {
    every counters: Counters {
      if is_file_of(stored, counters) { succeeds and result == counters }
    }
  }

  stored = io.read(@counters_path()) catch io.Error { reason: :missing, .. } {
    fail Problem.no_store
  }

  body = checksum.verified(stored) else fail Problem.damaged_counters
  bytes.try_decode<Counters>(body) else fail Problem.damaged_counters
}

fn Store.save_counters(self, counters: Counters) {
  claim never uses files except [io.save]
  claim before io.save(path, stored, durable) {
    path == @counters_path() and is_file_of(stored, counters) and durable
  }

  claim if succeeds { io.save returned _ }

  io.save(@counters_path(), checksum.append_to(bytes.encode(counters)))
}

fn Store.save_and_trim(edit self, counters: Counters) {
  @save_counters(counters)
  @trim_log()
}

fn Store.trim_log(edit self) {
  claim never uses files except [io.save]
  claim before io.save(path, stored, durable) {
    path == (old self).log_path() and stored.is_empty() and durable
  }

  claim if succeeds { io.save returned _ and @synced_log.is_empty() }

  io.save(@log_path(), [])
  @synced_log.clear()
}

fn Store.append(edit self, batch: [u8]) {
  claim never uses files except [io.open_to_write, io.File.add, io.File.sync]
  claim before io.open_to_write(path, create, durable) {
    path == (old self).log_path() and create and durable
  }

  claim io.open_to_write.calls.size <= 1 and io.File.add.calls.size <= 1
  claim if succeeds { io.File.sync returned _ }
  claim before io.File.sync(_) {
    any io.File.add(_, written) returned _ { written == batch }
  }

  claim before io.File.add(_, written) { written == batch }
  claim @synced_log == if succeeds { old @synced_log + batch } else { old @synced_log }

  // Opening it also syncs its name, in case a run was killed just after renaming it into place.
  log = io.open_to_write(@log_path())
  log.add(batch)
  log.sync()
  @synced_log.extend(batch)
}
