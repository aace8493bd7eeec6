// The storage engine. A store is a folder with two files: `counters`, as of the last checkpoint,
// and `log`, which has the lifts since. A checkpoint replaces the counters and then trims the log
// to just their marks, each by a rename. If it's killed in between, both files have the same lifts,
// and the counters' sequence numbers say so. A suspect log is first kept under another name.
//
// Each call takes the lock and reads both files afresh, so several processes can share a store.
import bytes
import io
import ./checksum
import ./classes { Limits }
import ./counters { Counters }
import ./crane_tally { CraneTally }
import ./kept_logs
import ./lift { Lift, LoggedLift, logged_for }
import ./lift_log { batch_bytes, is_suspect, is_whole, lifts_in, marks_in, trimmed_bytes }
import ./log_mark { Mark }
import ./logger { LoggerId, LoggerName, original }
import ./mismatch
import ./on_disk { Files }
import ./refusal { Refusal }
import ./tally { Tally, has_number }
import ./warning { Warning, warn }

// `synced_batches` is what this Store has itself appended and synced since its last checkpoint.
pub type Store { folder: Path, synced_batches: List<u8> = [] }
  claim is_whole(@synced_batches) and marks_in(@synced_batches).is_empty()

  // A method that edits the Store takes the lock, and loads the files once, before anything else.
  claim every pub method {
    before Store.load(_) { Store.lock returned _ and Store.load never called }
  }

  claim every pub method {
    before Store.append(_, _) { may_write() }
  }

  // Each batch reads the whole log again, so none is added to a log that has 10,000 lifts.
  claim every pub method {
    before Store.append(store, _) { store.synced_batches.size < 10_000 * lift_log.entry_size }
  }

  // Neither step of a checkpoint changes what the files stand for, except by a logger that's being
  // added or removed. So a kill may come at any point.
  claim every pub method {
    before Store.save_counters(_, folded) {
      may_write()
        and files_found() is some(found)
        and files_now(found).with_saved(folded.tally()).open_as(tally_to_save(found))
    }
  }

  claim every pub method {
    before Store.trim_log(_, marks) {
      may_write()
        and files_found() is some(found)
        and files_now(found).trimmed(marks).open_as(tally_to_save(found))
    }
  }

  // Each save of the counters follows the last, so an earlier log's marks still say whose its lifts
  // are.
  claim every pub method {
    before Store.save_counters(_, folded) {
      files_found() is some(found) and folded.tally().follows(found.saved)
    }
  }

  // A suspect log is never trimmed until all of its bytes have been kept, and no other is kept.
  claim every pub method {
    before Store.trim_log(_, _) {
      files_found() is some(found)
        and if is_suspect(found.log) {
          last Store.keep_log(_, kept) returned _ and kept == found.log
        }
    }
  }

  claim every pub method {
    before Store.keep_log(_, _) {
      may_write() and files_found() is some(found) and is_suspect(found.log)
    }
  }

  // No counters are saved without one of the store's loggers while `totals` would warn.
  claim every pub method {
    before Store.save_counters(_, folded) {
      files_found() is some(found) and every id: LoggerId {
        if found.saved.has_id(id) and not folded.tally().has_id(id) { is_all_clear(found) }
      }
    }
  }

// A log with this many lifts gets a checkpoint, however rarely one was asked for.
pub const full_log_lifts = 10_000

// The counts, with any reason to fear that they're too low.
pub data Totals { counters: Counters, warnings: List<Warning> }

// What the files hold: the log's bytes, and the saved counters with the logged lifts folded in.
// `files` is the same thing as the proofs see it.
type Contents {
  log: List<u8>,
  has_suspect_log: Bool,
  counters: Counters,
  saved_marks: List<Mark>,  // The counters' marks before the logged lifts were folded in.
  files: ProofOnly<Files>,
}

pub fn Store.at(folder: Path) -> Store { Store { folder } }

// Makes an empty store. It's safe to repeat, as after a crash.
pub fn Store.init(self, limits: Limits) {
  claim never uses files except [
    files.read,
    io.make_folders,
    io.sync,
    io.open_to_write,
    Store.lock,
    Store.save_counters,
  ]

  claim before io.exists(_) { Store.lock returned _ }

  // It starts from zero, and only where there are no counters and the log is empty.
  claim before Store.save_counters(_, first) {
    first.tally().loggers == [Tally.empty(original, limits, 0)]
      and last io.exists(path) returned false
      and path == @counters_path()
      and last io.File.size returned 0
  }

  io.make_folders(@folder)
  _lock = @lock()
  if io.exists(@counters_path()) {
    if @load().counters.limits != limits { fail Refusal.other_limits }
    io.sync(@folder)  // The run that made it may have been killed before it did this.
    return
  }

  // The log comes first, so that no crash leaves counters without one.
  if io.open_to_write(@log_path()).size() > 0 { fail Refusal.missing_counters }
  @save_counters(Counters.new(limits))
}

// Logs the lifts that are new for the named logger, and returns for each lift whether it was. Once
// this returns, all of them are on the disk and may be confirmed. It first takes a checkpoint if
// the log has `checkpoint_after` lifts, is full, or needs recovery.
pub fn Store.record(
  edit self,
  name: LoggerName?,
  lifts: [Lift],
  checkpoint_after: Int,
) -> List<Bool> {
  claim before Store.trim_log(_, _) { has_saved_what_it_loaded() }
  claim never uses files except [
    Store.lock,
    Store.load,
    Store.keep_log,
    Store.save_counters,
    Store.trim_log,
    Store.append,
  ]

  // The sender is the logger that was named. If there's no such logger, nothing is written.
  claim if succeeds or has_written() {
    files_found() is some(found) and found.saved.means(name, sender())
  }

  // A batch only follows bytes that are known to be on the disk, and a crash in it does no harm.
  claim before Store.append(store, _) {
    files_found() is some(found)
      and files_now(found).log == trimmed_bytes(marks_now()) + store.synced_batches
  }

  claim before Store.append(_, batch) {
    files_found() is some(found)
      and files_now(found).open_as(found.tally())
      and files_now(found).survive_a_crash_in(batch, logged_for(sender(), lifts))
  }

  // The files end up with all that they had, and with each new lift counted once.
  claim if succeeds {
    files_found() is some(found)
      and files_now(found).open_as(found.tally().plus_all(logged_for(sender(), lifts)))
  }

  // A lift is answered as new just if its number was neither among the sender's in the files nor
  // earlier in the list.
  claim if succeeds {
    files_found() is some(found) and result.size == lifts.size and every at, lift in lifts {
      result[at]
        == not (found.has(sender(), lift.sequence) or has_number(lifts[..at], lift.sequence))
    }
  }

  // No lift that's about to be confirmed, or that any logger had before, is missing from the files.
  claim if succeeds {
    files_found() is some(found) and every number: Int {
      every id: LoggerId {
        if (id == sender() and has_number(lifts, number)) or found.has(id, number) {
          files_now(found).has(id, number)
        }
      }
    }
  }

  // Nor could the counters then be lost, or go back to fewer lifts, with nothing to show for it.
  claim if succeeds {
    files_found() is some(found) and files_now(found).would_show_lost_counters()
  }

  claim if succeeds { io.File.sync returned _ }

  // It refuses no lift, unless the store can't be opened or written, or has no such logger.
  claim if fails {
    Store.lock failed _
      or Store.load failed _
      or has_failed_to_write()
      or (files_found() is some(found) and every id: Int { not found.saved.means(name, id) })
  }

  _lock = @lock()
  var contents = @load()
  logger = contents.counters.id_of(name)
  spec loaded = contents.counters.tally()
  prove contents.files.saved.means(name, logger)
  proof on_disk.recording_is_safe(contents.files, loaded, contents.counters.marks(), logger, lifts)
  proof lift_log.marks_stay(contents.saved_marks, @synced_batches)

  // Bytes that another run left may be torn, or may read back without being on the disk. So nothing
  // is added to them or confirmed from them until a checkpoint has saved their lifts anew. A mark
  // is on the disk whoever wrote it, since it came by a save. A log that lacks one gets it here.
  logged = contents.log.strip_prefix(lift_log.encode_trimmed(contents.saved_marks))
  needs_recovery = logged != @synced_batches
  is_due = @synced_batches.size / lift_log.entry_size >= min(checkpoint_after, full_log_lifts)
  if needs_recovery or is_due { @save_and_trim(contents) }

  // With a checkpoint or without, the files are now ready for the batch.
  spec ready = files_now(contents.files)
  prove ready.log == trimmed_bytes(marks_now()) + @synced_batches
      and ready.saved.is_marked_by(marks_now()) by {
    cases Store.trim_log returned _
  }

  spec due = batch_bytes(loaded.new_among(logger, lifts))
  prove ready.accept(
    due,
    logged_for(logger, lifts),
    contents.files.tally().plus_all(logged_for(logger, lifts)),
  ) by {
    cases Store.trim_log returned _
  }

  are_new = contents.counters.add_all(logger, lifts)
  var new_lifts = List<LoggedLift>()
  for at, lift in lifts {
    invariant new_lifts == loaded.new_among(logger, lifts[..at])

    if are_new[at] { new_lifts.push(LoggedLift { logger, lift }) }
  }

  proof lift_log.a_batch_reads_back(@synced_batches, new_lifts)
  @append(lift_log.encode_batch(new_lifts))
  prove identical(files_now(contents.files), ready.appended(due))  // That's all that was added.
  proof on_disk.marks_show_lost_counters(files_now(contents.files), marks_now(), @synced_batches)
  proof on_disk.no_number_is_missing(contents.files, files_now(contents.files), logger, lifts)
  are_new
}

pub fn Store.checkpoint(edit self) {
  claim before Store.trim_log(_, _) { has_saved_what_it_loaded() }
  claim never uses files except [
    Store.lock,
    Store.load,
    Store.keep_log,
    Store.save_counters,
    Store.trim_log,
  ]
  claim if succeeds {
    files_found() is some(found)
      and files_now(found).open_as(found.tally())
      and files_now(found).log == trimmed_bytes(marks_now())
      and files_now(found).would_show_lost_counters()
  }

  _lock = @lock()
  contents = @load()
  proof on_disk.a_checkpoint_changes_nothing(
    contents.files,
    contents.counters.tally(),
    contents.counters.marks(),
  )
  @save_and_trim(contents)
  proof on_disk.marks_show_lost_counters(files_now(contents.files), marks_now(), [])
}

// A logger is added by a checkpoint, so it's there as soon as the counters have been replaced, and
// its mark then shows up any counters from before it. It's safe to repeat, as after a crash.
pub fn Store.add_logger(edit self, name: LoggerName) {
  claim never uses files except [
    Store.lock,
    Store.load,
    Store.keep_log,
    Store.save_counters,
    Store.trim_log,
    io.sync,
  ]

  claim before Counters.add_logger(_, added) { added == name }
  claim if succeeds {
    files_found() is some(found)
      and if found.saved.has_logger(name) {
        not has_written() and last io.sync(path) returned _ and path == @folder
      } else {
        files_now(found).open_as(found.tally().plus_logger(name))
          and files_now(found).would_show_lost_counters()
          and files_now(found).with_saved(found.saved).are_mismatched()
      }
  }

  // A store that can be opened and written refuses only a 101st logger, and then writes nothing.
  claim if fails {
    Store.lock failed _
      or Store.load failed _
      or io.sync failed _
      or has_failed_to_write()
      or (files_found() is some(found)
        and not found.saved.has_room()
        and not found.saved.has_logger(name)
        and not has_written())
  }

  _lock = @lock()
  var contents = @load()
  if contents.counters.find(name) is not none {
    io.sync(@folder)  // The run that added it may have been killed before it did this.
    return
  }

  if not contents.counters.has_room() { fail Refusal.too_many_loggers }
  contents.counters.add_logger(name)
  proof on_disk.adding_a_logger_changes_no_count(
    contents.files,
    name,
    contents.counters.tally(),
    contents.counters.marks(),
  )
  @save_and_trim(contents)
  proof on_disk.marks_show_lost_counters(files_now(contents.files), marks_now(), [])
}

// A logger is removed by a checkpoint too. Every id keeps its place, so the new counters suit the
// log whether or not it gets trimmed.
pub fn Store.remove_logger(edit self, name: LoggerName) {
  claim never uses files except [
    Store.lock,
    Store.load,
    Store.keep_log,
    Store.save_counters,
    Store.trim_log,
    io.list_names,
  ]

  claim before Counters.remove_logger(_, removed) { removed == name }

  // Nothing is written unless the logger is there, has no lifts and isn't the original.
  claim if succeeds or has_written() {
    files_found() is some(found) and found.tally().may_remove(name)
  }

  claim if succeeds {
    files_found() is some(found)
      and files_now(found).open_as(found.tally().minus_logger(name))
      and files_now(found).would_show_lost_counters()
  }

  // A store that can be read and written refuses no other removal, unless `totals` would warn.
  claim if fails {
    Store.lock failed _
      or Store.load failed _
      or Store.find_kept_logs failed _
      or has_failed_to_write()
      or (files_found() is some(found) and not found.tally().may_remove(name))
      or (has_found_cause_to_warn() and not has_written())
  }

  _lock = @lock()
  var contents = @load()
  contents.counters.remove_logger(name)
  @each_cause_to_warn(contents, _ => fail Refusal.may_have_lost_lifts)

  proof on_disk.removing_a_logger_changes_no_count(
    contents.files,
    name,
    contents.counters.tally(),
    contents.counters.marks(),
  )
  @save_and_trim(contents)
  proof on_disk.marks_show_lost_counters(files_now(contents.files), marks_now(), [])
}

// Changes no file, so it works on a full disk.
pub fn Store.totals(self) -> Totals {
  claim never uses files except [Store.lock, Store.load, io.list_names]
  claim before Store.load(_) { Store.lock returned _ }
  claim if succeeds {
    files_found() is some(found)
      and found.open_as(result.counters.tally())
      and result.warnings.has(:suspect_log) == is_suspect(found.log)
      and result.warnings.is_empty() == is_all_clear(found)
  }

  _lock = @lock()
  contents = @load()
  var warnings = List<Warning>()
  @each_cause_to_warn(contents, warning => warnings.push(warning))
  Totals { counters: contents.counters, warnings }
}

// Hands over each as it's found, so a caller that stops at a suspect log doesn't search the folder.
inline fn Store.each_cause_to_warn<E>(self, contents: Contents, handle: fn(Warning) fails E) {
  if contents.has_suspect_log { handle(:suspect_log) }
  for name in @find_kept_logs() { handle(:kept_earlier(name)) }
}

// The lock is on the folder, since its files get replaced.
fn Store.lock(self) -> io.Lock {
  claim if succeeds { io.lock returned _ }

  // It's never shared, since readers that kept overlapping would never give a recorder its turn.
  claim before io.lock(_, _, shared) { not shared }

  io.lock("{@folder}/") catch io.Error { reason: :missing, .. } { fail Refusal.no_store }
}

fn Store.counters_path(self) -> Path { "{@folder}/counters" }

fn Store.log_path(self) -> Path { "{@folder}/log" }

fn Store.kept_log_path(self, number: Int) -> Path { "{@folder}/{kept_logs.name(number)}" }

fn Store.find_kept_logs(self) -> List<Text> { kept_logs.among(io.list_names(@folder)) }

fn Store.load(self) -> Contents {
  claim never uses files except [files.read]
  claim Store.load_counters.calls.size <= 1
  claim before Store.load_counters(store) { store == self }
  claim if succeeds {
    last Store.load_counters returned saved
      and last io.read(path, _) returned log
      and path == @log_path()
      and identical(result.files, Files { saved: saved.tally(), log })
      and result.log == log
      and saved.tally().is_marked_by(result.saved_marks)
      and result.has_suspect_log == is_suspect(log)
      and result.files.open_as(result.counters.tally())
  }

  // Nothing in the log stops the store from opening, but an entry that shows either file to be
  // an older copy.
  claim if fails {
    Store.load_counters failed _
      or io.read failed _
      or (last Store.load_counters returned saved
        and last io.read(_, _) returned log
        and Files { saved: saved.tally(), log }.are_mismatched())
  }

  saved = @load_counters()
  log = io.read(@log_path()) catch io.Error { reason: :missing, .. } { fail Refusal.missing_log }
  logged = lift_log.decode(log)
  if mismatch.between(saved, logged.lifts, logged.marks) is some(refusal) { fail refusal }

  saved_marks = saved.marks()
  spec files = Files { saved: saved.tally(), log }
  Contents {
    log,
    has_suspect_log: logged.is_suspect,
    counters: saved.folded(logged.lifts),
    saved_marks,
    files: proof_only(files),
  }
}

spec fn is_file_of(stored: [u8], counters: Counters) -> Bool {
  checksum.is_intact(stored) and bytes.spells(stored[..stored.size - checksum.size], counters)
}

fn Store.load_counters(self) -> Counters {
  claim if succeeds {
    last io.read(path, _) returned stored
      and path == @counters_path()
      and checksum.is_intact(stored)
  }

  // Counters that were saved read back as they were.
  claim every io.read(_, _) returned stored {
    every counters: Counters {
      if is_file_of(stored, counters) { succeeds and result == counters }
    }
  }

  stored = io.read(@counters_path()) catch io.Error { reason: :missing, .. } {
    // An init that was killed leaves an empty log at most.
    if io.stat(@log_path()) is some(log) and log.kind is :file and log.size > 0 {
      fail Refusal.missing_counters
    }

    fail Refusal.no_store
  }

  body = checksum.verified(stored) else fail Refusal.damaged_counters
  bytes.try_decode<Counters>(body) else fail Refusal.damaged_counters
}

fn Store.save_counters(self, counters: Counters) {
  claim never uses files except [io.save]
  claim before io.save(path, stored, durable) {
    path == @counters_path() and is_file_of(stored, counters) and durable
  }

  claim if succeeds { io.save returned _ }

  io.save(@counters_path(), checksum.append_to(bytes.encode(counters)))
}

fn Store.save_and_trim(edit self, contents: Contents) {
  if contents.has_suspect_log { @keep_log(contents.log) }
  @save_counters(contents.counters)
  @trim_log(contents.counters.marks())
}

// Saves a suspect log under the first name that's free. It warns at once, since the rest of the
// checkpoint may never happen.
fn Store.keep_log(self, log: [u8]) {
  claim never uses files except [io.exists, io.save_new]
  claim before io.save_new(_, stored, _) { stored == log }
  claim if succeeds { io.save_new returned _ }

  var number = 1
  while io.exists(@kept_log_path(number)) { number += 1 }
  io.save_new(@kept_log_path(number), log) catch e {
    warn(:not_kept)
    fail e
  }

  warn(:just_kept(kept_logs.name(number)))
}

fn Store.trim_log(edit self, marks: [Mark]) {
  claim never uses files except [io.save]
  claim before io.save(path, stored, durable) {
    path == (old self).log_path() and stored == trimmed_bytes(marks) and durable
  }

  claim if succeeds { io.save returned _ and @synced_batches.is_empty() }

  io.save(@log_path(), lift_log.encode_trimmed(marks))
  @synced_batches.clear()
}

fn Store.append(edit self, batch: [u8]) {
  proved require is_whole(@synced_batches + batch), marks_in(@synced_batches + batch).is_empty()
  claim never uses files except [io.open_to_write, io.File.add, io.File.sync]
  claim before io.open_to_write(path, create, durable) {
    path == (old self).log_path() and create and durable
  }

  claim io.open_to_write.calls.size <= 1 and io.File.add.calls.size <= 1
  claim if succeeds { io.File.sync returned _ }
  claim before io.File.sync(_) {
    any io.File.add(_, written) returned _ { written == batch }
  }

  claim before io.File.add(_, written) { written == batch }
  claim @synced_batches == if succeeds { old @synced_batches + batch } else { old @synced_batches }

  // Opening it also syncs its name, in case a run was killed just after renaming it into place.
  log = io.open_to_write(@log_path())
  log.add(batch)
  log.sync()
  @synced_batches.extend(batch)
}

// ## What the claims say about a call so far

// The counters, with the log's lifts folded in, have been saved. Only then may the log be trimmed.
spec fn has_saved_what_it_loaded() -> Bool {
  last Store.load returned contents
    and last Store.save_counters(_, saved) returned _
    and saved == contents.counters
}

// What the files held when this call loaded them.
spec fn files_found() -> Files? {
  if last Store.load returned contents { contents.files } else { none }
}

// What they stood for, with any logger that this call is adding, and without any that it's
// removing.
spec fn tally_to_save(found: Files) -> CraneTally {
  if last Counters.add_logger(_, name) returned _ {
    found.tally().plus_logger(name)
  } else if last Counters.remove_logger(_, name) returned _ {
    found.tally().minus_logger(name)
  } else {
    found.tally()
  }
}

// What they hold after the writes that this call has made since.
spec fn files_now(found: Files) -> Files {
  saved = if last Store.save_counters(_, folded) returned _ { folded.tally() } else { found.saved }
  kept = if last Store.trim_log(_, marks) returned _ { trimmed_bytes(marks) } else { found.log }
  added = if last Store.append(_, batch) returned _ { batch } else { [] }
  Files { saved, log: kept + added }
}

// The log isn't suspect, and this call has looked for kept logs and found none.
spec fn is_all_clear(found: Files) -> Bool {
  not is_suspect(found.log) and last Store.find_kept_logs returned kept and kept.is_empty()
}

spec fn has_found_cause_to_warn() -> Bool {
  (files_found() is some(found) and is_suspect(found.log))
    or (last Store.find_kept_logs returned kept and not kept.is_empty())
}

// The logger that this call is recording for.
spec fn sender() -> LoggerId {
  if last Counters.id_of returned id { id } else { 0 }
}

// The marks of the counters that are now saved.
spec fn marks_now() -> [Mark] {
  found = if last Store.load returned contents { contents.saved_marks } else { [] }
  if last Store.trim_log(_, marks) returned _ { marks } else { found }
}

// Nothing is written to files that couldn't be loaded, after a failed write, or after a batch. So
// `files_now` has the writes in their real order, and leaves out none that half happened.
spec fn may_write() -> Bool {
  Store.load returned _ and not has_failed_to_write() and not Store.append called
}

spec fn has_written() -> Bool {
  Store.keep_log called
    or Store.save_counters called
    or Store.trim_log called
    or Store.append called
}

spec fn has_failed_to_write() -> Bool {
  Store.keep_log failed _
    or Store.save_counters failed _
    or Store.trim_log failed _
    or Store.append failed _
}
