// Locking, reading and writing the files. Each write is one step of a command.
part of store

// What the files hold: the log's bytes, and the saved counters with the logged lifts folded in.
// `files` is the same thing as the proofs see it.
type Contents {
  log: List<u8>,
  has_suspect_log: Bool,
  counters: Counters,
  saved_marks: List<Mark>,  // The counters' marks before the logged lifts were folded in.
  files: ProofOnly<Files>,
}

// The lock is on the folder, since its files get replaced.
fn Store.lock(self) -> io.Lock {
  claim if succeeds { io.lock returned _ }

  // It's never shared, since readers that kept overlapping would never give a recorder its turn.
  claim before io.lock(_, _, shared) { not shared }

  io.lock("{@folder}/") catch io.Error { reason: :missing, .. } { fail Refusal.no_store }
}

fn Store.counters_path(self) -> Path { "{@folder}/counters" }

fn Store.log_path(self) -> Path { "{@folder}/log" }

fn Store.kept_log_path(self, number: Int) -> Path { "{@folder}/{kept_logs.name(number)}" }

fn Store.find_kept_logs(self) -> List<Text> { kept_logs.among(io.list_names(@folder)) }

fn Store.load(self) -> Contents {
  claim never uses files except [files.read]
  claim Store.load_counters.calls.size <= 1
  claim before Store.load_counters(store) { store == self }
  claim if succeeds {
    last Store.load_counters returned saved
      and last io.read(path, _) returned log
      and path == @log_path()
      and identical(result.files, Files { saved: saved.tally(), log })
      and result.log == log
      and saved.tally().is_marked_by(result.saved_marks)
      and result.has_suspect_log == is_suspect(log)
      and result.files.open_as(result.counters.tally())
  }

  // Nothing in the log stops the store from opening, but an entry that shows either file to be
  // an older copy.
  claim if fails {
    Store.load_counters failed _
      or io.read failed _
      or (last Store.load_counters returned saved
        and last io.read(_, _) returned log
        and Files { saved: saved.tally(), log }.are_mismatched())
  }

  saved = @load_counters()
  log = io.read(@log_path()) catch io.Error { reason: :missing, .. } { fail Refusal.missing_log }
  logged = lift_log.decode(log)
  if mismatch.between(saved, logged.lifts, logged.marks) is some(refusal) { fail refusal }

  saved_marks = saved.marks()
  spec files = Files { saved: saved.tally(), log }
  Contents {
    log,
    has_suspect_log: logged.is_suspect,
    counters: saved.folded(logged.lifts),
    saved_marks,
    files: proof_only(files),
  }
}

spec fn is_file_of(stored: [u8], counters: Counters) -> Bool {
  checksum.is_intact(stored) and bytes.spells(stored[..stored.size - checksum.size], counters)
}

fn Store.load_counters(self) -> Counters {
  claim if succeeds {
    last io.read(path, _) returned stored
      and path == @counters_path()
      and checksum.is_intact(stored)
  }

  // Counters that were saved read back as they were.
  claim every io.read(_, _) returned stored {
    every counters: Counters {
      if is_file_of(stored, counters) { succeeds and result == counters }
    }
  }

  stored = io.read(@counters_path()) catch io.Error { reason: :missing, .. } {
    // An init that was killed leaves an empty log at most.
    if io.stat(@log_path()) is some(log) and log.kind is :file and log.size > 0 {
      fail Refusal.missing_counters
    }

    fail Refusal.no_store
  }

  body = checksum.verified(stored) else fail Refusal.damaged_counters
  bytes.try_decode<Counters>(body) else fail Refusal.damaged_counters
}

fn Store.save_counters(self, counters: Counters) {
  claim never uses files except [io.save]
  claim before io.save(path, stored, durable) {
    path == @counters_path() and is_file_of(stored, counters) and durable
  }

  claim if succeeds { io.save returned _ }

  io.save(@counters_path(), checksum.append_to(bytes.encode(counters)))
}

// Saves a suspect log under the first name that's free. It warns at once, since the rest of the
// checkpoint may never happen.
fn Store.keep_log(self, log: [u8]) {
  claim never uses files except [io.exists, io.save_new]
  claim before io.save_new(_, stored, _) { stored == log }
  claim if succeeds { io.save_new returned _ }

  var number = 1
  while io.exists(@kept_log_path(number)) { number += 1 }
  io.save_new(@kept_log_path(number), log) catch e {
    warn(:not_kept)
    fail e
  }

  warn(:just_kept(kept_logs.name(number)))
}

fn Store.trim_log(edit self, marks: [Mark]) {
  claim never uses files except [io.save]
  claim before io.save(path, stored, durable) {
    path == (old self).log_path() and stored == trimmed_bytes(marks) and durable
  }

  claim if succeeds { io.save returned _ and @synced_batches.is_empty() }

  io.save(@log_path(), lift_log.encode_trimmed(marks))
  @synced_batches.clear()
}

fn Store.append(edit self, batch: [u8]) {
  proved require is_whole(@synced_batches + batch), marks_in(@synced_batches + batch).is_empty()
  claim never uses files except [io.open_to_write, io.File.add, io.File.sync]
  claim before io.open_to_write(path, create, durable) {
    path == (old self).log_path() and create and durable
  }

  claim io.open_to_write.calls.size <= 1 and io.File.add.calls.size <= 1
  claim if succeeds { io.File.sync returned _ }
  claim before io.File.sync(_) {
    any io.File.add(_, written) returned _ { written == batch }
  }

  claim before io.File.add(_, written) { written == batch }
  claim @synced_batches == if succeeds { old @synced_batches + batch } else { old @synced_batches }

  // Opening it also syncs its name, in case a run was killed just after renaming it into place.
  log = io.open_to_write(@log_path())
  log.add(batch)
  log.sync()
  @synced_batches.extend(batch)
}
