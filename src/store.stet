// The storage engine. A store is a folder, whose file `counters` is only ever replaced whole.
import bytes
import io
import ./checksum
import ./classes { Limits }
import ./counters { Counters }

pub table Problem  | message: LogLine {
  no_store         | "there's no store here, so run init first"
  other_limits     | "there's already a store here, with other limits"
  damaged_counters | "the counters file is damaged"
}

pub type Store { folder: Path }

pub fn Store.at(folder: Path) -> Store { Store { folder } }

// Makes an empty store. It's safe to repeat, as after a crash.
pub fn Store.init(self, limits: Limits) {
  io.make_folders(@folder)
  _lock = @lock()
  counters = if io.exists(@counters_path()) { @load_counters() } else { Counters.new(limits) }
  if counters.limits != limits { fail Problem.other_limits }
  @save_counters(counters)
}

pub fn Store.totals(self) -> Counters {
  _lock = @lock(shared: true)
  @load_counters()
}

// The lock is on the folder, since its files get replaced.
fn Store.lock(self, shared: Bool = false) -> io.Lock {
  io.lock("{@folder}/", shared: shared) catch io.Error { reason: :missing, .. } {
    fail Problem.no_store
  }
}

fn Store.counters_path(self) -> Path { "{@folder}/counters" }

fn Store.load_counters(self) -> Counters {
  stored = io.read(@counters_path()) catch io.Error { reason: :missing, .. } {
    fail Problem.no_store
  }

  body = checksum.verified(stored) else fail Problem.damaged_counters
  bytes.try_decode<Counters>(body) else fail Problem.damaged_counters
}

fn Store.save_counters(self, counters: Counters) {
  io.save(@counters_path(), checksum.append_to(bytes.encode(counters)))
}
