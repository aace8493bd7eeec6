// A suspect log, through the real main: it opens, it's warned of, and it's kept before it's
// trimmed.
import server/scenarios { CommandResult, read_file_bytes, run_command, write_file }
import ./lift_log { entry_size }
import ./scenes {
  contents, expect_totals, lines, log, record, record_batches, remove, with_store, zero,
}

with scenarios

fn is_warning(stderr: Str) -> Bool {
  stderr.contains("suspect") and stderr.contains("send recent lifts again")
}

// Checks that `totals` prints this total and warns, and returns the warning.
fn expect_warning(total: Int) -> Text {
  totals = run_command("totals crane")
  expect totals.stdout.ends_with("total: {total}\n")
  expect totals.exit_code == 1 and is_warning(totals.stderr)
  totals.stderr
}

test "a log whose last 4 KB are zeroed is warned of, and kept before it's trimmed" {
  with_store(() => {
    record_batches(List.filled(1000, 1))
    zero(log, contents(log).size - 4096, 4096)
    damaged = contents(log)
    _ = expect_warning(804)

    recovery = record("")
    expect recovery.exit_code == 0 and recovery.stderr.contains("suspect-1.log")
    expect read_file_bytes("crane/suspect-1.log") == damaged
    expect expect_warning(804).contains("suspect-1.log")
  })
}

test "a zeroed sector costs only its own entries, wherever it is" {
  with_store(() => {
    record_batches(List.filled(100, 1))
    zero(log, each(0, 512, 99 * entry_size - 512, 100 * entry_size - 512), 512)
    _ = expect_warning(75)
    expect record(lines(0, 100)).stdout.count("recorded") == 25
    _ = expect_warning(100)
  })
}

test "damage that takes the last batch's start is warned of, and the entries after it count" {
  with_store(() => {
    record_batches([3, 3])
    zero(log, 2 * entry_size, 2 * entry_size)
    _ = expect_warning(4)
  })
}

// Each starts at a byte of the log, counting round from its start.
type Harm = flip(u8) | zero(u8, Length) | lose(u8, Length) | insert(u8, List<u8>)
type Length = Int where 1 <= it <= 2 * entry_size
type Harms = List<Harm> where 1 <= it.size <= 3
type BatchSize = Int where 1 <= it <= 3
type BatchSizes = List<BatchSize> where 1 <= it.size <= 4

fn harmed(stored: [u8], harms: [Harm]) -> List<u8> {
  var left = copy stored
  for harm in harms {
    if left.is_empty() { break }
    match harm {
      :flip(at) => left[at % left.size] ^= 1
      :zero(at, length) => {
        from = at % left.size
        for i in from..min(from + length, left.size) { left[i] = 0 }
      }
      :lose(at, length) => {
        from = at % left.size
        left.remove_range(from, min(from + length, left.size))
      }
      :insert(at, junk) => left = left[..at % left.size] + junk + left[at % left.size..]
    }
  }

  left
}

test "any damage is warned of and kept, unless it leaves only whole entries and a short end" (
  sizes: BatchSizes,
  harms: Harms,
) {
  with_store(() => {
    record_batches(sizes)
    entries = contents(log).chunks(entry_size).map(entry => copy entry)
    damaged = harmed(contents(log), harms)
    write_file(log, damaged)
    is_suspect = damaged.chunks(entry_size)
      .any(piece => piece.size == entry_size and not entries.has(copy piece))

    before = run_command("totals crane")
    expect before.exit_code == Int(is_suspect) and is_warning(before.stderr) == is_suspect
    expect contents(log) == damaged and read_file_bytes("crane/suspect-1.log") is none

    trim = run_command("{each("record", "checkpoint")} crane")
    expect trim.exit_code == 0 and is_warning(trim.stderr) == is_suspect
    expect read_file_bytes("crane/suspect-1.log") == if is_suspect { damaged } else { none }

    after = run_command("totals crane")
    expect (after.exit_code, after.stdout) == (before.exit_code, before.stdout)

    // Doing as the warning says puts the count right, and deleting the kept log ends the warning.
    expect record(lines(0, sizes.sum())).exit_code == 0
    remove("crane/suspect-1.log")
    expect_totals(sizes.sum(), 0, 0)
  })
}
