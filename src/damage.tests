// Rule 6 of NOTES.md, through the real main: the damage that's reported, and the damage that isn't.
import server/scenarios { CommandResult, read_file_bytes, run_command, write_file }
import ./lift_log { entry_size }
import ./scenes {
  contents, counters, expect_totals, failure, lines, log, record, record_batches, remove,
  with_store, zero,
}

with scenarios

const damaged_log = "the log is damaged before its last batch"

fn expect_every_command_refused(message: Str) {
  damaged = (read_file_bytes(log), read_file_bytes(counters))
  for command in ["totals crane", "record crane", "checkpoint crane", "init crane 2.5 5"] {
    expect run_command(command, input: "999 1\n") == failure(message)
    expect (read_file_bytes(log), read_file_bytes(counters)) == damaged
  }
}

// Checks that the loss goes unnoticed, and that sending all the lifts again makes it good.
fn expect_unnoticed(kept: Int, sent: Int) {
  expect_totals(kept, 0, 0)
  expect run_command("checkpoint crane") == CommandResult {}
  expect_totals(kept, 0, 0)
  expect record(lines(0, sent)).stdout.count("recorded") == sent - kept
  expect_totals(sent, 0, 0)
}

test "a zeroed sector is reported if the start of a batch survives after it" {
  with_store(() => {
    record_batches(List.filled(100, 1))
    zero(log, each(0, 512, 99 * entry_size - 512), 512)
    expect_every_command_refused(damaged_log)
  })
}

test "a zeroed sector at the log's end isn't noticed, however many batches it held" {
  with_store(() => {
    record_batches(List.filled(100, 1))
    zero(log, 100 * entry_size - 512, 512)
    expect_unnoticed(75, 100)
  })
}

test "that can't be noticed, since one batch whose end never reached the disk looks the same" {
  var logs = List<List<u8>>()
  with_store(() => {
    for sizes in [List.filled(100, 1), List.filled(75, 1) + [25]] {
      write_file(log, "")
      record_batches(sizes)
      zero(log, 100 * entry_size - 512, 512)
      logs.push(contents(log))
    }
  })

  expect logs[0] == logs[1]
}

test "damage that takes the last batch's start isn't noticed, though later entries survive" {
  with_store(() => {
    record_batches([3, 3])
    zero(log, 2 * entry_size, 2 * entry_size)
    expect_unnoticed(4, 6)
  })
}

test "a log that has lost its end, or a whole entry, isn't noticed" {
  with_store(() => {
    record_batches([1, 1, 1, 1])
    stored = contents(log)
    (from, to) = each((0, 4), (1, 4), (1, 2))
    write_file(log, stored[..from * entry_size] + stored[to * entry_size..])
    expect_unnoticed(4 - (to - from), 4)
  })
}

test "a log that has lost or gained a byte isn't noticed, and no entry after that is read" {
  with_store(() => {
    record_batches([1, 1, 1, 1])
    stored = contents(log)
    write_file(log, stored[..entry_size] + stored[entry_size + each(1, -1)..])
    expect_unnoticed(1, 4)
  })
}

test "counters with a changed byte, or that are cut short, zeroed or longer, are reported" {
  with_store(() => {
    record_batches([2])
    expect run_command("checkpoint crane") == CommandResult {}
    stored = contents(counters)
    var damaged = [List.filled(stored.size, u8(0)), stored + [0]].map(file => copy file)
    for at, byte in stored {
      damaged.push(copy stored[..at])
      damaged.push(stored[..at] + [byte ^ 1] + stored[at + 1..])
    }

    for file in damaged {
      write_file(counters, file)
      expect_every_command_refused("the counters file is damaged")
    }
  })
}

test "an older copy of either file isn't noticed" {
  with_store(() => {
    file = each(counters, log)
    older = contents(file)
    record_batches([2])
    if file == counters { expect run_command("checkpoint crane") == CommandResult {} }
    write_file(file, older)
    expect_unnoticed(0, 2)
  })
}

test "a missing log is reported" {
  with_store(() => {
    remove(log)
    expect_every_command_refused("the log is missing")
  })
}

test "missing counters beside a log that has lifts are reported, and the log is left as it is" {
  with_store(() => {
    record_batches([2])
    remove(counters)
    expect_every_command_refused("there's a log here, but the counters file is missing")
  })
}

test "missing counters beside an empty log are taken for an init that was killed" {
  with_store(() => {
    record_batches([2])
    expect run_command("checkpoint crane") == CommandResult {}
    remove(counters)

    expect run_command("totals crane") == failure("there's no store here, so run init first")
    expect run_command("init crane 2.5 5") == CommandResult {}
    expect_unnoticed(0, 2)
  })
}

// Returns what's left of a file that's whole, cut short, emptied or removed.
fn each_remnant(file: Str) -> List<u8>? {
  stored = contents(file)
  size = try each(stored.size, stored.size - 1, 1, 0, none)
  copy stored[..size]
}

test "whatever is left of the files, a command says to run init only if init would work" {
  with_store(() => {
    record_batches([2])
    for file in [counters, log] {
      if each_remnant(file) is some(left) { write_file(file, left) } else { remove(file) }
    }

    answer = run_command("{each("totals", "record", "checkpoint")} crane")
    init = run_command("init crane 2.5 5")
    if answer.stderr.contains("run init") {
      expect init == CommandResult {}
    } else {
      expect (answer.exit_code, answer.stderr) == (init.exit_code, init.stderr)
    }
  })
}

test "a damaged log is repaired by emptying it and sending the lifts again" {
  with_store(() => {
    expect record(lines(10, 12)).exit_code == 0
    record_batches([1, 1, 1])
    zero(log, 0, entry_size)
    expect_every_command_refused(damaged_log)

    write_file(log, "")
    expect record(lines(0, 3) + lines(10, 12)).exit_code == 0
    expect_totals(5, 0, 0)
  })
}
