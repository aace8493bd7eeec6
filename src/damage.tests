// Rule 6 of NOTES.md, through the real main: the damage that's reported, and the damage that isn't.
import server/scenarios {
  CommandResult, kill, read_file_bytes, run_command, start_command, wait, write_file,
}
import ./lift_log { entry_size }
import ./scenes {
  contents, counters, expect_totals, failure, lines, log, record, record_batches, remove,
  with_store, zero,
}

with scenarios

const missing_counters = "there's a log here, but the counters file is missing"
const older_counters = "the counters file is older than the log, and lacks lifts that were trimmed"

fn record_and_checkpoint(from: Int, to: Int) {
  expect record(lines(from, to)).exit_code == 0
  expect run_command("checkpoint crane") == CommandResult {}
}

fn expect_every_command_refused(message: Str) {
  damaged = (read_file_bytes(log), read_file_bytes(counters))
  for command in ["totals crane", "record crane", "checkpoint crane", "init crane 2.5 5"] {
    expect run_command(command, input: "999 1\n") == failure(message)
    expect (read_file_bytes(log), read_file_bytes(counters)) == damaged
  }
}

// Checks that the loss goes unnoticed, and that sending all the lifts again makes it good.
fn expect_unnoticed(kept: Int, sent: Int) {
  expect_totals(kept, 0, 0)
  expect run_command("checkpoint crane") == CommandResult {}
  expect_totals(kept, 0, 0)
  expect record(lines(0, sent)).stdout.count("recorded") == sent - kept
  expect_totals(sent, 0, 0)
}

test "a log that has lost its end, or a whole entry, isn't noticed" {
  with_store(() => {
    record_batches([1, 1, 1, 1])
    stored = contents(log)
    (from, to) = each((0, 4), (1, 4), (1, 2))
    write_file(log, stored[..from * entry_size] + stored[to * entry_size..])
    expect_unnoticed(4 - (to - from), 4)
  })
}

test "counters with a changed byte, or that are cut short, zeroed or longer, are reported" {
  with_store(() => {
    record_batches([2])
    expect run_command("checkpoint crane") == CommandResult {}
    stored = contents(counters)
    var damaged = [List.filled(stored.size, u8(0)), stored + [0]].map(file => copy file)
    for at, byte in stored {
      damaged.push(copy stored[..at])
      damaged.push(stored[..at] + [byte ^ 1] + stored[at + 1..])
    }

    for file in damaged {
      write_file(counters, file)
      expect_every_command_refused("the counters file is damaged")
    }
  })
}

test "an older copy of the log isn't noticed" {
  with_store(() => {
    older = contents(log)
    record_batches([2])
    write_file(log, older)
    expect_unnoticed(0, 2)
  })
}

test "the counters from the checkpoint before are reported as older" {
  with_store(() => {
    record_and_checkpoint(0, 1000)
    older = contents(counters)
    record_and_checkpoint(1000, 2000)
    write_file(counters, older)
    expect_every_command_refused(older_counters)
  })
}

test "a missing log is reported" {
  with_store(() => {
    remove(log)
    expect_every_command_refused("the log is missing")
  })
}

test "missing counters beside a log that has lifts are reported, and the log is left as it is" {
  with_store(() => {
    record_batches([2])
    remove(counters)
    expect_every_command_refused(missing_counters)
  })
}

test "counters that are deleted just after a checkpoint are reported" {
  with_store(() => {
    record_and_checkpoint(0, 1000)
    remove(counters)
    expect_every_command_refused(missing_counters)
  })
}

type Step = send(Number) | checkpoint | restart
type Number = Int where 0 <= it <= 5
type Steps = List<Step> where it.size <= 8

test "with any earlier counters or none, the totals are either right or refused" (
  steps: Steps,
  choice: u8,
) {
  with_store(() => {
    var recorder = start_command("record crane --checkpoint-after 2")
    var sent = Set<Int>(), copies: List<List<u8>?> = [none, contents(counters)]
    for step in steps {
      match step {
        :send(number) => {
          recorder.type_text("{number} 1\n")
          _ = sent.add(number)
        }
        :checkpoint => expect run_command("checkpoint crane") == CommandResult {}
        :restart => {
          kill()
          recorder = start_command("record crane --checkpoint-after 2")
        }
      }

      wait(1s)
      copies.push_unique(contents(counters))
    }

    kill()
    earlier = copies[choice % copies.size]
    is_latest = earlier == contents(counters)
    if earlier is some(stored) { write_file(counters, stored) } else { remove(counters) }

    if is_latest {
      expect_totals(sent.size, 0, 0)
    } else if sent.is_empty() {
      expect run_command("init crane 2.5 5") == CommandResult {}
    } else {
      expect_every_command_refused(if earlier is none { missing_counters } else { older_counters })
    }
  })
}

// Returns what's left of a file that's whole, cut short, emptied or removed.
fn each_remnant(file: Str) -> List<u8>? {
  stored = contents(file)
  size = try each(stored.size, stored.size - 1, 1, 0, none)
  copy stored[..size]
}

test "whatever is left of the files, a command says to run init only if init would work" {
  with_store(() => {
    record_batches([2])
    for file in [counters, log] {
      if each_remnant(file) is some(left) { write_file(file, left) } else { remove(file) }
    }

    answer = run_command("{each("totals", "record", "checkpoint")} crane")
    init = run_command("init crane 2.5 5")
    if answer.stderr.contains("run init") {
      expect init == CommandResult {}
    } else {
      expect (answer.exit_code, answer.stderr) == (init.exit_code, init.stderr)
    }
  })
}
