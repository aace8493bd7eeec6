// Rule 6 of NOTES.md, through the real main: the damage that's reported, and the damage that isn't.
import server/scenarios {
  CommandResult, kill, read_file_bytes, run_command, start_command, wait, write_file,
}
import ./lift { Lift, LoggedLift }
import ./lift_log { entry_size }
import ./log_mark { Mark, Progress }
import ./logger { LoggerId }
import ./scenes {
  add_logger, contents, counters, expect_every_command_refused, expect_loggers, expect_totals,
  failure, kept_log, killed_at_each_operation, lines, log, older_counters, record, record_batches,
  record_for, remove, remove_logger, start_with_no_new_ids, use_up_ids, with_store, zero,
}

with scenarios

const missing_counters = "there's a log here, but the counters file is missing"
const lost_logger = "the counters file is older than the log, and lacks a logger that was added"

const removed_logger =
  "the log has a removed logger's lift, so it or the counters are an older copy"

fn record_and_checkpoint(from: Int, to: Int) {
  expect record(lines(from, to)).exit_code == 0
  expect run_command("checkpoint crane") == CommandResult {}
}

// Checks that the loss goes unnoticed, and that sending all the lifts again makes it good.
fn expect_unnoticed(kept: Int, sent: Int) {
  expect_totals(kept, 0, 0)
  expect run_command("checkpoint crane") == CommandResult {}
  expect_totals(kept, 0, 0)
  expect record(lines(0, sent)).stdout.count("recorded") == sent - kept
  expect_totals(sent, 0, 0)
}

test "a log that has lost its end, or a whole entry, isn't noticed" {
  with_store(() => {
    record_batches([1, 1, 1, 1])
    stored = contents(log)
    (from, to) = each((0, 4), (1, 4), (1, 2))
    write_file(log, stored[..from * entry_size] + stored[to * entry_size..])
    expect_unnoticed(4 - (to - from), 4)
  })
}

test "counters with a changed byte, or that are cut short, zeroed or longer, are reported" {
  with_store(() => {
    record_batches([2])
    expect run_command("checkpoint crane") == CommandResult {}
    stored = contents(counters)
    var damaged = [List.filled(stored.size, u8(0)), stored + [0]].map(file => copy file)
    for at, byte in stored {
      damaged.push(copy stored[..at])
      damaged.push(stored[..at] + [byte ^ 1] + stored[at + 1..])
    }

    for file in damaged {
      write_file(counters, file)
      expect_every_command_refused("the counters file is damaged")
    }
  })
}

test "an older copy of the log isn't noticed" {
  with_store(() => {
    older = contents(log)
    record_batches([2])
    write_file(log, older)
    expect_unnoticed(0, 2)
  })
}

test "a log from an earlier checkpoint doesn't make the counters older" {
  with_store(() => {
    record_and_checkpoint(0, 2)
    older = contents(log)
    record_and_checkpoint(2, 4)
    write_file(log, older)
    expect_unnoticed(4, 4)
  })
}

test "an older copy of the whole folder isn't noticed" {
  with_store(() => {
    record_and_checkpoint(0, 2)
    older = (contents(log), contents(counters))
    record_and_checkpoint(2, 4)
    write_file(log, older.0)
    write_file(counters, older.1)
    expect_unnoticed(2, 4)
  })
}

test "the counters from the checkpoint before are reported as older" {
  with_store(() => {
    record_and_checkpoint(0, 1000)
    older = contents(counters)
    record_and_checkpoint(1000, 2000)
    write_file(counters, older)
    expect_every_command_refused(older_counters)
  })
}

test "older counters are reported however many lifts have been logged since" {
  with_store(() => {
    record_and_checkpoint(5, 10)
    older = contents(counters)
    record_and_checkpoint(4, 5)  // A late lift, which leaves the highest number as it was.
    expect record(lines(10, 20)).exit_code == 0
    write_file(counters, older)
    expect_every_command_refused(older_counters)
  })
}

test "counters that have more lifts, but not the highest that was trimmed, are reported" {
  with_store(() => {
    first = contents(counters)
    record_and_checkpoint(0, 5)
    abandoned = contents(counters)
    write_file(counters, first)
    write_file(log, "")
    record_and_checkpoint(5, 7)
    write_file(counters, abandoned)
    expect_every_command_refused(older_counters)
  })
}

test "older counters beside a suspect log are reported, and nothing is kept or trimmed" {
  with_store(() => {
    older = contents(counters)
    record_and_checkpoint(0, 2)
    junk = List.filled(entry_size + 1, u8(0))
    write_file(log, each(junk + contents(log), contents(log) + junk))
    write_file(counters, older)
    expect_every_command_refused(older_counters)
    expect read_file_bytes(kept_log) is none
  })
}

test "a recorder that's left running stops at older counters" {
  with_store(() => {
    older = contents(counters)
    record_and_checkpoint(0, 2)
    recorder = start_command("record crane")
    wait(1s)
    write_file(counters, older)
    recorder.type_text("2 1\n")
    expect recorder.wait_for_exit(1s) == 3
    expect recorder.stdout() == "" and recorder.stderr().contains("older")
  })
}

test "wherever a checkpoint is killed, the counters before it still can't be lost in silence" {
  with_store(() => {
    older = contents(counters)
    record_and_checkpoint(0, 2)
    expect record(lines(2, 4)).exit_code == 0
    _ = killed_at_each_operation(40, () => run_command("checkpoint crane").stdout)
    expect_totals(4, 0, 0)

    write_file(counters, older)
    expect_every_command_refused(older_counters)
    remove(counters)
    expect_every_command_refused(missing_counters)
  })
}

test "a logger that has no lifts can't be lost in silence" {
  with_store(() => {
    older = contents(counters)
    add_logger("b")
    write_file(counters, older)
    expect_every_command_refused(lost_logger)
    remove(counters)
    expect_every_command_refused(missing_counters)
  })
}

test "counters from before a logger was added are reported, with its lifts logged or folded" {
  with_store(() => {
    record_and_checkpoint(0, 5)
    older = contents(counters)
    add_logger("b")
    expect record_for("b", lines(0, 2)).exit_code == 0
    if each(false, true) { expect run_command("checkpoint crane") == CommandResult {} }
    write_file(counters, older)
    expect_every_command_refused(lost_logger)
  })
}

test "a logged lift shows that its logger was lost, even if the marks are damaged" {
  with_store(() => {
    older = contents(counters)
    add_logger("b")
    expect record_for("b", "1 1\n").exit_code == 0
    zero(log, 0, 2 * entry_size)
    write_file(counters, older)
    expect_every_command_refused(lost_logger)
  })
}

test "counters that lack one trimmed lift of any logger are reported" {
  with_store(() => {
    names = ["original", "b", "c"]
    for name in names {
      add_logger(name)
      expect record_for(name, "5 1\n").exit_code == 0
    }

    expect run_command("checkpoint crane") == CommandResult {}
    older = contents(counters)
    expect record_for(each(names), "4 1\n").exit_code == 0
    expect run_command("checkpoint crane") == CommandResult {}
    write_file(counters, older)
    expect_every_command_refused(older_counters)
  })
}

test "a running recorder doesn't send to a logger that took its place after a rollback" {
  with_store(() => {
    older = contents(counters)
    add_logger("b")
    recorder = start_command("record crane --logger b")
    wait(1s)
    write_file(counters, older)
    write_file(log, "")
    add_logger("c")
    recorder.type_text("1 1\n")
    expect recorder.wait_for_exit(1s) == 3 and recorder.stdout() == ""
    expect_loggers(["original: 0 counted", "c: 0 counted"])
  })
}

test "counters that have a removed logger in place of a newer one are reported" {
  with_store(() => {
    add_logger("b")
    use_up_ids(each(0, 98))
    with_b = contents(counters)
    remove_logger("b")
    older = each(with_b, contents(counters))
    name = each("b", "c")
    add_logger(name)
    if each(false, true) { expect record_for(name, "1 1\n").exit_code == 0 }
    write_file(counters, older)
    expect_every_command_refused(lost_logger)
  })
}

test "while there are new ids, even damaged marks don't give a removed logger a newer one's lift" {
  with_store(() => {
    add_logger("b")
    older = contents(counters)
    remove_logger("b")
    add_logger("c")
    expect record_for("c", "1 1\n").exit_code == 0
    zero(log, 0, contents(log).size - entry_size)
    write_file(counters, older)
    expect_every_command_refused(lost_logger)
  })
}

test "the counters from before a removal undo it, and that logger's lifts can't then be lost" {
  with_store(() => {
    for name in ["b", "c"] { add_logger(name) }
    with_b = contents(counters)
    remove_logger("b")
    without_b = contents(counters)
    expect record_for("c", "1 1\n").exit_code == 0
    write_file(counters, with_b)
    expect_loggers([
      "original: 0 counted",
      "b: 0 counted",
      "c: 1 counted, from 1 to 1, missing none",
    ])

    expect record_for("b", "1 1\n").exit_code == 0
    write_file(counters, without_b)
    expect_every_command_refused(lost_logger)
  })
}

test "a removed logger's lift is reported in the same words if it's the counters that are older" {
  with_store(() => {
    add_logger("b")
    with_b = contents(counters)
    remove_logger("b")
    without_b = contents(counters)
    write_file(counters, with_b)
    expect record_for("b", "1 1\n").exit_code == 0
    write_file(counters, without_b)
    expect_every_command_refused(removed_logger)
  })
}

test "the log from before a removal moves no lift, and brings no logger back" {
  with_store(() => {
    for name in ["b", "c"] { add_logger(name) }
    use_up_ids(each(0, 97))
    expect record_for("c", "1 1\n").exit_code == 0
    older = contents(log)
    remove_logger("b")
    add_logger("d")
    write_file(log, older)
    expect_loggers([
      "original: 0 counted",
      "c: 1 counted, from 1 to 1, missing none",
      "d: 0 counted",
    ])
  })
}

test "a log that's put back with a removed logger's lift is reported, whoever has its id now" {
  with_store(() => {
    add_logger("b")
    use_up_ids(each(98, 0))
    expect record_for("b", "1 2\n").exit_code == 0
    mislaid = contents(log)
    write_file(log, "")
    remove_logger("b")
    name = each("c", "b")
    add_logger(name)
    if each(false, true) {
      expect record_for(name, "{each(1, 2)} 7\n").exit_code == 0
      expect run_command("checkpoint crane") == CommandResult {}
    }

    write_file(log, mislaid)
    expect record_for(name, "1 7\n") == failure(removed_logger)
    expect_every_command_refused(removed_logger)
  })
}

test "README.md's cure for such a log leaves each lift with its own logger" {
  with_store(() => {
    add_logger("b")
    use_up_ids(each(98, 0))
    expect record_for("b", "1 2\n").exit_code == 0
    mislaid = contents(log)
    write_file(log, "")
    remove_logger("b")
    add_logger("c")
    expect record_for("c", "1 7\n").exit_code == 0
    write_file(log, mislaid)
    expect run_command("loggers crane") == failure(removed_logger)

    write_file(log, "")
    add_logger("b")
    expect record_for("b", "1 2\n") == CommandResult { stdout: "recorded 1\n" }
    expect record_for("c", "1 7\n") == CommandResult { stdout: "recorded 1\n" }
    expect_totals(1, 0, 0, logger: "b")
    expect_totals(0, 0, 1, logger: "c")
  })
}

fn mark_of(logger: LoggerId, progress: Progress) -> List<u8> {
  lift_log.encode_trimmed([Mark { logger, progress }])
}

fn lift_of(logger: LoggerId) -> List<u8> {
  lift_log.encode_batch([LoggedLift { logger, lift: Lift { sequence: 1, weight: 1 } }])
}

test "of several signs that a file is an older copy, the same one is always reported" {
  with_store(() => {
    use_up_ids(1)
    (more_lifts, later_logger) = (mark_of(0, :lifts(5, 9)), mark_of(1, :no_lifts(1)))
    (removed_lift, unknown_lift, unknown_mark) = (lift_of(1), lift_of(2), mark_of(2, :lifts(5, 9)))
    for (stored, message) in [
      (more_lifts + unknown_mark, lost_logger),
      (more_lifts + unknown_lift, lost_logger),
      (removed_lift + unknown_lift, lost_logger),
      (later_logger + more_lifts, lost_logger),
      (more_lifts + later_logger, older_counters),
      (more_lifts + removed_lift, lost_logger),
    ] {
      write_file(log, stored)
      expect_every_command_refused(message)
    }
  })
}

test "older counters are reported ahead of a lift whose logger has been replaced" {
  with_store(() => {
    start_with_no_new_ids()
    add_logger("newer")
    replaced_lift = mark_of(1, :no_lifts(0)) + lift_of(1)
    write_file(log, replaced_lift)
    expect_every_command_refused(removed_logger)
    write_file(log, mark_of(0, :lifts(5, 9)) + replaced_lift)
    expect_every_command_refused(older_counters)
  })
}

test "an empty file in place of the log opens, and isn't empty once even a repeat is confirmed" {
  with_store(() => {
    record_and_checkpoint(0, 2)
    write_file(log, "")
    expect_totals(2, 0, 0)
    expect record("1 1\n") == CommandResult { stdout: "duplicate 1\n" }
    remove(counters)
    expect_every_command_refused(missing_counters)
  })
}

test "a missing log is reported" {
  with_store(() => {
    remove(log)
    expect_every_command_refused("the log is missing")
  })
}

test "missing counters beside a log that has lifts are reported, and the log is left as it is" {
  with_store(() => {
    record_batches([2])
    remove(counters)
    expect_every_command_refused(missing_counters)
  })
}

test "counters that are deleted just after a checkpoint are reported" {
  with_store(() => {
    record_and_checkpoint(0, 1000)
    remove(counters)
    expect_every_command_refused(missing_counters)
  })
}

type Step = send(Number) | checkpoint | restart
type Number = Int where 0 <= it <= 5
type Steps = List<Step> where it.size <= 8

test "with any earlier counters or none, the totals are either right or refused" (
  steps: Steps,
  choice: u8,
) {
  with_store(() => {
    var recorder = start_command("record crane --checkpoint-after 2")
    var sent = Set<Int>(), copies: List<List<u8>?> = [none, contents(counters)]
    for step in steps {
      match step {
        :send(number) => {
          recorder.type_text("{number} 1\n")
          _ = sent.add(number)
        }
        :checkpoint => expect run_command("checkpoint crane") == CommandResult {}
        :restart => {
          kill()
          recorder = start_command("record crane --checkpoint-after 2")
        }
      }

      wait(1s)
      copies.push_unique(contents(counters))
    }

    kill()
    earlier = copies[choice % copies.size]
    is_latest = earlier == contents(counters)
    if earlier is some(stored) { write_file(counters, stored) } else { remove(counters) }

    if is_latest {
      expect_totals(sent.size, 0, 0)
    } else if sent.is_empty() {
      expect run_command("init crane 2.5 5") == CommandResult {}
    } else {
      expect_every_command_refused(if earlier is none { missing_counters } else { older_counters })
    }
  })
}

// Returns what's left of a file that's whole, cut short, emptied or removed.
fn each_remnant(file: Str) -> List<u8>? {
  stored = contents(file)
  size = try each(stored.size, stored.size - 1, 1, 0, none)
  copy stored[..size]
}

test "whatever is left of the files, a command says to run init only if init would work" {
  with_store(() => {
    record_batches([2])
    for file in [counters, log] {
      if each_remnant(file) is some(left) { write_file(file, left) } else { remove(file) }
    }

    answer = run_command("{each("totals", "record", "checkpoint")} crane")
    init = run_command("init crane 2.5 5")
    if answer.stderr.contains("run init") {
      expect init == CommandResult {}
    } else {
      expect (answer.exit_code, answer.stderr) == (init.exit_code, init.stderr)
    }
  })
}
