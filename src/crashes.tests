// These tests kill the real main, cut its power and fail its disk, at each of its file operations.
import server/scenarios {
  CommandResult, check_all_or_nothing, power_loss, read_file_bytes, run_command, set_disk_fault,
  start_command, wait, write_file,
}
import ./checksum
import ./lift_log { entry_size }
import ./scenes {
  add_logger, contents, counters, expect_loggers, expect_totals, kept_log, killed_at_each_operation,
  log, record, record_for, remove, remove_logger, start_with_no_new_ids, use_up_ids, with_store,
}

with scenarios

// One lift for each class, so that the totals show which of them are counted.
const lifts: List<Text> = ["1 1\n", "2 3\n", "3 9\n"]
const original_line = "original: 1 counted, from 1 to 1, missing none"

// Who sends them: the store's only logger, or b, beside an original that has the first of them.
table Sender | options: Str {
  only       | ""
  b          | "--logger b"
}

// Sends the lifts as separate batches, with checkpoints between them, and returns what was printed.
fn send_one_by_one(sender: Sender = :only) -> Text {
  recorder = start_command("record crane --checkpoint-after 2 {sender.options}")
  for lift in lifts {
    recorder.type_text(lift)
    wait(1s)
  }

  recorder.close_input()
  _ = recorder.wait_for_exit(1m)
  recorder.stdout()
}

// A power cut or a failing disk may leave one of these, though a kill never does.
fn has_bad_entry() -> Bool {
  contents(log)
    .chunks(entry_size)
    .any(entry => entry.size == entry_size and checksum.verified(entry) is none)
}

fn is_suspect_or_kept() -> Bool { has_bad_entry() or read_file_bytes(kept_log) is not none }

// Returns whether each lift is in the totals, after checking that none is there twice, and that
// each one that `printed` confirms is there.
fn counted_lifts(printed: Str, sender: Sender = :only) -> List<Bool> {
  is_warning_due = is_suspect_or_kept()
  totals = run_command("totals crane {sender.options}")
  expect totals.exit_code == Int(is_warning_due) and totals.stderr.is_empty() != is_warning_due

  var counted = List<Bool>()
  for class, line in totals.stdout.lines()[..lifts.size] {
    is_counted = line.ends_with(": 1")
    expect is_counted or line.ends_with(": 0")
    expect is_counted or not printed.contains(" {class + 1}\n")
    counted.push(is_counted)
  }

  counted
}

// Checks the totals before and after recovery, and then that sending all the lifts again leaves
// each counted exactly once, for good.
fn expect_exactly_once(printed: Str, sender: Sender = :only) {
  // Until recovery, a power cut may still take back a lift that was logged but never confirmed.
  _ = counted_lifts(printed, sender)
  is_warning_due = has_bad_entry()
  (recovery, expected) = match sender {
    :only => (record(""), "")
    :b => (record_for("original", lifts[0]), "duplicate 1\n")
  }

  expect recovery.exit_code == 0 and recovery.stdout == expected
  expect recovery.stderr.is_empty() != is_warning_due

  var answers = ""
  for at, is_counted in counted_lifts(printed, sender) {
    answers.add("{if is_counted { "duplicate" } else { "recorded" }} {at + 1}\n")
  }

  expect run_command("record crane {sender.options}", input: lifts.join(""))
    == CommandResult { stdout: answers }
  remove(kept_log)
  power_loss()
  match sender {
    :only => expect_totals(1, 1, 1)
    :b => {
      expect_loggers([original_line, "b: 3 counted, from 1 to 3, missing none"])
      expect_totals(2, 1, 1)
    }
  }
}

// Leaves lift 1 confirmed in the log, and after it half of an entry for lift 2.
fn leave_torn_log() -> Text {
  expect record(lifts[0] + lifts[1]).exit_code == 0
  stored = contents(log)
  write_file(log, stored[..stored.size - entry_size / 2])
  "recorded 1\n"
}

test "whatever fails while lifts arrive, each counts once" {
  with_store(() => {
    printed = simulate(() => send_one_by_one())
    power_loss()
    expect_exactly_once(printed)
  })
}

test "whatever fails during recovery or a batch, each lift counts once" {
  with_store(() => {
    earlier = leave_torn_log()
    printed = simulate(() => record(lifts.join(""))).stdout
    expect_exactly_once(earlier + printed)
  })
}

// A torn write may raise a false alarm, which is a third outcome. The test above covers that fault.
test "whatever fails, a lift is recorded or not, and running it again finishes the work" {
  with_store(() => {
    _ = leave_torn_log()
    check_all_or_nothing(
      "record crane",
      input: lifts[2],
      reads: ["totals crane"],
      except: [:torn_power_loss],
      ignored_files: ["crane/counters", "crane/log"],
    )
  })
}

test "whatever fails, a checkpoint leaves the totals as they were" {
  with_store(() => {
    _ = leave_torn_log()
    check_all_or_nothing("checkpoint crane", reads: ["totals crane"])
    expect_totals(1, 0, 0)
  })
}

test "a log that has just its mark needs no recovery" {
  with_store(() => {
    expect record(lifts[0]).exit_code == 0
    expect run_command("checkpoint crane") == CommandResult {}
    set_disk_fault(:full, optional: true)  // A checkpoint would run into this.
    expect record(lifts[0]) == CommandResult { stdout: "duplicate 1\n" }
  })
}

test "a full disk refuses new lifts, and the totals can still be read" {
  with_store(() => {
    printed = record(lifts[0]).stdout
    set_disk_fault(:full)
    refused = record(lifts[1])
    expect refused.exit_code == 3 and refused.stdout == ""
    expect_totals(1, 0, 0)

    set_disk_fault(:ok)
    expect_exactly_once(printed)
  })
}

test "a kill at any point, and another at any point of the recovery, leaves each lift counted once" {
  set_time_limit(120s)
  with_store(() => {
    earlier = leave_torn_log()
    printed = killed_at_each_operation(80, () => send_one_by_one())
    counted = counted_lifts(earlier + printed)
    _ = killed_at_each_operation(40, () => record("").stdout)
    expect counted_lifts(earlier + printed) == counted
    expect not is_suspect_or_kept()  // Kills alone never raise an alarm.
    expect_exactly_once(earlier + printed)
  })
}

test "whatever fails, a logger is added or not, and running it again finishes the work" {
  with_store(() => {
    _ = leave_torn_log()
    check_all_or_nothing(
      "add-logger crane b",
      reads: ["loggers crane", "totals crane"],
      ignored_files: [log],  // A second run that finds the logger there doesn't trim it.
    )
  })
}

test "wherever adding a logger is killed, no count changes, and its lifts can't be lost in silence" {
  with_store(() => {
    _ = leave_torn_log()
    older = contents(counters)
    _ = killed_at_each_operation(40, () => run_command("add-logger crane b").stdout)
    expect_totals(1, 0, 0)

    add_logger("b")
    power_loss()
    expect_loggers([original_line, "b: 0 counted"])
    expect record_for("b", lifts[0]) == CommandResult { stdout: "recorded 1\n" }
    expect_totals(2, 0, 0)

    write_file(counters, older)
    totals = run_command("totals crane")
    expect totals.exit_code == 3 and totals.stderr.contains("older")
  })
}

test "whatever fails while a second logger's lifts arrive, each counts once, as its own" {
  with_store(() => {
    _ = leave_torn_log()
    add_logger("b")
    printed = simulate(() => send_one_by_one(:b))
    power_loss()
    expect_exactly_once(printed, :b)
  })
}

test "a kill at any point of one logger's run, and of another's recovery, moves no lift" {
  set_time_limit(120s)
  with_store(() => {
    _ = leave_torn_log()
    add_logger("b")
    printed = killed_at_each_operation(80, () => send_one_by_one(:b))
    counted = counted_lifts(printed, :b)
    _ = killed_at_each_operation(40, () => record_for("original", "").stdout)
    expect counted_lifts(printed, :b) == counted
    expect not is_suspect_or_kept()
    expect_exactly_once(printed, :b)
  })
}

// Leaves the logger b with no lifts, between two that have one each. The last one's is in the log.
fn leave_empty_logger() {
  expect record(lifts[0]).exit_code == 0
  for name in ["b", "c"] { add_logger(name) }
  expect record_for("c", lifts[2]).exit_code == 0
}

// Returns whether b is still there, after checking that nothing else has changed, with no warning.
fn has_empty_logger() -> Bool {
  listed = run_command("loggers crane")
  has_b = listed.stdout.contains("\nb: ")
  b_line = if has_b { "b: 0 counted\n" } else { "" }
  stdout = "{original_line}\n{b_line}c: 1 counted, from 3 to 3, missing none\n"
  expect listed == CommandResult { stdout }
  expect_totals(1, 0, 1)
  has_b
}

test "whatever fails, a logger is removed or not, and it's gone for good once that has succeeded" {
  with_store(() => {
    leave_empty_logger()
    answer = simulate(() => run_command("remove-logger crane b"))
    _ = has_empty_logger()
    power_loss()
    has_b = has_empty_logger()
    if answer.exit_code == 0 { expect not has_b }

    expect run_command("remove-logger crane b").exit_code == if has_b { 0 } else { 3 }
    power_loss()
    expect not has_empty_logger()
  })
}

test "a kill at any point of a removal, and another in the recovery, moves no lift" {
  set_time_limit(120s)
  with_store(() => {
    leave_empty_logger()
    _ = killed_at_each_operation(40, () => run_command("remove-logger crane b").stdout)
    has_b = has_empty_logger()
    _ = killed_at_each_operation(40, () => record_for("c", "").stdout)
    expect has_empty_logger() == has_b

    expect record_for("c", lifts[2]) == CommandResult { stdout: "duplicate 3\n" }
    power_loss()
    expect has_empty_logger() == has_b
  })
}

test "wherever taking a removed logger's id is killed, the new one's lifts can't be lost in silence" {
  set_time_limit(120s)
  with_store(() => {
    _ = leave_torn_log()
    use_up_ids(98)
    add_logger("b")
    older = contents(counters)
    remove_logger("b")
    _ = killed_at_each_operation(40, () => run_command("add-logger crane c").stdout)
    expect_totals(1, 0, 0)

    add_logger("c")
    power_loss()
    expect_loggers([original_line, "c: 0 counted"])
    expect record_for("c", lifts[0]) == CommandResult { stdout: "recorded 1\n" }

    write_file(counters, older)
    totals = run_command("totals crane")
    expect totals.exit_code == 3 and totals.stderr.contains("older")
  })
}

test "a kill at any point of a removal, and another as its id is reused, raises no alarm" {
  set_time_limit(120s)
  with_store(() => {
    start_with_no_new_ids()
    leave_empty_logger()
    _ = killed_at_each_operation(40, () => run_command("remove-logger crane b").stdout)
    if has_empty_logger() { return }
    _ = killed_at_each_operation(40, () => run_command("add-logger crane d").stdout)
    expect_totals(1, 0, 1)

    add_logger("d")
    expect record_for("d", lifts[1]) == CommandResult { stdout: "recorded 2\n" }
    expect_totals(0, 1, 0, logger: "d")
    expect_totals(1, 1, 1)
  })
}
