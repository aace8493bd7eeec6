// A suspect log, through the real main: it opens, it's warned of, and it's kept before it's
// trimmed.
import tasks
import server/scenarios {
  CommandResult, becomes_true, power_loss, read_file_bytes, run_command, set_disk_fault,
  start_command, write_file,
}
import ./lift { Lift, LoggedLift }
import ./lift_log { entry_size }
import ./scenes {
  add_logger, contents, counters, expect_loggers, expect_totals, failure, kept_log,
  killed_at_each_operation, lines, log, record, record_batches, record_for, remove, remove_logger,
  with_store, zero,
}

with scenarios

fn is_warning(stderr: Str) -> Bool {
  stderr.contains("suspect") and stderr.contains("send recent lifts again")
}

// Checks that `totals` prints this total and warns, and returns the warning.
fn expect_warning(total: Int) -> Text {
  totals = run_command("totals crane")
  expect totals.stdout.ends_with("total: {total}\n")
  expect totals.exit_code == 1 and is_warning(totals.stderr)
  totals.stderr
}

test "a log whose last 4 KB are zeroed is warned of, and kept before it's trimmed" {
  with_store(() => {
    record_batches(List.filled(1000, 1))
    zero(log, contents(log).size - 4096, 4096)
    damaged = contents(log)
    _ = expect_warning(804)

    recovery = record("")
    expect recovery.exit_code == 0 and recovery.stderr.contains("suspect-1.log")
    expect read_file_bytes(kept_log) == damaged
    expect expect_warning(804).contains("suspect-1.log")
  })
}

test "a byte that's lost early in the log costs only its own entry" {
  with_store(() => {
    record_batches(List.filled(1000, 1))
    stored = contents(log)
    write_file(log, stored[..30] + stored[31..])
    _ = expect_warning(999)
    expect record(lines(0, 1000)).stdout.count("recorded") == 1
    _ = expect_warning(1000)
  })
}

test "a zeroed sector costs only its own entries, wherever it is" {
  with_store(() => {
    record_batches(List.filled(100, 1))
    zero(log, each(0, 512, 99 * entry_size - 512, 100 * entry_size - 512), 512)
    _ = expect_warning(75)
    expect record(lines(0, 100)).stdout.count("recorded") == 25
    _ = expect_warning(100)
  })
}

test "two zeroed entries in a row are warned of, and the entries after them count" {
  with_store(() => {
    record_batches([3, 3])
    zero(log, 2 * entry_size, 2 * entry_size)
    _ = expect_warning(4)
  })
}

test "a log that's all junk is warned of and kept, and its lifts can be sent again" {
  with_store(() => {
    expect record("1 2.5\n2 7\n3 4.2\n")
      == CommandResult { stdout: "recorded 1\nrecorded 2\nrecorded 3\n" }
    expect run_command("checkpoint crane") == CommandResult {}
    expect record("4 6\n") == CommandResult { stdout: "recorded 4\n" }
    expect_totals(1, 1, 2)

    write_file(log, "x".repeat(200))
    _ = expect_warning(3)
    expect run_command("totals crane").stdout
      .starts_with("up to 2.5: 1\nover 2.5, up to 5: 1\nover 5: 1\n")

    again = record("3 4.2\n4 6\n")
    expect again.exit_code == 0 and again.stderr.contains("suspect-1.log")
    expect again.stdout == "duplicate 3\nrecorded 4\n"
    expect expect_warning(4).contains("suspect-1.log")
    remove(kept_log)
    expect_totals(1, 1, 2)
  })
}

test "a bad byte in the mark makes the log suspect, and costs no lift" {
  with_store(() => {
    record_batches([2])
    expect record(lines(2, 4)).exit_code == 0
    var damaged = contents(log)
    damaged[each(0..entry_size)] ^= 1
    write_file(log, damaged)
    _ = expect_warning(4)
    expect is_warning(run_command("checkpoint crane").stderr)
    expect contents(kept_log) == damaged
  })
}

// Leaves lifts 0 and 2 intact in the log, and returns its bytes.
fn leave_suspect_log() -> List<u8> {
  record_batches([3])
  zero(log, contents(log).size - 2 * entry_size, entry_size)
  contents(log)
}

test "a log is kept under the first free number, and `totals` warns until all are deleted" {
  with_store(() => {
    write_file(kept_log, "first")
    write_file("crane/suspect-3.log", "")
    write_file("crane/suspect-notes.log", "not a kept log")
    damaged = leave_suspect_log()
    expect run_command("init crane 2.5 5") == CommandResult {}
    expect run_command("checkpoint crane") == CommandResult {
      stderr: "lifts: the log is suspect, and has been kept as suspect-2.log. Lifts may have been lost, so send recent lifts again.\n",
    }

    expect record("1 1\n") == CommandResult { stdout: "recorded 1\n" }
    expect contents(kept_log) == "first".bytes
    expect contents("crane/suspect-2.log") == damaged
    expect contents("crane/suspect-3.log").is_empty()

    for deleted in 1..=3 {
      warning = expect_warning(3)
      for number in 1..=3 {
        expect warning.contains("suspect-{number}.log") == (number >= deleted)
      }

      remove("crane/suspect-{deleted}.log")
    }

    expect_totals(3, 0, 0)
  })
}

test "`totals` warns of the log first, and then of each kept one" {
  with_store(() => {
    write_file("crane/suspect-10.log", "")
    write_file("crane/suspect-2.log", "")
    _ = leave_suspect_log()
    advice = "Lifts may have been lost, so send recent lifts again."
    expect expect_warning(2) == """
      lifts: the log is suspect. {advice}
      lifts: a suspect log was kept as suspect-2.log. {advice} Then delete that file.
      lifts: a suspect log was kept as suspect-10.log. {advice} Then delete that file.

      """
  })
}

test "a log that can't be kept isn't trimmed" {
  with_store(() => {
    damaged = leave_suspect_log()
    saved = contents(counters)
    set_disk_fault(:full)
    refused = run_command("{each("record", "checkpoint")} crane", input: "1 1\n")
    expect refused.exit_code == 3 and refused.stdout == "" and is_warning(refused.stderr)
    expect refused.stderr.starts_with("lifts: the log is suspect, and couldn't be kept. Lifts may")
    expect (contents(log), contents(counters)) == (damaged, saved)
    expect not expect_warning(2).contains("suspect-1.log")
  })
}

test "a recorder that's left running keeps a log that goes bad, and carries on" {
  with_store(() => {
    recorder = start_command("record crane")
    for number in 1..=2 {
      recorder.type_text("{number} 1\n")
      expect becomes_true(1s, () => recorder.stdout().ends_with("recorded {number}\n"))
      zero(log, contents(log).size - entry_size, entry_size)
    }

    recorder.type_text("1 1\n2 1\n")
    recorder.close_input()
    expect recorder.wait_for_exit(1s) == 0
    expect recorder.stdout() == "recorded 1\nrecorded 2\n".repeat(2)
    expect recorder.stderr().lines().count(line => is_warning(line)) == 2
    expect expect_warning(2).contains("suspect-2.log")
  })
}

test "of several commands that meet a suspect log at once, just one keeps it" {
  with_store(() => {
    damaged = leave_suspect_log()
    commands = ["record", "checkpoint", "totals"]
    results = simulate(only: [], () => tasks.map_index(3, i => run_command("{commands[i]} crane")))
    expect results.map(result => result.exit_code) == [0, 0, 1]
    expect contents(kept_log) == damaged
    expect read_file_bytes("crane/suspect-2.log") is none
  })
}

// Checks that the damaged bytes are still in the log or a kept one, and that each kept log is
// whole.
fn expect_evidence(damaged: [u8]) {
  kept = [1, 2, 3].filter_map(number => read_file_bytes("crane/suspect-{number}.log"))
  expect kept.all(file => file == damaged)
  expect contents(log) == damaged or not kept.is_empty()
  _ = expect_warning(2)
}

test "whatever fails, a suspect log is never trimmed unless it's kept" {
  with_store(() => {
    damaged = leave_suspect_log()
    command = "{each("record", "checkpoint")} crane"
    _ = simulate(() => run_command(command))
    power_loss()
    expect_evidence(damaged)
  })
}

test "a kill at any point, and another at any point of the recovery, never loses a suspect log" {
  set_time_limit(120s)
  with_store(() => {
    damaged = leave_suspect_log()
    for command in ["checkpoint crane", "record crane"] {
      _ = killed_at_each_operation(50, () => run_command(command).stdout)
      expect_evidence(damaged)
    }

    expect record(lines(0, 3)).stdout == "duplicate 0\nrecorded 1\nduplicate 2\n"
    _ = expect_warning(3)
  })
}

// ## Loggers beside a suspect log

test "every report warns of a suspect or kept log as `totals` does" {
  with_store(() => {
    add_logger("b")
    expect record_for("b", "1 1\n").exit_code == 0
    command = each("totals crane --logger b", "totals crane --logger original", "loggers crane")
    stdout = run_command(command).stdout

    write_file(log, contents(log) + "x".repeat(30).bytes)
    if each(false, true) { expect run_command("checkpoint crane").exit_code == 0 }
    stderr = run_command("totals crane").stderr
    expect stderr.contains("suspect")
    expect run_command(command) == CommandResult { exit_code: 1, stdout, stderr }
  })
}

test "adding a logger keeps a suspect log" {
  with_store(() => {
    expect record("1 1\n").exit_code == 0
    damaged = "x".repeat(30).bytes + contents(log)
    write_file(log, damaged)
    added = run_command("add-logger crane b")
    expect added.exit_code == 0 and added.stdout == "" and added.stderr.contains("suspect-1.log")
    expect contents(kept_log) == damaged
    expect run_command("totals crane").stdout.ends_with("total: 1\n")
  })
}

fn expect_removal_refused_as_suspect() {
  files = [log, counters, kept_log]
  before = files.map(file => read_file_bytes(file))
  expect run_command("remove-logger crane b") == failure(
    "no logger can be removed while the log is suspect or a kept log is in the folder. "
      + "First run checkpoint, send recent lifts again, and then delete each suspect-N.log."
  )
  expect files.map(file => read_file_bytes(file)) == before
}

test "a logger whose lifts damage may hide stays, so they can be sent again" {
  with_store(() => {
    add_logger("b")
    (sent, answers) = ("1 7\n3 2\n", CommandResult { stdout: "recorded 1\nrecorded 3\n" })
    expect record_for("b", sent) == answers
    var damaged = contents(log)
    for entry in 0..2 { damaged[damaged.size - entry * entry_size - 10] ^= 1 }
    write_file(log, each(damaged, copy "a failing disk has left only this junk in the log\n".bytes))
    expect_removal_refused_as_suspect()

    kept = run_command("checkpoint crane")
    expect kept.exit_code == 0 and kept.stdout == "" and kept.stderr.contains("suspect-1.log")
    expect_removal_refused_as_suspect()

    expect record_for("b", sent) == answers
    expect run_command("remove-logger crane b")
      == failure("the logger named b has lifts, so it can't be removed")
    loggers = run_command("loggers crane")
    expect loggers.exit_code == 1 and is_warning(loggers.stderr)
    expect loggers.stdout == "original: 0 counted\nb: 2 counted, from 1 to 3, missing 2\n"

    remove(kept_log)
    expect_totals(1, 0, 1, logger: "b")
  })
}

test "a logger that's added beside a suspect log can be removed once the kept log is deleted" {
  with_store(() => {
    expect record("1 1\n").exit_code == 0
    write_file(log, "x".repeat(30).bytes + contents(log))
    expect run_command("add-logger crane b").exit_code == 0
    expect_removal_refused_as_suspect()

    remove(kept_log)
    write_file("crane/suspect-notes.log", "not a kept log")
    write_file(log, contents(log) + "x".repeat(each(0, 20)).bytes)  // A kill may leave this much.
    remove_logger("b")
    expect_loggers(["original: 1 counted, from 1 to 1, missing none"])
  })
}

// ## Generated damage

// Each starts at a byte of the log, counting round from its start.
type Harm = flip(u8) | zero(u8, Length) | lose(u8, Length) | insert(u8, List<u8>)
type Length = Int where 1 <= it <= 2 * entry_size
type Harms = List<Harm> where 1 <= it.size <= 3
type BatchSize = Int where 1 <= it <= 3
type BatchSizes = List<BatchSize> where 1 <= it.size <= 4

fn harmed(stored: [u8], harms: [Harm]) -> List<u8> {
  var left = copy stored
  for harm in harms {
    if left.is_empty() { break }
    match harm {
      :flip(at) => left[at % left.size] ^= 1
      :zero(at, length) => {
        from = at % left.size
        for i in from..min(from + length, left.size) { left[i] = 0 }
      }
      :lose(at, length) => {
        from = at % left.size
        left.remove_range(from, min(from + length, left.size))
      }
      :insert(at, junk) => left = left[..at % left.size] + junk + left[at % left.size..]
    }
  }

  left
}

// Whether each entry is still in the log, in bytes that no earlier one has kept.
fn are_intact(entries: [List<u8>], damaged: [u8]) -> List<Bool> {
  var found = List<Bool>(), rest = damaged
  for entry in entries {
    (_, after) = rest.cut_bytes(entry)
    found.push(after is not none)
    rest = after else rest
  }

  found
}

fn entries_of(stored: [u8]) -> List<List<u8>> { stored.chunks(entry_size).map(entry => copy entry) }

// Lift 109's entry ends with the byte that lift 110's starts with.
test "a byte that could end one entry or start the next is the earlier one's" {
  with_store(() => {
    last = each(200, 110)
    expect record(List.filled_by(last, at => "{at + 1} 4\n").join("")).exit_code == 0
    stored = contents(log)
    lost = each(2288, 2289)
    damaged = stored[..lost] + stored[lost + 1..]
    write_file(log, damaged)

    entries = entries_of(stored)
    expect entries.all(entry => damaged.contains(entry))
    expect are_intact(entries, damaged) == List.filled_by(last, at => at + 1 != 110)
    if last == 110 {
      expect_loggers(["original: 109 counted, from 1 to 109, missing none"])
    } else {
      _ = expect_warning(199)
      expect run_command("loggers crane").stdout
        == "original: 199 counted, from 1 to 200, missing 110\n"
    }

    expect record("109 4\n110 4\n").stdout == "duplicate 109\nrecorded 110\n"
  })
}

test "whatever the damage, just the lifts whose entries are intact count" (
  sizes: BatchSizes,
  harms: Harms,
) {
  with_store(() => {
    record_batches(sizes)
    entries = entries_of(contents(log))
    damaged = harmed(contents(log), harms)
    write_file(log, damaged)

    var answers = ""
    for number, is_intact in are_intact(entries, damaged) {
      answers.add("{if is_intact { "duplicate" } else { "recorded" }} {number}\n")
    }

    expect run_command("totals crane").stdout.ends_with("total: {answers.count("duplicate")}\n")
    expect record(lines(0, sizes.sum())).stdout == answers
  })
}

test "whatever the damage, each intact entry counts for its own logger" (harms: Harms) {
  with_store(() => {
    names = ["original", "b", "c"]
    for name in names { add_logger(name) }
    entries = List.filled_by(6, number => lift_log.encode_batch([
      LoggedLift { logger: number % 3, lift: Lift { sequence: number, weight: 1 } },
    ]))
    stored = contents(log) + entries.flat_map(entry => entry)
    damaged = harmed(stored, harms)
    intact = are_intact(entries_of(stored), damaged)
    write_file(log, damaged)

    for id, name in names {
      var answers = ""
      for number, is_intact in intact.last_items(entries.size) {
        is_counted = number % 3 == id and is_intact
        answers.add("{if is_counted { "duplicate" } else { "recorded" }} {number}\n")
      }

      expect record_for(name, lines(0, 6)).stdout == answers
    }
  })
}

test "whatever the damage, an empty logger is removed just if `totals` doesn't warn" (
  harms: Harms,
  is_trimmed: Bool,
) {
  with_store(() => {
    add_logger("b")
    expect record_for("original", lines(0, 3)).exit_code == 0
    write_file(log, harmed(contents(log), harms))
    if is_trimmed { expect run_command("checkpoint crane").exit_code == 0 }

    warns = is_warning(run_command("totals crane").stderr)
    expect run_command("remove-logger crane b").exit_code == if warns { 3 } else { 0 }
    expect run_command("loggers crane").stdout.contains("\nb: ") == warns
  })
}

test "any damage is warned of and kept, unless it leaves only whole entries and a short end" (
  sizes: BatchSizes,
  harms: Harms,
) {
  with_store(() => {
    record_batches(sizes)
    entries = entries_of(contents(log))
    damaged = harmed(contents(log), harms)
    write_file(log, damaged)
    is_suspect = damaged.chunks(entry_size)
      .any(piece => piece.size == entry_size and not entries.has(copy piece))

    before = run_command("totals crane")
    expect before.exit_code == Int(is_suspect) and is_warning(before.stderr) == is_suspect
    expect contents(log) == damaged and read_file_bytes(kept_log) is none

    trim = run_command("{each("record", "checkpoint")} crane")
    expect trim.exit_code == 0 and is_warning(trim.stderr) == is_suspect
    expect read_file_bytes(kept_log) == if is_suspect { damaged } else { none }

    after = run_command("totals crane")
    expect (after.exit_code, after.stdout) == (before.exit_code, before.stdout)

    // Doing as the warning says puts the count right, and deleting the kept log ends the warning.
    expect record(lines(0, sizes.sum())).exit_code == 0
    remove(kept_log)
    expect_totals(sizes.sum(), 0, 0)
  })
}
