// These tests run the real main on a simulated machine.
import server/scenarios {
  CommandResult, becomes_true, check_all_or_nothing, read_file, run_command, start_command, wait,
  write_file,
}
import ./lift_log { entry_size }
import ./log_mark { Mark }
import ./scenes {
  add_logger, contents, counters, expect_loggers, expect_totals, failure, lines, log, record,
  record_for, with_machine, with_store,
}

with scenarios

test "a new store has nothing in any class" { with_store(() => expect_totals(0, 0, 0)) }

test "init can be repeated, but can't change the limits" {
  with_store(() => {
    expect run_command("init crane 2.50 5") == CommandResult {}
    expect run_command("init crane 2.5 6")
      == failure("there's already a store here, with other limits")
    expect_totals(0, 0, 0)
  })
}

test "init makes a new folder whose path ends in a dot" {
  with_machine(() => {
    expect run_command("init crane/. 2.5 5") == CommandResult {}
    expect_totals(0, 0, 0)
  })
}

table Filler | text: Str {
  slash      | "/"
  dot        | "/."
}

type Fillers = List<Filler> where it.size <= 3

test "every command finds the same folder, whatever dots and slashes are around its name" (
  before: Fillers,
  after: Fillers,
) {
  start = if before.is_empty() { "" } else { ".{before.map(filler => filler.text).join("")}/" }
  folder = "{start}crane{after.map(filler => filler.text).join("")}"
  with_machine(() => {
    expect run_command("totals {folder}") == failure("there's no store here, so run init first")
    for _ in 0..2 {
      expect run_command("init {folder} 2.5 5") == CommandResult {}
    }

    expect run_command("record {folder}", input: "1 1\n")
      == CommandResult { stdout: "recorded 1\n" }
    expect run_command("checkpoint {folder}") == CommandResult {}
    expect run_command("totals {folder}") == run_command("totals crane")
    expect_totals(1, 0, 0)
  })
}

test "init refuses limits that don't make classes" {
  with_machine(() => {
    expect run_command("init crane {each("", "5 2", "5 5", "-1", "x", "1.0001")}").exit_code == 2
    expect read_file("crane/counters") is none
  })
}

test "a folder with no store is refused" {
  with_machine(() => {
    write_file("other/notes", "")
    expect run_command(
      "{each("totals", "loggers", "record", "checkpoint")} {each("crane", "other")}"
    ) == failure("there's no store here, so run init first")
  })
}

test "whatever fails, init makes a whole store or none" {
  with_machine(() => check_all_or_nothing("init crane 2.5 5", reads: ["totals crane"]))
}

test "lifts are confirmed, and count once before and after a checkpoint" {
  with_store(() => {
    expect record("1 2.5\n3 9\n1 2.5\n")
      == CommandResult { stdout: "recorded 1\nrecorded 3\nduplicate 1\n" }
    expect_totals(1, 0, 1)

    expect run_command("checkpoint crane") == CommandResult {}
    expect contents(log)
      == lift_log.encode_trimmed([Mark { logger: 0, progress: :lifts(total: 2, highest: 3) }])
    expect_totals(1, 0, 1)

    expect record("3 9\n2 4\n") == CommandResult { stdout: "duplicate 3\nrecorded 2\n" }
    expect_totals(1, 1, 1)
  })
}

test "a recorder takes a checkpoint once the log has as many lifts as it was told" {
  with_store(() => {
    recorder = start_command("record crane --checkpoint-after 2")

    // After the first checkpoint, one of the entries is the mark.
    for sequence, entries in [1, 2, 2, 3, 2] {
      recorder.type_text("{sequence} 1\n")
      expect becomes_true(1s, () => recorder.stdout().ends_with("recorded {sequence}\n"))
      expect contents(log).size == entries * entry_size
    }

    expect_totals(5, 0, 0)
  })
}

test "a checkpoint comes at 10,000 lifts, however many more were asked for, as the help says" {
  with_store(() => {
    help = run_command("record --help").stdout
    expect help.contains("or 10000 if that comes sooner") and help.contains("(10000 by default)")
    recorder = start_command("record crane --checkpoint-after {each(10_001, Int.max_value())}")
    for (from, to, entries) in [(0, 9999, 9999), (9999, 10_000, 10_000), (10_000, 10_001, 2)] {
      recorder.type_text(lines(from, to))
      expect becomes_true(1s, () => recorder.stdout().ends_with("recorded {to - 1}\n"))
      expect contents(log).size == entries * entry_size
    }

    expect_totals(10_001, 0, 0)
  })
}

test "a bad line is reported, and the others are recorded" {
  with_store(() => {
    expect record("1 2\n2\n3 4\n") == CommandResult {
      exit_code: 1,
      stdout: "recorded 1\nrecorded 3\n",
      stderr: "lifts: line 2: expected a sequence number and a weight\n",
    }

    expect_totals(1, 1, 0)
  })
}

test "a byte-order mark is ignored at the start of the input, and nowhere else" {
  with_store(() => {
    expect record("\u{feff}1 2.5\n2 7\n\u{feff}9 1\n3 4.2\n") == CommandResult {
      exit_code: 1,
      stdout: "recorded 1\nrecorded 2\nrecorded 3\n",
      stderr: "lifts: line 3: the sequence number must be a whole number from 0 to 2^63 - 1\n",
    }

    expect_totals(1, 1, 1)
  })
}

test "a line that was cut short doesn't count with the wrong weight" {
  with_store(() => {
    expect record("17 2") == CommandResult {
      exit_code: 1,
      stderr: "lifts: line 1: the line has no newline, so it may have been cut short\n",
    }

    expect record("17 25\n") == CommandResult { stdout: "recorded 17\n" }
    expect_totals(0, 0, 1)
  })
}

test "odd spellings and the widest numbers count, and no refusal afterwards changes that" {
  with_store(() => {
    add_logger("b")
    top = Int.max_value()
    expect record_for("b", "+007 1e3\r\n\n{top} 5\n0 2.501\n8 2.0001\n9 2") == CommandResult {
      exit_code: 1,
      stdout: "recorded 7\nrecorded {top}\nrecorded 0\n",
      stderr: "lifts: line 5: the weight must be a number from 0 up, with at most 3 decimal places\n"
        + "lifts: line 6: the line has no newline, so it may have been cut short\n",
    }

    expect run_command("remove-logger crane b")
      == failure("the logger named b has lifts, so it can't be removed")
    expect run_command("init crane 2.5 6")
      == failure("there's already a store here, with other limits")
    expect_totals(0, 2, 1, logger: "b")
    expect_loggers([
      "original: 0 counted",
      "b: 3 counted, from 0 to {top}, missing 1-6 8-{top - 1}",
    ])

    write_file(counters, "a failing disk has left only this junk\n")
    expect run_command("remove-logger crane original") == failure("the counters file is damaged")
  })
}

const too_long = "the line has more than 1,024 bytes"

test "a line may have 1,024 bytes before its newline, and no more" {
  with_store(() => {
    add_logger("b")
    input = "{"1 7".pad_end(1024)}\n{"2 7".pad_end(1025)}\n3 2\n"
    expect run_command("record crane --logger b --checkpoint-after 5000000", input: input)
      == CommandResult {
        exit_code: 1,
        stdout: "recorded 1\nrecorded 3\n",
        stderr: "lifts: line 2: {too_long}\n",
      }

    expect_totals(1, 0, 1)
  })
}

test "a long line is reported once, before it ends, and no part of it counts" {
  with_store(() => {
    recorder = start_command("record crane")
    recorder.type_text("1 1\n" + "2 9".pad_end(1024))
    wait(1s)
    expect recorder.stderr() == ""

    report = "lifts: line 2: {too_long}\n"
    recorder.type_text(" ")
    expect becomes_true(1s, () => recorder.stderr() == report)

    does_end = each(true, false)
    recorder.type_text(" ".repeat(5000))
    wait(1s)
    recorder.type_text(if does_end { "3 9\n4 1\n" } else { "3 9" })
    recorder.close_input()
    expect recorder.wait_for_exit(1s) == 1 and recorder.stderr() == report
    expect recorder.stdout() == if does_end { "recorded 1\nrecorded 4\n" } else { "recorded 1\n" }
    expect_totals(1 + Int(does_end), 0, 0)
  })
}

test "a recorder confirms each lift as it comes, and lets other commands run meanwhile" {
  with_store(() => {
    recorder = start_command("record crane")
    recorder.type_text("1 1\n")
    expect becomes_true(1s, () => recorder.stdout() == "recorded 1\n")
    expect_totals(1, 0, 0)

    // This leaves a log of the size that the recorder last saw, with another lift in it.
    expect run_command("checkpoint crane") == CommandResult {}
    expect record("2 3\n") == CommandResult { stdout: "recorded 2\n" }

    recorder.type_text("2 3\n3 9\n")
    recorder.close_input()
    expect recorder.wait_for_exit(1s) == 0
    expect recorder.stdout() == "recorded 1\nduplicate 2\nrecorded 3\n"
    expect_totals(1, 1, 1)
  })
}

test "a lift whose confirmation had no reader counts once when it's sent again" {
  with_store(() => {
    recorder = start_command("record crane")
    recorder.close_output()
    recorder.type_text("1 1\n")
    expect recorder.wait_for_exit(1s) == 3
    expect record("1 1\n") == CommandResult { stdout: "duplicate 1\n" }
    expect_totals(1, 0, 0)
  })
}
