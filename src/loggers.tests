// A store with several loggers, through the real main.
import server/scenarios {
  CommandResult, read_file_bytes, run_command, start_command, wait, write_file,
}
import ./scenes {
  add_logger, contents, counters, expect_loggers, expect_totals, failure, kept_log, log, record,
  record_for, remove, remove_logger, use_up_ids, with_machine, with_store,
}

with scenarios

// Runs a command that mustn't write, even if the log is half-written or suspect.
fn run_changing_nothing(command: Str, input: Str = "") -> CommandResult {
  write_file(log, contents(log) + "x".repeat(each(0, 5, 30)).bytes)
  before = (contents(log), contents(counters))
  answer = run_command(command, input: input)
  expect (contents(log), contents(counters)) == before and read_file_bytes(kept_log) is none
  answer
}

test "adding a logger changes no count, and adding it again changes nothing" {
  with_store(() => {
    expect record("1 1\n2 9\n").exit_code == 0
    add_logger("b-2")
    expect_totals(1, 0, 1)
    expect run_changing_nothing("add-logger crane {each("b-2", "original")}") == CommandResult {}
  })
}

test "a store may have 100 loggers, and no more" {
  with_store(() => {
    for number in 2..=100 { add_logger("{number}") }
    add_logger("100")
    expect record_for("100", "1 1\n") == CommandResult { stdout: "recorded 1\n" }
    expect run_changing_nothing("add-logger crane 101")
      == failure("a store can't have more than 100 loggers")
  })
}

test "a bad name is a wrong command line" {
  with_machine(() => {
    name = each("''", "-", "-b", "-2", "B", "b_2", "'b 2'", "../b", "é", "b".repeat(33))
    command = each(
      "add-logger crane ",
      "add-logger crane -- ",
      "remove-logger crane ",
      "remove-logger crane -- ",
      "record crane --logger ",
      "record crane --logger=",
      "totals crane --logger ",
      "totals crane --logger=",
    )
    expect run_command(command + name).exit_code == 2
  })
}

test "a logger can't be added where there's no store" {
  with_machine(() => {
    expect run_command("add-logger crane b") == failure("there's no store here, so run init first")
  })
}

test "each logger has its own numbers, before and after a checkpoint" {
  with_store(() => {
    expect record("1 1\n3 1\n").exit_code == 0
    add_logger("b")
    expect record_for("b", "1 9\n2 9\n1 1\n")
      == CommandResult { stdout: "recorded 1\nrecorded 2\nduplicate 1\n" }
    expect_totals(2, 0, 2)

    expect run_command("checkpoint crane") == CommandResult {}
    expect record_for("original", "1 3\n2 3\n").stdout == "duplicate 1\nrecorded 2\n"
    expect record_for("b", "2 3\n3 3\n").stdout == "duplicate 2\nrecorded 3\n"
    expect_totals(2, 2, 2)
  })
}

test "once there are several loggers, a recorder has to name one" {
  with_store(() => {
    add_logger("b")
    expect run_changing_nothing("record crane", each("", "1 1\n"))
      == failure("there are several loggers, so give --logger NAME")
  })
}

test "a name that was never added is refused" {
  with_store(() => {
    expect record("1 1\n").exit_code == 0
    if each(false, true) { add_logger("b-2") }
    expect run_changing_nothing("{each("record", "totals")} crane --logger b2", each("", "1 1\n"))
      == failure("no logger named b2 has been added")
  })
}

test "a recorder that was running when a logger was added goes on as the original" {
  with_store(() => {
    recorder = start_command("record crane")
    wait(1s)
    add_logger("b")
    expect record_for("b", "1 9\n").stdout == "recorded 1\n"

    recorder.type_text("1 1\n")
    recorder.close_input()
    expect recorder.wait_for_exit(1s) == 0 and recorder.stdout() == "recorded 1\n"
    expect record_for("original", "1 1\n").stdout == "duplicate 1\n"
    expect_totals(1, 0, 1)
  })
}

test "totals are the whole crane's, or one logger's" {
  with_store(() => {
    expect record("1 1\n2 3\n").exit_code == 0
    expect_totals(1, 1, 0, logger: "original")

    for name in ["b", "spare"] { add_logger(name) }
    expect record_for("b", "1 3\n2 9\n").exit_code == 0
    expect_totals(1, 2, 1)
    expect_totals(1, 1, 0, logger: "original")
    expect_totals(0, 1, 1, logger: "b")
    expect_totals(0, 0, 0, logger: "spare")
  })
}

test "a crane keeps counting when its logger is replaced" {
  with_store(() => {
    expect record("1 2.5\n2 7\n6 1\n4 4.2\n9 5\n")
      == CommandResult { stdout: "recorded 1\nrecorded 2\nrecorded 6\nrecorded 4\nrecorded 9\n" }
    add_logger("b-2")
    expect record("5 7\n") == failure("there are several loggers, so give --logger NAME")
    expect record_for("b-2", "1 7\n2 7\n1 1\n0 2\n")
      == CommandResult { stdout: "recorded 1\nrecorded 2\nduplicate 1\nrecorded 0\n" }
    expect record_for("original", "2 1\n3 6\n")
      == CommandResult { stdout: "duplicate 2\nrecorded 3\n" }
    expect_loggers([
      "original: 6 counted, from 1 to 9, missing 5 7-8",
      "b-2: 3 counted, from 0 to 2, missing none",
    ])
    expect_totals(3, 2, 4)
  })
}

test "loggers are listed in the order that they were added" {
  with_store(() => {
    for name in ["z", "a", "z"] { add_logger(name) }
    expect record_for("a", "0 1\n").exit_code == 0
    expect_loggers([
      "original: 0 counted",
      "z: 0 counted",
      "a: 1 counted, from 0 to 0, missing none",
    ])
  })
}

test "the widest gap is listed like any other" {
  with_store(() => {
    top = Int.max_value()
    expect record("{top} 1\n0 1\n").exit_code == 0
    expect_loggers(["original: 2 counted, from 0 to {top}, missing 1-{top - 1}"])
  })
}

test "`loggers` includes logged lifts, and writes nothing" {
  with_store(() => {
    expect record("3 1\n5 1\n").exit_code == 0
    expect run_changing_nothing("loggers crane").stdout
      == "original: 2 counted, from 3 to 5, missing 4\n"
  })
}

// ## Removing a logger

test "loggers that were added by mistake can be removed" {
  with_store(() => {
    for name in ["b2", "spare"] { add_logger(name) }
    remove_logger("b2")
    expect record_for("b2", "1 7\n") == failure("no logger named b2 has been added")
    expect_loggers(["original: 0 counted", "spare: 0 counted"])
    expect record("1 1\n") == failure("there are several loggers, so give --logger NAME")

    remove_logger("spare")
    expect record("1 2.5\n2 7\n") == CommandResult { stdout: "recorded 1\nrecorded 2\n" }
  })
}

test "the help lists remove-logger" {
  with_machine(() => {
    expect run_command("--help").stdout.contains("remove-logger FOLDER NAME")
  })
}

test "a logger can't be removed where there's no store" {
  with_machine(() => {
    expect run_command("remove-logger crane {each("b", "original")}")
      == failure("there's no store here, so run init first")
  })
}

test "a removed name is refused like one that was never added" {
  with_store(() => {
    add_logger("b")
    remove_logger("b")
    name = each("b", "c")
    command = each("remove-logger crane", "record crane --logger", "totals crane --logger")
    expect run_changing_nothing("{command} {name}")
      == failure("no logger named {name} has been added")
  })
}

test "the original logger can't be removed" {
  with_store(() => {
    if each(false, true) { add_logger("b") }
    expect run_changing_nothing("remove-logger crane original")
      == failure("the logger named original can't be removed")
  })
}

test "a logger that has a lift, logged or folded, can't be removed" {
  with_store(() => {
    add_logger("b")
    expect record_for("b", "0 0\n").exit_code == 0
    if each(false, true) { expect run_command("checkpoint crane") == CommandResult {} }
    expect run_changing_nothing("remove-logger crane b")
      == failure("the logger named b has lifts, so it can't be removed")
  })
}

test "the other loggers keep their lifts and their order, and a name that's added again comes last" {
  with_store(() => {
    for name in ["b", "c", "d"] { add_logger(name) }
    use_up_ids(each(0, 96))
    expect record_for("d", "2 1\n").exit_code == 0
    expect record_for("c", "1 9\n").exit_code == 0
    others: List<Text> = [
      "original: 0 counted",
      "c: 1 counted, from 1 to 1, missing none",
      "d: 1 counted, from 2 to 2, missing none",
    ]
    remove_logger("b")
    expect_loggers(others)
    expect record_for("c", "1 1\n").stdout == "duplicate 1\n"

    add_logger("b")
    expect record_for("b", "1 3\n").stdout == "recorded 1\n"
    expect_loggers(others + ["b: 1 counted, from 1 to 1, missing none"])
    expect_totals(1, 1, 1)
  })
}

test "a removed logger's recorder is refused at its next lift, and the others go on" {
  with_store(() => {
    for name in ["b", "c"] { add_logger(name) }
    use_up_ids(each(0, 97))
    removed = start_command("record crane --logger b")
    other = start_command("record crane --logger c")
    other.type_text("1 1\n")
    wait(1s)
    remove_logger("b")
    add_logger("d")

    removed.type_text("2 9\n")
    expect removed.wait_for_exit(1s) == 3 and removed.stdout() == ""
    expect removed.stderr() == "lifts: no logger named b has been added\n"

    other.type_text("1 1\n2 1\n")
    other.close_input()
    expect other.wait_for_exit(1s) == 0
    expect other.stdout() == "recorded 1\nduplicate 1\nrecorded 2\n"
    expect_loggers([
      "original: 0 counted",
      "c: 2 counted, from 1 to 2, missing none",
      "d: 0 counted",
    ])
  })
}

test "a recorder goes on if its name is added again before its next lift" {
  with_store(() => {
    add_logger("b")
    recorder = start_command("record crane --logger b")
    wait(1s)
    remove_logger("b")
    add_logger("b")

    recorder.type_text("1 1\n")
    recorder.close_input()
    expect recorder.wait_for_exit(1s) == 0 and recorder.stdout() == "recorded 1\n"
    expect_totals(1, 0, 0, logger: "b")
  })
}

test "a removed logger doesn't count toward the 100" {
  with_store(() => {
    var names = List.filled_by(99, number => "{number}")
    for name in names { add_logger(name) }
    for (removed, added) in [("50", "a"), ("3", "50"), ("a", "b"), ("98", "98")] {
      remove_logger(removed)
      add_logger(added)
      names = names.filter(name => name != removed) + ["{added}"]
      expect_loggers(["original: 0 counted"] + names.map(name => "{name}: 0 counted"))
      expect run_command("add-logger crane extra")
        == failure("a store can't have more than 100 loggers")
    }
  })
}
