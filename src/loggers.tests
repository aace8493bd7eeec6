// A store with several loggers, through the real main.
import server/scenarios {
  CommandResult, check_all_or_nothing, read_file_bytes, run_command, write_file,
}
import ./scenes {
  add_logger, contents, counters, expect_totals, failure, log, record, with_machine, with_store,
}

with scenarios

const kept_log = "crane/suspect-1.log"

// Runs a command that mustn't write, even if the log is half-written or suspect.
fn run_changing_nothing(command: Str, input: Str = "") -> CommandResult {
  write_file(log, contents(log) + "x".repeat(each(0, 5, 30)).bytes)
  before = (contents(log), contents(counters))
  answer = run_command(command, input: input)
  expect (contents(log), contents(counters)) == before and read_file_bytes(kept_log) is none
  answer
}

test "adding a logger changes no count, and adding it again changes nothing" {
  with_store(() => {
    expect record("1 1\n2 9\n").exit_code == 0
    add_logger("b-2")
    expect_totals(1, 0, 1)
    expect run_changing_nothing("add-logger crane {each("b-2", "original")}") == CommandResult {}
  })
}

test "a store may have 100 loggers, and no more" {
  with_store(() => {
    for number in 2..=100 { add_logger("{number}") }
    add_logger("100")
    expect run_changing_nothing("add-logger crane 101")
      == failure("a store can't have more than 100 loggers")
  })
}

test "a bad name is a wrong command line" {
  with_machine(() => {
    name = each("''", "-", "-b", "-2", "B", "b_2", "'b 2'", "../b", "é", "b".repeat(33))
    command = each("add-logger crane ", "add-logger crane -- ")
    expect run_command(command + name).exit_code == 2
  })
}

test "a logger can't be added where there's no store" {
  with_machine(() => {
    expect run_command("add-logger crane b") == failure("there's no store here, so run init first")
  })
}

test "adding a logger keeps a suspect log" {
  with_store(() => {
    expect record("1 1\n").exit_code == 0
    damaged = "x".repeat(30).bytes + contents(log)
    write_file(log, damaged)
    added = run_command("add-logger crane b")
    expect added.exit_code == 0 and added.stdout == "" and added.stderr.contains("suspect-1.log")
    expect contents(kept_log) == damaged
    expect run_command("totals crane").stdout.ends_with("total: 1\n")
  })
}
