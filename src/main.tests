// These tests run the real main on a simulated machine.
import server/scenarios { CommandResult, check_all_or_nothing, read_file, run_command, write_file }
import ./scenes { expect_totals, with_machine, with_store }

with scenarios

fn failure(message: Str) -> CommandResult {
  CommandResult { exit_code: 3, stderr: "lifts: {message}\n" }
}

test "a new store has nothing in any class" { with_store(() => expect_totals(0, 0, 0)) }

test "init can be repeated, but can't change the limits" {
  with_store(() => {
    expect run_command("init crane 2.50 5") == CommandResult {}
    expect run_command("init crane 2.5 6")
      == failure("there's already a store here, with other limits")
    expect_totals(0, 0, 0)
  })
}

test "init refuses limits that don't make classes" {
  with_machine(() => {
    expect run_command("init crane {each("", "5 2", "5 5", "-1", "x", "1.0001")}").exit_code == 2
    expect read_file("crane/counters") is none
  })
}

test "a folder with no store is refused" {
  with_machine(() => {
    write_file("other/notes", "")
    expect run_command("totals {each("crane", "other")}")
      == failure("there's no store here, so run init first")
  })
}

test "whatever fails, init makes a whole store or none" {
  with_machine(() => check_all_or_nothing("init crane 2.5 5", reads: ["totals crane"]))
}
