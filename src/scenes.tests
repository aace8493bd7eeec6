// Helpers for the tests that run the real main on a simulated machine.
import bytes
import sim
import server/scenarios {
  CommandResult, kill, main_host, read_file_bytes, run_command, start_command, wait, write_file,
}
import ./checksum
import ./counters as counting
import ./main

pub const log = "crane/log"
pub const counters = "crane/counters"
pub const kept_log = "crane/suspect-1.log"  // This is where the first one is kept.

pub fn with_machine(scene: fn()) { scenarios.run(main.main, autostart: false, scene) }

// Starts with an empty store in crane/, whose limits are 2.5 and 5.
pub fn with_store(scene: fn()) {
  with_machine(() => {
    expect run_command("init crane 2.5 5") == CommandResult {}
    scene()
  })
}

pub fn record(input: Str) -> CommandResult { run_command("record crane", input: input) }

pub fn record_for(logger: Str, input: Str) -> CommandResult {
  run_command("record crane --logger {logger}", input: input)
}

pub fn add_logger(name: Str) {
  expect run_command("add-logger crane {name}") == CommandResult {}
}

pub fn remove_logger(name: Str) {
  expect run_command("remove-logger crane {name}") == CommandResult {}
}

// Adds and removes this many loggers. After 99 in all, a new one has to take a removed one's id.
pub fn use_up_ids(count: Int) {
  for _ in 0..count {
    add_logger("mistake")
    remove_logger("mistake")
  }
}

// Leaves the counters as `use_up_ids(99)` would, which is too slow to repeat for each input.
pub fn start_with_no_new_ids() {
  var used = counting.Counters.new([2.5, 5])
  for _ in 0..99 {
    used.add_logger("mistake")
    used.remove_logger("mistake") catch _ { panic("it was just added") }
  }

  write_file(counters, checksum.append_to(bytes.encode(used)))
}

pub fn failure(message: Str) -> CommandResult {
  CommandResult { exit_code: 3, stderr: "lifts: {message}\n" }
}

pub const older_counters =
  "the counters file is older than the log, and lacks lifts that were trimmed"

pub fn expect_every_command_refused(message: Str) {
  damaged = (read_file_bytes(log), read_file_bytes(counters))
  for command in [
    "totals crane",
    "totals crane --logger original",
    "totals crane --logger b",
    "loggers crane",
    "record crane",
    "checkpoint crane",
    "init crane 2.5 5",
    "add-logger crane original",
    "add-logger crane spare",
    "remove-logger crane original",
    "remove-logger crane b",
    "record crane --logger original",
    "record crane --logger b",
  ] {
    expect run_command(command, input: "999 1\n") == failure(message)
    expect (read_file_bytes(log), read_file_bytes(counters)) == damaged
  }
}

pub fn expect_totals(light: Int, medium: Int, heavy: Int, logger: Str? = none) {
  stdout = """
    up to 2.5: {light}
    over 2.5, up to 5: {medium}
    over 5: {heavy}
    total: {light + medium + heavy}

    """
  option = if logger is some(name) { " --logger {name}" } else { "" }
  expect run_command("totals crane{option}") == CommandResult { stdout }
}

pub fn expect_loggers(expected: [Text]) {
  expect run_command("loggers crane") == CommandResult { stdout: expected.join("\n") + "\n" }
}

pub fn contents(file: Str) -> List<u8> {
  read_file_bytes(file) else panic("the store has this file")
}

pub fn zero(file: Str, from: Int, count: Int) {
  var stored = contents(file)
  for at in from..from + count { stored[at] = 0 }
  write_file(file, stored)
}

pub fn remove(file: Str) {
  main_host().edit_disk((edit disk) => { _ = disk.files.swap_remove(file) })
}

pub fn lines(from: Int, to: Int) -> Text {
  var text = ""
  for number in from..to { text.add("{number} 1\n") }
  text
}

// Records lifts 0, 1, 2 and so on in batches of these sizes, and waits for each to be confirmed.
pub fn record_batches(sizes: [Int]) {
  recorder = start_command("record crane")
  var sent = 0
  for size in sizes {
    recorder.type_text(lines(sent, sent + size))
    sent += size
    wait(1s)
    expect recorder.stdout().lines().size == sent
  }

  recorder.close_input()
  expect recorder.wait_for_exit(1s) == 0
}

// Repeats the test for each of `work`'s file operations, and kills it just before that one. Returns
// what it printed. It has to make fewer than `limit` operations.
pub fn killed_at_each_operation(limit: Int, work: concurrent fn() -> Text) -> Text {
  operation = each(1..=limit)
  (printed, killed) = sim.pause_at_file_operation(operation, 1m, work, _ => kill())
  if operation == 1 { expect killed is not none }
  if operation == limit { expect killed is none }  // So no operation was left out.
  printed
}
