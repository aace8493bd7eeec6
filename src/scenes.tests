// Helpers for the tests that run the real main on a simulated machine.
import server/scenarios { CommandResult, run_command }
import ./main

pub fn with_machine(scene: fn()) { scenarios.run(main.main, autostart: false, scene) }

// Starts with an empty store in crane/, whose limits are 2.5 and 5.
pub fn with_store(scene: fn()) {
  with_machine(() => {
    expect run_command("init crane 2.5 5") == CommandResult {}
    scene()
  })
}

pub fn record(input: Str) -> CommandResult { run_command("record crane", input: input) }

pub fn failure(message: Str) -> CommandResult {
  CommandResult { exit_code: 3, stderr: "lifts: {message}\n" }
}

pub fn expect_totals(light: Int, medium: Int, heavy: Int) {
  stdout = """
    up to 2.5: {light}
    over 2.5, up to 5: {medium}
    over 5: {heavy}
    total: {light + medium + heavy}

    """
  expect run_command("totals crane") == CommandResult { stdout }
}
