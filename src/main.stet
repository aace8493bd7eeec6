// The command that drives the store. README.md describes its use and its exit codes.
import cli
import io
import ./classes { Limits }
import ./store { Store }

// Keeps a crane's lifetime lift counts by load class.
type Command =
  | init(folder: cli.File, limits: Limits)  // make a store, given each class's heaviest weight
  | totals(folder: cli.File)                // print the count in each class

Command is cli.Cli

const exit_failed: u8 = 3

fn run(command: Command) -> u8 {
  match command {
    :init(folder, limits) => Store.at(folder.path()).init(limits)
    :totals(folder) => io.write_stdout(Store.at(folder.path()).totals().report())
  }

  0
}

fn main() -> u8 {
  command = cli.read<Command>("lifts") catch e { return cli.report(e) }
  run(command) catch e {
    match e {
      store.Problem(problem) => io.report(exit_failed, "lifts: {problem.message}")
      io.Error(reason) => io.report(exit_failed, "lifts: {reason}")
    }
  }
}
