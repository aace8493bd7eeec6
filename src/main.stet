// The command that drives the store. README.md describes its use and its exit codes.
import cli
import io
import ./classes { Limits }
import ./feed { Feed, Rejection }
import ./lift { Lift }
import ./logger { LoggerName, original }
import ./refusal { Refusal }
import ./store { Store, Totals, full_log_lifts }
import ./warning { Warning, warn }

// Keeps a crane's lifetime lift counts by load class.
type Command =
  // make a store, given each class's heaviest weight
  | init(folder: cli.File, limits: Limits)
  // add a logger, which has its own numbering
  | add_logger(folder: cli.File, name: LoggerName)
  // remove a logger that has no lifts
  | remove_logger(folder: cli.File, name: LoggerName)
  // record each "SEQUENCE WEIGHT" line of standard input
  | record(folder: cli.File, Recording)
  // fold the log into the counters, and trim it
  | checkpoint(folder: cli.File)
  // print the count in each class
  | totals(folder: cli.File, Selection)
  // print which numbers each logger is missing
  | loggers(folder: cli.File)

data Recording {
  // whose lifts they are, needed once there are several
  logger: LoggerName?,
  // take a checkpoint once the log has this many lifts, or 10000 if that comes sooner
  checkpoint_after: LiftCount = full_log_lifts,
}

data Selection {
  logger: LoggerName?,  // count only this logger's lifts
}

type LiftCount = Int where it >= 1

Command is cli.Cli
Recording is cli.Cli { logger as "--logger NAME" }
Selection is cli.Cli { logger as "--logger NAME" }

// Files change only through these, so a new command can't go around the store's claims.
claim never uses files except [
  Store.init,
  Store.add_logger,
  Store.remove_logger,
  Store.record,
  Store.checkpoint,
  Store.totals,
  io.read_stdin_chunk,
]

// Confirmations and totals are all that's printed, apart from help.
claim never uses Stdout except [
  record_and_confirm,
  print_totals,
  print_loggers,
  cli.read,
  cli.report,
]

const exit_rejected: u8 = 1
const exit_warned: u8 = 1
const exit_failed: u8 = 3

// Records whatever has arrived as one batch, so a long backlog shares its syncs, and a sender that
// waits for each confirmation gets it at once. Returns false if a line was rejected.
fn record_input(edit store: Store, options: Recording) -> Bool {
  // Each batch is all the lifts that have just been read, and goes to the logger that was asked
  // for.
  claim before record_and_confirm(_, name, lifts, _) {
    last Feed.read returned batch
      and lifts == batch.lifts
      and name == (options.logger else original)
  }

  // No input is read until the store has accepted the logger's name, or the lack of one.
  claim before io.read_stdin_chunk() { Store.record(name: options.logger) returned _ }

  // An empty batch recovers the store, and reports a problem with it before any lift is waiting.
  _ = store.record(options.logger, [], options.checkpoint_after)

  // From here on it has a name, so that it isn't refused if another logger is added meanwhile.
  logger = options.logger else original

  var feed = Feed.new(), all_accepted = true
  while io.read_stdin_chunk() is some(chunk) {
    batch = feed.read(chunk)
    for rejection in batch.rejections {
      report_rejection(rejection)
      all_accepted = false
    }

    if not batch.lifts.is_empty() {
      record_and_confirm(edit store, logger, batch.lifts, options.checkpoint_after)
    }
  }

  rejection = feed.finish() else return all_accepted
  report_rejection(rejection)
  false
}

fn record_and_confirm(
  edit store: Store,
  logger: LoggerName,
  lifts: [Lift],
  checkpoint_after: LiftCount,
) {
  // Nothing is confirmed until these lifts have been recorded and the log has been synced.
  claim before io.write_stdout(_) {
    Store.record(lifts: lifts) returned _ and io.File.sync returned _
  }

  // Each lift gets the store's own answer, and nothing else is confirmed.
  claim before io.write_stdout(printed) {
    last Store.record(_, name, recorded, _) returned are_new
      and name == logger
      and recorded == lifts
      and are_answers(printed, lifts, are_new)
  }

  // A second try would call new lifts duplicates, and a second answer would confirm them twice.
  claim Store.record.calls.size <= 1 and io.write_stdout.calls.size <= 1
  claim if succeeds { io.write_stdout returned _ }

  are_new = store.record(logger, lifts, checkpoint_after)
  io.write_stdout(confirmations(lifts, are_new))
}

// A line for each lift, in order, which has its number and says whether it was new.
spec fn are_answers(printed: [u8], lifts: [Lift], are_new: [Bool]) -> Bool {
  are_new.size == lifts.size
    and printed == range_list(0, lifts.size).flat_map(
      at => (if are_new[at] { "recorded " } else { "duplicate " }).bytes
        + signed_decimal(lifts[at].sequence)
        + ['\n']
    )
}

fn confirmations(lifts: [Lift], are_new: [Bool]) -> Text {
  proved require are_new.size == lifts.size
  claim are_answers(result, lifts, are_new)

  var lines = ""
  for at, lift in lifts {
    invariant are_answers(lines, lifts[..at], are_new[..at])

    lines.add("{if are_new[at] { "recorded" } else { "duplicate" }} {lift.sequence}\n")
  }

  lines
}

fn report_rejection(rejection: Rejection) {
  Log.line("lifts: line {rejection.line_number}: {rejection.problem.message}")
}

// Returns the exit code.
fn print_totals(store: Store, logger: LoggerName?) -> u8 {
  claim before io.write_stdout(printed) {
    last Store.totals returned totals
      and if logger is some(name) {
        totals.counters.report_for(name) returns report and printed == report
      } else {
        printed == totals.counters.report()
      }
  }

  claim if succeeds { io.write_stdout returned _ }
  claim if succeeds {
    last Store.totals returned totals and result == exit_code_for(totals)
  }

  totals = store.totals()
  report = if logger is some(name) {
    totals.counters.report_for(name)
  } else {
    totals.counters.report()
  }

  io.write_stdout(report)
  give_warnings(totals.warnings)
}

// Returns the exit code.
fn print_loggers(store: Store) -> u8 {
  claim before io.write_stdout(printed) {
    last Store.totals returned totals and printed == totals.counters.summaries()
  }

  claim if succeeds { io.write_stdout returned _ }
  claim if succeeds {
    last Store.totals returned totals and result == exit_code_for(totals)
  }

  totals = store.totals()
  io.write_stdout(totals.counters.summaries())
  give_warnings(totals.warnings)
}

spec fn exit_code_for(totals: Totals) -> Int {
  if totals.warnings.size > 0 { 1 } else { 0 }
}

// Returns the exit code.
fn give_warnings(warnings: [Warning]) -> u8 {
  for warning in warnings { warn(warning) }
  if warnings.is_empty() { 0 } else { exit_warned }
}

// A Path that ends in "/." turns invalid when the store adds a slash to it. With the slash added
// first, while it's still the operator's text, the dot is dropped.
fn store_at(folder: cli.File) -> Store {
  if not folder.text().ends_with("/.") { return Store.at(folder.path()) }
  Store.at("{folder.setting().join_path("")}")
}

fn run(command: Command) -> u8 {
  match command {
    :init(folder, limits) => store_at(folder).init(limits)
    :add_logger(folder, name) => {
      var store = store_at(folder)
      store.add_logger(name)
    }
    :remove_logger(folder, name) => {
      var store = store_at(folder)
      store.remove_logger(name)
    }
    :record(folder, options) => {
      var store = store_at(folder)
      if not record_input(edit store, options) { return exit_rejected }
    }
    :checkpoint(folder) => {
      var store = store_at(folder)
      store.checkpoint()
    }
    :totals(folder, options) => return print_totals(store_at(folder), options.logger)
    :loggers(folder) => return print_loggers(store_at(folder))
  }

  0
}

fn main() -> u8 {
  command = cli.read<Command>("lifts") catch e { return cli.report(e) }
  run(command) catch e {
    match e {
      Refusal(refusal) => io.report(exit_failed, "lifts: {refusal.message()}")
      io.Error(reason) => io.report(exit_failed, "lifts: {reason}")
    }
  }
}
