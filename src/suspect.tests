// A suspect log, through the real main: it opens, it's warned of, and it's kept before it's
// trimmed.
import server/scenarios { CommandResult, read_file_bytes, run_command, write_file }
import ./scenes { contents, log, record, record_batches, with_store, zero }

with scenarios

fn is_warning(stderr: Str) -> Bool {
  stderr.contains("suspect") and stderr.contains("send recent lifts again")
}

// Checks that `totals` prints this total and warns, and returns the warning.
fn expect_warning(total: Int) -> Text {
  totals = run_command("totals crane")
  expect totals.stdout.ends_with("total: {total}\n")
  expect totals.exit_code == 1 and is_warning(totals.stderr)
  totals.stderr
}

test "a log whose last 4 KB are zeroed is warned of, and kept before it's trimmed" {
  with_store(() => {
    record_batches(List.filled(1000, 1))
    zero(log, contents(log).size - 4096, 4096)
    damaged = contents(log)
    _ = expect_warning(804)

    recovery = record("")
    expect recovery.exit_code == 0 and recovery.stderr.contains("suspect-1.log")
    expect read_file_bytes("crane/suspect-1.log") == damaged
    expect expect_warning(804).contains("suspect-1.log")
  })
}
