// Stores that earlier versions of the program wrote, through the real main.
import codec
import server/scenarios { CommandResult, run_command, write_file }
import ./lift_log { entry_size }
import ./scenes {
  contents, counters, expect_every_command_refused, expect_loggers, expect_totals, kept_log, log,
  older_counters, record, remove, remove_logger, with_machine, with_store,
}

with scenarios

fn write_hex(file: Str, hex: Str) {
  write_file(file, codec.from_hex(hex) else panic("that's hex"))
}

// The program wrote these files before logs had marks. The counters have lifts 0 and 1.
test "a store with no mark opens, and gains one from its next checkpoint" {
  with_store(() => {
    older = contents(counters)
    write_hex(counters, "83415f62ac7ae2e902c40988138109f7a102c090f8bb00014302000066401571")
    write_hex(log, "0200000000000000e8030000000000000172f6c569")
    expect_totals(3, 0, 0)
    expect run_command("checkpoint crane") == CommandResult {}
    expect_totals(3, 0, 0)

    write_file(counters, older)
    expect_every_command_refused(older_counters)
  })
}

// The program wrote these before there were loggers. The counters have lifts 1, 2 and 7, and the
// log has their mark and lifts 4 and 9.
test "a store from before loggers is all the original's, even with a torn or suspect log" {
  with_store(() => {
    junk_size = each(0, 10, 30)
    write_hex(counters, "83415f62ac7ae2e902c40988138109f7a202c090f8bb0102070743010101ae7ad0bd")
    write_hex(
      log,
      "07000000000000000300000000000000025bbc2bb8"
        + "0400000000000000282300000000000001be10d9d6"
        + "0900000000000000e80300000000000001899d167d"
        + "0a".repeat(junk_size),
    )

    original_line = "original: 5 counted, from 1 to 9, missing 3 5-6 8"
    listed = run_command("loggers crane")
    expect listed.stdout == "{original_line}\n" and listed.exit_code == Int(junk_size >= entry_size)

    expect run_command("add-logger crane b").exit_code == 0
    remove(kept_log)
    expect_loggers([original_line, "b: 0 counted"])
    expect_totals(2, 1, 2, logger: "original")
  })
}

// The program wrote these before loggers could be removed. The log has four marks, and c's lift.
test "a store from before removals opens, and only its empty logger can be removed" {
  with_store(() => {
    write_hex(
      counters,
      "830000415fd87f02e902c4098813a403df3062ac7ae2486f726967696e616c8109f7a202c090f8bb0101"
        + "03034301000141628109f7604300000041638109f7604300000041648109f7a102c090f8bb0505430001"
        + "00b2224f69",
    )
    write_hex(
      log,
      "03000000000000000200000000000000029e6d6a36"
        + "0000000000000000000000000000000004f634771d"
        + "000000000000000000000000000000000601444cfc"
        + "0500000000000000010000000000000008bcf69181"
        + "02000000000000002823000000000000059238f5d4",
    )

    listed: List<Text> = [
      "original: 2 counted, from 1 to 3, missing 2",
      "b: 0 counted",
      "c: 1 counted, from 2 to 2, missing none",
      "d: 1 counted, from 5 to 5, missing none",
    ]
    expect_loggers(listed)
    for name in ["c", "d"] {
      expect run_command("remove-logger crane {name}").exit_code == 3
    }

    remove_logger("b")
    expect_loggers(listed[..1] + listed[2..])
    expect_totals(1, 1, 2)
  })
}

// Each has the one limit 5, and lifts 1, 2 and 7.
test "the counters file's layouts from before loggers and before removals still read" {
  with_machine(() => {
    expect run_command("init crane 5") == CommandResult {}
    write_hex(
      counters,
      each(
        "83415f62ac7ae2e90188138109f7a202c090f8bb01020707420300d6fc12b6",
        "830000415fd87f02e9018813a103df3062ac7ae2486f726967696e616c"
          + "8109f7a202c090f8bb01020707420300a3bef114",
      ),
    )
    expect run_command("totals crane")
      == CommandResult { stdout: "up to 5: 3\nover 5: 0\ntotal: 3\n" }
    expect record("1 1\n2 1\n3 1\n7 1\n")
      == CommandResult { stdout: "duplicate 1\nduplicate 2\nrecorded 3\nduplicate 7\n" }
  })
}
