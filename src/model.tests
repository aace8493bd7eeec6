// These tests compare the real main with a plain model, and run several copies of it at once.
import tasks
import server/scenarios {
  CommandResult, check_concurrent, kill, power_loss, run_command, start_command, wait, write_file,
}
import ./scenes {
  add_logger, contents, expect_loggers, expect_totals, failure, log, record, record_for,
  remove_logger, start_with_no_new_ids, with_machine, with_store,
}

with scenarios

// Few numbers, so that lifts often come again, and weights on both sides of each limit.
type Number = Int where 0 <= it <= 9

table Load   | weight: Str | class: Int {
  empty      | "0"         | 0
  on_first   | "2.5"       | 0
  over_first | "2.501"     | 1
  on_last    | "5"         | 1
  overload   | "5.001"     | 2
}

type Sent = List<(Number, Load)> where it.size <= 5
type Step = send(Sent) | checkpoint | kill | cut_power
type Steps = List<Step> where it.size <= 16

test "the command agrees with a map from each number to its first weight" (steps: Steps) {
  with_store(() => {
    var model = Map<Int, Load>(), expected = ""
    var recorder = start_command("record crane --checkpoint-after 3")
    for step in steps {
      match step {
        :send(sent) => {
          for (number, load) in sent {
            recorder.type_text("{number} {load.weight}\n")
            expected.add("{if model.has(number) { "duplicate" } else { "recorded" }} {number}\n")
            _ = model.get_or_insert(number, load)
          }

          wait(1s)
          expect recorder.stdout() == expected
        }
        :checkpoint => expect run_command("checkpoint crane") == CommandResult {}
        :kill | :cut_power => {
          if step is :kill { kill() } else { power_loss() }
          recorder = start_command("record crane --checkpoint-after 3")
          expected = ""
        }
      }

      counts = [0, 1, 2].map(class => model.count((_, load) => load.class == class))
      expect_totals(counts[0], counts[1], counts[2])
    }
  })
}

type Sender = original | second | third
type CraneStep = add(Sender) | remove(Sender) | send(Sender, Sent) | checkpoint | cut_power
type CraneSteps = List<CraneStep> where it.size <= 12

// The line that `loggers` should print, worked out a number at a time.
fn line_for(sender: Sender, loads: Map<Int, Load>) -> Text {
  numbers = loads.keys().sorted()
  if numbers.is_empty() { return "{sender.name}: 0 counted" }

  (from, to) = (numbers[0], numbers[numbers.size - 1])
  var missing = ""
  for number in from..to {
    if loads.has(number) { continue }
    if loads.has(number - 1) {
      missing.add(" {number}")
    } else if loads.has(number + 1) {
      missing.add("-{number}")
    }
  }

  if missing == "" { missing = " none" }
  "{sender.name}: {numbers.size} counted, from {from} to {to}, missing{missing}"
}

fn input_for(sent: Sent) -> Text {
  sent.map(((number, load)) => "{number} {load.weight}\n").join("")
}

fn expect_totals_of(loads: [Load], logger: Str?) {
  counts = [0, 1, 2].map(class => loads.count(load => load.class == class))
  expect_totals(counts[0], counts[1], counts[2], logger)
}

test "several loggers agree with a map for each" (steps: CraneSteps, reuses_ids: Bool) {
  with_store(() => {
    if reuses_ids { start_with_no_new_ids() }
    var model = Map.of_pairs([(Sender.original, Map<Int, Load>())])
    for step in steps {
      match step {
        :add(sender) => {
          add_logger(sender.name)
          _ = model.get_or_insert(sender, Map())
        }
        :remove(sender) => {
          expected = if sender is :original {
            failure("the logger named original can't be removed")
          } else if not model.has(sender) {
            failure("no logger named {sender.name} has been added")
          } else if not model[sender].is_empty() {
            failure("the logger named {sender.name} has lifts, so it can't be removed")
          } else {
            CommandResult {}
          }

          expect run_command("remove-logger crane {sender.name}") == expected
          if expected.exit_code == 0 { model.retain((other, _) => other != sender) }
        }
        :send(sender, sent) => {
          answer = record_for(sender.name, input_for(sent))
          if edit model.get(sender) is some(loads) {
            var stdout = ""
            for (number, load) in sent {
              stdout.add("{if loads.has(number) { "duplicate" } else { "recorded" }} {number}\n")
              _ = loads.get_or_insert(number, load)
            }

            expect answer == CommandResult { stdout }
          } else {
            expect answer == failure("no logger named {sender.name} has been added")
          }
        }
        :checkpoint => expect run_command("checkpoint crane") == CommandResult {}
        :cut_power => power_loss()
      }

      expect_loggers(model.map((sender, loads) => line_for(sender, loads)))
      for sender, loads in model { expect_totals_of(loads.values(), sender.name) }
      expect_totals_of(model.values().flat_map(loads => loads.values()), none)
    }
  })
}

// One logger may send a lift, then the log may be emptied, and then a new logger may replace it.
data Turn { sender: Sender, load: Load?, mislays_log: Bool, is_replaced: Bool }
type Turns = List<Turn> where 1 <= it.size <= 6

data SentLift { logger: Text, number: Int, load: Load }

test "with any earlier log put back, each lift counts for its sender, or the store stops for lack of it" (
  turns: Turns,
) {
  with_store(() => {
    if each(true, false) { start_with_no_new_ids() }
    var names = Sender.all.map(sender => "{sender.name}")
    for name in names { add_logger(name) }

    var saved = List<SentLift>(), logged = List<SentLift>()
    var copies = List<(List<u8>, List<SentLift>)>()
    for number, turn in turns {
      logger = names[Int(turn.sender)]
      if turn.load is some(load) {
        expect record_for(logger, "{number} {load.weight}\n").stdout == "recorded {number}\n"
        saved.append(replace(edit logged, [SentLift { logger, number, load }]))
      }

      copies.push((contents(log), logged))
      if turn.mislays_log {
        write_file(log, "")
        logged.clear()
      }

      has_lifts = (saved + logged).any(lift => lift.logger == logger)
      if turn.is_replaced and turn.sender is not :original and not has_lifts {
        remove_logger(logger)
        add_logger("new-{number}")
        names[Int(turn.sender)] = "new-{number}"
        saved.append(replace(edit logged, []))
      }
    }

    for (earlier_log, its_lifts) in copies {
      write_file(log, earlier_log)
      if its_lifts.any(lift => not names.has(lift.logger)) {
        refused = run_command("loggers crane")
        expect refused.exit_code == 3 and refused.stderr.contains("older")
        continue
      }

      counted = saved + its_lifts.filter(lift => not saved.has(lift))
      for name in names {
        expect_totals_of(counted.filter(lift => lift.logger == name).map(lift => lift.load), name)
      }
    }
  })
}

table Concurrent | arguments: Str {
  init           | "init crane 2.5 5"
  record         | "record crane"
  checkpoint     | "checkpoint crane"
  totals         | "totals crane"
}

test "two commands at once act as if one ran after the other" {
  set_time_limit(120s)
  with_store(() => {
    expect record("1 1\n").exit_code == 0
    check_concurrent(
      each(Concurrent.all).arguments,
      each(Concurrent.all).arguments,
      reads: ["totals crane"],
      first_input: "2 3\n3 9\n",
      second_input: "2 3\n4 1\n",
    )
  })
}

test "of three recorders that are sent the same lift at once, just one records it" {
  with_store(() => {
    printed = simulate(only: [], () => tasks.map_index(3, i => record("9 9\n{i} 1\n").stdout))
    expect printed.count(lines => lines.starts_with("recorded 9\n")) == 1
    expect printed.count(lines => lines.starts_with("duplicate 9\n")) == 2
    expect_totals(3, 0, 1)
  })
}

test "of two inits at once with different limits, just one succeeds" {
  with_machine(() => check_concurrent("init crane 1", "init crane 2", reads: ["totals crane"]))
}

test "a logger that's added during another command is added before it or after it" {
  set_time_limit(120s)
  with_store(() => {
    add_logger("a")
    expect record_for("a", "1 1\n").exit_code == 0
    other = each(
      "add-logger crane b",
      "add-logger crane c",
      "record crane --logger a",
      "record crane --logger b",
      "checkpoint crane",
      "loggers crane",
    )
    (first, second) = each(("add-logger crane b", other), (other, "add-logger crane b"))
    check_concurrent(
      first,
      second,
      reads: ["loggers crane"],
      first_input: "3 9\n",
      second_input: "3 9\n",
    )
  })
}

test "three loggers that send the same numbers at once each have them recorded" {
  with_store(() => {
    for sender in Sender.all { add_logger(sender.name) }
    printed = simulate(
      only: [],
      () => tasks.map_index(3, i => record_for(Sender.all[i].name, "9 9\n{i} 1\n").stdout),
    )
    for i, lines in printed { expect lines == "recorded 9\nrecorded {i}\n" }
    expect_loggers([
      "original: 2 counted, from 0 to 9, missing 1-8",
      "second: 2 counted, from 1 to 9, missing 2-8",
      "third: 2 counted, from 2 to 9, missing 3-8",
    ])
  })
}

test "a logger that's removed during another command is removed before it or after it" {
  set_time_limit(120s)
  with_store(() => {
    for name in ["a", "b"] { add_logger(name) }
    expect record_for("original", "1 1\n").exit_code == 0
    other = each(
      "remove-logger crane a",
      "remove-logger crane b",
      "add-logger crane a",
      "record crane --logger a",
      "record crane --logger b",
      "checkpoint crane",
      "loggers crane",
    )
    (first, second) = each(("remove-logger crane a", other), (other, "remove-logger crane a"))
    check_concurrent(
      first,
      second,
      reads: ["loggers crane"],
      first_input: "3 9\n",
      second_input: "3 9\n",
    )
  })
}

type Backlogs = List<(Sender, Sent)> where it.size <= 3

test "adding a logger and removing it at once changes no report" (
  backlogs: Backlogs,
  reuses_ids: Bool,
) {
  with_store(() => {
    if reuses_ids { start_with_no_new_ids() }
    for (sender, sent) in backlogs {
      add_logger(sender.name)
      expect record_for(sender.name, input_for(sent)).exit_code == 0
    }

    before = (run_command("totals crane"), run_command("loggers crane"))
    add_logger("mistake")
    remove_logger("mistake")
    expect (run_command("totals crane"), run_command("loggers crane")) == before
  })
}
