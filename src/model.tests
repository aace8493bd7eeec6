// These tests compare the real main with a plain model, and run several copies of it at once.
import tasks
import server/scenarios {
  CommandResult, check_concurrent, kill, power_loss, run_command, start_command, wait,
}
import ./scenes { expect_totals, record, with_machine, with_store }

with scenarios

// Few numbers, so that lifts often come again, and weights on both sides of each limit.
type Number = Int where 0 <= it <= 9

table Load   | weight: Str | class: Int {
  empty      | "0"         | 0
  on_first   | "2.5"       | 0
  over_first | "2.501"     | 1
  on_last    | "5"         | 1
  overload   | "5.001"     | 2
}

type Sent = List<(Number, Load)> where it.size <= 5
type Step = send(Sent) | checkpoint | kill | cut_power
type Steps = List<Step> where it.size <= 16

test "the command agrees with a map from each number to its first weight" (steps: Steps) {
  with_store(() => {
    var model = Map<Int, Load>(), expected = ""
    var recorder = start_command("record crane --checkpoint-after 3")
    for step in steps {
      match step {
        :send(sent) => {
          for (number, load) in sent {
            recorder.type_text("{number} {load.weight}\n")
            expected.add("{if model.has(number) { "duplicate" } else { "recorded" }} {number}\n")
            _ = model.get_or_insert(number, load)
          }

          wait(1s)
          expect recorder.stdout() == expected
        }
        :checkpoint => expect run_command("checkpoint crane") == CommandResult {}
        :kill | :cut_power => {
          if step is :kill { kill() } else { power_loss() }
          recorder = start_command("record crane --checkpoint-after 3")
          expected = ""
        }
      }

      counts = [0, 1, 2].map(class => model.count((_, load) => load.class == class))
      expect_totals(counts[0], counts[1], counts[2])
    }
  })
}

table Concurrent | arguments: Str {
  init           | "init crane 2.5 5"
  record         | "record crane"
  checkpoint     | "checkpoint crane"
  totals         | "totals crane"
}

test "two commands at once act as if one ran after the other" {
  with_store(() => {
    expect record("1 1\n").exit_code == 0
    check_concurrent(
      each(Concurrent.all).arguments,
      each(Concurrent.all).arguments,
      reads: ["totals crane"],
      first_input: "2 3\n3 9\n",
      second_input: "2 3\n4 1\n",
    )
  })
}

test "of three recorders that are sent the same lift at once, just one records it" {
  with_store(() => {
    printed = simulate(only: [], () => tasks.map_index(3, i => record("9 9\n{i} 1\n").stdout))
    expect printed.count(lines => lines.starts_with("recorded 9\n")) == 1
    expect printed.count(lines => lines.starts_with("duplicate 9\n")) == 2
    expect_totals(3, 0, 1)
  })
}

test "of two inits at once with different limits, just one succeeds" {
  with_machine(() => check_concurrent("init crane 1", "init crane 2", reads: ["totals crane"]))
}
