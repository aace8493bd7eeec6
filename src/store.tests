import system { FakeDisk }

with Fs, Disk, FileInfo, FileControl = FakeDisk.new()

const never_due = 1000

fn new_store() -> Store {
  store = Store.at("crane")
  store.init([5])
  store
}

// A Store that knows only what the files hold.
fn restarted() -> Store { Store.at("crane") }

fn lifts(sequences: [Int]) -> List<Lift> { sequences.map(sequence => Lift { sequence, weight: 1 }) }

fn logged() -> List<Lift>? { lift_log.decode(Fs.files["crane/log"]) }

fn expect_total(total: Int) {
  expect restarted().totals().report() == "up to 5: {total}\nover 5: 0\ntotal: {total}\n"
}

test "new lifts are appended to the log, and a checkpoint trims it" {
  var store = new_store()
  expect store.record(lifts([1, 2]), never_due) == [true, true]
  expect store.record(lifts([2, 3, 3]), never_due) == [false, true, false]
  expect logged() == lifts([1, 2, 3])
  expect_total(3)

  store.checkpoint()
  expect Fs.files["crane/log"].is_empty()
  expect_total(3)
}

test "a long log gets a checkpoint before the next batch" {
  var store = new_store()
  for sequence in 1..=5 { _ = store.record(lifts([sequence]), 3) }
  expect logged() == lifts([4, 5])
  expect_total(5)
}

test "a lift that's sent again after its entry was trimmed counts once" {
  var store = new_store()
  _ = store.record(lifts([1, 3]), never_due)
  store.checkpoint()

  store = restarted()
  expect store.record(lifts([1, 2, 3]), never_due) == [false, true, false]
  expect_total(3)
}

test "a log that a checkpoint didn't get to trim isn't counted again" {
  var store = new_store()
  _ = store.record(lifts([1, 2]), never_due)
  untrimmed = copy Fs.files["crane/log"]
  store.checkpoint()
  Fs.files["crane/log"] = untrimmed
  expect_total(2)

  store = restarted()
  expect store.record(lifts([2, 3]), never_due) == [false, true]
  expect_total(3)
}

test "a half-written last entry is discarded, and its lift can be sent again" {
  var store = new_store()
  _ = store.record(lifts([1, 2]), never_due)
  written = each(1..lift_log.entry_size)
  Fs.files["crane/log"].truncate(lift_log.entry_size + written)
  expect_total(1)

  store = restarted()
  expect store.record(lifts([2]), never_due) == [true]
  expect_total(2)
}

test "a damaged file is reported and left as it is" {
  var store = new_store()
  for sequence in 1..=2 { _ = store.record(lifts([sequence]), never_due) }
  (file, problem) =
    each(("crane/counters", Problem.damaged_counters), ("crane/log", Problem.damaged_log))
  at = each(0..lift_log.entry_size)
  Fs.files[file][at] ^= 1
  damaged = copy Fs.files

  expect store.totals() fails Problem(found) and found == problem
  expect store.record(lifts([3]), never_due) fails Problem(found) and found == problem
  expect store.checkpoint() fails Problem(found) and found == problem
  expect store.init([5]) fails Problem(found) and found == problem
  expect Fs.files == damaged
}

test "a missing log isn't taken for an empty one" {
  var store = new_store()
  io.remove("crane/log")
  expect store.record(lifts([1]), never_due) fails Problem(:missing_log)
  expect store.init([5]) fails Problem(:missing_log)
}

test "init doesn't start again from zero beside a log that has lifts" {
  var store = new_store()
  _ = store.record(lifts([1]), never_due)
  io.remove("crane/counters")
  expect store.init([5]) fails Problem(:missing_counters)
}
