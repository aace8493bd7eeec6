import codec
import system { FakeDisk }

with Fs, Disk, FileInfo, FileControl = FakeDisk.new()

const never_due = 1000
const most_changes = 4  // A batch makes no more changes to the disk than this.

fn new_store() -> Store {
  store = Store.at("crane")
  store.init([5])
  store
}

// A Store that knows only what the files hold.
fn restarted() -> Store { Store.at("crane") }

fn lifts(sequences: [Int]) -> List<Lift> { sequences.map(sequence => Lift { sequence, weight: 1 }) }

fn logged() -> List<Lift> {
  lift_log.decode(Fs.files["crane/log"]).lifts.map(entry => entry.lift)
}

fn expect_total(total: Int) {
  expect restarted().totals().counters.report() == "up to 5: {total}\nover 5: 0\ntotal: {total}\n"
}

test "new lifts are appended to the log, and a checkpoint trims it" {
  var store = new_store()
  expect store.record(original, lifts([1, 2]), never_due) == [true, true]
  expect store.record(original, lifts([2, 3, 3]), never_due) == [false, true, false]
  expect logged() == lifts([1, 2, 3])
  expect_total(3)

  store.checkpoint()
  expect Fs.files["crane/log"]
    == lift_log.encode_trimmed([Mark { logger: 0, progress: :lifts(total: 3, highest: 3) }])
  expect_total(3)
}

test "a long log gets a checkpoint before the next batch" {
  var store = new_store()
  for sequence in 1..=5 { _ = store.record(original, lifts([sequence]), 3) }
  expect logged() == lifts([4, 5])
  expect_total(5)
}

test "a lift that's sent again after its entry was trimmed counts once" {
  var store = new_store()
  _ = store.record(original, lifts([1, 3]), never_due)
  store.checkpoint()

  store = restarted()
  expect store.record(original, lifts([1, 2, 3]), never_due) == [false, true, false]
  expect_total(3)
}

test "a log that a checkpoint didn't get to trim isn't counted again" {
  var store = new_store()
  _ = store.record(original, lifts([1, 2]), never_due)
  untrimmed = copy Fs.files["crane/log"]
  store.checkpoint()
  Fs.files["crane/log"] = untrimmed
  expect_total(2)

  store = restarted()
  expect store.record(original, lifts([2, 3]), never_due) == [false, true]
  expect_total(3)
}

test "a half-written last entry is discarded, and its lift can be sent again" {
  var store = new_store()
  _ = store.record(original, lifts([1, 2]), never_due)
  written = each(1..lift_log.entry_size)
  Fs.files["crane/log"].truncate(lift_log.entry_size + written)
  expect_total(1)

  store = restarted()
  expect store.record(original, lifts([2]), never_due) == [true]
  expect_total(2)
}

// Records 30 lifts and then a batch of 100, and cuts the power after this many of that batch's
// changes to the disk. Checks what's left, and returns whether the log had a hole in it.
fn cut_power_in_a_long_batch(changes: Int, seed: Int) -> Bool {
  io.remove_tree("crane")
  var store = new_store()
  all = lifts(List.filled_by(130, sequence => sequence))
  _ = store.record(original, all[..30], never_due)

  Fs.power_loss_after = changes
  is_confirmed = (store.record(original, all, never_due).size == 130) catch io.Error(_) { false }
  if changes == most_changes { expect is_confirmed }  // So no change was left out.
  Disk.restart(seed)

  kept = logged()
  expect kept.starts_with(if is_confirmed { all[..] } else { all[..30] })
  expect_total(kept.size)

  store = restarted()
  expect store.record(original, all, never_due) == all.map(lift => not kept.has(lift))
  expect_total(130)
  not all.starts_with(kept)
}

// The disk tears a write in pieces of 512 bytes, so only a long batch can be left with holes.
test "a power cut in a long batch loses no confirmed lift, and never stops the store from opening" {
  Fs.garbles_torn_writes = each(false, true)
  var holes = 0
  for changes in 0..=most_changes {
    for seed in 0..20 {
      if cut_power_in_a_long_batch(changes, seed) { holes += 1 }
    }
  }

  expect holes > 0
}

test "damaged counters are reported and left as they are" {
  var store = new_store()
  for sequence in 1..=2 { _ = store.record(original, lifts([sequence]), never_due) }
  at = each(0..lift_log.entry_size)
  Fs.files["crane/counters"][at] ^= 1
  damaged = copy Fs.files

  expect store.totals() fails Refusal(:damaged_counters)
  expect store.record(original, lifts([3]), never_due) fails Refusal(:damaged_counters)
  expect store.checkpoint() fails Refusal(:damaged_counters)
  expect store.init([5]) fails Refusal(:damaged_counters)
  expect Fs.files == damaged
}

test "a missing log isn't taken for an empty one" {
  var store = new_store()
  io.remove("crane/log")
  expect store.record(original, lifts([1]), never_due) fails Refusal(:missing_log)
  expect store.init([5]) fails Refusal(:missing_log)
}

test "init doesn't start again from zero beside a log that has lifts" {
  var store = new_store()
  _ = store.record(original, lifts([1]), never_due)
  io.remove("crane/counters")
  expect store.init([5]) fails Refusal(:missing_counters)
}

test "counters that pass their checksum but can't be decoded are reported" {
  store = new_store()
  Fs.files["crane/counters"] = checksum.append_to([1, 2, 3])
  expect store.totals() fails Refusal(:damaged_counters)
}

test "counters whose total isn't how many numbers they include are reported" {
  var store = new_store()
  _ = store.record(original, lifts([1, 2, 7]), never_due)
  store.checkpoint()

  var body = copy checksum.verified(Fs.files["crane/counters"]) else panic("it was just saved")
  expect body.ends_with([3, 0])  // These are the two counts.
  body[body.size - 2] = each(2, 4)
  Fs.files["crane/counters"] = checksum.append_to(body)
  expect store.totals() fails Refusal(:damaged_counters)
}

// Stores that are in use hold these bytes, so they have to stay readable.
test "the counters file's layout is fixed" {
  var store = new_store()
  _ = store.record(original, lifts([1, 2, 7]), never_due)
  store.checkpoint()
  expect codec.hex(Fs.files["crane/counters"])
    == "830000415fd87f02e9018813a1043604df3062ac7ae200486f726967696e616c"
      + "8109f7a202c090f8bb010207074203002ad5d609"
}
