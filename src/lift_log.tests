import codec

fn lift_of(logger: LoggerId, sequence: Sequence, weight: Weight) -> LoggedLift {
  LoggedLift { logger, lift: Lift { sequence, weight } }
}

const first_batch: List<LoggedLift> = [lift_of(0, 1, 2.5), lift_of(0, 2, 7)]
const last_batch: List<LoggedLift> = [lift_of(1, 3, 0), lift_of(1, 4, 1)]

fn two_batches() -> List<u8> { encode_batch(first_batch) + encode_batch(last_batch) }

test "a log reads back" (marks: List<Mark>, earlier: List<LoggedLift>, later: List<LoggedLift>) {
  expect decode(encode_trimmed(marks) + encode_batch(earlier) + encode_batch(later))
    == Decoded { lifts: earlier + later, marks, is_suspect: false }
}

test "a log that's cut at any byte keeps just its whole entries" {
  size = each(0..=4 * entry_size)
  lifts = copy (first_batch + last_batch).first_items(size / entry_size)
  expect decode(two_batches()[..size]) == Decoded { lifts, is_suspect: false }
}

test "junk after the last entry isn't a lift, and is suspect once it's as long as an entry" {
  size = each(0..=50)
  expect decode(two_batches() + List.filled(size, u8(each(0, 120, 255))))
    == Decoded { lifts: first_batch + last_batch, is_suspect: size >= 21 }
}

test "a bad byte in any batch costs only its own entry" {
  var log = two_batches(), lifts = first_batch + last_batch
  at = each(0..4 * entry_size)
  log[at] ^= 1
  _ = lifts.remove(at / entry_size)
  expect decode(log) == Decoded { lifts, is_suspect: true }
}

test "a byte that's lost or added costs only its own entry" {
  log = two_batches()
  at = each(0..3 * entry_size)
  is_lost = each(true, false)
  var lifts = first_batch + last_batch
  if is_lost or at % entry_size > 0 { _ = lifts.remove(at / entry_size) }
  rest = if is_lost { copy log[at + 1..] } else { [0xee] + log[at..] }
  expect decode(log[..at] + rest) == Decoded { lifts, is_suspect: true }
}

type SharedSize = Int where 1 <= it <= 7

test "of two entries that share bytes, just the earlier is read" (
  earlier: LoggedLift,
  shared_size: SharedSize,
  following: List<LoggedLift>,
) {
  first = encode_batch([earlier])
  shared = first.last_items(shared_size)
  number = (shared + List.filled(8, u8(0))).le64(0) else panic("it has 8 bytes")
  later = encode_batch([lift_of(0, Int(number), 1)])
  log = first + later[shared_size..] + encode_batch(following)

  expect log.contains(later)
  expect decode(log)
    == Decoded { lifts: [earlier] + following, is_suspect: not following.is_empty() }
}

test "two batches leave the same bytes as one that has all their lifts" (
  earlier: List<LoggedLift>,
  later: List<LoggedLift>,
) {
  expect encode_batch(earlier) + encode_batch(later) == encode_batch(earlier + later)
}

// Tries every choice of entries to damage, out of five.
test "a log is suspect just when it has a bad entry" {
  lifts = List.filled_by(5, sequence => lift_of(0, sequence, 1))
  are_bad = List.filled_by(5, _ => each(false, true))

  var log = encode_batch(lifts)
  for at, _ in log {
    if are_bad[at / entry_size] { log[at] = 0 }
  }

  expect decode(log) == Decoded {
    lifts: lifts.filter(logged => not are_bad[logged.lift.sequence]),
    is_suspect: are_bad.has(true),
  }
}

// Stores that are in use hold these bytes, so they mustn't change.
test "an entry's layout is fixed" {
  expect codec.hex(encode_batch([lift_of(0, 258, 2.5)]))
    == "0201000000000000" + "c409000000000000" + "01" + "021221c7"
  expect codec.hex(encode_trimmed([Mark { logger: 0, progress: :lifts(total: 2, highest: 3) }]))
    == "0300000000000000" + "0200000000000000" + "02" + "9e6d6a36"
  expect codec.hex(encode_trimmed([Mark { logger: 1, progress: :no_lifts(3) }]))
    .starts_with("0300000000000000" + "0000000000000000" + "04")
}

test "an older log's entry, with 0 for its tag, still reads" {
  body = codec.from_hex("0201000000000000" + "c409000000000000" + "00") else panic("that's hex")
  expect decode(checksum.append_to(body))
    == Decoded { lifts: [lift_of(0, 258, 2.5)], is_suspect: false }
}

test "each logger has its own two tags" {
  logger = each(0..100)
  mark = Mark { logger, progress: :lifts(total: 2, highest: 3) }
  lift = lift_of(logger, 4, 1)
  log = encode_trimmed([mark]) + encode_batch([lift])
  expect log[16] == 2 * logger + 2 and log[entry_size + 16] == 2 * logger + 1
  expect decode(log) == Decoded { lifts: [lift], marks: [mark], is_suspect: false }
}

test "an entry whose tag no logger can have is bad" {
  body = List.filled(16, u8(0)) + [u8(each(201..=255))]
  expect decode(checksum.append_to(body)) == Decoded { lifts: [], is_suspect: true }
}
