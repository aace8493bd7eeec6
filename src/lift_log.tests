import codec

const first_batch: List<Lift> = [Lift { sequence: 1, weight: 2.5 }, Lift { sequence: 2, weight: 7 }]
const last_batch: List<Lift> = [Lift { sequence: 3, weight: 0 }, Lift { sequence: 4, weight: 1 }]

fn two_batches() -> List<u8> { encode_batch(first_batch) + encode_batch(last_batch) }

test "a log reads back" (earlier: List<Lift>, later: List<Lift>) {
  expect decode(encode_batch(earlier) + encode_batch(later)) == earlier + later
}

test "a log that's cut at any byte keeps just its whole entries" {
  size = each(0..=4 * entry_size)
  expect decode(two_batches()[..size]) == (first_batch + last_batch).first_items(size / entry_size)
}

test "zeros after the last entry aren't a lift" {
  expect decode(two_batches() + List.filled(50, u8(0))) == first_batch + last_batch
}

test "a bad byte in the last batch costs only its own entry" {
  var log = two_batches()
  at = each(2 * entry_size..4 * entry_size)
  log[at] ^= 1
  expect decode(log) == first_batch + [last_batch[if at < 3 * entry_size { 1 } else { 0 }]]
}

test "a bad byte in an earlier batch is damage" {
  var log = two_batches()
  log[each(0..2 * entry_size)] ^= 1
  expect decode(log) is none
}

// Tries every way to split five lifts into batches, with every choice of entries to damage.
test "damage is noticed just when a batch's first entry is intact after a bad entry" {
  lifts = List.filled_by(5, sequence => Lift { sequence, weight: 1 })
  starts = List.filled_by(5, at => at == 0 or each(false, true))
  are_bad = List.filled_by(5, _ => each(false, true))

  var log = List<u8>(), from = 0
  for to in 1..=5 {
    if to < 5 and not starts[to] { continue }
    log.append(encode_batch(lifts[from..to]))
    from = to
  }

  for at, _ in log {
    if are_bad[at / entry_size] { log[at] = 0 }
  }

  is_noticed = any at in 0..5 { starts[at] and not are_bad[at] and are_bad[..at].has(true) }
  expect decode(log)
    == if is_noticed { none } else { lifts.filter(lift => not are_bad[lift.sequence]) }
}

// Stores that are in use hold these bytes, so they mustn't change.
test "an entry's layout is fixed" {
  expect codec.hex(encode_batch([Lift { sequence: 258, weight: 2.5 }]))
    == "0201000000000000" + "c409000000000000" + "01" + "021221c7"
}
