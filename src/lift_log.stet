// The log's format. Each lift is one entry of a fixed size, whose numbers are little-endian:
//
//     sequence number (8) | weight in thousandths (8) | 1 if it starts a batch (1) | CRC-32C (4)
//
// A batch is written and synced as a unit, and starts only once all before it is on the disk. So a
// crash can tear only the last batch: a kill cuts it short, and a power cut may leave holes in it.
import ./checksum
import ./lift { Lift, Sequence, Thousandths, Weight }

const body_size = 17
pub const entry_size = body_size + checksum.size

data Entry { lift: Lift, starts_batch: Bool }

pub fn encode_batch(lifts: [Lift]) -> List<u8> {
  var batch = List<u8>()
  for at, lift in lifts {
    batch.append(checksum.append_to(Entry { lift, starts_batch: at == 0 }.encode()))
  }

  batch
}

// Returns the lift in each intact entry, or none if a batch starts after a bad entry. Any other bad
// entries may all be one torn batch, though they may also be several batches that have decayed.
pub fn decode(log: [u8]) -> List<Lift>? {
  var lifts = List<Lift>(), is_torn = false
  for stored in log.chunks(entry_size) {
    if intact_entry(stored) is some(entry) {
      if is_torn and entry.starts_batch { return none }
      lifts.push(entry.lift)
    } else {
      is_torn = true
    }
  }

  lifts
}

fn intact_entry(stored: [u8]) -> Entry? {
  // An entry that was cut short is never read, even if its last bytes pass for a checksum.
  claim if stored.size < entry_size { result is none }

  Entry.decode(try checksum.verified(stored))
}

fn Entry.encode(self) -> List<u8> {
  claim Entry.decode(result) == self

  var body = List<u8>()
  body.put_le64(u64(@lift.sequence))
  body.put_le64(u64(@lift.weight.units))
  body.push(if @starts_batch { 1 } else { 0 })
  body
}

fn Entry.decode(body: [u8]) -> Entry? {
  if body.size != body_size { return none }
  sequence = try Sequence.of(try body.le64(0))
  weight = try Weight.of(Thousandths.units(try Int.of(try body.le64(8))))
  Entry { lift: Lift { sequence, weight }, starts_batch: body[16] == 1 }
}
