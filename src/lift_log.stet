// The log's format. Each lift is one entry of a fixed size, whose numbers are little-endian:
//
//     sequence number (8) | weight in thousandths (8) | 2 * logger + 1 (1) | CRC-32C (4)
//
// A log that has been trimmed starts with a mark for each logger, which is an entry of the same
// size. The first form is for a logger that has lifts, and the second for one that has none:
//
//     highest number (8)  | total (8)                 | 2 * logger + 2 (1) | CRC-32C (4)
//     generation (8)      | 0 (8)                     | 2 * logger + 2 (1) | CRC-32C (4)
//
// Each entry has its own logger's id, so no damage to another can change whose it is. Older logs
// may have a tag of 0, which is a lift of logger 0.
//
// A batch is written and synced as a unit, and starts only once all before it is on the disk. So a
// crash can tear only the last batch: a kill cuts it short, and a power cut may leave holes in it.
part proofs/lift_log

import ./checksum
import ./lift { Lift, LoggedLift, Sequence, Thousandths, Weight }
import ./log_mark { Mark, Progress, Total }
import ./logger { LoggerId }

const body_size = 17
pub const entry_size = body_size + checksum.size

type Entry = lift(LoggedLift) | mark(Mark)

fn lift_tag(logger: LoggerId) -> u8 { u8(2 * logger + 1) }

fn mark_tag(logger: LoggerId) -> u8 { u8(2 * logger + 2) }

// ## What the bytes mean

spec fn word_bytes(n: u64) -> [u8] {
  [
    u8.wrap(n),
    u8.wrap(n >> 8),
    u8.wrap(n >> 16),
    u8.wrap(n >> 24),
    u8.wrap(n >> 32),
    u8.wrap(n >> 40),
    u8.wrap(n >> 48),
    u8.wrap(n >> 56),
  ]
}

spec fn body_bytes(entry: Entry) -> [u8] {
  claim result.size == body_size

  match entry {
    :lift(LoggedLift { logger, lift }) =>
      word_bytes(u64(lift.sequence)) + word_bytes(u64(lift.weight.units)) + [lift_tag(logger)]
    :mark(Mark { logger, progress: :lifts(total, highest) }) =>
      word_bytes(u64(highest)) + word_bytes(u64(total)) + [mark_tag(logger)]
    :mark(Mark { logger, progress: :no_lifts(generation) }) =>
      word_bytes(u64(generation)) + word_bytes(0) + [mark_tag(logger)]
  }
}

spec fn entry_bytes(entry: Entry) -> [u8] {
  claim result.size == entry_size
  claim entry_in(result) == entry

  checksum.with_checksum(body_bytes(entry))
}

pub spec fn batch_bytes(lifts: [LoggedLift]) -> [u8] {
  claim result.size == lifts.size * entry_size

  lift = lifts.last() else return []
  batch_bytes(lifts[..lifts.size - 1]) + entry_bytes(:lift(lift))
}

// All that a log has once it's been trimmed.
pub spec fn trimmed_bytes(marks: [Mark]) -> [u8] {
  claim result.size == marks.size * entry_size

  mark = marks.last() else return []
  trimmed_bytes(marks[..marks.size - 1]) + entry_bytes(:mark(mark))
}

spec fn entry_in(stored: [u8]) -> Entry? {
  if stored.size == entry_size and checksum.is_intact(stored) {
    Entry.decode(stored[..body_size])
  } else {
    none
  }
}

spec fn slot(log: [u8], at: Int) -> [u8] {
  require 0 <= at < log.size / entry_size

  log[at * entry_size..(at + 1) * entry_size]
}

// The log's intact entries. After a bad one, the next may start at any byte, since bytes may have
// been lost or added. A byte belongs to one entry only, and the earlier entry keeps it.
spec fn entries_in(log: [u8]) -> [Entry] {
  if log.size < entry_size { return [] }
  entry = entry_in(log[..entry_size]) else return entries_in(log[1..])
  [entry] + entries_in(log[entry_size..])
}

spec fn lifts_of(entries: [Entry]) -> [LoggedLift] {
  entries.flat_map(entry => if entry is :lift(lift) { [lift] } else { [] })
}

spec fn marks_of(entries: [Entry]) -> [Mark] {
  entries.flat_map(entry => if entry is :mark(mark) { [mark] } else { [] })
}

pub spec fn lifts_in(log: [u8]) -> [LoggedLift] { lifts_of(entries_in(log)) }

pub spec fn marks_in(log: [u8]) -> [Mark] { marks_of(entries_in(log)) }

// It has a bad entry of full length, which no kill leaves.
pub spec fn is_suspect(log: [u8]) -> Bool {
  log.size >= entry_size and (entry_in(log[..entry_size]) is none or is_suspect(log[entry_size..]))
}

// It has only intact entries, and no bytes left over.
pub spec fn is_whole(log: [u8]) -> Bool { log.size % entry_size == 0 and not is_suspect(log) }

spec fn passes_at(log: [u8], at: Int) -> Bool {
  0 <= at <= log.size - entry_size and checksum.is_intact(log[at..at + entry_size])
}

// What a crash may leave of a batch: it may end early, and any entry may be spoiled, so that
// nothing that starts in it passes a checksum.
pub spec fn is_torn_from(torn: [u8], batch: [u8]) -> Bool {
  torn.size <= batch.size and every at in 0..torn.size {
    if passes_at(torn, at) { slot(torn, at / entry_size) == slot(batch, at / entry_size) }
  }
}

// ## Writing and reading

pub fn encode_batch(lifts: [LoggedLift]) -> List<u8> {
  claim result == batch_bytes(lifts)

  var batch = List<u8>()
  for lift in lifts { batch.append(checksum.append_to(Entry.lift(lift).encode())) }

  batch
}

pub fn encode_trimmed(marks: [Mark]) -> List<u8> {
  claim result == trimmed_bytes(marks)

  var log = List<u8>()
  for mark in marks { log.append(checksum.append_to(Entry.mark(mark).encode())) }

  log
}

pub data Decoded { lifts: List<LoggedLift>, marks: List<Mark> = [], is_suspect: Bool }

// Finds the lift or the mark in each intact entry.
pub fn decode(log: [u8]) -> Decoded {
  claim result.lifts == lifts_in(log) and result.is_suspect == is_suspect(log)
  claim result.marks == marks_in(log)

  var lifts = List<LoggedLift>(), marks = List<Mark>(), has_bad_entry = false, rest = log
  while rest.size >= entry_size {
    invariant lifts + lifts_in(rest) == lifts_in(log)
    invariant marks + marks_in(rest) == marks_in(log)
    invariant (has_bad_entry or is_suspect(rest)) == is_suspect(log)

    if intact_entry(rest[..entry_size]) is some(entry) {
      match entry {
        :lift(lift) => lifts.push(lift)
        :mark(mark) => marks.push(mark)
      }

      rest = rest[entry_size..]
    } else {
      has_bad_entry = true
      rest = rest[1..]
    }
  }

  Decoded { lifts, marks, is_suspect: has_bad_entry }
}

fn intact_entry(stored: [u8]) -> Entry? {
  // An entry that was cut short is never read, even if its last bytes pass for a checksum.
  claim if stored.size < entry_size { result is none }
  claim result == entry_in(stored)

  Entry.decode(try checksum.verified(stored))
}

fn Entry.encode(self) -> List<u8> {
  claim Entry.decode(result) == self
  claim result == body_bytes(self)

  (number, amount, tag) = match self {
    :lift(LoggedLift { logger, lift }) =>
      (u64(lift.sequence), u64(lift.weight.units), lift_tag(logger))
    :mark(Mark { logger, progress: :lifts(total, highest) }) =>
      (u64(highest), u64(total), mark_tag(logger))
    :mark(Mark { logger, progress: :no_lifts(generation) }) =>
      (u64(generation), u64(0), mark_tag(logger))
  }

  var body = List<u8>()
  body.put_le64(number)
  body.put_le64(amount)
  body.push(tag)
  body
}

fn Entry.decode(body: [u8]) -> Entry? {
  if body.size != body_size { return none }
  number = try Sequence.of(try body.le64(0))
  amount = try Int.of(try body.le64(8))
  tag = Int(body[16])
  if tag > 0 and tag % 2 == 0 {
    logger = try LoggerId.of(tag / 2 - 1)
    progress: Progress = if amount == 0 {
      :no_lifts(number)
    } else {
      :lifts(try Total.of(amount), number)
    }

    return :mark(Mark { logger, progress })
  }

  lift = Lift { sequence: number, weight: try Weight.of(Thousandths.units(amount)) }
  :lift(LoggedLift { logger: try LoggerId.of(tag / 2), lift })
}

// ## What reads back

// A log of whole batches, with marks or without, that's cut at any byte reads back as just its
// whole entries, and isn't suspect.
pub proof fn a_cut_log_keeps_its_whole_entries(
  marks: [Mark],
  batches: [List<LoggedLift>],
  cut: [u8],
) {
  require cut.is_prefix_of(trimmed_bytes(marks) + batches.flat_map(batch_bytes))
  claim not is_suspect(cut)
  claim marks_in(cut).size + lifts_in(cut).size == cut.size / entry_size
  claim marks_in(cut).is_prefix_of(marks_in(trimmed_bytes(marks)))
  claim lifts_in(cut).is_prefix_of(batches.flat_map(batch => batch))

  marks_read_back(marks)
  batches_read_back(batches)
  log = trimmed_bytes(marks) + batches.flat_map(batch_bytes)
  entries_join(trimmed_bytes(marks), batches.flat_map(batch_bytes))
  cut_of_whole_log(log, cut)
  first_entries(entries_in(cut), entries_in(log))
}

pub proof fn marks_read_back(marks: [Mark]) {
  claim is_whole(trimmed_bytes(marks)) and lifts_in(trimmed_bytes(marks)).is_empty()
  claim marks_in(trimmed_bytes(marks)) == marks

  if marks.last() is some(mark) {
    earlier = marks[..marks.size - 1]
    marks_read_back(earlier)
    one_entry(:mark(mark))
    entries_join(trimmed_bytes(earlier), entry_bytes(:mark(mark)))
  }
}

// Nothing that comes after a mark hides it, and a mark spoils nothing that comes after it.
pub proof fn marks_stay(marks: [Mark], later: [u8]) {
  claim marks_in(trimmed_bytes(marks) + later) == marks + marks_in(later)
  claim is_whole(trimmed_bytes(marks) + later) == is_whole(later)

  marks_read_back(marks)
  entries_join(trimmed_bytes(marks), later)
}

pub proof fn a_batch_reads_back(log: [u8], lifts: [LoggedLift]) {
  require is_whole(log)
  claim is_whole(log + batch_bytes(lifts))
  claim lifts_in(log + batch_bytes(lifts)) == lifts_in(log) + lifts
  claim marks_in(log + batch_bytes(lifts)) == marks_in(log)

  entries_of_batch(lifts)
  entries_join(log, batch_bytes(lifts))
}

// However the last batch is torn, the log has all its earlier lifts, and none is made up.
pub proof fn a_torn_batch_does_no_harm(log: [u8], lifts: [LoggedLift], torn: [u8]) {
  require is_whole(log), is_torn_from(torn, batch_bytes(lifts))
  claim lifts_in(log + torn) == lifts_in(log) + lifts_in(torn)
  claim every lift in lifts_in(torn) { lifts.has(lift) }
  claim marks_in(log + torn) == marks_in(log)

  entries_join(log, torn)
  entries_of_torn(lifts, torn, 0)
}

// Junk costs no entry before or after it, however long it is.
pub proof fn junk_is_skipped(earlier: [u8], junk: [u8], later: [u8]) {
  require is_whole(earlier), every at in 0..junk.size { not passes_at(junk + later, at) }
  claim lifts_in(earlier + (junk + later)) == lifts_in(earlier) + lifts_in(later)
  claim marks_in(earlier + (junk + later)) == marks_in(earlier) + marks_in(later)

  entries_join(earlier, junk + later)
  entries_after_junk(junk + later, junk.size)
}

// That covers a kill, which can only cut the batch short.
pub proof fn a_cut_batch_is_torn(batch: [u8], cut: [u8]) {
  require cut.is_prefix_of(batch)
  claim is_torn_from(cut, batch)
}
