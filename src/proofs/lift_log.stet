// Lemmas that only the proofs in lift_log.stet use.
part of lift_log

proof fn entries_join(log: [u8], more: [u8]) {
  require is_whole(log)
  claim entries_in(log + more) == entries_in(log) + entries_in(more)
  claim is_suspect(log + more) == is_suspect(more)

  if not log.is_empty() {
    prove (log + more)[..entry_size] == log[..entry_size]
    entries_join(log[entry_size..], more)
  }
}

proof fn one_entry(entry: Entry) {
  claim is_whole(entry_bytes(entry)) and entries_in(entry_bytes(entry)) == [entry]
}

proof fn first_entries(first: [Entry], entries: [Entry]) {
  require first.is_prefix_of(entries)
  claim marks_of(first).size + lifts_of(first).size == first.size
  claim marks_of(first).is_prefix_of(marks_of(entries))
  claim lifts_of(first).is_prefix_of(lifts_of(entries))
}

proof fn entries_of_batch(lifts: [LoggedLift]) {
  claim is_whole(batch_bytes(lifts))
  claim entries_in(batch_bytes(lifts)) == lifts.map(lift => Entry.lift(lift))

  if lifts.last() is some(lift) {
    earlier = lifts[..lifts.size - 1]
    entries_of_batch(earlier)
    one_entry(:lift(lift))
    entries_join(batch_bytes(earlier), entry_bytes(:lift(lift)))
  }
}

proof fn slot_of_batch(lifts: [LoggedLift], at: Int) {
  require 0 <= at < lifts.size
  claim slot(batch_bytes(lifts), at) == entry_bytes(:lift(lifts[at]))

  if at < lifts.size - 1 { slot_of_batch(lifts[..lifts.size - 1], at) }
}

proof fn batches_read_back(batches: [List<LoggedLift>]) {
  claim is_whole(batches.flat_map(batch_bytes))
  claim lifts_in(batches.flat_map(batch_bytes)) == batches.flat_map(batch => batch)
  claim marks_in(batches.flat_map(batch_bytes)).is_empty()

  if batches.last() is some(last) {
    earlier = batches[..batches.size - 1]
    batches_read_back(earlier)
    a_batch_reads_back(earlier.flat_map(batch_bytes), last)
  }
}

proof fn cut_of_whole_log(log: [u8], cut: [u8]) {
  require is_whole(log), cut.is_prefix_of(log)
  claim not is_suspect(cut)
  claim entries_in(cut).size == cut.size / entry_size
  claim entries_in(cut).is_prefix_of(entries_in(log))

  if cut.size >= entry_size { cut_of_whole_log(log[entry_size..], cut[entry_size..]) }
}

// The search is either at the start of an entry, or inside one that was spoiled.
proof fn entries_of_torn(lifts: [LoggedLift], torn: [u8], at: Int) {
  require is_torn_from(torn, batch_bytes(lifts)), 0 <= at <= torn.size
  require at % entry_size == 0
    or at > torn.size - entry_size
    or slot(torn, at / entry_size) != slot(batch_bytes(lifts), at / entry_size)
  decreases torn.size - at
  claim every entry in entries_in(torn[at..]) { entry is :lift(lift) and lifts.has(lift) }

  if at <= torn.size - entry_size {
    index = at / entry_size
    if slot(torn, index) == slot(batch_bytes(lifts), index) {
      slot_of_batch(lifts, index)
      entries_of_torn(lifts, torn, at + entry_size)
    } else {
      entries_of_torn(lifts, torn, at + 1)
    }
  }
}

proof fn entries_after_junk(log: [u8], junk_size: Int) {
  require 0 <= junk_size <= log.size, every at in 0..junk_size { not passes_at(log, at) }
  claim entries_in(log) == entries_in(log[junk_size..])

  if junk_size > 0 { entries_after_junk(log, junk_size - 1) }
}
