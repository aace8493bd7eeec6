// Lemmas that only the proofs in lift_log.stet use.
part of lift_log

proof fn entries_join(log: [u8], more: [u8]) {
  require log.size % entry_size == 0
  claim entries_in(log + more) == entries_in(log) + entries_in(more)

  count = log.size / entry_size
  prove every at in 0..count { slot(log + more, at) == slot(log, at) }
}

proof fn lifts_join(first: [Entry?], second: [Entry?]) {
  claim lifts_of(first + second) == lifts_of(first) + lifts_of(second)
}

proof fn lifts_of_intact(entries: [Entry?]) {
  require every entry in entries { entry is not none }
  claim lifts_of(entries).size == entries.size
  claim every at, entry in entries {
    entry is some(intact) and lifts_of(entries)[at] == intact.lift
  }
}

proof fn entries_of_batch(lifts: [Lift]) {
  claim entries_in(batch_bytes(lifts)).size == lifts.size
  claim every at, lift in lifts { entries_in(batch_bytes(lifts))[at] == Entry { lift } }

  claim is_whole(batch_bytes(lifts)) and lifts_in(batch_bytes(lifts)) == lifts

  if lifts.last() is some(lift) {
    earlier = lifts[..lifts.size - 1]
    entry = Entry { lift }
    entries_of_batch(earlier)
    entries_join(batch_bytes(earlier), entry_bytes(entry))
    prove entries_in(entry_bytes(entry)) == [some(entry)]
    lifts_join(entries_in(batch_bytes(earlier)), [some(entry)])
  }
}

proof fn batches_read_back(batches: [List<Lift>]) {
  claim is_whole(batches.flat_map(batch_bytes))
  claim lifts_in(batches.flat_map(batch_bytes)) == batches.flat_map(batch => batch)

  if batches.last() is some(last) {
    earlier = batches[..batches.size - 1]
    batches_read_back(earlier)
    a_batch_reads_back(earlier.flat_map(batch_bytes), last)
  }
}

proof fn cut_of_whole_log(log: [u8], cut: [u8]) {
  require is_whole(log), cut.is_prefix_of(log)
  claim not is_suspect(cut)
  claim lifts_in(cut).size == cut.size / entry_size and lifts_in(cut).is_prefix_of(lifts_in(log))

  prove entries_in(cut) == entries_in(log)[..cut.size / entry_size]

  lifts_of_intact(entries_in(log))
  lifts_of_intact(entries_in(cut))
}

proof fn lifts_of_chosen(entries: [Entry?], lifts: [Lift]) {
  require every entry in entries {
    if entry is some(intact) { lifts.has(intact.lift) }
  }

  claim every lift in lifts_of(entries) { lifts.has(lift) }

  if entries.last() is some(last) { lifts_of_chosen(entries[..entries.size - 1], lifts) }
}
