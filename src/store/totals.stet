// Reading the counts, and finding any cause to warn that they may be too low.
part of store

// The counts, with any reason to fear that they're too low.
pub data Totals { counters: Counters, warnings: List<Warning> }

// Changes no file, so it works on a full disk.
pub fn Store.totals(self) -> Totals {
  claim never uses files except [Store.lock, Store.load, io.list_names]
  claim before Store.load(_) { Store.lock returned _ }
  claim if succeeds {
    files_found() is some(found)
      and found.open_as(result.counters.tally())
      and result.warnings.has(:suspect_log) == is_suspect(found.log)
      and result.warnings.is_empty() == is_all_clear(found)
  }

  _lock = @lock()
  contents = @load()
  var warnings = List<Warning>()
  @each_cause_to_warn(contents, warning => warnings.push(warning))
  Totals { counters: contents.counters, warnings }
}

// Hands over each as it's found, so a caller that stops at a suspect log doesn't search the folder.
inline fn Store.each_cause_to_warn<E>(self, contents: Contents, handle: fn(Warning) fails E) {
  if contents.has_suspect_log { handle(:suspect_log) }
  for name in @find_kept_logs() { handle(:kept_earlier(name)) }
}
