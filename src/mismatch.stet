// Notices when the counters or the log are an older copy, and picks the refusal that says so.
import ./counters { Counters, MissingLogger }
import ./lift { LoggedLift }
import ./log_mark { Mark, Progress }
import ./refusal { Refusal }

// Returns none if the saved counters can be used with a log that has these entries.
pub fn between(saved: Counters, lifts: [LoggedLift], marks: [Mark]) -> Refusal? {
  claim (result is not none)
    == ((any mark in marks { saved.tally().falls_short_of(mark) })
      or saved.tally().lacks_a_sender(lifts, marks))

  first_unmet = marks.first_where(mark => saved.falls_short_of(mark))
  refusal_for(first_unmet?.progress, saved.missing_logger(lifts, marks))
}

// The first row that fits wins.
table refusal_for(first_unmet_mark: Progress?, missing: MissingLogger?) -> Refusal? {
  // Ids, generations and lifts are never taken back, so counters that lack any are the older file.
  // A lost logger is named ahead of lost lifts, since it has to be added before they can be sent.
  _                  | some(:never_added) => :lost_logger
  some(:no_lifts(_)) | _                  => :lost_logger
  some(_)            | some(:removed)     => :lost_logger
  some(_)            | _                  => :older_counters

  // These counters meet every mark and have every id, so it may be the log that's older.
  none               | some(_)            => :removed_logger
  none               | none               => none
}
