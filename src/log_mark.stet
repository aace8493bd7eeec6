// What a checkpoint leaves in the log for each logger, in place of the lifts that it trims: how
// many the counters have, and their highest number. Counters only grow, so any that fall short of
// it are older.
//
// It doesn't list every number, or the log would grow with each gap in them.
import ./lift { Sequence }
import ./logger { LoggerId }

// `number` is the logger's highest. If it has no lifts, that's its generation instead, which shows
// up counters that have an earlier or a later logger with its id.
pub data Mark { logger: LoggerId, number: Sequence, total: Total }
pub type Total = Int where it >= 0
