// What a checkpoint leaves in the log for each logger, in place of the lifts that it trims: how
// many the counters have, and their highest number. Counters only grow, so any that fall short of
// it are older.
//
// It doesn't list every number, or the log would grow with each gap in them.
import ./lift { Sequence }
import ./logger { LoggerId }

// A logger with no lifts has 0 for both numbers. Its mark only shows that it was added.
pub data Mark { logger: LoggerId, highest: Sequence, total: Total }
pub type Total = Int where it >= 0
