// What a checkpoint leaves in the log for each logger, in place of the lifts that it trims.
// Counters only grow, so any that fall short of it are older.
import ./lift { Sequence }
import ./logger { Generation, LoggerId }

pub data Mark { logger: LoggerId, progress: Progress }

pub type Progress =
  // The generation shows up counters that have an earlier or a later logger with this id.
  | no_lifts(generation: Generation)
  // It doesn't list every number, or the log would grow with each gap in them.
  | lifts(total: Total, highest: Sequence)

pub type Total = Int where it >= 1
