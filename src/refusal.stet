// Each reason that a store has for refusing a command, and how it's worded.
import ./logger { LoggerName }

pub type Refusal =
  | no_store
  | other_limits
  | damaged_counters
  | missing_counters
  | missing_log
  | older_counters
  | lost_logger
  | removed_logger
  | unknown_logger(LoggerName)
  | unnamed_logger
  | too_many_loggers
  | is_original
  | has_lifts(LoggerName)
  | may_have_lost_lifts

pub fn Refusal.message(self) -> LogLine {
  match self {
    :no_store => "there's no store here, so run init first"
    :other_limits => "there's already a store here, with other limits"

    // Damage, which stops every command.
    :damaged_counters => "the counters file is damaged"
    :missing_counters => "there's a log here, but the counters file is missing"
    :missing_log => "the log is missing"
    :older_counters => "the counters file is older than the log, and lacks lifts that were trimmed"
    :lost_logger => "the counters file is older than the log, and lacks a logger that was added"
    :removed_logger =>
      "the log has a removed logger's lift, so it or the counters are an older copy"

    // Naming, adding or removing a logger.
    :unknown_logger(name) => "no logger named {name} has been added"
    :unnamed_logger => "there are several loggers, so give --logger NAME"
    :too_many_loggers => "a store can't have more than 100 loggers"
    :is_original => "the logger named original can't be removed"
    :has_lifts(name) => "the logger named {name} has lifts, so it can't be removed"
    :may_have_lost_lifts => "no logger can be removed while the log is suspect or a kept log is in the folder. First run checkpoint, send recent lifts again, and then delete each suspect-N.log."
  }
}
