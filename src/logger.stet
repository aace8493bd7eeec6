// How a crane's loggers are told apart. Each has its own numbering of lifts.

pub const max_loggers = 100

// A logger's place in the order that they were added. None is ever removed, so it never changes.
pub type LoggerId = Int where 0 <= it < max_loggers
