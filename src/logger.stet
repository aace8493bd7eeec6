// How a crane's loggers are told apart. Each has its own numbering of lifts.

pub const max_loggers = 100

// What the log knows a logger by. It never changes, even when an earlier logger is removed.
pub type LoggerId = Int where 0 <= it < max_loggers

// Once every id has been used, a new logger takes a removed one's, and a higher generation than any
// before it. Until then, each has the generation 0.
pub type Generation = Int where it >= 0

pub type LoggerName = Text
  where is_name(it), "a logger's name is 1 to 32 of a-z, 0-9 and -, and doesn't start with -"

// Every store has this logger, with the id 0.
pub const original: LoggerName = "original"

fn is_name(text: Str) -> Bool {
  1 <= text.size <= 32
    and text[0] != '-'
    and text.bytes.all(byte => byte is 'a'..='z' | '0'..='9' | '-')
}

expect is_name(each("a", "7", "b-2", "z--", "x".repeat(32)))
expect not is_name(each("", "-", "-a", "A", "a_b", "a b", "a\n", "é", "x".repeat(33)))
