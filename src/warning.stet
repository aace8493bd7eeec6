// Each warning that lifts may have been lost, and how it's worded. A name is a kept log's.

pub type Warning =
  // A report gives these for as long as they're so, and they hold up a logger's removal.
  | suspect_log
  | kept_earlier(name: Text)
  // A checkpoint gives one of these when it meets a suspect log.
  | just_kept(name: Text)
  | not_kept

const advice: LogLine = "Lifts may have been lost, so send recent lifts again."

pub fn Warning.message(self) -> LogLine {
  match self {
    :suspect_log => "the log is suspect. {advice}"
    :kept_earlier(name) => "a suspect log was kept as {name}. {advice} Then delete that file."
    :just_kept(name) => "the log is suspect, and has been kept as {name}. {advice}"
    :not_kept => "the log is suspect, and couldn't be kept. {advice}"
  }
}

pub fn warn(warning: Warning) { Log.line("lifts: {warning.message()}") }
