// Turns input, in whatever pieces it arrives, into lifts.
import ./lift { Lift, Problem }

const byte_order_mark = "\u{feff}"

pub data Rejection { line_number: Size, problem: Problem }
pub data Batch { lifts: List<Lift> = [], rejections: List<Rejection> = [] }

pub type Feed { unfinished_line: List<u8> = [], line_number: Size = 1 }
  // However much input there has been, it keeps no more than one line's worth.
  claim @unfinished_line.size <= 1024

pub fn Feed.new() -> Feed { Feed {} }

// Reads the lines that this chunk finishes. Blank ones are skipped.
pub fn Feed.read(edit self, chunk: [u8]) -> Batch {
  var batch = Batch {}, rest = chunk
  while rest.cut('\n') is (end_of_line, some(after)) {
    @unfinished_line.extend(end_of_line)
    batch.add_line(@line(), @line_number)
    @unfinished_line.clear()
    @line_number += 1
    rest = after
  }

  @unfinished_line.extend(rest)
  batch
}

// A last line with no newline is rejected. Its sender may have died partway through "17 2500", and
// once "17 25" had been counted, sending it again couldn't put the weight right.
pub fn Feed.finish(self) -> Rejection? {
  if @line().trim().is_empty() { return none }
  Rejection { line_number: @line_number, problem: :unfinished }
}

// The line so far, without the byte-order mark that a spreadsheet puts before its first.
fn Feed.line(self) -> [u8] {
  if @line_number > 1 { return @unfinished_line }
  @unfinished_line.strip_prefix(byte_order_mark) else @unfinished_line
}

fn Batch.add_line(edit self, line: [u8], line_number: Size) {
  if line.trim().is_empty() { return }
  @lifts.push(Lift.parse(line)) catch problem {
    @rejections.push(Rejection { line_number, problem })
  }
}
