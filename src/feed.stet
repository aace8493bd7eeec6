// Turns input, in whatever pieces it arrives, into lifts.
import ./lift { Lift, Problem }

const byte_order_mark = "\u{feff}"
const max_line_bytes = 1024  // Every byte before the newline counts, even a blank or that mark.

pub data Rejection { line_number: Size, problem: Problem }
pub data Batch { lifts: List<Lift> = [], rejections: List<Rejection> = [] }

pub type Feed {
  unfinished_line: List<u8> = [],
  is_too_long: Bool = false,  // The line has been rejected, and the rest of it is being skipped.
  line_number: Size = 1,
}
  // However much input there has been, it keeps no more than one line's worth.
  claim @unfinished_line.size <= 1024

pub fn Feed.new() -> Feed { Feed {} }

// Reads the lines that this chunk finishes. Blank ones are skipped, and one that's too long is
// rejected without waiting for its end.
pub fn Feed.read(edit self, chunk: [u8]) -> Batch {
  var batch = Batch {}, rest = chunk
  while rest.cut('\n') is (end_of_line, some(after)) {
    @extend_line(end_of_line, edit batch)
    if not @is_too_long { batch.add_line(@line(), @line_number) }
    @unfinished_line.clear()
    @is_too_long = false
    @line_number += 1
    rest = after
  }

  @extend_line(rest, edit batch)
  batch
}

// A last line with no newline is rejected. Its sender may have died partway through "17 2500", and
// once "17 25" had been counted, sending it again couldn't put the weight right.
pub fn Feed.finish(self) -> Rejection? {
  if @is_too_long or @line().trim().is_empty() { return none }
  Rejection { line_number: @line_number, problem: :unfinished }
}

fn Feed.extend_line(edit self, piece: [u8], edit batch: Batch) {
  if @is_too_long { return }
  if @unfinished_line.size + piece.size > max_line_bytes {
    @is_too_long = true
    batch.rejections.push(Rejection { line_number: @line_number, problem: :too_long })
  } else {
    @unfinished_line.extend(piece)
  }
}

// The line so far, without the byte-order mark that a spreadsheet puts before its first.
fn Feed.line(self) -> [u8] {
  if @line_number > 1 { return @unfinished_line }
  @unfinished_line.strip_prefix(byte_order_mark) else @unfinished_line
}

fn Batch.add_line(edit self, line: [u8], line_number: Size) {
  if line.trim().is_empty() { return }
  @lifts.push(Lift.parse(line)) catch problem {
    @rejections.push(Rejection { line_number, problem })
  }
}
