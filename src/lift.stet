// A lift, and the line of text that reports one.

// The number that the crane gave a lift. Two reports with the same number are the same lift.
pub type Sequence = Int where it >= 0

// In whichever unit the store's class limits use.
pub type Weight = Thousandths where it >= 0
pub type Thousandths = Decimal(3)

pub data Lift { sequence: Sequence, weight: Weight }

pub table Problem | message: LogLine {
  wrong_shape     | "expected a sequence number and a weight"
  bad_sequence    | "the sequence number must be a whole number from 0 to 2^63 - 1"
  bad_weight      | "the weight must be a number from 0 up, with at most 3 decimal places"
  unfinished      | "the line has no newline, so it may have been cut short"
}

// Reads a line such as "17 2.5".
pub fn Lift.parse(line: [u8]) -> Lift {
  [number, amount] = line.words().list() else fail Problem.wrong_shape
  sequence = parse_sequence(number) else fail Problem.bad_sequence
  weight = parse_weight(amount) else fail Problem.bad_weight
  Lift { sequence, weight }
}

fn parse_sequence(word: [u8]) -> Sequence? { Sequence.of(try word.to_int()) }

fn parse_weight(word: [u8]) -> Weight? { Weight.of(try Thousandths.read(try word.utf8())) }
