// A lift, and the line of text that reports one.
import ./logger { LoggerId }

// The number that a logger gave a lift. Two of its reports with the same number are the same lift.
pub type Sequence = Int where it >= 0

// In whichever unit the store's class limits use.
pub type Weight = Thousandths where it >= 0
pub type Thousandths = Decimal(3)

pub data Lift { sequence: Sequence, weight: Weight }

// A lift in the log, which all the loggers share.
pub data LoggedLift { logger: LoggerId, lift: Lift }

pub spec fn logged_for(logger: LoggerId, lifts: [Lift]) -> [LoggedLift] {
  claim every id: Int {
    sent_by(id, result) == if id == logger { lifts } else { [] }
  }

  lifts.map(lift => LoggedLift { logger, lift })
}

pub spec fn sent_by(logger: Int, lifts: [LoggedLift]) -> [Lift] {
  claim every lift in result {
    any logged in lifts { logged.logger == logger and logged.lift == lift }
  }

  claim every logged in lifts {
    if logged.logger == logger { result.has(logged.lift) }
  }

  lifts.flat_map(logged => if logged.logger == logger { [logged.lift] } else { [] })
}

pub table Problem | message: LogLine {
  wrong_shape     | "expected a sequence number and a weight"
  bad_sequence    | "the sequence number must be a whole number from 0 to 2^63 - 1"
  bad_weight      | "the weight must be a number from 0 up, with at most 3 decimal places"
  unfinished      | "the line has no newline, so it may have been cut short"
  too_long        | "the line has more than 1,024 bytes"
}

// Reads a line such as "17 2.5".
pub fn Lift.parse(line: [u8]) -> Lift {
  [number, amount] = line.words().list() else fail Problem.wrong_shape
  sequence = parse_sequence(number) else fail Problem.bad_sequence
  weight = parse_weight(amount) else fail Problem.bad_weight
  Lift { sequence, weight }
}

fn parse_sequence(word: [u8]) -> Sequence? { Sequence.of(try word.to_int()) }

fn parse_weight(word: [u8]) -> Weight? { Weight.of(try Thousandths.read(try word.utf8())) }
