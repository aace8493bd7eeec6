test "where the input is cut into chunks makes no difference" {
  input = "1 2.5\r\n\nnonsense\n20 300\n4 1".bytes
  cut = each(0..=input.size)
  var feed = Feed.new()
  first = feed.read(input[..cut])
  second = feed.read(input[cut..])

  expect first.lifts + second.lifts
    == [Lift { sequence: 1, weight: 2.5 }, Lift { sequence: 20, weight: 300 }]
  expect first.rejections + second.rejections
    == [Rejection { line_number: 3, problem: :wrong_shape }]
  expect feed.finish() == Rejection { line_number: 5, problem: :unfinished }
}

test "a line may arrive in any number of chunks" {
  var feed = Feed.new(), lifts = List<Lift>()
  for chunk in "17 2500\n18 0.125\n".bytes.chunks(each(1..=4)) {
    batch = feed.read(chunk)
    expect batch.rejections.is_empty()
    lifts.extend(batch.lifts)
  }

  expect lifts == [Lift { sequence: 17, weight: 2500 }, Lift { sequence: 18, weight: 0.125 }]
  expect feed.finish() is none
}

test "a line of only spaces is blank, even if it's the last and has no newline" {
  var feed = Feed.new()
  expect feed.read(" \t\n\r\n ") == Batch {}
  expect feed.finish() is none
}

const spaces: Text = " ".repeat(1019)  // With a lift, this is as long as a line may be.

table Piece    | bytes: [u8] {
  mark         | [0xef, 0xbb, 0xbf]
  part_of_mark | [0xef, 0xbb]
  lift         | "1 2.5".bytes
  space        | " ".bytes
  padding      | spaces.bytes
  newline      | "\n".bytes
}

type ChunkSize = Int where 1 <= it <= 12

test "in any chunks, the input reads as its lines do, less one byte-order mark at its start" (
  pieces: List<Piece>,
  chunk_size: ChunkSize,
) {
  input = pieces.flat_map(piece => copy piece.bytes)
  sizes = input.split('\n').map(line => line.size)
  text = pieces[Int(pieces.first() == :mark)..].flat_map(piece => copy piece.bytes)
  lines = text.split('\n').list()
  var lifts = List<Lift>(), bad_lines = List<Int>()
  for at, line in lines {
    if sizes[at] <= 1024 and line.trim().is_empty() { continue }
    if sizes[at] <= 1024 and line.trim() == Piece.lift.bytes and at < lines.size - 1 {
      lifts.push(Lift { sequence: 1, weight: 2.5 })
    } else {
      bad_lines.push(at + 1)
    }
  }

  var feed = Feed.new(), read = Batch {}
  for chunk in input.chunks(each(Int(chunk_size), 65_536)) {
    batch = feed.read(chunk)
    read.lifts.extend(batch.lifts)
    read.rejections.extend(batch.rejections)
  }

  if feed.finish() is some(rejection) { read.rejections.push(rejection) }
  expect read.lifts == lifts
  expect read.rejections.map(rejection => Int(rejection.line_number)) == bad_lines
}

type Byte = u8 where it != '\n'

test "whatever a line has, it's rejected just once, by the chunk that takes it past 1,024 bytes" (
  start: List<Piece>,
  filler: Byte,
) {
  var line = start.filter(piece => piece is not :newline).flat_map(piece => copy piece.bytes)
  line.extend(List.filled(3000, filler))
  cut = each(0, 1, 1023, 1024)
  past = each(1025, 1026, 3000)

  var feed = Feed.new()
  expect feed.read(line[..cut]) == Batch {}
  batch = feed.read(line[cut..past])
  expect batch.lifts.is_empty() and batch.rejections.map(bad => Int(bad.line_number)) == [1]
  expect feed.read(line[past..]) == Batch {} and feed.finish() is none
  expect feed.read("2 9\n3 1\n4\n") == Batch {
    lifts: [Lift { sequence: 3, weight: 1 }],
    rejections: [Rejection { line_number: 3, problem: :wrong_shape }],
  }
}
