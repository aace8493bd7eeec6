test "where the input is cut into chunks makes no difference" {
  input = "1 2.5\r\n\nnonsense\n20 300\n4 1".bytes
  cut = each(0..=input.size)
  var feed = Feed.new()
  first = feed.read(input[..cut])
  second = feed.read(input[cut..])

  expect first.lifts + second.lifts
    == [Lift { sequence: 1, weight: 2.5 }, Lift { sequence: 20, weight: 300 }]
  expect first.rejections + second.rejections
    == [Rejection { line_number: 3, problem: :wrong_shape }]
  expect feed.finish() == Rejection { line_number: 5, problem: :unfinished }
}
