const limits: Limits = [2.5, 5, 10]

test "a weight on a limit is in the lighter class, and an overload has its own" {
  weights: List<Weight> = [0, 2.5, 2.501, 5, 5.001, 10, 10.001, 1_000_000]
  expect weights.map(weight => class_of(limits, weight)) == [0, 0, 1, 1, 2, 2, 3, 3]
}

test "a class is named by its band" {
  expect label(limits, 0) == "up to 2.5"
  expect label(limits, 2) == "over 5, up to 10"
  expect label(limits, 3) == "over 10"
}

test "limits have to rise" {
  expect Limits.of([]) is none
  expect Limits.of([5, 5]) is none
  expect Limits.of([1, 5, 2]) is none
}
