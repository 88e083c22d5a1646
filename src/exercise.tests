test "a check keeps its number, whatever order it's named in" {
  var exercise = Exercise()
  first = exercise.numbers(["sorts", "empty"])
  expect exercise.numbers(["empty", "sorts", "empty"]) == first
  expect exercise.names_of(exercise.numbers(["sorts", "big"])) == ["big", "sorts"]
  expect exercise.names_of(first) == ["empty", "sorts"]
}

test "a full exercise takes only the checks that it has" {
  var exercise = Exercise()
  for n in 0..250 { _ = exercise.numbers(["check {n}"]) }
  expect exercise.numbers(["check 249"]).size == 1
  expect exercise.numbers(["check 250"]) fails TooManyChecks {}
}
