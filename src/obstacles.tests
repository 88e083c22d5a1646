import ./order { Order }
import ./samples { class_of, minute, sorted }
import ./stuck { Timing }

// Writes each obstacle, long after the last attempt, as its cause and its students.
fn found(histories: [Str], lab_size: Int) -> List<Text> {
  class = class_of(histories)
  (order, timing) = (Order.infer(3, class), Timing { now: minute(60), patience: 10m })
  obstacles = find(class.filter_map(work => stuck.diagnose(work, order, timing)), lab_size)
  obstacles.map(obstacle => match obstacle.cause {
    :compiling => "compiling: {obstacle.students.join(" ")}"
    :checks(checks) =>
      "checks {sorted(checks).map(check => "{check}").join(" ")}: {obstacle.students.join(" ")}"
  })
}

test "an obstacle takes three students, and a fifth of the lab" {
  expect found([], 0).is_empty()
  expect found(["++-", "++-", "+++"], 3).is_empty()
  expect found(["++-", "++-", "++-"], 15) == ["checks 2: 0 1 2"]
  expect found(["++-", "++-", "++-"], 16).is_empty()
}

test "checks that stop the same students are one obstacle" {
  expect found(["+--", "+--", "+--"], 3) == ["checks 1 2: 0 1 2"]
}

test "a check that only fails behind an earlier one isn't an obstacle" {
  solved = "+-- ++- +++"
  expect found(["+--", "+--", "+--", solved, solved, solved], 6) == ["checks 1: 0 1 2"]
}

test "students who can't compile are an obstacle of their own, and add to no check's" {
  expect found(["!", "! !", "!", "++-", "++-"], 5) == ["compiling: 0 1 2"]
  expect found(["++- !", "++- !", "++- !"], 3) == ["checks 2: 0 1 2"]
}

test "students who have no results are an obstacle only if they've since stopped compiling" {
  expect found(["...", "! ...", "... ! !"], 3).is_empty()
  expect found(["... ! ! !", "... ! ! !", "!"], 3) == ["compiling: 0 1 2"]
}
