import ./exercise { Exercise }
import ./progress { Progress }
import ./samples { minute }

// Says whether Ann has moved on from each exercise, given her last attempt's id and minute there.
fn moved_on(last_attempts: [(Str, Int)]) -> List<Bool> {
  lab_classes = last_attempts.map(((last_attempt_id, at)) => {
    work = Work { student: "ann", progress: Frozen.of(Progress(minute(at))), last_attempt_id }
    Class { name: "e{at}", exercise: Exercise(), works: [work] }
  })

  var standings = Map<Text, Standing>()
  standings["ann"] = Standing { attempts: lab_classes.size }
  var calls = calls_for_help(lab_classes, standings, Timing { now: minute(60), patience: 10m })
  calls.sort_by(call => call.waiting_since)
  calls.map(call => call.has_moved_on)
}

test "rows that were saved without ids go by their times, until the student's next attempt" {
  expect moved_on([("", 1), ("", 2), ("", 3)]) == [true, true, false]
  expect moved_on([("01", 1), ("", 2), ("", 3)]) == [false, true, true]
}
