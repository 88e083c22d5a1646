// Short ways to write attempts and progress in a test.
import ./progress { Attempt, Check, Progress, Results, Work }

pub fn minute(n: Int) -> Moment { Moment.epoch() + 1m * n }

// Reads an attempt with a character for each check: + if it passed, - if it failed, and . if it
// wasn't run. "!" is an attempt that didn't compile.
pub fn attempt(marks: Str) -> Attempt {
  if marks == "!" { return :did_not_compile }
  var results = Results { passed: Set(), failed: Set() }
  for check, mark in marks.bytes {
    if mark == '+' { results.passed.add(check) }
    if mark == '-' { results.failed.add(check) }
  }

  :compiled(results)
}

// The progress after these attempts, which are separated by spaces and made a minute apart, from
// minute 0.
pub fn after(attempts: Str) -> Progress {
  var progress = Progress(minute(0))
  for n, marks in attempts.words().list() { progress.record(attempt(marks), minute(n)) }
  progress
}

pub fn sorted(checks: Set<Check>) -> List<Check> { checks.keys().sorted() }

// A student for each list of attempts, named "0", "1" and so on.
pub fn class_of(histories: [Str]) -> List<Work> {
  List.filled_by(histories.size, n => Work {
    student: "{n}",
    progress: Frozen.of(after(histories[n])),
  })
}
