// One student's progress on one exercise, and how an attempt changes it.
import server/store

pub const max_checks = 250

// A check's number within its exercise.
pub type Check = Int where 0 <= it < max_checks

// What an attempt that compiled found. A check in neither set wasn't run.
pub data Results { passed: Set<Check>, failed: Set<Check> }

// An attempt that didn't compile has no results, so nothing can be read into it about a check.
pub type Attempt = did_not_compile | compiled(Results)

// The fields can only be changed by `record`, so its claims cover every route.
pub type Progress {
  pub readonly attempts: Int = 0,
  pub readonly last_attempt_at: Moment,

  // How many of the latest attempts didn't compile.
  pub readonly compile_errors_in_a_row: Int = 0,

  // When the stuck timer started: at the latest first pass, or else at the first attempt.
  pub readonly progressed_at: Moment,

  // For each check that was ever passed, the number of the attempt that first passed it.
  pub readonly first_passed: Map<Check, Int> = Map(),

  // The results of the latest attempt that compiled.
  pub readonly latest: Results? = none,
}

pub Progress is store.Row

// The progress of a student whose first attempt is about to be recorded.
pub fn Progress.new(now: Moment) -> Progress {
  claim result.progressed_at == now and result.first_passed.is_empty() and result.latest is none

  Progress { last_attempt_at: now, progressed_at: now }
}

spec fn passes(attempt: Attempt, check: Check) -> Bool {
  attempt is :compiled(results) and results.passed.has(check)
}

pub fn Progress.record(edit self, attempt: Attempt, now: Moment) {
  // Passing a check for the first time resets the stuck timer, and nothing else does.
  claim every check: Check {
    if passes(attempt, check) and not (old @first_passed).has(check) { @progressed_at == now }
  }

  claim if (every check: Check {
    if passes(attempt, check) { (old @first_passed).has(check) }
  }) {
    @progressed_at == old @progressed_at
  }

  // A pass is never forgotten or made up, so breaking a check and mending it buys no time.
  claim every check: Check {
    @first_passed.get(check)
      == if (old @first_passed).has(check) {
        (old @first_passed).get(check)
      } else if passes(attempt, check) {
        some(@attempts)
      } else {
        none
      }
  }

  // An attempt that didn't compile is counted, and changes nothing else.
  claim if attempt is :did_not_compile {
    identical(self, Progress {
      ..old self,
      attempts: @attempts,
      last_attempt_at: now,
      compile_errors_in_a_row: @compile_errors_in_a_row,
    })
  }

  claim if attempt is :compiled(results) { @latest == results }
  claim @attempts == old @attempts + 1

  @attempts += 1
  @last_attempt_at = now
  :compiled(results) = attempt else {
    @compile_errors_in_a_row += 1
    return
  }

  @compile_errors_in_a_row = 0
  @latest = results
  for check in results.passed {
    if @first_passed.has(check) { continue }
    @first_passed[check] = @attempts
    @progressed_at = now
  }
}

// The checks that the latest attempt to compile passed.
pub fn Progress.passing(self) -> Set<Check> {
  if @latest is some(results) { results.passed } else { Set() }
}

// The checks that the latest attempt to compile failed.
pub fn Progress.failing(self) -> Set<Check> {
  if @latest is some(results) { results.failed } else { Set() }
}

pub fn Progress.is_finished(self) -> Bool { @latest is some(results) and results.failed.is_empty() }

// A student's progress, with their name.
pub data Work { student: Text, progress: Progress }
