// One student's progress on one exercise, and how an attempt changes it.
import server/store

pub const max_checks = 250

// How many results are remembered, which is enough to notice a loop through six of them.
const trail_size = 8

// A check's number within its exercise.
pub type Check = Int where 0 <= it < max_checks

// What one attempt found, or what all of a student's have. A check in neither set has no result.
pub data Results { passed: Set<Check>, failed: Set<Check> }

// A program may crash before it reaches a check, so one that it leaves out stays as it was.
fn Results.updated_by(self, sent: Results) -> Results {
  Results {
    passed: @passed.difference(sent.failed).union(sent.passed),
    failed: @failed.difference(sent.passed).union(sent.failed),
  }
}

// An attempt that didn't compile has no results, so nothing can be read into it about a check.
pub type Attempt = did_not_compile | compiled(Results)

// The fields can only be changed by `record`, so its claims cover every route.
pub type Progress {
  pub readonly attempts: Int = 0,
  pub readonly last_attempt_at: Moment,

  // How many of the latest attempts didn't compile.
  pub readonly compile_errors_in_a_row: Int = 0,

  // When the stuck timer started: at the latest first pass, or else at the first attempt.
  pub readonly progressed_at: Moment,

  // For each check that was ever passed, the number of the attempt that first passed it.
  pub readonly first_passed: Map<Check, Int> = Map(),

  // The student's whole results after each of the latest attempts that compiled, oldest first.
  // Having the same results twice running adds nothing, so each is a change from the one before.
  pub readonly trail: List<Results> = [],
}
  claim every results in @trail {
    every check in results.passed { @first_passed.has(check) }
  }

pub Progress is store.Row

// The progress of a student whose first attempt is about to be recorded.
pub fn Progress.new(now: Moment) -> Progress {
  claim result.progressed_at == now and result.first_passed.is_empty() and result.trail.is_empty()
  claim result.attempts == 0 and result.compile_errors_in_a_row == 0

  Progress { last_attempt_at: now, progressed_at: now }
}

spec fn passes(attempt: Attempt, check: Check) -> Bool {
  attempt is :compiled(results) and results.passed.has(check)
}

spec fn names(attempt: Attempt, check: Check) -> Bool {
  attempt is :compiled(results) and (results.passed.has(check) or results.failed.has(check))
}

// These say what README.md's words mean. They call none of the code that they judge, so a slip in
// that code can't change a claim along with it.
pub spec fn Progress.has_compiled(self) -> Bool { @trail.size > 0 }

pub spec fn Progress.is_passing(self, check: Check) -> Bool {
  @has_compiled() and @trail[@trail.size - 1].passed.has(check)
}

pub spec fn Progress.is_failing(self, check: Check) -> Bool {
  @has_compiled() and @trail[@trail.size - 1].failed.has(check)
}

pub spec fn Progress.failure_count(self) -> Int {
  if @has_compiled() { @trail[@trail.size - 1].failed.size } else { 0 }
}

spec fn Progress.pass_count(self) -> Int {
  if @has_compiled() { @trail[@trail.size - 1].passed.size } else { 0 }
}

pub spec fn Progress.has_finished(self) -> Bool { @pass_count() > 0 and @failure_count() == 0 }

pub spec fn Progress.compiled_without_results(self) -> Bool {
  @has_compiled() and @pass_count() == 0 and @failure_count() == 0
}

// Their latest change of result went from one wrong result to another, and they had made that very
// change before.
pub spec fn Progress.goes_in_circles(self) -> Bool {
  last = @trail.size - 1
  last >= 1
    and @trail[last - 1].failed.size > 0
    and @trail[last].failed.size > 0
    and any at in 1..last {
      @trail[at - 1] == @trail[last - 1] and @trail[at] == @trail[last]
    }
}

pub fn Progress.record(edit self, attempt: Attempt, now: Moment) {
  // Passing a check for the first time resets the stuck timer, and nothing else does.
  claim every check: Check {
    if passes(attempt, check) and not (old @first_passed).has(check) { @progressed_at == now }
  }

  claim if (every check: Check {
    if passes(attempt, check) { (old @first_passed).has(check) }
  }) {
    @progressed_at == old @progressed_at
  }

  // A pass is never forgotten or made up, so breaking a check and mending it buys no time.
  claim every check: Check {
    @first_passed.get(check)
      == if (old @first_passed).has(check) {
        (old @first_passed).get(check)
      } else if passes(attempt, check) {
        some(@attempts)
      } else {
        none
      }
  }

  // Once a student is failing a check, they're failing it until an attempt of theirs passes it.
  claim every check: Check {
    if (old self).is_failing(check) and not passes(attempt, check) {
      @is_failing(check) and not @has_finished()
    }
  }

  // A check has the result that the attempt gives it, or else keeps its last one, if it had any.
  claim every check: Check {
    if attempt is :compiled(results) and names(attempt, check) {
      @is_passing(check) == results.passed.has(check)
        and @is_failing(check) == results.failed.has(check)
    } else {
      @is_passing(check) == (old self).is_passing(check)
        and @is_failing(check) == (old self).is_failing(check)
    }
  }

  // An attempt that didn't compile is counted, and changes nothing else.
  claim if attempt is :did_not_compile {
    identical(self, Progress {
      ..old self,
      attempts: @attempts,
      last_attempt_at: now,
      compile_errors_in_a_row: @compile_errors_in_a_row,
    })
  }

  // One that names no check changes nothing about alternating.
  claim if attempt is :compiled(sent) and sent.passed.is_empty() and sent.failed.is_empty() {
    @goes_in_circles() == (old self).goes_in_circles()
      and if (old self).has_compiled() {
        identical(@trail, old @trail)
      } else {
        @compiled_without_results()
      }
  }

  // The last eight results are remembered, leaving out repeats in a row.
  claim if attempt is :compiled(_) {
    @trail.last() is some(results)
      and if (old @trail).last() == results {
        identical(@trail, old @trail)
      } else if (old @trail).size < 8 {
        identical(@trail, old @trail + [results])
      } else {
        identical(@trail, (old @trail)[1..] + [results])
      }
  }

  // Nobody who has just passed something new is said to be alternating.
  claim every check: Check {
    if passes(attempt, check) and not (old @first_passed).has(check) { not @goes_in_circles() }
  }

  claim @attempts == old @attempts + 1 and @last_attempt_at == now
  claim @compile_errors_in_a_row
    == if attempt is :did_not_compile { old @compile_errors_in_a_row + 1 } else { 0 }

  @attempts += 1
  @last_attempt_at = now
  :compiled(sent) = attempt else {
    @compile_errors_in_a_row += 1
    return
  }

  @compile_errors_in_a_row = 0
  if sent.passed.any(check => not @first_passed.has(check)) { @progressed_at = now }
  for check in sent.passed {
    if not @first_passed.has(check) { @first_passed[check] = @attempts }
  }

  results = if @latest() is some(earlier) { earlier.updated_by(sent) } else { sent }
  if @trail.last() == results { return }
  if @trail.size >= trail_size { @trail.remove(0) }
  @trail.push(results)
}

// What `record` leaves. It's here for claims, which can't make a call that edits.
pub fn Progress.after(self, attempt: Attempt, now: Moment) -> Progress {
  var next = copy self
  next.record(attempt, now)
  next
}

// Each check's last result, or none if no attempt has compiled.
pub fn Progress.latest(self) -> read Results? { @trail.last() }

pub fn Progress.passing(self) -> Set<Check> {
  if @latest() is some(results) { results.passed } else { Set() }
}

pub fn Progress.failing(self) -> Set<Check> {
  claim every check: Check { result.has(check) == @is_failing(check) }

  if @latest() is some(results) { results.failed } else { Set() }
}

pub fn Progress.is_finished(self) -> Bool {
  claim result == @has_finished()

  @latest() is some(results) and results.failed.is_empty() and not results.passed.is_empty()
}

// Whether their program has compiled, but has never got as far as a check.
pub fn Progress.has_no_results(self) -> Bool {
  claim result == @compiled_without_results()

  @latest() is some(results) and results.failed.is_empty() and results.passed.is_empty()
}

// If their latest change was between two wrong results, and they had made it before, this is where
// in the trail they first did.
fn Progress.repeated_change(self) -> Int? {
  [from, to] = @trail.last_items(2) else return none
  if from.failed.is_empty() or to.failed.is_empty() { return none }
  for at in 1..@trail.size - 1 {
    if @trail[at - 1] == from and @trail[at] == to { return at - 1 }
  }

  none
}

// Going back to an earlier result is just an undo. Making the same change again, as in A B A B or
// A B C A B, is alternating.
pub fn Progress.is_alternating(self) -> Bool {
  claim result == @goes_in_circles()

  @repeated_change() is not none
}

// The shortest end of the trail that has each side of the repeated change twice, or nothing if they
// aren't alternating. That leaves out older detours, so A B C A D B A B gives A D B A B.
fn Progress.current_loop(self) -> [Results] {
  change = @repeated_change() else return []

  // Where they last had each side, before their latest change.
  var last_from = change, last_to = change + 1
  for at in change + 2..@trail.size - 2 {
    if @trail[at] == @trail[last_from] { last_from = at }
    if @trail[at] == @trail[last_to] { last_to = at }
  }

  // Either may be the earlier, and the loop has to take in both.
  @trail[min(last_from, last_to)..]
}

// What fails in each wrong result of the loop that the student is in.
pub fn Progress.alternating_between(self) -> List<Set<Check>> {
  var failures = List<Set<Check>>()
  for results in @current_loop() {
    if not results.failed.is_empty() { failures.push_unique(results.failed) }
  }

  failures
}

// A student's progress, with their name. A report reads every row of a lab, so it shares their
// progress with the store, where copies would take too much of a request's memory.
pub data Work {
  student: Text,
  progress: Frozen<Progress>,

  // Later attempts have later ids, even if the clock goes back. It's empty in a row that was saved
  // before attempts had ids.
  last_attempt_id: Text = "",
}

// This is greater for work whose last attempt was saved later. The time only decides between rows
// that have no id.
pub fn Work.recency(self) -> (Text, Moment) { (@last_attempt_id, @progress.last_attempt_at) }
