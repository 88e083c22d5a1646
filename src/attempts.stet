// The route that takes an attempt from a lab's checker, and saves it.
import error
import server/http { Request, Response, SignedIn }
import server/members
import server/verbs { Verbs }
import ./access { Checker }
import ./exercise { CheckName, Exercise }
import ./lookup
import ./new_attempt { NewAttempt }
import ./progress { Attempt, Check, Progress, Results }
import ./state { database, State }

pub fn add_routes(edit router: http.Router<Text>) {
  // The body has room for every check's name at its longest, with each byte escaped.
  for_checkers = http.Options {
    caller_kinds: ["team_key"],
    max_body: 400_000,
    accepts_null_as_empty: true,
  }

  router.with(for_checkers, group => group.write("POST /labs/:lab/attempts", receive))
}

fn receive(
  caller: SignedIn<Text>,
  request: Request,
  lab: Str,
  sent: http.Body,
  body: http.Later<NewAttempt>,
) -> Response {
  new = NewAttempt.from_body(sent, body)
  database.write(request, caller, (state, tx) => {
    checker = access.checker_for(state, tx, lab)
    _ = lookup.lab_if_open(state, lab)
    student = lookup.student_named(tx, new.student)
    save(new, edit state, checker, student, tx.new_id(), tx.now)
    http.empty(204)
  })
}

// Gives a number to each check that's new to the exercise.
fn to_attempt(new: NewAttempt, edit exercise: Exercise) -> Attempt {
  // Some checkers list every check as failed when the build fails. That says nothing about them.
  claim if not new.compiled {
    succeeds and result is :did_not_compile and identical(exercise, old exercise)
  }

  // The names that passed and failed become those checks, and no others.
  claim if new.compiled and succeeds {
    result is :compiled(results)
      and exercise.are_named(results.passed, new.passed)
      and exercise.are_named(results.failed, new.failed)
      and exercise.are_numbers_of(results.passed, new.passed)
      and exercise.are_numbers_of(results.failed, new.failed)
  }

  claim exercise.extends(old exercise)

  // It's refused only for the reasons in NOTES.md.
  claim if new.compiled and new.passed.any(name => new.failed.has(name)) { fails }

  claim if fails {
    new.passed.any(name => new.failed.has(name))
      or exercise.has_no_room_for(new.passed)
      or exercise.has_no_room_for(new.failed)
  }

  if not new.compiled { return :did_not_compile }
  results = Results {
    passed: exercise.numbers(new.passed.map(name => CheckName(name))),
    failed: exercise.numbers(new.failed.map(name => CheckName(name))),
  } catch _ {
    fail error.conflict("The exercise has too many checks.", code: "too_many_checks")
  }

  is_consistent = not results.passed.has_any(results.failed)
  error.check(is_consistent, "A check can't both pass and fail.", code: "passed_and_failed")
  :compiled(results)
}

spec fn has_passed(progress: Progress, exercise: Exercise, name: Text) -> Bool {
  any check: Check {
    exercise.number_of(name) == check and progress.first_passed.has(check)
  }
}

spec fn has_result(progress: Progress, exercise: Exercise, name: Text, is_pass: Bool) -> Bool {
  any check: Check {
    exercise.number_of(name) == check
      and progress.is_passing(check) == is_pass
      and progress.is_failing(check) == not is_pass
  }
}

// Records the attempt as this student's. Its claims give the rules from end to end: from the names
// that the checker sent to the rows that are stored.
fn save(
  new: NewAttempt,
  edit state: State,
  checker: Checker,
  student: members.Member,
  id: Str,
  now: Moment,
) {
  spec place = (checker.lab, new.exercise)
  spec own = (checker.lab, new.exercise, student.id)
  spec was = if access.work_at(old state, own) is some(work) {
    work.progress
  } else {
    Frozen.of(Progress(now))
  }

  claim if succeeds {
    state.exercises.row(place) is not none
      and access.work_at(state, own)?.progress.attempts == was.attempts + 1
      and access.work_at(state, own)?.last_attempt_id == id
  }

  // One that names no check is always taken, so its student is seen.
  claim if new.passed.is_empty() and new.failed.is_empty() { succeeds }

  // An attempt that didn't compile is always taken, and says nothing about a check.
  claim if not new.compiled {
    succeeds
      and access.work_at(state, own) is some(work)
      and identical(work.progress.trail, was.trail)
      and identical(work.progress.first_passed, was.first_passed)
      and work.progress.progressed_at == was.progressed_at
  }

  // Otherwise, each check that it names now has that result, and every other keeps the one it had.
  claim if succeeds
      and new.compiled
      and access.work_at(state, own) is some(work)
      and state.exercises.row(place) is some(exercise) {
    work.progress.has_compiled()
      and (every name in new.passed { has_result(work.progress, exercise, name, true) })
      and (every name in new.failed { has_result(work.progress, exercise, name, false) })
      and every check: Check {
        (exercise.name_at(check) is some(name) and (new.passed.has(name) or new.failed.has(name)))
          or (work.progress.is_passing(check) == was.is_passing(check)
            and work.progress.is_failing(check) == was.is_failing(check))
      }
  }

  // Their timer starts again if it passes a check for the first time, and only then.
  claim if succeeds
      and new.compiled
      and access.work_at(state, own) is some(work)
      and state.exercises.row(place) is some(exercise) {
    (every name in new.passed { has_passed(work.progress, exercise, name) })
      and if (every name in new.passed { has_passed(was, exercise, name) }) {
        work.progress.progressed_at == was.progressed_at
      } else {
        work.progress.progressed_at == now
      }
  }

  // Nothing else changes, and the exercise's checks keep their names.
  claim if succeeds {
    state.progress.differs_only_at(old state.progress, own)
      and state.exercises.differs_only_at(old state.exercises, place)
      and identical(state.labs, old state.labs)
  }

  claim if succeeds and (old state).exercises.row(place) is some(earlier) {
    state.exercises.row(place) is some(exercise) and exercise.extends(earlier)
  }

  stored = state.exercises.get((checker.lab, new.exercise))
  known = stored?.check_count()
  var exercise = stored else Exercise()
  attempt = to_attempt(new, edit exercise)
  spec named = exercise

  // Most attempts name nothing new, and then the rules needn't compare the names again.
  if known != exercise.check_count() { state.exercises.put((checker.lab, new.exercise), exercise) }
  checker.record(edit state, new.exercise, student, attempt, id, now)
  proof {
    if attempt is :compiled(results) and access.work_at(state, own) is some(work) {
      prove every check in results.passed {
        work.progress.is_passing(check) and not work.progress.is_failing(check)
      }

      prove every check in results.failed {
        work.progress.is_failing(check) and not work.progress.is_passing(check)
      }

      prove every name in new.passed { has_result(work.progress, named, name, true) }
      prove every name in new.failed { has_result(work.progress, named, name, false) }
      prove every check in results.passed { work.progress.first_passed.has(check) }
      prove every name in new.passed { has_passed(work.progress, named, name) }
      if (every name in new.passed { has_passed(was, named, name) }) {
        prove every check in results.passed { was.first_passed.has(check) }
        prove work.progress.progressed_at == was.progressed_at
      } else {
        prove any check in results.passed { not was.first_passed.has(check) }
        prove work.progress.progressed_at == now
      }
    }
  }
}
