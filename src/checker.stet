// The routes for a lab's checker: giving it a key, and taking the attempts that it reports.
import error
import json { Json }
import server/account
import server/api_keys
import server/http { Request, Response, SignedIn }
import server/members
import server/verbs { Verbs }
import ./access { Instructor }
import ./exercise { CheckName, Exercise, ExerciseName }
import ./progress { Attempt, Results, max_checks }
import ./roles { Role }
import ./state { database }

pub fn add_routes(edit router: http.Router<Text>) {
  router.with(members.slow, group => group.write("POST /labs/:lab/key", issue_key))

  // The body has room for every check's name at its longest, with each byte escaped.
  for_checkers = http.Options {
    caller_kinds: ["team_key"],
    max_body: 400_000,
    accepts_null_as_empty: true,
  }

  router.with(for_checkers, group => group.write("POST /labs/:lab/attempts", report))
}

// A lab has one key at a time, so a new one ends the last. Ten minutes after logging in, the
// instructor has to send their password to do this.
fn issue_key(instructor: Instructor, request: Request, lab: Str) -> Response {
  password = account.password_if_sent(request)
  api_keys.create(
    request,
    instructor.caller,
    password,
    "checker",
    database,
    password_grace: 10m,
    (state, tx, key) => {
      if not state.labs.update(lab, row => { row.checker = "key:{key.id}" }) {
        fail error.not_found()
      }

      for earlier in api_keys.list(tx.members, :team(lab)) {
        if earlier.id != key.id { api_keys.revoke(edit tx, :team(lab), earlier.id) }
      }

      http.json(201, json.object().put("lab", lab).finish())
    },
    rights: :team(lab),
  )
}

type CheckNames = List<CheckName> where it.size <= max_checks

data NewAttempt is Json {
  student: Text,
  exercise: ExerciseName,
  compiled: Bool = true,
  passed: CheckNames = [],
  failed: CheckNames = [],
}

// Gives a number to each check that's new to the exercise.
fn NewAttempt.to_attempt(self, edit exercise: Exercise) -> Attempt {
  // Some checkers list every check as failed when the build fails. That says nothing about them.
  claim if not @compiled {
    succeeds and result is :did_not_compile and identical(exercise, old exercise)
  }

  // The names that passed and failed become those checks, and no others.
  claim if @compiled and succeeds {
    result is :compiled(results)
      and exercise.are_named(results.passed, @passed)
      and exercise.are_named(results.failed, @failed)
      and exercise.are_first_with_their_names(results.passed)
      and exercise.are_first_with_their_names(results.failed)
  }

  claim exercise.extends(old exercise)

  // It's refused only for the reasons in NOTES.md.
  claim if @compiled
      and (@passed.size + @failed.size == 0 or @passed.any(name => @failed.has(name))) {
    fails
  }

  claim if fails {
    @passed.size + @failed.size == 0
      or @passed.any(name => @failed.has(name))
      or exercise.has_no_room_for(@passed)
      or exercise.has_no_room_for(@failed)
  }

  if not @compiled { return :did_not_compile }
  results = Results {
    passed: exercise.numbers(@passed),
    failed: exercise.numbers(@failed),
  } catch _ {
    fail error.conflict("The exercise has too many checks.", code: "too_many_checks")
  }

  // With no checks, it would look as if the student had finished.
  names_a_check = not results.passed.is_empty() or not results.failed.is_empty()
  error.check(names_a_check, "An attempt that compiled has to name a check.", code: "no_checks")
  is_consistent = not results.passed.has_any(results.failed)
  error.check(is_consistent, "A check can't both pass and fail.", code: "passed_and_failed")
  :compiled(results)
}

fn report(caller: SignedIn<Text>, request: Request, lab: Str, new: NewAttempt) -> Response {
  database.write(request, caller, (state, tx) => {
    checker = access.checker_for(state, tx, lab)
    if state.labs.get(lab)?.closed_at is not none {
      fail error.conflict("The lab is closed.", code: "lab_closed")
    }

    student = tx.members.by_name(new.student) else fail unknown_student()
    if student.role != Role.student.rank { fail unknown_student() }

    var exercise = state.exercises.get((lab, new.exercise)) else Exercise()
    attempt = new.to_attempt(edit exercise)
    state.exercises.put((lab, new.exercise), exercise)
    checker.record(edit state, new.exercise, student, attempt, tx.now)
    http.empty(204)
  })
}

fn unknown_student() -> error.Error {
  error.new(422, "No student has that name.", code: "unknown_student")
}
