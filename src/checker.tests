import tasks
import server/scenarios { Reply, TestClient, as_user, stored_rows }
import ./scene { TestLab, attempt_json, new_checker, open_lab, refusal, restart, with_class }

with scenarios

test "a student has one row for an exercise, however often they submit" {
  with_class(["ann"], (lab, prof, _) => {
    lab.submit("ann", "! -- +-")
    lab.submit("ANN", "++")
    expect stored_rows("progress").size == 1

    expect prof.delete("/people/ann").status() == 204
    expect stored_rows("progress").is_empty()
  })
}

test "an attempt that makes no sense is refused, and leaves nothing behind" {
  with_class(["ann"], (lab, _, _) => {
    expect lab.post(attempt_json("nobody", "+")).text_at("error") == "unknown_student"
    expect lab.post(attempt_json("prof", "+")).text_at("error") == "unknown_student"
    expect lab.post(attempt_json("ann", "+", exercise: "")).status() == 400
    both = `{"student":"ann","exercise":"sort","passed":["a"],"failed":["a"]}`
    expect lab.post(both).text_at("error") == "passed_and_failed"
    expect stored_rows("exercises").is_empty() and stored_rows("progress").is_empty()
  })
}

test "an attempt is refused for its body, then its key, then a closed lab, then its student" {
  body = each(
    `{"student":"nobody","exercise":"x","passed":["a"],"failed":["a"]}`,
    `{"student":"nobody","exercise":"x","compiled":false,"failed":[null]}`,
  )

  with_class([], (lab, prof, _) => {
    with_other_key = TestLab { ..lab, checker: open_lab(prof).checker }
    for (is_closed, expected) in [(false, "422 unknown_student"), (true, "409 lab_closed")] {
      if is_closed { expect prof.post("{lab.path}/close", "").status() == 200 }
      expect refusal(lab.post(body)) == expected
      expect with_other_key.post(body).status() == 404
      for sender in [lab, with_other_key] {
        expect sender.post(body.replace(`"x"`, `""`)).status() == 400
      }
    }
  })
}

test "an exercise has at most 250 checks, and a lab at most 30 exercises" {
  with_class(["ann"], (lab, _, _) => {
    names: List<Text> = List.filled_by(250, n => "check {n}")
    full = json.object().put("student", "ann").put("exercise", "sort").put("failed", names)
    expect lab.post(full.finish()).status() == 204
    expect lab.post(attempt_json("ann", "+")).text_at("error") == "too_many_checks"

    for n in 1..30 { lab.submit("ann", "-", "exercise {n}") }
    expect lab.post(attempt_json("ann", "-", "one more")).status() == 409
  })
}

fn progress_of(staff: TestClient, lab: TestLab, student: Str) -> Reply {
  staff.get("{lab.path}/students/{student}")
}

test "attempts that arrive together are all counted, under the right names" {
  with_class(["ann", "bo"], (lab, prof, _) => {
    bodies = [attempt_json("ann", "+.."), attempt_json("ann", ".+."), attempt_json("bo", "..-")]
    statuses = simulate(only: [], () => tasks.map_index(3, at => lab.post(bodies[at]).status()))
    expect statuses.all(status => status == 204)

    ann = progress_of(prof, lab, "ann")
    expect ann.int_at("exercises.0.attempts") == 2
    expect ann.json_at("exercises.0.ever_passed") == `["a","b"]`
    expect progress_of(prof, lab, "bo").json_at("exercises.0.failing") == `["c"]`
    expect prof.get("{lab.path}/groups?exercise=sort").body.count(`"ann"`) == 1
  })
}

test "an attempt that races the removal of its student or its lab leaves nothing behind" {
  with_class(["ann"], (lab, prof, _) => {
    is_lab = each(false, true)
    (removed, refused) = if is_lab { (lab.path[..], 401) } else { ("/people/ann", 422) }
    (reported, removal) = simulate(only: [], () => {
      tasks.all(() => lab.post(attempt_json("ann", "+-")), () => prof.delete(removed))
    })

    expect removal.status() == 204
    expect reported.status() == 204 or reported.status() == refused
    expect stored_rows("progress").is_empty()
  })
}

fn report_once(lab: TestLab, student: Str) -> Reply {
  lab.once(student).post(attempt_json(student, "+-"))
}

// This runs many times, with a crash, a power loss, a full disk or a failed sync at each step.
test "whatever fails, an acknowledged attempt is kept and a retry doesn't count twice" {
  students: List<Str> = ["ann", "bo"]
  with_class(students, (lab, prof, _) => {
    replies = simulate(() => tasks.map_index(2, at => report_once(lab, students[at])))
    for at, reply in replies {
      if reply.end is :status(204) {
        expect progress_of(prof, lab, students[at]).int_at("exercises.size") == 1
      }
    }

    for student in students {
      expect report_once(lab, student).status() == 204
      expect progress_of(prof, lab, student).int_at("exercises.0.attempts") == 1
    }
  })
}

test "a retry with the lab's new key doesn't count again, or undo a later attempt" {
  with_class(["ann"], (lab, prof, _) => {
    expect report_once(lab, "ann").status() == 204
    lab.submit("ann", "++")

    with_new_key = TestLab { path: lab.path, checker: new_checker(prof, lab.path) }
    expect report_once(with_new_key, "ann").status() == 204
    ann = progress_of(prof, lab, "ann")
    expect ann.int_at("exercises.0.attempts") == 2 and ann.json_at("exercises.0.finished") == "true"
  })
}

// What may happen between an attempt and its retry.
type Event = attempt | new_key | new_password | restart | an_hour | closing
type Events = List<Event> where it.size <= 12

fn report_numbered(lab: TestLab, number: Int) -> Reply {
  lab.once("attempt-{number}").post(attempt_json("ann", ["+-", "-+", "!"][number % 3]))
}

test "whatever has happened since, a retry is acknowledged and changes nothing" (events: Events) {
  with_class(["ann"], (with_first_key, first_session, _) => {
    var lab = copy with_first_key, prof = copy first_session, saved = 0, is_open = true
    for event in [Event.attempt] + events {
      match event {
        :attempt => {
          expect report_numbered(lab, saved).status() == if is_open { 204 } else { 409 }
          if is_open { saved += 1 }
        }
        :new_key => {
          ended = copy lab
          lab.checker = new_checker(prof, lab.path)
          expect report_numbered(ended, saved).status() == 401
        }
        :new_password => {
          change = `{"password":"prof password","new_password":"prof password"}`
          prof = as_user("prof").with_login(prof.post("/password", change))
        }
        :restart => restart()
        :an_hour => scenarios.move_clock(1h)
        :closing => {
          expect prof.post("{lab.path}/close", "").status() == 200
          is_open = false
        }
      }

      before = progress_of(prof, lab, "ann")
      expect before.int_at("exercises.0.attempts") == saved
      for number in 0..saved { expect report_numbered(lab, number).status() == 204 }
      expect progress_of(prof, lab, "ann").body == before.body
    }
  })
}

// The library lists up to a hundred of a lab's keys, and then forgets those that have ended.
test "a lab never runs out of keys" {
  with_class(["ann"], (first, prof, _) => {
    expect report_once(first, "ann").status() == 204
    var lab = copy first
    for _ in 0..101 { lab.checker = new_checker(prof, lab.path) }
    expect report_once(lab, "ann").status() == 204
    expect progress_of(prof, lab, "ann").int_at("exercises.0.attempts") == 1
  })
}

test "a checker that has no results may send null for them" {
  with_class(["ann"], (lab, _, _) => {
    body = each(
      `{"student":"ann","exercise":"sort","compiled":false,"passed":null,"failed":null}`,
      `{"student":"ann","exercise":"sort","passed":null,"failed":null}`,
      `{"student":"ann","exercise":"sort"}`,
    )

    expect lab.post(body).status() == 204
  })
}

test "a student whose build fails is listed, even if the compiler's message is sent as a check" {
  with_class(["ann"], (lab, _, tess) => {
    failed: List<Text> = ["sort.c:7:1: error: expected ';' before 'return'\n".repeat(5)]
    body = json.object().put("student", "ann").put("exercise", "sort").put("compiled", false)
    expect lab.post(body.put("failed", failed).finish()).status() == 204

    scenarios.move_clock(10m)
    expect tess.get("{lab.path}/stuck").json_at("stuck.0.cannot_compile") == "true"
  })
}

// Writes an attempt of Ann's on x, with these fields too.
fn attempt_with(fields: [Text]) -> Text {
  `{"student":"ann","exercise":"x",` + fields.join(",") + "}"
}

const not_compiled = `"compiled":false`
const not_names: List<Str> = ["[null]", "[3]", `[{"line":3}]`, `["\ud83d"]`, `"error"`]

test "a compile error counts even if its lists don't hold names" {
  (field, is_compiled_first) = (each("passed", "failed"), each(false, true))
  with_class(["ann"], (lab, _, tess) => {
    lab.submit("ann", "+-", "x")
    for value in not_names {
      var fields: List<Text> = ["\"{field}\":{value}", not_compiled]
      if is_compiled_first { fields.reverse() }
      expect lab.post(attempt_with(fields)).status() == 204
    }

    ann = progress_of(tess, lab, "ann")
    expect ann.int_at("exercises.0.attempts") == 6
    expect ann.int_at("exercises.0.compile_errors_in_a_row") == 5
    expect ann.json_at("exercises.0.passed") == `["a"]`
    expect ann.json_at("exercises.0.failing") == `["b"]`

    scenarios.move_clock(10m)
    expect tess.get("{lab.path}/stuck").json_at("stuck.0.cannot_compile") == "true"
  })
}

// Any JSON, including what a strict reader refuses. An object may well repeat a name.
type Value =
  | plain(json.Sample)
  | half_a_pair
  | huge_number
  | list(List<Value>)
  | object(List<(Name, Value)>)

table Name    | written: Str {
  compiled    | `"compiled"`
  failed      | `"failed"`
  half_a_pair | `"\udc00"`
}

fn Value.written(self) -> Text {
  match self {
    :plain(sample) => sample.tree().json()
    :half_a_pair => `"\ud83d"`
    :huge_number => "-1e999"
    :list(items) => "[" + items.map(item => item.written()).join(", ") + "]"
    :object(fields) =>
      "\{" + fields.map(((name, value)) => "{name.written}: {value.written()}").join(",\n") + "}"
  }
}

// Sends it twice, as a checker that retries does.
fn expect_one_compile_error(body: Str) {
  with_class(["ann"], (lab, _, tess) => {
    for _ in 0..2 { expect lab.once("build-1").post(body).status() == 204 }

    expect progress_of(tess, lab, "ann").int_at("exercises.0.compile_errors_in_a_row") == 1
    expect tess.get("{lab.path}/order?exercise=x").json_at("checks") == "[]"
  })
}

test "a compile error counts whatever JSON its lists are" (
  passed: Value,
  failed: Value,
  place: u8,
) {
  var fields: List<Text> = ["\"passed\":{passed.written()}", "\"failed\":{failed.written()}"]
  fields.insert(place % 3, not_compiled)
  expect_one_compile_error(attempt_with(fields))
}

test "a compile error counts even if its lists repeat a name, or are very deep or long" {
  value = each(
    `{"line":3,"line":4}`,
    "[".repeat(199_000) + "]".repeat(199_000),
    "[" + "0,".repeat(199_000) + "0]",
  )

  expect_one_compile_error(attempt_with(["\"failed\":{value}", not_compiled]))
}

test "nothing but a compile error's lists goes unchecked" {
  with_class(["ann"], (lab, _, tess) => {
    for value in not_names {
      for list in ["\"passed\":{value}", "\"failed\":{value}"] {
        expect lab.post(attempt_with([list])).status() == 400
        expect lab.post(attempt_with([list, `"compiled":true`])).status() == 400
      }
    }

    valid = attempt_with([not_compiled, each(`"failed":["?"]`, `"failed":[null,"?"]`)])
    for (part, mistake) in [
      (`"failed"`, `"faild":[],"failed"`),
      (`"failed"`, `"failed":[],"failed"`),
      (`"failed"`, `"student":"ann","failed"`),
      (`"compiled"`, `"compiled":true,"compiled"`),
      (`"student":"ann",`, ""),
      (`"ann"`, "3"),
      (`"x"`, `""`),
      (`"x"`, `"\ud83d"`),
      ("false", `"false"`),
      ("false", "null"),
      ("]", ",]"),
      ("}", ""),
    ] {
      expect lab.post(valid.replace(part, mistake)).status() == 400
    }

    expect refusal(lab.post(valid.replace("failed", "faild"))) == "400 unknown_name"

    not_utf8 = valid.bytes.replace("?", [0xFF])
    checker = lab.checker.with_header("content-type", "application/json")
    expect checker.call_with_bytes("POST", "{lab.path}/attempts", not_utf8).status() == 400
    expect tess.get("{lab.path}/exercises").json_at("exercises") == "[]"
  })
}

// Lists of different names, on each side of the limits on their number and their size.
fn each_list_of_names() -> List<Text> {
  (count, size) = each((0, 0), (1, 0), (1, 1), (1, 200), (1, 201), (250, 4), (251, 4))
  List.filled_by(count, n => "{n}".pad_end(size).first_bytes(size))
}

test "the limits on checks apply just to an attempt that compiled" {
  (compiled, field, names) = (each(false, true), each("passed", "failed"), each_list_of_names())
  with_class(["ann"], (lab, prof, _) => {
    body = json.object().put("student", "ann").put("exercise", "sort").put("compiled", compiled)
    reply = lab.post(body.put(field, names).finish())
    if compiled and (names.size > 250 or names.any(name => not (1 <= name.size <= 200))) {
      expect reply.status() == 400 and stored_rows("progress").is_empty()
    } else {
      expect reply.status() == 204
      expect progress_of(prof, lab, "ann").int_at("exercises.0.attempts") == 1
      known = prof.get("{lab.path}/order?exercise=sort").int_at("checks.size")
      expect known == if compiled { names.size } else { 0 }
    }
  })
}
