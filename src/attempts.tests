import json
import tasks
import server/scenarios { Reply, as_user, stored_rows }
import ./replies { progress_of }
import ./scene { TestLab, attempt_json, new_checker, open_lab, refusal, restart, with_class }

with scenarios

test "a student has one row for an exercise, however often they submit" {
  with_class(["ann"], (lab, prof, _) => {
    lab.submit("ann", "! -- +-")
    lab.submit("ANN", "++")
    expect stored_rows("progress").size == 1

    expect prof.delete("/people/ann").status() == 204
    expect stored_rows("progress").is_empty()
  })
}

test "an attempt that makes no sense is refused, and leaves nothing behind" {
  with_class(["ann"], (lab, _, _) => {
    expect lab.post(attempt_json("nobody", "+")).text_at("error") == "unknown_student"
    expect lab.post(attempt_json("prof", "+")).text_at("error") == "unknown_student"
    expect lab.post(attempt_json("ann", "+", exercise: "")).status() == 400
    both = `{"student":"ann","exercise":"sort","passed":["a"],"failed":["a"]}`
    expect lab.post(both).text_at("error") == "passed_and_failed"
    expect stored_rows("exercises").is_empty() and stored_rows("progress").is_empty()
  })
}

test "an attempt is refused for its body, then its key, then a closed lab, then its student" {
  body = each(
    `{"student":"nobody","exercise":"x","passed":["a"],"failed":["a"]}`,
    `{"student":"nobody","exercise":"x","compiled":false,"failed":[null]}`,
  )

  with_class([], (lab, prof, _) => {
    with_other_key = TestLab { ..lab, checker: open_lab(prof).checker }
    for (is_closed, expected) in [(false, "422 unknown_student"), (true, "409 lab_closed")] {
      if is_closed { expect prof.post("{lab.path}/close", "").status() == 200 }
      expect refusal(lab.post(body)) == expected
      expect with_other_key.post(body).status() == 404
      for sender in [lab, with_other_key] {
        expect sender.post(body.replace(`"x"`, `""`)).status() == 400
      }
    }
  })
}

test "an exercise has at most 250 checks, and a lab at most 30 exercises" {
  with_class(["ann"], (lab, _, _) => {
    names: List<Text> = List.filled_by(250, n => "check {n}")
    full = json.object().put("student", "ann").put("exercise", "sort").put("failed", names)
    expect lab.post(full.finish()).status() == 204
    expect lab.post(attempt_json("ann", "+")).text_at("error") == "too_many_checks"

    for n in 1..30 { lab.submit("ann", "-", "exercise {n}") }
    expect lab.post(attempt_json("ann", "-", "one more")).status() == 409
  })
}

test "attempts that arrive together are all counted, under the right names" {
  with_class(["ann", "bo"], (lab, prof, _) => {
    bodies = [attempt_json("ann", "+.."), attempt_json("ann", ".+."), attempt_json("bo", "..-")]
    statuses = simulate(only: [], () => tasks.map_index(3, at => lab.post(bodies[at]).status()))
    expect statuses.all(status => status == 204)

    ann = progress_of(lab, prof, "ann")
    expect ann.int_at("exercises.0.attempts") == 2
    expect ann.json_at("exercises.0.ever_passed") == `["a","b"]`
    expect progress_of(lab, prof, "bo").json_at("exercises.0.failing") == `["c"]`
    expect prof.get("{lab.path}/groups?exercise=sort").body.count(`"ann"`) == 1
  })
}

test "an attempt that races the removal of its student or its lab leaves nothing behind" {
  with_class(["ann"], (lab, prof, _) => {
    is_lab = each(false, true)
    (removed, refused) = if is_lab { (lab.path[..], 401) } else { ("/people/ann", 422) }
    (sent, removal) = simulate(only: [], () => {
      tasks.all(() => lab.post(attempt_json("ann", "+-")), () => prof.delete(removed))
    })

    expect removal.status() == 204
    expect sent.status() == 204 or sent.status() == refused
    expect stored_rows("progress").is_empty()
  })
}

fn send_once(lab: TestLab, student: Str) -> Reply {
  lab.once(student).post(attempt_json(student, "+-"))
}

// This runs many times, with a crash, a power loss, a full disk or a failed sync at each step.
test "whatever fails, an acknowledged attempt is kept and a retry doesn't count twice" {
  students: List<Str> = ["ann", "bo"]
  with_class(students, (lab, prof, _) => {
    replies = simulate(() => tasks.map_index(2, at => send_once(lab, students[at])))
    for at, reply in replies {
      if reply.end is :status(204) {
        expect progress_of(lab, prof, students[at]).int_at("exercises.size") == 1
      }
    }

    for student in students {
      expect send_once(lab, student).status() == 204
      expect progress_of(lab, prof, student).int_at("exercises.0.attempts") == 1
    }
  })
}

test "a retry with the lab's new key doesn't count again, or undo a later attempt" {
  with_class(["ann"], (lab, prof, _) => {
    expect send_once(lab, "ann").status() == 204
    lab.submit("ann", "++")

    with_new_key = TestLab { path: lab.path, checker: new_checker(prof, lab.path) }
    expect send_once(with_new_key, "ann").status() == 204
    ann = progress_of(lab, prof, "ann")
    expect ann.int_at("exercises.0.attempts") == 2 and ann.json_at("exercises.0.finished") == "true"
  })
}

// What may happen between an attempt and its retry.
type Event = attempt | new_key | new_password | restart | an_hour | closing
type Events = List<Event> where it.size <= 12

fn send_numbered(lab: TestLab, number: Int) -> Reply {
  lab.once("attempt-{number}").post(attempt_json("ann", ["+-", "-+", "!"][number % 3]))
}

test "whatever has happened since, a retry is acknowledged and changes nothing" (events: Events) {
  with_class(["ann"], (with_first_key, first_session, _) => {
    var lab = copy with_first_key, prof = copy first_session, saved = 0, is_open = true
    for event in [Event.attempt] + events {
      match event {
        :attempt => {
          expect send_numbered(lab, saved).status() == if is_open { 204 } else { 409 }
          if is_open { saved += 1 }
        }
        :new_key => {
          ended = copy lab
          lab.checker = new_checker(prof, lab.path)
          expect send_numbered(ended, saved).status() == 401
        }
        :new_password => {
          change = `{"password":"prof password","new_password":"prof password"}`
          prof = as_user("prof").with_login(prof.post("/password", change))
        }
        :restart => restart()
        :an_hour => scenarios.move_clock(1h)
        :closing => {
          expect prof.post("{lab.path}/close", "").status() == 200
          is_open = false
        }
      }

      before = progress_of(lab, prof, "ann")
      expect before.int_at("exercises.0.attempts") == saved
      for number in 0..saved { expect send_numbered(lab, number).status() == 204 }
      expect progress_of(lab, prof, "ann").body == before.body
    }
  })
}

// The library lists up to a hundred of a lab's keys, and then forgets those that have ended.
test "a lab never runs out of keys" {
  with_class(["ann"], (first, prof, _) => {
    expect send_once(first, "ann").status() == 204
    var lab = copy first
    for _ in 0..101 { lab.checker = new_checker(prof, lab.path) }
    expect send_once(lab, "ann").status() == 204
    expect progress_of(lab, prof, "ann").int_at("exercises.0.attempts") == 1
  })
}
