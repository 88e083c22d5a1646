// The order of the stuck list, and who has moved on.
import tasks
import server/scenarios { TestClient, move_clock, wait }
import ./exercise { Exercise }
import ./progress { Progress }
import ./replies { stuck_entries, who }
import ./samples { minute }
import ./scene { TestLab, open_lab, refusal, restart, server_time, set_clock, with_class }

with scenarios

// Writes each entry as in "bo on x", or "ann left x" if she has moved on.
fn desks(lab: TestLab, staff: TestClient) -> List<Text> {
  stuck_entries(lab, staff).map(entry => desk(entry.student, entry.exercise, entry.has_moved_on))
}

fn desk(student: Str, exercise: Str, has_moved_on: Bool) -> Text {
  if has_moved_on { "{student} left {exercise}" } else { "{student} on {exercise}" }
}

type Student = ann | bo
type Task = x | y | z

// Only `attempt` is saved in the lab. `retry` repeats the first attempt that was made there.
type Event =
  | attempt(Student, Task)
  | retry(Student, Task)
  | attempt_in_another_lab(Student, Task)
  | shift_clock(seconds: i8)
  | restart

type Events = List<Event> where it.size <= 12

fn send_first(lab: TestLab, student: Student, task: Task) {
  lab.once("{student.name}-{task.name}").submit(student.name, "+-", task.name)
}

// Says whether Ann has moved on from each exercise, given her last attempt's id and minute there.
fn moved_on(last_attempts: [(Str, Int)]) -> List<Bool> {
  lab_classes = last_attempts.map(((last_attempt_id, at)) => {
    work = Work { student: "ann", progress: Frozen.of(Progress(minute(at))), last_attempt_id }
    Class { name: "e{at}", exercise: Exercise(), works: [work] }
  })

  var standings = Map<Text, Standing>()
  standings["ann"] = Standing { attempts: lab_classes.size }
  var calls = calls_for_help(lab_classes, standings, Timing { now: minute(60), patience: 10m })
  calls.sort_by(call => call.waiting_since)
  calls.map(call => call.has_moved_on)
}

test "equal waits are listed by exercise" {
  with_class(["ann"], (lab, _, tess) => {
    for exercise in ["y", "x", "z"] {
      lab.submit("ann", "-", exercise)
      move_clock(10m)
    }

    expect who(tess.get("{lab.path}/stuck")) == "ann on z, ann on y, ann on x"
    expect lab.end(tess, lab.visit(tess, "ann", "z"), "helped").status() == 200
    expect who(tess.get("{lab.path}/stuck")) == "ann on z, ann on x, ann on y"
  })
}

test "equal waits at one exercise are listed by who got their account first" {
  with_class(["di", "cy", "ann", "bo"], (lab, _, tess) => {
    began = server_time()
    for (student, exercise) in [("di", "y"), ("bo", "x"), ("ann", "x"), ("cy", "x")] {
      set_clock(began)
      lab.submit(student, "-", exercise)
    }

    move_clock(11m)
    expect who(tess.get("{lab.path}/stuck")) == "cy on x, ann on x, bo on x, di on y"
  })
}

test "a student who has left an exercise for another is listed last" {
  with_class(["ann"], (lab, _, tess) => {
    lab.submit("ann", "-", "first")
    wait(1m)
    lab.submit("ann", "!", "second")
    wait(10m)
    stuck = tess.get("{lab.path}/stuck")
    expect who(stuck) == "ann on second, ann on first"
    expect stuck.json_at("stuck.0.cannot_compile") == "true"
    expect stuck.json_at("stuck.1.has_moved_on") == "true"

    lab.submit("ann", "-", "first")
    expect who(tess.get("{lab.path}/stuck")) == "ann on first, ann on second"
  })
}

test "a student who moves on within a millisecond is marked, and isn't the next" {
  with_class(["ann", "bo"], (lab, _, tess) => {
    lab.submit("ann", "+- -+ +-", "x")
    began = server_time()
    for (marks, exercise) in [("-+", "x"), ("+-", "y")] {
      set_clock(began)
      lab.submit("ann", marks, exercise)
    }

    ann = tess.get("{lab.path}/students/ann")
    expect ann.text_at("exercises.0.last_attempt_at") == ann.text_at("exercises.1.last_attempt_at")

    move_clock(1m)
    lab.submit("bo", "+- -+ +- -+", "x")
    expect desks(lab, tess) == ["bo on x", "ann left x"]

    restart()
    expect desks(lab, tess) == ["bo on x", "ann left x"]
    expect lab.visit_next(tess).text_at("student") == "bo"
  })
}

test "a student moves on and comes back even if the clock is set back" {
  with_class(["ann"], (lab, prof, tess) => {
    lab.submit("ann", "+- -+ +- -+", "x")
    move_clock(-1m)
    lab.submit("ann", "!", "y")
    expect desks(lab, tess) == ["ann left x"]

    both = `{"student":"ann","exercise":"x","passed":["a"],"failed":["a"]}`
    expect refusal(lab.post(both)) == "400 passed_and_failed"
    open_lab(prof).submit("ann", "+-", "x")
    expect desks(lab, tess) == ["ann left x"]

    move_clock(-1m)
    lab.submit("ann", "-+", "x")
    expect desks(lab, tess) == ["ann on x"]
  })
}

test "whatever the clock does, a student has moved on from all but their last exercise" (
  events: Events,
) {
  with_class(["ann", "bo"], (lab, prof, tess) => {
    // Everyone alternates on everything, and so stays on the list.
    for student in Student.all {
      for task in Task.all {
        send_first(lab, student, task)
        lab.submit(student.name, "-+ +- -+", task.name)
      }
    }

    other_lab = open_lab(prof)
    var last = [Task.z, Task.z], clock = server_time()
    for event in [Event.attempt(:ann, :y)] + events {
      // The clock stands still unless it's shifted.
      set_clock(clock)
      match event {
        :attempt(student, task) => {
          lab.submit(student.name, "!", task.name)
          last[Int(student)] = task
        }
        :retry(student, task) => send_first(lab, student, task)
        :attempt_in_another_lab(student, task) => other_lab.submit(student.name, "!", task.name)
        :shift_clock(seconds) => clock += 1s * Int(seconds)
        :restart => restart()
      }

      expected = Student.all.flat_map(student => {
        Task.all.map(task => desk(student.name, task.name, task != last[Int(student)]))
      })

      expect desks(lab, tess).sorted() == expected.sorted()
    }
  })
}

test "a student whose attempts arrive together is left at just one exercise" {
  with_class(["ann"], (lab, _, tess) => {
    for task in Task.all { lab.submit("ann", "+- -+ +-", task.name) }
    _ = simulate(
      only: [],
      () => tasks.map_index(3, at => lab.submit("ann", "-+", Task.all[at].name)),
    )
    expect desks(lab, tess).map(entry => entry.contains("left")) == [false, true, true]
  })
}

test "rows that were saved without ids go by their times, until the student's next attempt" {
  expect moved_on([("", 1), ("", 2), ("", 3)]) == [true, true, false]
  expect moved_on([("01", 1), ("", 2), ("", 3)]) == [false, true, true]
}
