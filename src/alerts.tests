import tasks
import server/scenarios { TestClient, move_clock, wait }
import ./replies { obstacles_in, stuck_entries, stuck_page, who }
import ./scene { TestLab, open_lab, refusal, restart, server_time, set_clock, with_class }

with scenarios

test "an assistant sees who is stuck and at what, longest first" {
  with_class(["ann", "bo", "cy", "di"], (lab, _, tess) => {
    lab.submit("di", "---")
    wait(1m)
    lab.submit("ann", "+--")
    lab.submit("bo", "+-- +++")
    lab.submit("cy", "+--")
    expect who(tess.get("{lab.path}/stuck")) == ""

    wait(5m)
    lab.submit("ann", "--- +--")
    lab.submit("cy", "++-")
    wait(5m)
    stuck = tess.get("{lab.path}/stuck")
    expect who(stuck) == "di on sort, ann on sort"
    expect stuck.json_at("stuck.0") == json.encode(StuckView {
      student: "di",
      exercise: "sort",
      reasons: [:stalled],
      seconds_without_progress: 660,
      stuck_at: ["a"],
      failing: ["a", "b", "c"],
      cannot_compile: false,
      no_results: false,
      alternating_between: [],
      has_moved_on: false,
      status: :waiting,
      helper: none,
      times_helped: 0,
      last_note: none,
    })

    first = tess.get("{lab.path}/stuck?limit=1")
    expect who(first) == "di on sort" and first.int_at("next") == 1
    second = tess.get("{lab.path}/stuck?skip=1&limit=1")
    expect who(second) == "ann on sort" and second.int_at("total") == 2
    expect stuck_page(second).next is none
    expect who(tess.get("{lab.path}/stuck?skip=3")) == ""
  })
}

test "an assistant sees the states that a student alternates between" {
  with_class(["ann"], (lab, _, tess) => {
    lab.submit("ann", "+- -+ ! +- -+")
    stuck = tess.get("{lab.path}/stuck")
    expect stuck.json_at("stuck.0.reasons") == `["alternating"]`
    expect stuck.json_at("stuck.0.alternating_between") == `[["b"],["a"]]`
  })
}

test "alternating goes by a student's whole results, and not by what each report names" {
  with_class(["ann", "bo"], (lab, _, tess) => {
    lab.submit("ann", "-. .- -. .-")
    lab.submit("bo", "+-- -+. +-. -+.")
    expect tess.get("{lab.path}/students/ann").json_at("exercises.0.failing") == `["a","b"]`

    stuck = tess.get("{lab.path}/stuck")
    expect who(stuck) == "bo on sort" and stuck.json_at("stuck.0.reasons") == `["alternating"]`
    expect stuck.json_at("stuck.0.alternating_between") == `[["b","c"],["a","c"]]`
  })
}

test "finishing in the middle of a loop doesn't hide it, but isn't a side of a change" {
  with_class(["ann", "bo"], (lab, _, tess) => {
    lab.submit("ann", "+- -+ ++ +- -+", "x")
    lab.submit("bo", "+- -+ +- -+ ++ -+", "x")
    stuck = tess.get("{lab.path}/stuck")
    expect who(stuck) == "ann on x" and stuck.json_at("stuck.0.reasons") == `["alternating"]`
    expect stuck.json_at("stuck.0.alternating_between") == `[["b"],["a"]]`
  })
}

test "a student who is progressing isn't alternating after one crash and its repair" {
  with_class(["ann", "bo", "cy"], (lab, prof, tess) => {
    for student in ["ann", "bo", "cy"] { lab.submit(student, "--- +-- ++- --- ++-", "x") }
    expect who(tess.get("{lab.path}/stuck")) == "" and obstacles_in(lab, prof) == "[]"
    own = scene.log_in("ann").get("{lab.path}/progress")
    expect own.json_at("exercises.0.stuck_because") == "[]"

    move_clock(10m)
    stalled = tess.get("{lab.path}/stuck")
    expect who(stalled) == "ann on x, bo on x, cy on x"
    for at in 0..3 {
      expect stalled.json_at("stuck.{at}.reasons") == `["stalled"]`
      expect stalled.json_at("stuck.{at}.alternating_between") == "[]"
    }

    lab.submit("ann", "---", "x")
    stuck = tess.get("{lab.path}/stuck")
    expect stuck.json_at("stuck.0.reasons") == `["stalled","alternating"]`
    expect stuck.json_at("stuck.0.alternating_between") == `[["c"],["a","b","c"]]`
  })
}

test "a student who has left an exercise for another is listed last" {
  with_class(["ann"], (lab, _, tess) => {
    lab.submit("ann", "-", "first")
    wait(1m)
    lab.submit("ann", "!", "second")
    wait(10m)
    stuck = tess.get("{lab.path}/stuck")
    expect who(stuck) == "ann on second, ann on first"
    expect stuck.json_at("stuck.0.cannot_compile") == "true"
    expect stuck.json_at("stuck.1.has_moved_on") == "true"

    lab.submit("ann", "-", "first")
    expect who(tess.get("{lab.path}/stuck")) == "ann on first, ann on second"
  })
}

// Writes each entry as in "bo on x", or "ann left x" if she has moved on.
fn desks(lab: TestLab, staff: TestClient) -> List<Text> {
  stuck_entries(lab, staff).map(entry => desk(entry.student, entry.exercise, entry.has_moved_on))
}

fn desk(student: Str, exercise: Str, has_moved_on: Bool) -> Text {
  if has_moved_on { "{student} left {exercise}" } else { "{student} on {exercise}" }
}

test "a student who moves on within a millisecond is marked, and isn't the next" {
  with_class(["ann", "bo"], (lab, _, tess) => {
    lab.submit("ann", "+- -+ +-", "x")
    began = server_time()
    for (marks, exercise) in [("-+", "x"), ("+-", "y")] {
      set_clock(began)
      lab.submit("ann", marks, exercise)
    }

    ann = tess.get("{lab.path}/students/ann")
    expect ann.text_at("exercises.0.last_attempt_at") == ann.text_at("exercises.1.last_attempt_at")

    move_clock(1m)
    lab.submit("bo", "+- -+ +- -+", "x")
    expect desks(lab, tess) == ["bo on x", "ann left x"]

    restart()
    expect desks(lab, tess) == ["bo on x", "ann left x"]
    expect lab.visit_next(tess).text_at("student") == "bo"
  })
}

test "a student moves on and comes back even if the clock is set back" {
  with_class(["ann"], (lab, prof, tess) => {
    lab.submit("ann", "+- -+ +- -+", "x")
    move_clock(-1m)
    lab.submit("ann", "!", "y")
    expect desks(lab, tess) == ["ann left x"]

    both = `{"student":"ann","exercise":"x","passed":["a"],"failed":["a"]}`
    expect refusal(lab.post(both)) == "400 passed_and_failed"
    open_lab(prof).submit("ann", "+-", "x")
    expect desks(lab, tess) == ["ann left x"]

    move_clock(-1m)
    lab.submit("ann", "-+", "x")
    expect desks(lab, tess) == ["ann on x"]
  })
}

type Student = ann | bo
type Task = x | y | z

// Only `attempt` is saved in the lab. `retry` repeats the first attempt that was made there.
type Event =
  | attempt(Student, Task)
  | retry(Student, Task)
  | attempt_in_another_lab(Student, Task)
  | shift_clock(seconds: i8)
  | restart

type Events = List<Event> where it.size <= 12

fn send_first(lab: TestLab, student: Student, task: Task) {
  lab.once("{student.name}-{task.name}").submit(student.name, "+-", task.name)
}

test "whatever the clock does, a student has moved on from all but their last exercise" (
  events: Events,
) {
  with_class(["ann", "bo"], (lab, prof, tess) => {
    // Everyone alternates on everything, and so stays on the list.
    for student in Student.all {
      for task in Task.all {
        send_first(lab, student, task)
        lab.submit(student.name, "-+ +- -+", task.name)
      }
    }

    other_lab = open_lab(prof)
    var last = [Task.z, Task.z], clock = server_time()
    for event in [Event.attempt(:ann, :y)] + events {
      // The clock stands still unless it's shifted.
      set_clock(clock)
      match event {
        :attempt(student, task) => {
          lab.submit(student.name, "!", task.name)
          last[Int(student)] = task
        }
        :retry(student, task) => send_first(lab, student, task)
        :attempt_in_another_lab(student, task) => other_lab.submit(student.name, "!", task.name)
        :shift_clock(seconds) => clock += 1s * Int(seconds)
        :restart => restart()
      }

      expected = Student.all.flat_map(student => {
        Task.all.map(task => desk(student.name, task.name, task != last[Int(student)]))
      })

      expect desks(lab, tess).sorted() == expected.sorted()
    }
  })
}

test "a student whose attempts arrive together is left at just one exercise" {
  with_class(["ann"], (lab, _, tess) => {
    for task in Task.all { lab.submit("ann", "+- -+ +-", task.name) }
    _ = simulate(
      only: [],
      () => tasks.map_index(3, at => lab.submit("ann", "-+", Task.all[at].name)),
    )
    expect desks(lab, tess).map(entry => entry.contains("left")) == [false, true, true]
  })
}

test "the instructor gets an obstacle once students have stalled at it, until they get past" {
  with_class(["ann", "bo", "cy", "di"], (lab, prof, tess) => {
    for student in ["cy", "bo", "ann"] { lab.submit(student, "+-") }
    for student in ["ann", "bo", "cy", "di"] { lab.submit(student, "!", "trees") }
    expect prof.get("{lab.path}/obstacles").int_at("total") == 0

    wait(10m)
    expect prof.get("{lab.path}/obstacles").body == json.encode(ObstacleListView {
      lab_size: 4,
      total: 2,
      obstacles: [
        ObstacleView {
          exercise: "trees",
          kind: :compiling,
          checks: [],
          students: ["ann", "bo", "cy", "di"],
        },
        ObstacleView {
          exercise: "sort",
          kind: :checks,
          checks: ["b"],
          students: ["ann", "bo", "cy"],
        },
      ],
    })

    expect tess.get("{lab.path}/obstacles").status() == 403

    lab.submit("bo", "++")
    expect prof.get("{lab.path}/obstacles").int_at("total") == 1
  })
}

test "equal waits are listed by exercise" {
  with_class(["ann"], (lab, _, tess) => {
    for exercise in ["y", "x", "z"] {
      lab.submit("ann", "-", exercise)
      move_clock(10m)
    }

    expect who(tess.get("{lab.path}/stuck")) == "ann on z, ann on y, ann on x"
    expect lab.end(tess, lab.visit(tess, "ann", "z"), "helped").status() == 200
    expect who(tess.get("{lab.path}/stuck")) == "ann on z, ann on x, ann on y"
  })
}

test "equal waits at one exercise are listed by who got their account first" {
  with_class(["di", "cy", "ann", "bo"], (lab, _, tess) => {
    began = server_time()
    for (student, exercise) in [("di", "y"), ("bo", "x"), ("ann", "x"), ("cy", "x")] {
      set_clock(began)
      lab.submit(student, "-", exercise)
    }

    move_clock(11m)
    expect who(tess.get("{lab.path}/stuck")) == "cy on x, ann on x, bo on x, di on y"
  })
}
