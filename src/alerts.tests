import server/scenarios { move_clock, wait }
import ./replies { obstacles_in, stuck_page, who }
import ./scene { with_class }

with scenarios

test "an assistant sees who is stuck and at what, longest first" {
  with_class(["ann", "bo", "cy", "di"], (lab, _, tess) => {
    lab.submit("di", "---")
    wait(1m)
    lab.submit("ann", "+--")
    lab.submit("bo", "+-- +++")
    lab.submit("cy", "+--")
    expect who(tess.get("{lab.path}/stuck")) == ""

    wait(5m)
    lab.submit("ann", "--- +--")
    lab.submit("cy", "++-")
    wait(5m)
    stuck = tess.get("{lab.path}/stuck")
    expect who(stuck) == "di on sort, ann on sort"
    expect stuck.json_at("stuck.0") == json.encode(StuckView {
      student: "di",
      exercise: "sort",
      reasons: [:stalled],
      seconds_without_progress: 660,
      stuck_at: ["a"],
      failing: ["a", "b", "c"],
      cannot_compile: false,
      no_results: false,
      alternating_between: [],
      has_moved_on: false,
      status: :waiting,
      helper: none,
      times_helped: 0,
      last_note: none,
    })

    first = tess.get("{lab.path}/stuck?limit=1")
    expect who(first) == "di on sort" and first.int_at("next") == 1
    second = tess.get("{lab.path}/stuck?skip=1&limit=1")
    expect who(second) == "ann on sort" and second.int_at("total") == 2
    expect stuck_page(second).next is none
    expect who(tess.get("{lab.path}/stuck?skip=3")) == ""
  })
}

test "an assistant sees the results that a student alternates between" {
  with_class(["ann"], (lab, _, tess) => {
    lab.submit("ann", "+- -+ ! +- -+")
    stuck = tess.get("{lab.path}/stuck")
    expect stuck.json_at("stuck.0.reasons") == `["alternating"]`
    expect stuck.json_at("stuck.0.alternating_between") == `[["b"],["a"]]`
  })
}

test "alternating goes by a student's whole results, and not by what each attempt names" {
  with_class(["ann", "bo"], (lab, _, tess) => {
    lab.submit("ann", "-. .- -. .-")
    lab.submit("bo", "+-- -+. +-. -+.")
    expect tess.get("{lab.path}/students/ann").json_at("exercises.0.failing") == `["a","b"]`

    stuck = tess.get("{lab.path}/stuck")
    expect who(stuck) == "bo on sort" and stuck.json_at("stuck.0.reasons") == `["alternating"]`
    expect stuck.json_at("stuck.0.alternating_between") == `[["b","c"],["a","c"]]`
  })
}

test "finishing in the middle of a loop doesn't hide it, but isn't a side of a change" {
  with_class(["ann", "bo"], (lab, _, tess) => {
    lab.submit("ann", "+- -+ ++ +- -+", "x")
    lab.submit("bo", "+- -+ +- -+ ++ -+", "x")
    stuck = tess.get("{lab.path}/stuck")
    expect who(stuck) == "ann on x" and stuck.json_at("stuck.0.reasons") == `["alternating"]`
    expect stuck.json_at("stuck.0.alternating_between") == `[["b"],["a"]]`
  })
}

test "a student who is progressing isn't alternating after one crash and its repair" {
  with_class(["ann", "bo", "cy"], (lab, prof, tess) => {
    for student in ["ann", "bo", "cy"] { lab.submit(student, "--- +-- ++- --- ++-", "x") }
    expect who(tess.get("{lab.path}/stuck")) == "" and obstacles_in(lab, prof) == "[]"
    own = scene.log_in("ann").get("{lab.path}/progress")
    expect own.json_at("exercises.0.stuck_because") == "[]"

    move_clock(10m)
    stalled = tess.get("{lab.path}/stuck")
    expect who(stalled) == "ann on x, bo on x, cy on x"
    for at in 0..3 {
      expect stalled.json_at("stuck.{at}.reasons") == `["stalled"]`
      expect stalled.json_at("stuck.{at}.alternating_between") == "[]"
    }

    lab.submit("ann", "---", "x")
    stuck = tess.get("{lab.path}/stuck")
    expect stuck.json_at("stuck.0.reasons") == `["stalled","alternating"]`
    expect stuck.json_at("stuck.0.alternating_between") == `[["c"],["a","b","c"]]`
  })
}

test "the instructor gets an obstacle once students have stalled at it, until they get past" {
  with_class(["ann", "bo", "cy", "di"], (lab, prof, tess) => {
    for student in ["cy", "bo", "ann"] { lab.submit(student, "+-") }
    for student in ["ann", "bo", "cy", "di"] { lab.submit(student, "!", "trees") }
    expect prof.get("{lab.path}/obstacles").int_at("total") == 0

    wait(10m)
    expect prof.get("{lab.path}/obstacles").body == json.encode(ObstacleListView {
      lab_size: 4,
      total: 2,
      obstacles: [
        ObstacleView {
          exercise: "trees",
          kind: :compiling,
          checks: [],
          students: ["ann", "bo", "cy", "di"],
        },
        ObstacleView {
          exercise: "sort",
          kind: :checks,
          checks: ["b"],
          students: ["ann", "bo", "cy"],
        },
      ],
    })

    expect tess.get("{lab.path}/obstacles").status() == 403

    lab.submit("bo", "++")
    expect prof.get("{lab.path}/obstacles").int_at("total") == 1
  })
}
