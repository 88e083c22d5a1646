// Changing a lab's `stuck_after_minutes`: who may, what it does to the stuck list and to visits,
// and what it may race with.
import tasks
import server/scenarios { anonymous, move_clock, stored_rows }
import ./replies { obstacles_in, outcomes, statuses, visits_page, who }
import ./scene { TestLab, log_in, open_lab, refusal, restart, with_class, with_three_failing }

with scenarios

const all_stuck_at_b =
  `[{"exercise":"x","kind":"checks","checks":["b"],"students":["ann","bo","cy"]}]`

test "only an instructor sets a lab's time, to 1 to 1440 minutes, while it's open" {
  with_three_failing((lab, team) => {
    before = team.prof.get("/labs").json_at("labs.0")
    for value in ["0", "1441", "2.5", `"5"`, "null"] {
      body = "\{\"stuck_after_minutes\":{value}}"
      expect team.prof.put("{lab.path}/stuck_after", body).status() == 400
    }

    for body in [`{}`, ""] {
      expect team.prof.put("{lab.path}/stuck_after", body).status() == 400
    }

    for caller in [team.tess, log_in("ann")] {
      expect lab.set_stuck_after(caller, 5).status() == 403
    }

    for caller in [lab.checker, anonymous()] {
      expect lab.set_stuck_after(caller, 5).status() == 401
    }

    nowhere = TestLab { ..lab, path: "/labs/nowhere" }
    expect nowhere.set_stuck_after(team.tess, 0).status() == 403
    expect nowhere.set_stuck_after(team.prof, 0).status() == 400
    expect nowhere.set_stuck_after(team.prof, 5).status() == 404

    same = lab.set_stuck_after(team.prof, 10)
    expect same.status() == 200 and same.body == before
    expect team.prof.get("/labs").json_at("labs.0") == before

    move_clock(11m)
    expect team.prof.post("{lab.path}/close", "").status() == 200
    for minutes in [20, 10] {
      expect refusal(lab.set_stuck_after(team.prof, minutes)) == "409 lab_closed"
    }

    expect lab.set_stuck_after(team.prof, 0).status() == 400
    expect team.tess.get("{lab.path}/stuck").int_at("total") == 3
  })
}

test "setting the time that a lab already has saves nothing" {
  with_three_failing((lab, team) => {
    expect lab.visit(team.tess, "ann").status() == 201
    move_clock(25m)
    before = (stored_rows("labs"), stored_rows("visits"))
    expect lab.set_stuck_after(team.prof, 10).status() == 200
    expect (stored_rows("labs"), stored_rows("visits")) == before
  })
}

test "a longer time takes students off the list at once, and their timers run on" {
  with_three_failing((lab, team) => {
    (ann, opened) = (log_in("ann"), team.prof.get("/labs").json_at("labs.0"))
    not_stuck = ann.get("{lab.path}/progress")
    expect not_stuck.json_at("exercises.0.stuck_because") == "[]"
    move_clock(11m)
    expect statuses(lab, team.uma) == "ann waiting, bo waiting, cy waiting"
    expect obstacles_in(lab, team.prof) == all_stuck_at_b

    changed = lab.set_stuck_after(team.prof, 20)
    expect changed.status() == 200
    expect changed.body == opened.replace(`"stuck_after_minutes":10`, `"stuck_after_minutes":20`)
    expect statuses(lab, team.uma) == "" and obstacles_in(lab, team.prof) == "[]"
    expect ann.get("{lab.path}/progress").body == not_stuck.body

    restart()
    expect ann.get("/labs").json_at("labs.0") == changed.body
    move_clock(7m - 1s)
    expect statuses(lab, team.uma) == ""
    move_clock(1s)
    expect statuses(lab, team.uma) == "ann waiting"
    expect team.uma.get("{lab.path}/stuck").int_at("stuck.0.seconds_without_progress") == 1200
    move_clock(2m)
    expect statuses(lab, team.uma) == "ann waiting, bo waiting, cy waiting"
    expect obstacles_in(lab, team.prof) == all_stuck_at_b
  })
}

test "a shorter time puts students on the list at once, in that lab alone" {
  with_class(["ann", "bo", "cy"], (lab, prof, tess) => {
    (ann, other_lab) = (log_in("ann"), open_lab(prof))
    for student in ["ann", "bo", "cy"] {
      for each_lab in [lab, other_lab] { each_lab.submit(student, "+-", "x") }
      move_clock(1m)
    }

    move_clock(3m)
    expect statuses(lab, tess) == ""
    expect lab.set_stuck_after(prof, 5).status() == 200
    stuck = tess.get("{lab.path}/stuck")
    expect who(stuck) == "ann on x, bo on x" and obstacles_in(lab, prof) == "[]"
    expect [0, 1].map(at => stuck.int_at("stuck.{at}.seconds_without_progress")) == [360, 300]
    expect ann.get("{lab.path}/progress").json_at("exercises.0.stuck_because") == `["stalled"]`

    move_clock(1m)
    expect statuses(lab, tess) == "ann waiting, bo waiting, cy waiting"
    expect obstacles_in(lab, prof) == all_stuck_at_b
    expect statuses(other_lab, tess) == ""
    expect [0, 1].map(at => prof.get("/labs").int_at("labs.{at}.stuck_after_minutes")) == [10, 5]
  })
}

test "a new time leaves alternating, the groups and the checker's key as they were" {
  with_three_failing((lab, team) => {
    _ = scene.add_person(team.prof, "di")
    move_clock(1m)
    lab.submit("di", "+- -+ +- -+", "x")
    move_clock(11m)
    expect team.uma.get("{lab.path}/stuck").json_at("stuck.3.reasons")
      == `["stalled","alternating"]`
    groups = team.uma.get("{lab.path}/groups?exercise=x").json_at("groups")

    expect lab.set_stuck_after(team.prof, 1440).status() == 200
    stuck = team.uma.get("{lab.path}/stuck")
    expect who(stuck) == "di on x" and stuck.json_at("stuck.0.reasons") == `["alternating"]`
    expect team.uma.get("{lab.path}/groups?exercise=x").json_at("groups") == groups
    lab.submit("di", "++", "x")
  })
}

test "a helped student is seen for the lab's new time, counted from the visit's end" {
  with_three_failing((lab, team) => {
    move_clock(11m)
    begun = lab.visit(team.tess, "ann")
    move_clock(2m)
    expect lab.end(team.tess, begun, "helped").status() == 200
    for (delay, minutes, left) in [(4m, 5, 1m), (1m, 15, 9m)] {
      move_clock(delay)
      expect lab.set_stuck_after(team.prof, minutes).status() == 200
      expect statuses(lab, team.uma) == "bo waiting, cy waiting, ann seen"
      move_clock(left - 1s)
      expect statuses(lab, team.uma) == "bo waiting, cy waiting, ann seen"
      move_clock(1s)
      expect statuses(lab, team.uma) == "bo waiting, cy waiting, ann waiting"
    }
  })
}

test "an open visit lasts twice a longer time, counted from when it began" {
  with_three_failing((lab, team) => {
    move_clock(11m)
    expect lab.visit(team.tess, "ann").status() == 201
    move_clock(7m)
    expect lab.set_stuck_after(team.prof, 15).status() == 200
    move_clock(23m - 1s)
    expect statuses(lab, team.uma) == "bo waiting, cy waiting, ann being_helped by tess"
    move_clock(121s)
    expect statuses(lab, team.uma) == "ann waiting, bo waiting, cy waiting"
    expect outcomes(lab, team.uma) == "tess lapsed after 30"
  })
}

test "a visit that has already lasted twice a shorter time lapses at the change" {
  with_three_failing((lab, team) => {
    move_clock(11m)
    expect lab.visit(team.tess, "ann").status() == 201
    move_clock(5m)
    expect lab.visit(team.uma, "bo").status() == 201
    move_clock(2m)
    expect lab.set_stuck_after(team.prof, 3).status() == 200
    expect outcomes(lab, team.uma) == "uma open, tess lapsed after 7"
    expect statuses(lab, team.uma) == "ann waiting, cy waiting, bo being_helped by uma"
    expect lab.visit_next(team.tess).text_at("student") == "ann"

    move_clock(4m - 1s)
    expect outcomes(lab, team.uma) == "tess open, uma open, tess lapsed after 7"
    move_clock(1s)
    expect outcomes(lab, team.uma) == "tess open, uma lapsed after 6, tess lapsed after 7"
  })
}

test "a new time neither reopens a visit that has lapsed nor moves its end" {
  with_three_failing((lab, team) => {
    begun = lab.visit(team.tess, "ann")
    move_clock(15m)
    if each(false, true) {
      expect lab.set_stuck_after(team.prof, 7).status() == 200
    } else {
      move_clock(10m)
    }

    lapsed = visits_page(lab, team.uma)
    expect lapsed.visits[0].outcome == :lapsed
    expect lab.set_stuck_after(team.prof, each(1, 12, 1440)).status() == 200
    expect visits_page(lab, team.uma) == lapsed
    expect refusal(lab.end(team.tess, begun, "helped")) == "409 visit_ended"

    restart()
    move_clock(-14m)
    expect visits_page(lab, team.uma) == lapsed
  })
}

test "a new time leaves another lab's visits alone" {
  with_three_failing((lab, team) => {
    other_lab = open_lab(team.prof)
    other_lab.submit("ann", "-", "x")
    for each_lab in [lab, other_lab] { expect each_lab.visit(team.tess, "ann").status() == 201 }
    move_clock(5m)
    expect lab.set_stuck_after(team.prof, 1).status() == 200
    expect outcomes(lab, team.uma) == "tess lapsed after 5"
    expect outcomes(other_lab, team.uma) == "tess open"
  })
}

test "a visit that's ended as the time is shortened gets one outcome" {
  with_three_failing((lab, team) => {
    begun = lab.visit(team.tess, "ann")
    move_clock(7m)
    (ended, changed) = simulate(only: [], () => {
      tasks.all(() => lab.end(team.tess, begun, "helped"), () => lab.set_stuck_after(team.prof, 3))
    })

    expect changed.status() == 200
    if ended.status() == 200 {
      expect outcomes(lab, team.uma) == "tess helped after 7"
    } else {
      expect refusal(ended) == "409 visit_ended"
        and outcomes(lab, team.uma) == "tess lapsed after 7"
    }
  })
}

test "a visit whose time runs out while a longer one is being saved gets no second helper" {
  with_three_failing((lab, team) => {
    expect lab.visit(team.tess, "ann").status() == 201
    move_clock(20m - 1s)
    scenarios.set_disk_fault(:slow(3s))
    (changed, second) = tasks.all(
      () => lab.set_stuck_after(team.prof, 15),
      () => {
        scenarios.wait(2s)
        lab.visit(team.uma, "ann")
      },
    )

    expect changed.status() == 200 and refusal(second) == "409 already_being_helped"
    expect outcomes(lab, team.uma) == "tess open"
  })
}

test "a new time that races the lab's closing is either refused or what it closes with" {
  with_class([], (lab, prof, _) => {
    (changed, closed) = simulate(only: [], () => {
      tasks.all(() => lab.set_stuck_after(prof, 5), () => prof.post("{lab.path}/close", ""))
    })

    if changed.status() != 200 { expect refusal(changed) == "409 lab_closed" }
    expect closed.int_at("stuck_after_minutes") == if changed.status() == 200 { 5 } else { 10 }
    expect prof.get("/labs").json_at("labs.0") == closed.body
  })
}

test "a new time and a new key that race are both kept" {
  with_class(["ann"], (lab, prof, _) => {
    (changed, new_checker) = simulate(only: [], () => {
      tasks.all(() => lab.set_stuck_after(prof, 5), () => scene.new_checker(prof, lab.path))
    })

    expect changed.status() == 200 and prof.get("/labs").int_at("labs.0.stuck_after_minutes") == 5
    TestLab { ..lab, checker: new_checker }.submit("ann", "+-")
  })
}

test "whatever fails, a new time and its lapses are saved together, and kept once acknowledged" {
  with_three_failing((lab, team) => {
    expect lab.visit(team.tess, "ann").status() == 201
    move_clock(7m)
    changed = simulate(() => lab.set_stuck_after(team.prof, 3))

    minutes = team.prof.get("/labs").int_at("labs.0.stuck_after_minutes")
    outcome = visits_page(lab, team.uma).visits[0].outcome
    expect (minutes == 3 and outcome == :lapsed) or (minutes == 10 and outcome is none)
    if changed.end is :status(200) { expect minutes == 3 }
  })
}
