import tasks
import server/scenarios { move_clock, stored_rows }
import ./replies { outcomes, statuses, visits_page }
import ./scene {
  TestLab, add_person, log_in, open_lab, refusal, restart, with_idempotency_key, with_three_failing,
}

with scenarios

// Writes the list as in "uma to bo, tess to ann".
fn pairs(page: VisitsView) -> Text {
  page.visits.map(visit => "{visit.helper} to {visit.student}").join(", ")
}

test "a visit keeps its helper and its student from another, in that lab alone" {
  with_three_failing((lab, team) => {
    begun = lab.visit(team.tess, "ANN")
    expect begun.status() == 201 and begun.text_at("student") == "ann"
    expect begun.text_at("exercise") == "x" and begun.text_at("helper") == "tess"
    expect team.uma.get("{lab.path}/visits").body == "\{\"total\":1,\"visits\":[{begun.body}]}"

    lab.submit("ann", "-", "y")
    expect refusal(lab.visit(team.tess, each("ann", "bo"))) == "409 already_helping"
    expect refusal(lab.visit(team.uma, "ann", each("x", "y"))) == "409 already_being_helped"

    other_lab = open_lab(team.prof)
    other_lab.submit("ann", "-", "x")
    expect other_lab.visit(team.tess, "ann").status() == 201
    expect visits_page(lab, team.uma).total == 1
  })
}

test "a visit is refused for the first reason that applies" {
  with_three_failing((lab, team) => {
    expect lab.visit(team.tess, "ann").status() == 201
    for name in ["nobody", "uma", "", "n".repeat(60_000)] {
      expect refusal(lab.visit(team.tess, name, "y")) == "422 unknown_student"
    }

    for exercise in ["y", "X", "", "x".repeat(60_000)] {
      expect refusal(lab.visit(team.tess, "ann", exercise)) == "422 no_attempt"
    }

    expect team.prof.post("{lab.path}/close", "").status() == 200
    expect refusal(lab.visit(team.tess, "nobody")) == "409 lab_closed"
    for body in [`{"student":"bo"}`, `{"exercise":"x"}`] {
      expect team.tess.post("{lab.path}/visits", body).status() == 400
    }

    expect TestLab { ..lab, path: "/labs/nowhere" }.visit(team.tess, "bo").status() == 404
    expect team.tess.get("/labs/nowhere/visits").status() == 404
  })
}

test "a student who is named in the query doesn't get another a visit" {
  scene.with_class(["ann", "bo"], (lab, _, tess) => {
    lab.submit("ann", "+- -+ +- -+", "x")
    move_clock(1m)
    lab.submit("bo", "+- -+ +- -+", "x")
    to_bo = `{"student":"bo","exercise":"x"}`
    for (query, body) in [
      ("student=bo&exercise=x", ""),
      ("student=bo", `{}`),
      ("exercise=x", to_bo),
    ] {
      expect tess.post("{lab.path}/visits?{query}", body).status() == 400
    }

    stuck = tess.get("{lab.path}/stuck")
    expect visits_page(lab, tess).total == 0
    expect [0, 1].map(at => stuck.text_at("stuck.{at}.status")) == ["waiting", "waiting"]
    expect tess.post("{lab.path}/visits", to_bo).status() == 201
    expect pairs(visits_page(lab, tess, "?student=bo")) == "tess to bo"
  })
}

test "a student in the query is refused after the caller is checked, and before the lab" {
  scene.with_class(["ann"], (lab, _, tess) => {
    lab.submit("ann", "+-", "x")
    expect log_in("ann").post("{lab.path}/visits?student=bo", "").status() == 403
    for path in [lab.path[..], "/labs/nowhere"] {
      expect tess.post("{path}/visits?student=bo", "").status() == 400
    }
  })
}

// Ways to write `student` or `exercise` in a query, with any kind of value or none.
fn misplaced_queries() -> List<Text> {
  var queries = List<Text>()
  for name in ["student", "exercise", "%73tudent"] {
    for value in ["=bo", "=", "", "=%FF", "=%"] {
      queries.extend(["{name}{value}", "other=1&{name}{value}", "{name}{value}&{name}=x"])
    }
  }

  queries
}

test "a visit goes to the student who was named, or is refused for naming them in the query" {
  with_three_failing((lab, team) => {
    move_clock(11m)
    to_bo = `{"student":"bo","exercise":"x"}`
    for query in misplaced_queries() {
      for body in [
        "",
        `{}`,
        to_bo,
        `{"student":"nobody","exercise":"x"}`,
        `{"student":"bo"}`,
        "[",
      ] {
        reply = team.tess.post("{lab.path}/visits?{query}", body)
        expect reply.status() == 400 and reply.text_at("message").contains("go in the body")
      }
    }

    expect team.tess.post("{lab.path}/visits?for=student", to_bo).status() == 201
    expect pairs(visits_page(lab, team.uma)) == "tess to bo"

    expect team.tess.post("{lab.path}/visits?student=cy", "").status() == 400
    expect team.prof.post("{lab.path}/close", "").status() == 200
    expect team.tess.post("{lab.path}/visits?student=cy", "").status() == 400
  })
}

test "visits are listed newest first, in pages and by student" {
  with_three_failing((lab, team) => {
    expect lab.visit(team.tess, "bo").status() == 201
    move_clock(-5m)
    expect lab.visit(team.uma, "ann").status() == 201
    expect lab.visit(team.prof, "cy").status() == 201
    expect pairs(visits_page(lab, team.tess)) == "prof to cy, uma to ann, tess to bo"

    first = visits_page(lab, team.tess, "?limit=2")
    expect pairs(first) == "prof to cy, uma to ann" and first.total == 3 and first.next == 2
    second = visits_page(lab, team.tess, "?limit=2&skip=2")
    expect pairs(second) == "tess to bo" and second.total == 3 and second.next is none
    expect visits_page(lab, team.tess, "?skip={1 << 56}")
      == VisitsView { total: 3, visits: [], next: none }
    expect team.tess.get("{lab.path}/visits?limit=201").status() == 400

    anns = visits_page(lab, team.tess, "?student=ANN")
    expect pairs(anns) == "uma to ann" and anns.total == 1
    for name in ["nobody", "uma"] {
      expect visits_page(lab, team.tess, "?student={name}").total == 0
    }
  })
}

test "removing a student or a lab removes their visits, and no others" {
  with_three_failing((lab, team) => {
    other_lab = open_lab(team.prof)
    for student in ["ann", "bo"] { other_lab.submit(student, "-", "x") }
    for each_lab in [lab, other_lab] {
      expect each_lab.visit(team.tess, "ann").status() == 201
      expect each_lab.visit(team.uma, "bo").status() == 201
    }

    expect team.prof.delete("/people/ann").status() == 204
    for each_lab in [lab, other_lab] {
      expect pairs(visits_page(each_lab, team.tess)) == "uma to bo"
    }

    expect team.prof.delete(lab.path).status() == 204
    expect stored_rows("visits").size == 1 and visits_page(other_lab, team.tess).total == 1
  })
}

test "of two who name one student at once, one gets the visit" {
  with_three_failing((lab, team) => {
    helpers = [team.tess, team.uma]
    replies = simulate(only: [], () => tasks.map_index(2, at => lab.visit(helpers[at], "ann")))
    refused = replies.filter(reply => reply.status() != 201).map(reply => refusal(reply))
    expect refused == ["409 already_being_helped"] and visits_page(lab, team.prof).total == 1
  })
}

test "a helper who names two students at once gets one" {
  with_three_failing((lab, team) => {
    students = ["ann", "bo"]
    replies = simulate(only: [], () => tasks.map_index(2, at => lab.visit(team.tess, students[at])))
    refused = replies.filter(reply => reply.status() != 201).map(reply => refusal(reply))
    expect refused == ["409 already_helping"] and visits_page(lab, team.prof).total == 1
  })
}

test "ending a visit frees its helper and its student, and is final" {
  with_three_failing((lab, team) => {
    begun = lab.visit(team.tess, "ann")
    move_clock(2m)
    (outcome, note) = (each("helped", "away", "cancelled"), each(none, some("é".repeat(250))))
    ended = lab.end(team.tess, begun, outcome, note)
    visit = json.decode<VisitView>(ended.body)
    expect ended.text_at("outcome") == outcome and visit.note == note
    expect ((visit.ended_at else panic("it's open")) - visit.began_at).seconds() == 120

    for staff in [team.tess, team.prof] {
      expect refusal(lab.end(staff, begun, "helped", "again")) == "409 visit_ended"
    }

    expect lab.end(team.uma, begun, "helped").status() == 403
    expect visits_page(lab, team.uma).visits == [visit]
    expect lab.visit(team.tess, "bo").status() == 201 and lab.visit(team.uma, "ann").status() == 201
  })
}

test "a student can't see or affect their visit, and only its helper or an instructor ends it" {
  with_three_failing((lab, team) => {
    move_clock(3m)
    ann = log_in("ann")
    before = ann.get("{lab.path}/progress").body
    begun = lab.visit(team.tess, "ann")
    expect begun.status() == 201 and ann.get("{lab.path}/progress").body == before
    expect lab.visit(ann, "ann").status() == 403 and lab.end(ann, begun, "helped").status() == 403
    expect ann.get("{lab.path}/visits").status() == 403
    expect lab.visit(lab.checker, "bo").status() == 401
    expect lab.end(lab.checker, begun, "helped").status() == 401
    expect refusal(lab.visit(team.uma, "bo", "y")) == "422 no_attempt"

    lab.submit("ann", "++", "x")
    expect team.tess.get("{lab.path}/visits").json_at("visits.0") == begun.body
    expect lab.end(team.uma, begun, "helped").status() == 403
    expect lab.end(team.tess, begun, "lapsed").status() == 400
    for note in ["", "n".repeat(501), "é".repeat(251)] {
      expect lab.end(team.tess, begun, "helped", note).status() == 400
    }

    expect open_lab(team.prof).end(team.tess, begun, "helped").status() == 404
    for id in ["nothing", "n".repeat(4000)] {
      expect team.tess.post("{lab.path}/visits/{id}/end", `{"outcome":"helped"}`).status() == 404
    }

    ended = lab.end(team.prof, begun, "helped")
    expect ended.text_at("outcome") == "helped" and ended.text_at("helper") == "tess"
  })
}

test "of two who end a visit at once, one decides its outcome" {
  with_three_failing((lab, team) => {
    (begun, staff, chosen) =
      (lab.visit(team.tess, "ann"), [team.tess, team.prof], ["helped", "away"])
    replies =
      simulate(only: [], () => tasks.map_index(2, at => lab.end(staff[at], begun, chosen[at])))
    refused = replies.filter(reply => reply.status() != 200).map(reply => refusal(reply))
    saved = team.uma.get("{lab.path}/visits").json_at("visits.0")
    expect refused == ["409 visit_ended"] and replies.any(reply => reply.body == saved)
  })
}

// This runs many times, with a crash, a power loss, a full disk or a failed sync at each step.
test "whatever fails, an acknowledged visit or ending is kept, and a retry doesn't count twice" {
  with_three_failing((lab, team) => {
    to_ann = lab.visit(team.tess, "ann")
    (tess, uma) = (with_idempotency_key(team.tess, "end"), with_idempotency_key(team.uma, "begin"))
    (ended, begun) = simulate(() => {
      tasks.all(() => lab.end(tess, to_ann, "helped", "off by one"), () => lab.visit(uma, "bo"))
    })

    saved = team.prof.get("{lab.path}/visits")
    if ended.end is :status(200) { expect saved.body.contains(ended.body) }
    if begun.end is :status(201) { expect saved.body.contains(begun.body) }

    expect lab.end(tess, to_ann, "helped", "off by one").status() == 200
    expect lab.visit(uma, "bo").status() == 201
    expect pairs(visits_page(lab, team.prof)) == "uma to bo, tess to ann"
  })
}

test "each helper who asks for the next student gets the first who is waiting" {
  with_three_failing((lab, team) => {
    move_clock(3m)
    expect refusal(lab.visit_next(team.tess)) == "409 nobody_waiting"
    move_clock(8m)
    expect lab.visit_next(team.tess).text_at("student") == "ann"
    expect lab.visit_next(team.uma).text_at("student") == "bo"
    if each(false, true) { restart() }

    expect statuses(lab, team.prof)
      == "cy waiting, ann being_helped by tess, bo being_helped by uma"
    expect refusal(lab.visit(team.tess, "cy")) == "409 already_helping"
    expect refusal(lab.visit(team.prof, "ANN")) == "409 already_being_helped"
    expect outcomes(lab, team.prof) == "uma open, tess open"
  })
}

test "asking for the next passes over the seen and the away, but not one who has moved on" {
  with_three_failing((lab, team) => {
    move_clock(11m)
    lab.submit("ann", "+", "y")
    for (student, outcome) in [("bo", "helped"), ("cy", "away")] {
      begun = lab.visit_next(team.tess)
      expect begun.text_at("student") == student
        and lab.end(team.tess, begun, outcome).status() == 200
    }

    // The body may be left out.
    last = team.tess.post("{lab.path}/visits", "")
    expect last.text_at("student") == "ann" and last.text_at("exercise") == "x"
    expect refusal(lab.visit_next(team.tess)) == "409 already_helping"
    expect refusal(lab.visit_next(team.uma)) == "409 nobody_waiting"
  })
}

test "helpers who ask for the next all at once get a student each" {
  with_three_failing((lab, team) => {
    move_clock(11m)
    helpers = [team.tess, team.uma, team.prof]
    replies = simulate(only: [], () => tasks.map_index(3, at => lab.visit_next(helpers[at])))
    expect replies.map(reply => reply.text_at("student")).sorted() == ["ann", "bo", "cy"]
    expect refusal(lab.visit_next(add_person(team.prof, "val", "assistant")))
      == "409 nobody_waiting"
  })
}
