import tasks
import server/scenarios { TestClient, kill, move_clock, start, stored_rows }
import ./scene { TestLab, log_in, open_lab, refusal, with_three_failing }

with scenarios

fn listed(lab: TestLab, staff: TestClient, query: Str = "") -> VisitsView {
  json.decode<VisitsView>(staff.get("{lab.path}/visits{query}").body)
}

// Writes the list as in "uma to bo, tess to ann".
fn who(page: VisitsView) -> Text {
  page.visits.map(visit => "{visit.helper} to {visit.student}").join(", ")
}

test "a visit keeps its helper and its student from another, in that lab alone" {
  with_three_failing((lab, team) => {
    begun = lab.visit(team.tess, "ANN")
    expect begun.status() == 201 and begun.text_at("student") == "ann"
    expect begun.text_at("exercise") == "x" and begun.text_at("helper") == "tess"
    expect team.uma.get("{lab.path}/visits").body == "\{\"total\":1,\"visits\":[{begun.body}]}"

    lab.submit("ann", "-", "y")
    expect refusal(lab.visit(team.tess, each("ann", "bo"))) == "409 already_helping"
    expect refusal(lab.visit(team.uma, "ann", each("x", "y"))) == "409 already_being_helped"

    other_lab = open_lab(team.prof)
    other_lab.submit("ann", "-", "x")
    expect other_lab.visit(team.tess, "ann").status() == 201
    expect listed(lab, team.uma).total == 1
  })
}

test "a visit is refused for the first reason that applies" {
  with_three_failing((lab, team) => {
    expect lab.visit(team.tess, "ann").status() == 201
    for name in ["nobody", "uma", "", "n".repeat(60_000)] {
      expect refusal(lab.visit(team.tess, name, "y")) == "422 unknown_student"
    }

    for exercise in ["y", "X", "", "x".repeat(60_000)] {
      expect refusal(lab.visit(team.tess, "ann", exercise)) == "422 no_attempt"
    }

    expect team.prof.post("{lab.path}/close", "").status() == 200
    expect refusal(lab.visit(team.tess, "nobody")) == "409 lab_closed"
    for body in [`{"student":"bo"}`, `{"exercise":"x"}`] {
      expect team.tess.post("{lab.path}/visits", body).status() == 400
    }

    expect TestLab { ..lab, path: "/labs/nowhere" }.visit(team.tess, "bo").status() == 404
    expect team.tess.get("/labs/nowhere/visits").status() == 404
  })
}

test "visits are listed newest first, in pages and by student" {
  with_three_failing((lab, team) => {
    expect lab.visit(team.tess, "bo").status() == 201
    move_clock(-5m)
    expect lab.visit(team.uma, "ann").status() == 201
    expect lab.visit(team.prof, "cy").status() == 201
    expect who(listed(lab, team.tess)) == "prof to cy, uma to ann, tess to bo"

    first = listed(lab, team.tess, "?limit=2")
    expect who(first) == "prof to cy, uma to ann" and first.total == 3 and first.next == 2
    second = listed(lab, team.tess, "?limit=2&skip=2")
    expect who(second) == "tess to bo" and second.total == 3 and second.next is none
    expect listed(lab, team.tess, "?skip={1 << 56}")
      == VisitsView { total: 3, visits: [], next: none }
    expect team.tess.get("{lab.path}/visits?limit=201").status() == 400

    anns = listed(lab, team.tess, "?student=ANN")
    expect who(anns) == "uma to ann" and anns.total == 1
    for name in ["nobody", "uma"] { expect listed(lab, team.tess, "?student={name}").total == 0 }
  })
}

test "removing a student or a lab removes their visits, and no others" {
  with_three_failing((lab, team) => {
    other_lab = open_lab(team.prof)
    for student in ["ann", "bo"] { other_lab.submit(student, "-", "x") }
    for each_lab in [lab, other_lab] {
      expect each_lab.visit(team.tess, "ann").status() == 201
      expect each_lab.visit(team.uma, "bo").status() == 201
    }

    expect team.prof.delete("/people/ann").status() == 204
    for each_lab in [lab, other_lab] { expect who(listed(each_lab, team.tess)) == "uma to bo" }

    expect team.prof.delete(lab.path).status() == 204
    expect stored_rows("visits").size == 1 and listed(other_lab, team.tess).total == 1
  })
}

test "of two who name one student at once, one gets the visit" {
  with_three_failing((lab, team) => {
    helpers = [team.tess, team.uma]
    replies = simulate(only: [], () => tasks.map_index(2, at => lab.visit(helpers[at], "ann")))
    refused = replies.filter(reply => reply.status() != 201).map(reply => refusal(reply))
    expect refused == ["409 already_being_helped"] and listed(lab, team.prof).total == 1
  })
}

test "a helper who names two students at once gets one" {
  with_three_failing((lab, team) => {
    students = ["ann", "bo"]
    replies = simulate(only: [], () => tasks.map_index(2, at => lab.visit(team.tess, students[at])))
    refused = replies.filter(reply => reply.status() != 201).map(reply => refusal(reply))
    expect refused == ["409 already_helping"] and listed(lab, team.prof).total == 1
  })
}
