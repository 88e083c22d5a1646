import tasks
import server/scenarios { move_clock }
import ./replies { outcomes, visits_page }
import ./scene { add_person, open_lab, refusal, restart, with_three_failing }

with scenarios

test "a forgotten visit lapses after twice the lab's time, and stays so" {
  with_three_failing((lab, team) => {
    begun = lab.visit(team.tess, "ann")
    move_clock(20m - 1s)
    expect outcomes(lab, team.uma) == "tess open"

    move_clock(each(1s, 121s))
    lapsed = visits_page(lab, team.uma).visits[0]
    expect lapsed.outcome == :lapsed and lapsed.ended_at == lapsed.began_at + 20m
    expect refusal(lab.end(team.tess, begun, "helped")) == "409 visit_ended"
    expect lab.visit(team.tess, "bo").status() == 201 and lab.visit(team.uma, "ann").status() == 201

    move_clock(-10m)
    expect visits_page(lab, team.uma).visits[2] == lapsed
  })
}

test "a visit lapses at the first of its time running out, its lab closing and its helper's removal" {
  with_three_failing((lab, team) => {
    (closing, removal) = each((5, 10), (10, 5), (5, 25), (25, 5), (25, 30), (30, 25))
    expect lab.visit(team.tess, "ann").status() == 201
    for minute in 1..=30 {
      move_clock(1m)
      if minute == closing {
        expect team.prof.post("{lab.path}/close", "").status() == 200
      }

      if minute == removal { expect team.prof.delete("/people/tess").status() == 204 }
    }

    restart()
    expect outcomes(lab, team.uma) == "tess lapsed after {min(min(closing, removal), 20)}"
  })
}

test "a removed helper's visits stay in every lab, and a namesake doesn't get them" {
  with_three_failing((lab, team) => {
    other_lab = open_lab(team.prof)
    other_lab.submit("ann", "-", "x")
    expect lab.end(team.tess, lab.visit(team.tess, "ann"), "helped").status() == 200
    begun = lab.visit(team.tess, "ann")
    expect other_lab.visit(team.tess, "ann").status() == 201
    expect lab.visit(team.uma, "bo").status() == 201

    move_clock(1m)
    expect team.prof.delete("/people/tess").status() == 204
    expect outcomes(lab, team.uma) == "uma open, tess lapsed after 1, tess helped after 0"
    expect outcomes(other_lab, team.uma) == "tess lapsed after 1"

    namesake = add_person(team.prof, "tess", "assistant")
    expect lab.end(namesake, begun, "helped").status() == 403
    expect lab.visit(namesake, "ann").status() == 201
  })
}

test "a visit that races a removal or the lab's closing isn't left open" {
  with_three_failing((lab, team) => {
    (method, path, refused, if_begun) = each(
      ("DELETE", "/people/tess", 401, "tess lapsed after 0"),
      ("DELETE", "/people/ann", 422, ""),
      ("POST", "{lab.path}/close", 409, "tess lapsed after 0"),
    )

    (begun, other) = simulate(
      only: [],
      () => tasks.all(
        () => lab.visit(team.tess, "ann"),
        () => if method == "POST" { team.prof.post(path, "") } else { team.prof.delete(path) },
      ),
    )

    expect other.status() == if method == "POST" { 200 } else { 204 }
    expect begun.status() == 201 or begun.status() == refused
    expect outcomes(lab, team.uma) == if begun.status() == 201 { if_begun } else { "" }
  })
}
