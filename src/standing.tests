// What a student's visits do to their entries in the stuck list.
import server/scenarios { move_clock }
import ./replies { obstacles_in, outcomes, statuses, tried, who }
import ./scene { add_person, open_lab, refusal, with_three_failing }

with scenarios

test "a helped student is seen for a while, and then waits from the visit's end" {
  with_three_failing((lab, team) => {
    for student in ["di", "ed"] { _ = add_person(team.prof, student) }
    move_clock(11m)
    begun = lab.visit(team.tess, "ann")
    move_clock(1m)
    lab.submit("di", "+-", "x")
    move_clock(1m)
    expect lab.end(team.tess, begun, "helped", "off by one").status() == 200
    expect statuses(lab, team.uma) == "bo waiting, cy waiting, ann seen"
    expect tried(lab, team.uma) == "0, 0, 1 off by one"
    expect team.uma.get("{lab.path}/stuck").int_at("stuck.2.seconds_without_progress") == 900
    expect obstacles_in(lab, team.prof)
      == `[{"exercise":"x","kind":"checks","checks":["b"],"students":["ann","bo","cy"]}]`

    move_clock(1m)
    lab.submit("ed", "+-", "x")
    move_clock(9m - 1s)
    expect statuses(lab, team.uma) == "bo waiting, cy waiting, di waiting, ann seen"
    move_clock(1s)
    expect statuses(lab, team.uma) == "bo waiting, cy waiting, di waiting, ann waiting"
    move_clock(2m)
    expect statuses(lab, team.uma) == "bo waiting, cy waiting, di waiting, ann waiting, ed waiting"
  })
}

test "a student who was away comes last until they make an attempt" {
  with_three_failing((lab, team) => {
    move_clock(11m)
    expect lab.end(team.tess, lab.visit(team.tess, "ann"), "away").status() == 200
    expect lab.end(team.tess, lab.visit(team.tess, "bo"), "cancelled", "called off").status() == 200
    move_clock(27m)
    expect statuses(lab, team.uma) == "bo waiting, cy waiting, ann away"
    expect tried(lab, team.uma) == "0 called off, 0, 0"

    lab.submit("ann", "!", "x")
    expect statuses(lab, team.uma) == "ann waiting, bo waiting, cy waiting"
  })
}

test "only help or a later attempt in the lab ends being away, whatever the clock says" {
  with_three_failing((lab, team) => {
    move_clock(30m)
    begun = lab.visit(team.tess, "ann")
    lab.submit("ann", "+-", "x")
    move_clock(-5m)
    expect lab.end(team.tess, begun, "away", "gone home").status() == 200
    open_lab(team.prof).submit("ann", "+-", "x")
    expect lab.end(team.tess, lab.visit(team.tess, "ann"), "cancelled").status() == 200
    begun_again = lab.visit(team.tess, "ann")
    expect statuses(lab, team.uma) == "bo waiting, cy waiting, ann being_helped by tess"

    move_clock(-5m)
    if each(false, true) {
      expect lab.end(team.tess, begun_again, "helped").status() == 200
      expect statuses(lab, team.uma) == "bo waiting, cy waiting, ann seen"
      expect tried(lab, team.uma) == "0, 0, 1 gone home"
    } else {
      expect lab.end(team.tess, begun_again, "cancelled").status() == 200
      expect statuses(lab, team.uma) == "bo waiting, cy waiting, ann away"

      // By the clock this is before her last attempt at x, but she has still moved on from that.
      lab.submit("ann", "..", "y")
      expect statuses(lab, team.uma) == "bo waiting, cy waiting, ann waiting"
    }
  })
}

test "a student whose visit lapses is waiting again" {
  with_three_failing((lab, team) => {
    move_clock(11m)
    expect lab.visit(team.tess, "ann").status() == 201
    move_clock(20m - 1s)
    expect statuses(lab, team.uma) == "bo waiting, cy waiting, ann being_helped by tess"
    move_clock(121s)
    expect statuses(lab, team.uma) == "ann waiting, bo waiting, cy waiting"
    expect tried(lab, team.uma) == "0, 0, 0"
  })
}

test "a status is the student's, but help and notes are counted for each exercise" {
  with_three_failing((lab, team) => {
    move_clock(1m)
    lab.submit("ann", "..-", "y")
    move_clock(11m)
    begun = lab.visit(team.tess, "ann")
    expect statuses(lab, team.uma)
      == "bo waiting, cy waiting, ann being_helped by tess, ann being_helped by tess"
    expect refusal(lab.visit(team.uma, "ann", "y")) == "409 already_being_helped"

    expect lab.end(team.tess, begun, "helped", "a note").status() == 200
    expect who(team.uma.get("{lab.path}/stuck")) == "bo on x, cy on x, ann on y, ann on x"
    expect statuses(lab, team.uma) == "bo waiting, cy waiting, ann seen, ann seen"
    expect tried(lab, team.uma) == "0, 0, 0, 1 a note"
  })
}

test "removals and closing end visits, and a closed lab keeps its statuses" {
  with_three_failing((lab, team) => {
    move_clock(11m)
    for (helper, student) in [(team.tess, "ann"), (team.uma, "bo"), (team.prof, "cy")] {
      expect lab.visit(helper, student).status() == 201
    }

    move_clock(1m)
    expect team.prof.delete("/people/tess").status() == 204
    expect statuses(lab, team.uma) == "ann waiting, bo being_helped by uma, cy being_helped by prof"
    expect team.prof.delete("/people/bo").status() == 204
    expect outcomes(lab, team.uma) == "prof open, tess lapsed after 1"

    begun = lab.visit(team.uma, "ann")
    move_clock(1m)
    expect lab.end(team.uma, begun, "helped").status() == 200
    move_clock(1m)
    closed = team.prof.post("{lab.path}/close", "")
    expect team.uma.get("{lab.path}/visits").text_at("visits.1.ended_at")
      == closed.text_at("closed_at")
    expect refusal(lab.visit(team.uma, "cy")) == "409 lab_closed"

    move_clock(1h)
    expect statuses(lab, team.uma) == "cy waiting, ann seen"
    expect outcomes(lab, team.uma) == "uma helped after 1, prof lapsed after 3, tess lapsed after 1"
  })
}
