// Tests of the whole server, which find each route by themselves.
import json
import server/access_test { Customer }
import server/request_search
import server/scenarios { Reply, TestClient, anonymous, as_user, wait }
import server/two_worlds
import ./scene { TestLab, add_person, log_in, open_lab, with_server }

// The student changes their password, which shows these tests how to call that route.
fn add_student(prof: TestClient, name: Str) -> TestClient {
  change = json.object().put("password", "{name} password").put("new_password", "{name} password")
  as_user(name).with_login(add_person(prof, name).post("/password", change.finish()))
}

// A customer here is one student, who has made attempts in a lab and been visited. Returns its
// checker too.
fn set_up(name: Str) -> (Customer, TestClient) {
  prof = log_in("prof")
  student = add_student(prof, name)
  lab = open_lab(prof)
  lab.submit(name, "! -- +-")
  for outcome in ["cancelled", "away", "helped"] {
    expect lab.end(prof, lab.visit(prof, name, "sort"), outcome, "a note on {name}").status() == 200
  }

  expect lab.visit(prof, name, "sort").status() == 201
  for report in ["groups", "order"] { _ = prof.get("{lab.path}/{report}?exercise=sort") }
  customer = Customer {
    people: [student],
    staff: [prof, add_person(prof, "{name}-assistant", "assistant")],
    staff_only: ["/people/*", "POST /labs", "/labs/:lab/* except /labs/:lab/progress"],
  }

  (customer, lab.checker)
}

// The checker isn't listed, since its key ends when the test has the instructor issue another.
fn set_up_customer(name: Str) -> Customer { set_up(name).0 }

test "each route keeps students apart" with scenarios {
  set_time_limit(5m)

  // A lab belongs to no student, so any of them may list it, and ask for their own progress in it.
  access_test.run(with_server, set_up_customer, [
    :shared("GET /labs"),
    :shared_input("GET /labs/:lab/progress", "lab"),
  ])
}

// The search only sends requests as `people`.
fn set_up_everyone(name: Str) -> Customer {
  (customer, checker) = set_up(name)
  Customer { people: customer.staff + [checker] + customer.people }
}

test "no sequence of requests breaks a rule" (seed: request_search.Seed) with scenarios {
  set_time_limit(120s)
  request_search.run(with_server, seed, set_up_everyone)
}

// This runs twice, and Ann makes her attempt in only one run. Then Bo and a guest try every route,
// and the test fails if they're sent anything different.
test "no other student can tell what Ann has submitted" with scenarios {
  two_worlds.run(with_server, worlds => {
    prof = log_in("prof")
    (ann, bo, lab) = (add_person(prof, "ann"), add_student(prof, "bo"), open_lab(prof))
    _ = worlds.secretly(
      owner: ann,
      outsiders: [bo, anonymous()],
      () => lab.post(scene.attempt_json("ann", "--+")),
    )
    lab.submit("bo", "+--")
  })
}

const classmates: List<Str> = ["ann", "cy", "di"]

// Has the classmates form an order, a group and two obstacles, with Ann going in circles. They name
// the checks in another order than Bo does, and use a check and an exercise that he doesn't.
fn struggle(lab: TestLab, prof: TestClient) -> Reply {
  for student in classmates {
    lab.submit(student, "--+-")
    lab.submit(student, "!", "trees")
  }

  lab.submit("ann", "---- --+- ---- --+-")
  wait(10m)
  expect prof.get("{lab.path}/order?exercise=sort").int_at("checks.1.usually_after.size") == 1
  expect prof.get("{lab.path}/obstacles").int_at("total") >= 2
  lab.post(scene.attempt_json("ann", "!"))
}

fn finish(lab: TestLab) -> Reply {
  for student in classmates { lab.submit(student, "+-- ++- +++") }
  wait(10m)
  lab.post(scene.attempt_json("ann", "+++"))
}

// Bo fails every check, so his classmates decide which one he's stuck at, who shares his group and
// whether he's part of an obstacle. He mustn't be able to tell any of that.
test "a stalled student can't tell how the rest of the class is doing" with scenarios {
  set_time_limit(5m)
  (is_bo_first, do_others_submit) = (each(false, true), each(false, true))
  two_worlds.run(with_server, worlds => {
    prof = log_in("prof")
    (people, bo) = (classmates.map(name => add_person(prof, name)), add_student(prof, "bo"))
    (owner, outsiders, lab) = (people[0], [bo, anonymous()], open_lab(prof))
    if is_bo_first { lab.submit("bo", "---") }
    _ = if do_others_submit {
      worlds.secretly_either(owner, outsiders, () => struggle(lab, prof), () => finish(lab))
    } else {
      worlds.secretly(owner, outsiders, () => struggle(lab, prof))
    }

    _ = bo.get("{lab.path}/progress")
    lab.submit("bo", "--- !")
    wait(10m)
    expect bo.get("{lab.path}/progress").json_at("exercises.0.stuck_because") == `["stalled"]`
    worlds.also_get(["{lab.path}/groups?exercise=sort", "{lab.path}/order?exercise=sort"])
  })
}
