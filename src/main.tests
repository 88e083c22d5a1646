// Tests of the whole server, which find each route by themselves.
import json
import server/access_test { Customer }
import server/request_search
import server/scenarios { TestClient, anonymous, as_user }
import server/two_worlds
import ./scene { add_person, log_in, open_lab, with_server }

// A customer here is one student, who has made attempts in a lab. Returns its checker too.
fn set_up(name: Str) -> (Customer, TestClient) {
  prof = log_in("prof")
  change = json.object().put("password", "{name} password").put("new_password", "{name} password")
  student = as_user(name).with_login(add_person(prof, name).post("/password", change.finish()))
  lab = open_lab(prof)
  lab.submit(name, "! -- +-")
  for report in ["groups", "order"] { _ = prof.get("{lab.path}/{report}?exercise=sort") }
  customer = Customer {
    people: [student],
    staff: [prof, add_person(prof, "{name}-assistant", "assistant")],
    staff_only: ["/people/*", "POST /labs", "/labs/:lab/* except /labs/:lab/progress"],
  }

  (customer, lab.checker)
}

// The checker isn't listed, since its key ends when the test has the instructor issue another.
fn set_up_customer(name: Str) -> Customer { set_up(name).0 }

test "each route keeps students apart" with scenarios {
  set_time_limit(5m)

  // A lab belongs to no student, so any of them may list it, and ask for their own progress in it.
  access_test.run(with_server, set_up_customer, [
    :shared("GET /labs"),
    :shared_input("GET /labs/:lab/progress", "lab"),
  ])
}

// The search only sends requests as `people`.
fn set_up_everyone(name: Str) -> Customer {
  (customer, checker) = set_up(name)
  Customer { people: customer.staff + [checker] + customer.people }
}

test "no sequence of requests breaks a rule" (seed: request_search.Seed) with scenarios {
  request_search.run(with_server, seed, set_up_everyone)
}

// This runs twice, and Ann makes her attempt in only one run. Then Bo and a guest try every route,
// and the test fails if they're sent anything different.
test "no other student can tell what Ann has submitted" with scenarios {
  two_worlds.run(with_server, worlds => {
    prof = log_in("prof")
    (ann, bo, lab) = (add_person(prof, "ann"), add_person(prof, "bo"), open_lab(prof))
    _ = worlds.secretly(
      owner: ann,
      outsiders: [bo, anonymous()],
      () => lab.post(scene.attempt_json("ann", "--+")),
    )
    lab.submit("bo", "+--")
  })
}
