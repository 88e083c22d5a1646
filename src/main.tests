// Tests of the whole server, which find each route by themselves.
import server/access_test { Customer }
import server/request_search
import server/scenarios
import ./scene { add_person, log_in, open_lab, with_server }

// A customer here is one student, who has made attempts in a lab.
fn set_up_customer(name: Str) -> Customer {
  prof = log_in("prof")
  _ = add_person(prof, name)
  student = scenarios.as_user(name).with_login(
    log_in(name)
      .post("/password", "\{\"password\":\"{name} password\",\"new_password\":\"{name} password\"}")
  )
  lab = open_lab(prof)
  lab.submit(name, "! -- +-")
  Customer { people: [prof, lab.checker, student] }
}

test "no sequence of requests breaks a rule" (seed: request_search.Seed) with scenarios {
  request_search.run(with_server, seed, set_up_customer)
}
