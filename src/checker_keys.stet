// The route that gives a lab's checker its key.
import error
import json
import server/account
import server/api_keys
import server/auth
import server/http { Request, Response }
import server/members
import server/verbs { Verbs }
import ./access { Instructor }
import ./state { database }

pub fn add_routes(edit router: http.Router<Text>) {
  router.with(members.slow, group => group.write("POST /labs/:lab/key", issue_key))
}

// A request that's sent with a key has this and the key's id as its caller's id.
const key_caller = "key:"

// The library takes a password that isn't text, such as a number, to be left out.
fn has_password_field(body: [u8]) -> Bool {
  doc = json.parse(body) catch _ { return false }
  doc.root().get("password") is some(field) and field.value() is not :null
}

// A lab has one key at a time. A new one replaces the last, which ends that one and takes over its
// idempotency keys. The instructor may leave out their password for ten minutes after logging in.
fn issue_key(instructor: Instructor, request: Request, lab: Str, sent: http.Body) -> Response {
  password = account.password_if_sent(request)

  // The library doesn't check a password during its grace, so one that's sent gets none.
  password_grace = if password is not none or has_password_field(sent.bytes) { 0s } else { 10m }
  last = database.state().labs.get(lab)?.checker
  api_keys.create(
    request,
    instructor.caller,
    password,
    "checker",
    database,
    password_grace,
    (state, _, key) => {
      var row = error.found(state.labs.get(lab))
      if row.checker != last {
        fail error.conflict("Another key has just been issued.", code: "key_changed")
      }

      row.checker = key_caller + key.id
      state.labs.put(lab, row)
      http.json(201, json.object().put("lab", lab).finish())
    },
    rights: :team(lab),
    replaces: last.map(caller => auth.Replaces { id: caller.trim_prefix(key_caller) }),
  )
}
