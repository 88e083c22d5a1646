// Runs the built server on real sockets and files. It starts in an empty folder, with the program's
// path in PROGRAM, a free port in PORT, and its address in URL.
import exec
import json { Json }
import settings
import web

data Login is Json { name: Text, password: Text }
data Session is Json { token: Text }
data Lab is Json { id: Text }

const password = "a long password"

// Starts the server, and waits until it says that it's ready.
fn start() -> exec.Child {
  program = settings.program("PROGRAM") else panic("PROGRAM isn't set")
  options = exec.Start {
    output: :pipe,
    error: :inherit,
    overrides: exec.any_environment(),
    env: [
      exec.Variable { name: "INSTRUCTOR_NAME", value: "prof" },
      exec.Variable { name: "INSTRUCTOR_PASSWORD", value: password },
    ],
  }

  :started(server) = exec.start(program, options) else panic("the server didn't start")
  if Exec.stream(server, :output)?.next() is none { panic("the server didn't start") }
  server
}

fn main() {
  url = settings.url("URL") else panic("URL isn't set")
  var prof = web.Client { site: web.site(url) }, server = start()
  session = prof.post_json<Session>("/login", json.encode(Login { name: "prof", password }))
  prof.auth = web.bearer_from_secret(copy session.token, url)
  _ = prof.post_json<Lab>("/labs", `{"title":"Week 1"}`)

  if exec.stop(server, :term, 10s) is not :exited(0) { panic("the server didn't stop cleanly") }
}
