// The routes that manage lab sessions.
import json { Json }
import server/http { Created, Reply, Request, Response, SignedIn }
import server/verbs { Verbs }
import ./access { Instructor }
import ./state { database, Lab, StuckMinutes, Title }

pub fn add_routes(edit router: http.Router<Text>) {
  router.read("GET /labs", list)
  router.write("POST /labs", open)
}

data LabView is Json { id: Text, title: Text, stuck_after_minutes: Int, opened_at: Moment }

fn view(id: Str, lab: Lab) -> LabView {
  LabView {
    id,
    title: lab.title,
    stuck_after_minutes: lab.stuck_after_minutes,
    opened_at: lab.opened_at,
  }
}

type PageSize = Int where 1 <= it <= 200
data Wanted is http.Query { from: Text = "", limit: PageSize = 50 }
data LabsView is Json { labs: List<LabView>, next: Text? }

// The newest come first.
fn list(_: SignedIn<Text>, request: Request, wanted: Wanted) -> LabsView {
  database.read(request, state => {
    page = state.labs.all().reversed().page(wanted.from, wanted.limit, (id, lab) => view(id, lab))
    LabsView { labs: page.items, next: page.next }
  })
}

data NewLab is Json { title: Title, stuck_after_minutes: StuckMinutes = 10 }

fn open(instructor: Instructor, request: Request, new: NewLab) -> Response {
  database.write(request, instructor.caller, (state, tx) => {
    id = tx.new_id()
    lab = Lab { title: new.title, stuck_after_minutes: new.stuck_after_minutes, opened_at: tx.now }
    state.labs.insert(id, lab)
    Created(view(id, lab)).respond()
  })
}
