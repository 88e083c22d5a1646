// The routes that manage lab sessions.
import error
import json { Json }
import server/api_keys
import server/http { Created, Reply, Request, Response, SignedIn }
import server/verbs { Verbs }
import ./access { Instructor, Viewer }
import ./lapses
import ./lookup
import ./paging { PageSize }
import ./state { database, Lab, State, StuckMinutes, Title }

pub fn add_routes(edit router: http.Router<Text>) {
  router.read("GET /labs", list)
  router.write("POST /labs", open)
  router.write("PUT /labs/:lab/stuck_after", set_stuck_after)
  router.write("POST /labs/:lab/close", close)
  router.write("DELETE /labs/:lab", remove)
}

data LabView is Json {
  id: Text,
  title: Text,
  stuck_after_minutes: Int,
  opened_at: Moment,
  closed_at: Moment?,
}

fn view(id: Str, lab: Lab) -> LabView {
  LabView {
    id,
    title: lab.title,
    stuck_after_minutes: lab.stuck_after_minutes,
    opened_at: lab.opened_at,
    closed_at: lab.closed_at,
  }
}

// Labs are stored in order, so a page starts from a key and not from a rank.
data LabsQuery is http.Query { from: Text = "", limit: PageSize = 50 }
data LabsView is Json { labs: List<LabView>, next: Text? }

// The newest come first.
fn list(_: SignedIn<Text>, request: Request, wanted: LabsQuery) -> LabsView {
  database.read(request, state => {
    page = state.labs.all().reversed().page(wanted.from, wanted.limit, (id, lab) => view(id, lab))
    LabsView { labs: page.items, next: page.next }
  })
}

data NewLab is Json { title: Title, stuck_after_minutes: StuckMinutes = 10 }

fn open(instructor: Instructor, request: Request, new: NewLab) -> Response {
  database.write(request, instructor.caller, (state, tx) => {
    id = tx.new_id()
    lab = Lab { title: new.title, stuck_after_minutes: new.stuck_after_minutes, opened_at: tx.now }
    state.labs.insert(id, lab)
    Created(view(id, lab)).respond()
  })
}

// Returns the lab with its new time. Reports are worked out from that whenever they're asked for.
fn retime(edit state: State, viewer: Viewer, lab: Str, minutes: StuckMinutes, now: Moment) -> Lab {
  spec was = (old state).labs.row(lab)
  claim if viewer.is_staff { succeeds == (was is some(found) and found.closed_at is none) }
  claim if succeeds {
    was is some(found)
      and result == Lab { ..found, stuck_after_minutes: minutes }
      and state.labs.row(lab) == result
      and state.labs.differs_only_at(old state.labs, lab)
  }

  // Nobody's timer starts again, and no result changes.
  claim identical(state.progress, old state.progress)
    and identical(state.exercises, old state.exercises)
  claim if was?.stuck_after_minutes == minutes { identical(state, old state) }

  // A visit that had ended reads as it did, even if its lapse hadn't been saved.
  claim if succeeds and was is some(found) {
    every id: Text {
      if access.stored_visit(old state, (lab, id))?.as_of(found, now) is some(visit)
          and visit.ending is not none {
        access.stored_visit(state, (lab, id))?.as_of(result, now) == visit
      }
    }
  }

  var row = lookup.lab_if_open(state, lab)
  if row.stuck_after_minutes == minutes { return row }

  row.stuck_after_minutes = minutes
  lapses.before_new_time(edit state, viewer, lab, row, now)
  state.labs.put(lab, row)
  row
}

data NewTime is Json { stuck_after_minutes: StuckMinutes }

fn set_stuck_after(instructor: Instructor, request: Request, lab: Str, new: NewTime) -> Response {
  database.write(request, instructor.caller, (state, tx) => {
    viewer = access.viewer_for(instructor.caller)
    http.json_of(200, view(lab, retime(edit state, viewer, lab, new.stuck_after_minutes, tx.now)))
  })
}

// Closing a lab again keeps the first time.
fn close(instructor: Instructor, request: Request, lab: Str) -> Response {
  database.write(request, instructor.caller, (state, tx) => {
    var row = error.found(state.labs.get(lab))
    if row.closed_at is none { row.closed_at = tx.now }
    state.labs.put(lab, row)
    http.json_of(200, view(lab, row))
  })
}

fn remove(instructor: Instructor, request: Request, lab: Str) -> Response {
  database.write(request, instructor.caller, (state, tx) => {
    _ = error.found(state.labs.get(lab))
    state.remove_lab(lab)
    api_keys.revoke_team_keys(edit tx, lab)
    http.empty(204)
  })
}
