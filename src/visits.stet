// The routes by which staff say whom they're helping.
import error
import format
import json { Json }
import url
import server/http { Created, Reply, Request, Response }
import server/members
import server/saved_state { Tx }
import server/verbs { Verbs }
import ./access { Staff }
import ./classes
import ./lapses
import ./lookup
import ./paging { Ranks }
import ./state { database, State, VisitKey, max_visits_per_lab }
import ./stuck_list { StuckList }
import ./visit { Ending, Note, Outcome, Person, Visit }
import ./visit_log

pub fn add_routes(edit router: http.Router<Text>) {
  router.write("POST /labs/:lab/visits", begin)
  router.write("POST /labs/:lab/visits/:id/end", end)
  router.read("GET /labs/:lab/visits", list)
}

pub data VisitView is Json {
  id: Text,
  student: Text,
  exercise: Text,
  helper: Text,
  began_at: Moment,
  ended_at: Moment?,
  outcome: Outcome?,
  note: Text?,
}

fn view(id: Str, visit: Visit) -> VisitView {
  VisitView {
    id,
    student: visit.student.name,
    exercise: visit.exercise,
    helper: visit.helper.name,
    began_at: visit.began_at,
    ended_at: visit.ending?.at,
    outcome: visit.ending?.outcome,
    note: visit.ending?.note,
  }
}

fn person(member: members.Member) -> Person { Person { id: member.id, name: member.name } }

// Where a helper is to go.
data Desk { student: Person, exercise: Text }

// Whether a visit in the lab that's stored as open has this helper, or this student.
spec fn is_busy(state: State, lab: Str, helper: Person, student: Person) -> Bool {
  any id: Text {
    access.stored_visit(state, (lab, id)) is some(visit)
      and visit.ending is none
      and (visit.helper.id == helper.id or visit.student.id == student.id)
  }
}

// Saves a new visit. `desk` is none if the helper asked for the next student, and nobody is
// waiting.
fn add(edit state: State, key: VisitKey, helper: Person, desk: Desk?, now: Moment) -> Visit {
  // No student gets a second helper, and no helper a second student.
  claim if succeeds { not is_busy(old state, key.0, helper, result.student) }

  // Anyone else may begin one, while there's room.
  claim if fails and desk is some(wanted) and (old state).visits.count_in(:under(key.0)) < 2000 {
    is_busy(old state, key.0, helper, wanted.student)
  }

  claim if succeeds { (old state).visits.row(key) is none }
  claim if succeeds {
    desk is some(wanted)
      and result
        == Visit { student: wanted.student, exercise: wanted.exercise, helper, began_at: now }
      and access.stored_visit(state, key) == result
      and state.visits.differs_only_at(old state.visits, key)
  }

  lab = key.0
  if state.is_helping(lab, helper.id) {
    fail error.conflict("You're already helping someone.", code: "already_helping")
  }

  Desk { student, exercise } =
    desk else fail error.conflict("Nobody is waiting.", code: "nobody_waiting")
  if state.is_being_helped(lab, student.id) {
    fail error.conflict("Someone is already helping them.", code: "already_being_helped")
  }

  if state.visits.count_under(lab) >= max_visits_per_lab {
    fail error.conflict("The lab has too many visits.", code: "too_many_visits")
  }

  visit = Visit { student, exercise, helper, began_at: now }
  state.visits.insert(key, access.for_staff(visit))
  visit
}

fn desk_of(state: State, tx: Tx, lab: Str, name: Str, exercise: Str) -> Desk {
  student = person(lookup.student_named(tx, name))
  if not state.progress.has((lab, exercise, student.id)) {
    fail error.new(422, "They haven't attempted that exercise.", code: "no_attempt")
  }

  Desk { student, exercise }
}

data NewVisit is Json { student: Text? = none, exercise: Text? = none }
  where (student is none) == (exercise is none), "give both student and exercise, or neither"

// The next student is chosen in the same change that takes them, so two helpers never get the same.
fn begin(
  staff: Staff,
  request: Request,
  lab: Str,
  sent: http.Later<http.Body>,
  body: http.Later<NewVisit>,
) -> Response {
  // Ignoring these would send the helper to the next student, and not to the one whom they named.
  query = request.target().cut('?').1 else ""
  if ["student", "exercise"].any(name => url.find_param(query, name) is not none) {
    fail error.bad_request("The student and exercise go in the body, and not in the query.")
  }

  new = if sent.read().bytes.is_empty() { NewVisit {} } else { body.read() }
  database.write(request, staff, (state, tx) => {
    _ = lookup.lab_if_open(state, lab)
    viewer = access.staff_viewer(staff)
    wanted: (Text, Text)? = match (new.student, new.exercise) {
      (some(student), some(exercise)) => (copy student, copy exercise)
      _ => StuckList(state, viewer, lab, tx.now).first_waiting()
    }

    desk = wanted.map(((student, exercise)) => desk_of(state, tx, lab, student, exercise))
    lapses.before_new_visit(edit state, viewer, lab, tx.now)
    id = tx.new_id()
    visit = add(edit state, (lab, id), person(access.caller_in(tx)), desk, tx.now)
    Created(view(id, visit)).respond()
  })
}

// A visit only lapses by itself.
type ChosenOutcome = helped | away | cancelled
data NewEnding is Json { outcome: ChosenOutcome, note: Note? = none }

fn end(staff: Staff, request: Request, lab: Str, id: Str, new: NewEnding) -> Response {
  database.write(request, staff, (state, tx) => {
    viewer = access.staff_viewer(staff)
    var visit = visit_log.get(state, viewer, (lab, id), tx.now)
    if not access.may_end(tx, visit) { fail error.forbidden() }
    if visit.ending is not none {
      fail error.conflict("The visit has already ended.", code: "visit_ended")
    }

    outcome: Outcome = match new.outcome {
      :helped => :helped
      :away => :away
      :cancelled => :cancelled
    }

    var ending = Ending { at: tx.now, outcome, note: new.note }
    if outcome is :away {
      ending.attempts =
        classes.attempt_counts(classes.in_lab(state, viewer, lab))[visit.student.name]
    }

    visit.ending = ending
    state.visits.put((lab, id), access.for_staff(visit))
    http.json_of(200, view(id, visit))
  })
}

data VisitsQuery is http.Query { student: Text? = none, ranks: format.Flat<Ranks> }
pub data VisitsView is Json { total: Int, visits: List<VisitView>, next: Int? }

// The newest come first.
fn list(staff: Staff, request: Request, lab: Str, wanted: VisitsQuery) -> VisitsView {
  student = if wanted.student is some(name) { database.members().by_name(name) } else { none }
  now = Clock.now()
  database.read(request, state => {
    _ = error.found(state.labs.get(lab))
    var found = visit_log.oldest_first(state, access.staff_viewer(staff), lab, now)
    if wanted.student is not none {
      found.retain(((_, visit)) => student?.id == visit.student.id)
    }

    found.reverse()

    ranks = wanted.ranks.value
    page = ranks.of(found)
    VisitsView {
      total: found.size,
      visits: page.map(((key, visit)) => view(key.1, visit)),
      next: ranks.next(page.size, found.size),
    }
  })
}
