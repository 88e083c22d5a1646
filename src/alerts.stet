// The routes that tell staff where help is needed.
import error
import json { Json }
import server/http { Request }
import server/verbs { Verbs }
import ./access { Instructor, Staff, Viewer }
import ./classes { Class }
import ./obstacles { Obstacle }
import ./order { Order }
import ./progress { Work }
import ./standing { Standing, Status }
import ./state { database, State }
import ./stuck { Reason, Timing, needs_help }
import ./visits

pub fn add_routes(edit router: http.Router<Text>) {
  router.read("GET /labs/:lab/stuck", list_stuck)
  router.read("GET /labs/:lab/obstacles", list_obstacles)
}

// These lists are ranked afresh for each request, so a page is a range of ranks.
type PageSize = Int where 1 <= it <= 200
data Ranks is http.Query { skip: Size = 0, limit: PageSize = 200 }

fn Ranks.of<T>(self, ranked: [T]) -> [T] { ranked[min(@skip, ranked.size)..].first_items(@limit) }

// `has_moved_on` means that the student has attempted another exercise since this one.
data Call {
  class: read Class,
  work: read Work,
  has_moved_on: Bool,
  standing: read Standing,
  status: Status,
  waiting_since: Moment,
}

spec fn Call.is_for(self, class: Class, work: Work) -> Bool {
  @class.name == class.name and identical(@work, work)
}

// Only rows that have no id can have the same one.
spec fn is_later(work: Work, other: Work) -> Bool {
  if work.last_attempt_id == other.last_attempt_id {
    work.progress.last_attempt_at > other.progress.last_attempt_at
  } else {
    work.last_attempt_id > other.last_attempt_id
  }
}

// Within each status, those who are still at the exercise come first, and then those who have
// waited longest.
fn calls_for_help(in_lab: [Class], standings: Map<Text, Standing>, timing: Timing) -> List<Call> {
  // Everyone who needs help is listed, and nobody else, whatever visits they've had.
  claim every class in in_lab {
    every work in class.works {
      if needs_help(work.progress, timing) {
        any call in result { call.is_for(class, work) }
      }
    }
  }

  claim every call in result {
    needs_help(call.work.progress, timing) and any class in in_lab {
      any work in class.works { call.is_for(class, work) }
    }
  }

  // A student has moved on just if they've made a later attempt in the lab.
  claim every call in result {
    call.has_moved_on == any class in in_lab {
      any work in class.works {
        work.student == call.work.student and is_later(work, call.work)
      }
    }
  }

  last_attempts = classes.last_attempts(in_lab)
  var calls = List<Call>()
  for class in in_lab {
    for work in class.works {
      if stuck.reasons(work.progress, timing).is_empty() { continue }
      has_moved_on = work.recency() < last_attempts[work.student]
      standing = standings[work.student]
      waiting_since = standing.waiting_since(work.progress.progressed_at)
      status = standing.status(timing)
      calls.push(Call { class, work, has_moved_on, standing, status, waiting_since })
    }
  }

  calls.sort_by(call => (Int(call.status), call.has_moved_on, call.waiting_since))
  calls
}

// The student's name and the exercise of the stuck list's first waiting entry.
pub fn next_waiting(state: State, viewer: Viewer, lab: Str, now: Moment) -> (Text, Text)? {
  timing = error.found(state.labs.get(lab)).timing(now)
  in_lab = classes.in_lab(state, viewer, lab)
  standings = visits.standings(state, viewer, lab, in_lab, now)
  calls = calls_for_help(in_lab, standings, timing)
  call = try calls.first_where(call => call.status is :waiting)
  (copy call.work.student, copy call.class.name)
}

pub data StuckView is Json {
  student: Text,
  exercise: Text,
  reasons: List<Reason>,
  seconds_without_progress: Int,
  stuck_at: List<Text>,
  failing: List<Text>,
  cannot_compile: Bool,
  no_results: Bool,
  alternating_between: List<List<Text>>,
  has_moved_on: Bool,
  status: Status,
  helper: Text?,
  times_helped: Int,
  last_note: Text?,
}

// `next` is the `skip` for the next page, if there is one.
pub data StuckListView is Json { total: Int, stuck: List<StuckView>, next: Int? }

fn Call.view(self, order: Order, timing: Timing) -> StuckView {
  found = stuck.diagnose(@work, order, timing) else panic("a listed student isn't stuck")
  exercise = @class.exercise
  progress = @work.progress
  StuckView {
    student: @work.student,
    exercise: @class.name,
    reasons: found.reasons,
    // A clock can go back.
    seconds_without_progress: max(timing.now - progress.progressed_at, 0s).seconds(),
    stuck_at: exercise.names_of(found.blockers),
    failing: exercise.names_of(progress.failing()),
    cannot_compile: found.cannot_compile(),
    no_results: progress.has_no_results(),
    alternating_between: progress.alternating_between().map(state => exercise.names_of(state)),
    has_moved_on: @has_moved_on,
    status: @status,
    helper: @standing.helper()?.name,
    times_helped: @standing.times_helped(@class.name),
    last_note: @standing.last_note(@class.name),
  }
}

// An entry repeats its checks' names up to eight times, so 200 of them can be too much for a reply.
const full_page_bytes = 8_000_000

// Ends early once it's full, but never before its first entry.
fn page_of(calls: [Call], ranks: Ranks, timing: Timing) -> StuckListView {
  var stuck = List<StuckView>(), bytes = 0, orders = Map<Text, Order>()
  for call in ranks.of(calls) {
    if bytes >= full_page_bytes { break }
    view = call.view(orders.get_or_insert_by(call.class.name, () => call.class.order()), timing)
    bytes += json.encode(view).size
    stuck.push(view)
  }

  end = ranks.skip + stuck.size
  StuckListView { total: calls.size, stuck, next: if end < calls.size { end } else { none } }
}

fn list_stuck(staff: Staff, request: Request, lab: Str, ranks: Ranks) -> StuckListView {
  now = Clock.now()
  database.read(request, state => {
    timing = error.found(state.labs.get(lab)).timing(now)
    viewer = access.staff_viewer(staff)
    in_lab = classes.in_lab(state, viewer, lab)
    standings = visits.standings(state, viewer, lab, in_lab, now)
    page_of(calls_for_help(in_lab, standings, timing), ranks, timing)
  })
}

type ObstacleKind = checks | compiling

data ObstacleView is Json {
  exercise: Text,
  kind: ObstacleKind,
  checks: List<Text>,
  students: List<Text>,
}

data ObstacleListView is Json { lab_size: Int, total: Int, obstacles: List<ObstacleView> }

fn obstacle_view(class: Class, obstacle: Obstacle) -> ObstacleView {
  students = obstacle.students.sorted()
  match obstacle.cause {
    :compiling => ObstacleView { exercise: class.name, kind: :compiling, checks: [], students }
    :checks(checks) => ObstacleView {
      exercise: class.name,
      kind: :checks,
      checks: class.exercise.names_of(checks),
      students,
    }
  }
}

// Those that stop the most students come first.
fn list_obstacles(
  instructor: Instructor,
  request: Request,
  lab: Str,
  ranks: Ranks,
) -> ObstacleListView {
  now = Clock.now()
  database.read(request, state => {
    timing = error.found(state.labs.get(lab)).timing(now)
    in_lab = classes.in_lab(state, access.viewer_for(instructor.caller), lab)
    lab_size = classes.attempt_counts(in_lab).size
    var found = List<ObstacleView>()
    for class in in_lab {
      for obstacle in obstacles.find(class.stuck(timing), lab_size) {
        found.push(obstacle_view(class, obstacle))
      }
    }

    found.sort_by(view => -view.students.size)
    ObstacleListView { lab_size, total: found.size, obstacles: copy ranks.of(found) }
  })
}
