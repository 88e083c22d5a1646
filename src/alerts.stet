// The routes that tell staff where help is needed.
import error
import json { Json }
import server/http { Request }
import server/verbs { Verbs }
import ./access { Instructor, Staff }
import ./classes { Class }
import ./obstacles { Obstacle }
import ./order { Order }
import ./paging { Ranks }
import ./standing { Status }
import ./state { database }
import ./stuck { Reason, Timing }
import ./stuck_list { Call, StuckList }

pub fn add_routes(edit router: http.Router<Text>) {
  router.read("GET /labs/:lab/stuck", list_stuck)
  router.read("GET /labs/:lab/obstacles", list_obstacles)
}

pub data StuckView is Json {
  student: Text,
  exercise: Text,
  reasons: List<Reason>,
  seconds_without_progress: Int,
  stuck_at: List<Text>,
  failing: List<Text>,
  cannot_compile: Bool,
  no_results: Bool,
  alternating_between: List<List<Text>>,
  has_moved_on: Bool,
  status: Status,
  helper: Text?,
  times_helped: Int,
  last_note: Text?,
}

pub data StuckListView is Json { total: Int, stuck: List<StuckView>, next: Int? }

fn stuck_view(call: Call, order: Order, timing: Timing) -> StuckView {
  found = stuck.diagnose(call.work, order, timing) else panic("a listed student isn't stuck")
  exercise = call.class.exercise
  progress = call.work.progress
  StuckView {
    student: call.work.student,
    exercise: call.class.name,
    reasons: found.reasons,
    // A clock can go back.
    seconds_without_progress: max(timing.now - progress.progressed_at, 0s).seconds(),
    stuck_at: exercise.names_of(found.blockers),
    failing: exercise.names_of(progress.failing()),
    cannot_compile: found.cannot_compile(),
    no_results: progress.has_no_results(),
    alternating_between: progress.alternating_between().map(failed => exercise.names_of(failed)),
    has_moved_on: call.has_moved_on,
    status: call.status,
    helper: call.standing.helper()?.name,
    times_helped: call.standing.times_helped(call.class.name),
    last_note: call.standing.last_note(call.class.name),
  }
}

// An entry repeats its checks' names up to eight times, so 200 of them can be too much for a reply.
const full_page_bytes = 8_000_000

// Ends early once it's full, but never before its first entry.
fn page_of(list: StuckList, ranks: Ranks) -> StuckListView {
  calls = list.calls()
  var stuck = List<StuckView>(), bytes = 0, orders = Map<Text, Order>()
  for call in ranks.of(calls) {
    if bytes >= full_page_bytes { break }
    order = orders.get_or_insert_by(call.class.name, () => call.class.order())
    view = stuck_view(call, order, list.timing)
    bytes += json.encode(view).size
    stuck.push(view)
  }

  StuckListView { total: calls.size, stuck, next: ranks.next(stuck.size, calls.size) }
}

fn list_stuck(staff: Staff, request: Request, lab: Str, ranks: Ranks) -> StuckListView {
  now = Clock.now()
  database.read(request, state => {
    page_of(StuckList(state, access.staff_viewer(staff), lab, now), ranks)
  })
}

type ObstacleKind = checks | compiling

data ObstacleView is Json {
  exercise: Text,
  kind: ObstacleKind,
  checks: List<Text>,
  students: List<Text>,
}

data ObstacleListView is Json { lab_size: Int, total: Int, obstacles: List<ObstacleView> }

fn obstacle_view(class: Class, obstacle: Obstacle) -> ObstacleView {
  students = obstacle.students.sorted()
  match obstacle.cause {
    :compiling => ObstacleView { exercise: class.name, kind: :compiling, checks: [], students }
    :checks(checks) => ObstacleView {
      exercise: class.name,
      kind: :checks,
      checks: class.exercise.names_of(checks),
      students,
    }
  }
}

// Those that stop the most students come first.
fn list_obstacles(
  instructor: Instructor,
  request: Request,
  lab: Str,
  ranks: Ranks,
) -> ObstacleListView {
  now = Clock.now()
  database.read(request, state => {
    timing = error.found(state.labs.get(lab)).timing(now)
    lab_classes = classes.in_lab(state, access.viewer_for(instructor.caller), lab)
    lab_size = classes.attempt_counts(lab_classes).size
    var found = List<ObstacleView>()
    for class in lab_classes {
      for obstacle in obstacles.find(class.stuck(timing), lab_size) {
        found.push(obstacle_view(class, obstacle))
      }
    }

    found.sort_by(view => -view.students.size)
    ObstacleListView { lab_size, total: found.size, obstacles: copy ranks.of(found) }
  })
}
