// The stored data, and the rules that every change to it follows.
import server/private_rows { Private }
import server/saved_state { Tx }
import server/store
import ./exercise { Exercise }
import ./progress { Work }
import ./roles { Role }
import ./stuck { Timing }
import ./visit { Visit }

pub const max_exercises_per_lab = 30
pub const max_students_per_exercise = 200
pub const max_visits_per_lab = 2000

pub type Title = Text where 1 <= it.size <= 200

// How long a student may go without passing a new check before they count as stuck.
pub type StuckMinutes = Int where 1 <= it <= 1440

pub data Lab {
  title: Title,
  stuck_after_minutes: StuckMinutes,
  opened_at: Moment,
  closed_at: Moment? = none,
  checker: Text? = none,  // The caller's id for the one key that may send attempts.
}

// The timers stop when a lab closes, so its reports go on showing how it ended.
pub fn Lab.timing(self, now: Moment) -> Timing {
  claim result.patience.seconds() == 60 * @stuck_after_minutes
  claim result.now == if @closed_at is some(end) { end } else { now }

  Timing { now: @closed_at else now, patience: 1m * @stuck_after_minutes }
}

// A lab's id, an exercise's name and a student's id. So a student has one row for an exercise,
// however often they submit.
pub type ProgressKey = (Text, Text, Text)

pub data ProgressIndexes { student: store.Index<Text>, name: store.Index<(Text, Text, Text)> }

pub ProgressIndexes is store.Indexes<ProgressKey, Private<Work>> {
  fn add_keys(edit self, key: ProgressKey, stored: Private<Work>) {
    @student.add(key.2)

    // Reports show students by name, so two rows with one name would be one student in two groups.
    @name.add_unique((key.0, key.1, stored.read_for_index(@name).student))
  }
}

// A lab's id and a visit's. Later visits have later ids, even if the clock goes back.
pub type VisitKey = (Text, Text)

// The last two have just the visits that are stored as open.
pub data VisitIndexes {
  student: store.Index<Text>,
  being_helped: store.Index<(Text, Text)>,  // by lab and student
  helping: store.Index<(Text, Text)>,       // by helper and lab
}

pub VisitIndexes is store.Indexes<VisitKey, Private<Visit>> {
  fn add_keys(edit self, key: VisitKey, stored: Private<Visit>) {
    visit = stored.read_for_index(@student)
    @student.add(visit.student.id)

    // So no write can give a student two helpers in a lab, or a helper two students.
    if visit.ending is none {
      @being_helped.add_unique((key.0, visit.student.id))
      @helping.add_unique((visit.helper.id, key.0))
    }
  }
}

pub type State {
  pub labs: store.Table<Text, Lab> = store.Table(),
  pub exercises: store.Table<(Text, Text), Exercise> = store.Table(),  // by lab and name
  pub progress: store.Table<ProgressKey, Private<Work>, store.InMemory, ProgressIndexes> =
    store.Table(),
  pub visits: store.Table<VisitKey, Private<Visit>, store.InMemory, VisitIndexes> = store.Table(),
}

pub State is store.Tables

pub const database = saved_state.Database<State>.new()

pub fn State.remove_student(edit self, student: Str) {
  for key in @progress.all_with_key(it => it.student, student).keys() { @progress.remove(key) }
  for key in @visits.all_with_key(it => it.student, student).keys() { @visits.remove(key) }
}

pub fn State.remove_lab(edit self, lab: Str) {
  // A new table has to be listed here.
  State { labs: _, exercises: _, progress: _, visits: _ } = self
  @labs.remove(lab)
  _ = @exercises.remove_range(:under(lab))
  _ = @progress.remove_range(:under(lab))
  _ = @visits.remove_range(:under(lab))
}

pub fn State.is_helping(self, lab: Str, helper: Str) -> Bool {
  @visits.find(it => it.helping, (helper, lab)) is not none
}

pub fn State.is_being_helped(self, lab: Str, student: Str) -> Bool {
  @visits.find(it => it.being_helped, (lab, student)) is not none
}

pub fn State.is_checker(self, lab: Str, user_id: Str) -> Bool { @labs.get(lab)?.checker == user_id }

fn State.is_open(self, lab: Str) -> Bool {
  @labs.get(lab) is some(found) and found.closed_at is none
}

pub State is saved_state.Stored {
  keeps_members = true

  fn rules(before: State, after: State, edit tx: Tx) {
    // A new table won't compile until it's listed here.
    State { labs, exercises, progress, visits } = after

    is_instructor = tx.role >= Role.instructor.rank
    tx.guard_rule(
      "only the instructor changes a lab",
      labs.all_changes(before.labs, (_, _, _) => is_instructor),
    )

    // A closed lab's reports and lapses are still worked out from its time.
    same_time = labs.all_changes(before.labs, (_, was, row) => match (was, row) {
      (some(earlier), some(lab)) =>
        earlier.closed_at is none or lab.stuck_after_minutes == earlier.stuck_after_minutes
      _ => true
    })

    kept_time = tx.keeps_rule("a closed lab keeps its time", same_time)
    proved require kept_time

    by_checker = exercises.all_changes(before.exercises, ((lab, _), _, row) => {
      row is none or before.is_checker(lab, tx.user_id)
    })
      and progress.all_changes(before.progress, ((lab, _, _), _, row) => {
        row is none or before.is_checker(lab, tx.user_id)
      })

    kept_by_checker = tx.keeps_rule("only a lab's checker writes results", by_checker)
    proved require kept_by_checker

    removes_nothing = exercises.all_changes(before.exercises, (_, _, row) => row is not none)
      and progress.all_changes(before.progress, (_, _, row) => row is not none)
    tx.guard_rule("only the instructor removes results", is_instructor or removes_nothing)

    // Progress refers to checks by their numbers, so renumbering them would rewrite everyone's.
    same_names = exercises.all_changes(before.exercises, ((lab, _), was, row) => match (was, row) {
      (some(earlier), some(exercise)) => exercise.keeps_names_of(earlier)
      (some(_), none) => not labs.has(lab)
      (none, _) => true
    })

    kept_names = tx.keeps_rule("a check keeps its name for as long as its lab exists", same_names)
    proved require kept_names

    is_never_lost = progress.all_changes(before.progress, ((lab, _, student), _, row) => {
      row is not none or not labs.has(lab) or tx.members.get(student) is none
    })

    tx.guard_rule("progress is only removed along with its lab or its student", is_never_lost)

    in_open_lab = exercises.all_changes(before.exercises, ((lab, _), _, row) => {
      row is none or after.is_open(lab)
    })
      and progress.all_changes(before.progress, ((lab, _, _), _, row) => {
        row is none or after.is_open(lab)
      })

    kept_in_open_lab = tx.keeps_rule("results are only written in an open lab", in_open_lab)
    proved require kept_in_open_lab

    // A row's owner decides who can read it.
    true_owner = progress.all_changes(before.progress, ((_, _, student), _, row) => {
      if row is some(stored) { stored.owner == student } else { true }
    })

    kept_true_owner = tx.keeps_rule("progress belongs to the student whom it's about", true_owner)
    proved require kept_true_owner

    is_staff = tx.role >= Role.assistant.rank
    tx.guard_rule(
      "only staff change visits",
      visits.all_changes(before.visits, (_, _, _) => is_staff),
    )

    stays_ended = visits.all_changes(before.visits, (_, was, row) => match (was, row) {
      (some(earlier), some(later)) => {
        visit = earlier.read(private_rows.read_as(earlier.owner))
        visit?.ending is none or later.read(private_rows.read_as(later.owner)) == visit
      }
      _ => true
    })

    kept_ended = tx.keeps_rule("a visit that has ended never changes", stays_ended)
    proved require kept_ended

    keeps_visits = visits.all_changes(before.visits, ((lab, _), was, row) => match (was, row) {
      (some(stored), none) => not labs.has(lab)
        or (stored.read(private_rows.read_as(stored.owner)) is some(visit)
          and tx.members.get(visit.student.id) is none)
      _ => true
    })

    tx.guard_rule("a visit is only removed along with its lab or its student", keeps_visits)

    tx.guard_rule(
      "a lab's visits are limited",
      visits.all_changes(
        before.visits,
        ((lab, _), _, _) => visits.count_under(lab) <= max_visits_per_lab,
      ),
    )

    // These have messages, so a request that breaks one gets 409.
    tx.guard_rule(
      "a lab's exercises are limited",
      exercises.all_changes(
        before.exercises,
        ((lab, _), _, _) => exercises.count_under(lab) <= max_exercises_per_lab,
      ),
      message: "The lab has too many exercises.",
    )
    tx.guard_rule(
      "an exercise's students are limited",
      progress.all_changes(
        before.progress,
        ((lab, exercise, _), _, _) => progress.count_under((lab, exercise))
          <= max_students_per_exercise,
      ),
      message: "The exercise has too many students.",
    )
  }
}
