// Reads the server's reports for the scenes, mostly as short texts that are easy to compare.
import json
import server/scenarios { Reply, TestClient }
import ./alerts { StuckListView, StuckView }
import ./scene { TestLab }
import ./visits { VisitsView }

pub fn stuck_page(reply: Reply) -> StuckListView { json.decode<StuckListView>(reply.body) }

// The whole stuck list, which has to fit on a page.
pub fn stuck_entries(lab: TestLab, staff: TestClient) -> List<StuckView> {
  page = stuck_page(staff.get("{lab.path}/stuck"))
  expect page.total == page.stuck.size
  page.stuck
}

// Writes a page of the stuck list as in "ann on sort, bo on sort".
pub fn who(reply: Reply) -> Text {
  stuck_page(reply).stuck.map(entry => "{entry.student} on {entry.exercise}").join(", ")
}

// Writes the stuck list as in "bo waiting, ann being_helped by tess".
pub fn statuses(lab: TestLab, staff: TestClient) -> Text {
  entries = stuck_entries(lab, staff).map(entry => {
    helper = if entry.helper is some(name) { " by {name}" } else { "" }
    "{entry.student} {entry.status.name}{helper}"
  })

  entries.join(", ")
}

// Writes what has been tried for each entry, as in "0, 1 off by one".
pub fn tried(lab: TestLab, staff: TestClient) -> Text {
  entries = stuck_entries(lab, staff).map(entry => {
    note = if entry.last_note is some(text) { " {text}" } else { "" }
    "{entry.times_helped}{note}"
  })

  entries.join(", ")
}

pub fn progress_of(lab: TestLab, staff: TestClient, student: Str) -> Reply {
  staff.get("{lab.path}/students/{student}")
}

pub fn obstacles_in(lab: TestLab, prof: TestClient) -> Text {
  prof.get("{lab.path}/obstacles").json_at("obstacles")
}

pub fn visits_page(lab: TestLab, staff: TestClient, query: Str = "") -> VisitsView {
  json.decode<VisitsView>(staff.get("{lab.path}/visits{query}").body)
}

// Writes a lab's visits as in "uma open, tess lapsed after 20", in whole minutes.
pub fn outcomes(lab: TestLab, staff: TestClient) -> Text {
  entries = visits_page(lab, staff).visits.map(visit => match (visit.outcome, visit.ended_at) {
    (some(outcome), some(at)) =>
      "{visit.helper} {outcome.name} after {(at - visit.began_at).seconds() / 60}"
    _ => "{visit.helper} open"
  })

  entries.join(", ")
}
