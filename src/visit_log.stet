// Reads visits as they stand now, so one that has lapsed shows it even before that's saved.
import error
import ./access { Viewer }
import ./state { State, VisitKey }
import ./visit { Visit }

pub fn get(state: State, viewer: Viewer, key: VisitKey, now: Moment) -> Visit {
  access.visit(state, viewer, key).as_of(error.found(state.labs.get(key.0)), now)
}

pub fn oldest_first(
  state: State,
  viewer: Viewer,
  lab: Str,
  now: Moment,
) -> List<(VisitKey, Visit)> {
  state.visits.keys_in(:under(lab)).map(key => (key, get(state, viewer, key, now)))
}
