// Reads the attempt that a checker has sent.
import json { Json }
import server/http
import ./exercise { CheckName, ExerciseName }
import ./progress { max_checks }

fn are_check_names(names: [Text]) -> Bool {
  names.size <= max_checks and names.all(name => CheckName.of(name) is not none)
}

// If it didn't compile, its lists are ignored.
pub data NewAttempt is Json {
  student: Text,
  exercise: ExerciseName,
  compiled: Bool = true,
  passed: List<Text> = [],
  failed: List<Text> = [],
}
  where not compiled or (are_check_names(passed) and are_check_names(failed)),
    "passed and failed may each have up to 250 names, of 1 to 200 bytes"

// An attempt's JSON, in which only `compiled` has been read.
data RawAttempt is Json {
  compiled: Bool = true,
  passed: json.RawJson? = none,
  failed: json.RawJson? = none,
  rest: json.Unknown,
}

// A compile error's JSON with its lists left out, or none for any other body. This takes
// `try_decode`, since a route's own reader refuses a repeated name even in a RawJson.
fn compile_error_without_lists(body: [u8]) -> Text? {
  raw = try json.try_decode<RawAttempt>(try body.utf8())
  if raw.compiled { return none }
  json.encode(RawAttempt { ..raw, passed: none, failed: none })
}

// A compile error's lists may be any JSON, so if it's refused, it's read again without them.
pub fn NewAttempt.from_body(sent: http.Body, body: http.Later<NewAttempt>) -> NewAttempt {
  body.read() catch refusal {
    // The second reading would refuse an unknown field too, but only as `bad_request`, so the
    // checker would lose the code that says what's wrong.
    if refusal.status != 400 or refusal.client_code() == "unknown_name" { fail refusal }

    without_lists = compile_error_without_lists(sent.bytes) else fail refusal
    json.decode_strict<NewAttempt>(without_lists) catch mistake {
      fail json.Error { ..mistake, from_request: true }
    }
  }
}
