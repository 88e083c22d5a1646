import server/scenarios { stored_rows }
import ./replies { progress_of }
import ./scene { refusal, with_class }

with scenarios

test "a checker that has no results may send null for them" {
  with_class(["ann"], (lab, _, _) => {
    body = each(
      `{"student":"ann","exercise":"sort","compiled":false,"passed":null,"failed":null}`,
      `{"student":"ann","exercise":"sort","passed":null,"failed":null}`,
      `{"student":"ann","exercise":"sort"}`,
    )

    expect lab.post(body).status() == 204
  })
}

test "a student whose build fails is listed, even if the compiler's message is sent as a check" {
  with_class(["ann"], (lab, _, tess) => {
    failed: List<Text> = ["sort.c:7:1: error: expected ';' before 'return'\n".repeat(5)]
    body = json.object().put("student", "ann").put("exercise", "sort").put("compiled", false)
    expect lab.post(body.put("failed", failed).finish()).status() == 204

    scenarios.move_clock(10m)
    expect tess.get("{lab.path}/stuck").json_at("stuck.0.cannot_compile") == "true"
  })
}

// Writes an attempt of Ann's on x, with these fields too.
fn attempt_with(fields: [Text]) -> Text {
  `{"student":"ann","exercise":"x",` + fields.join(",") + "}"
}

const not_compiled = `"compiled":false`
const not_names: List<Str> = ["[null]", "[3]", `[{"line":3}]`, `["\ud83d"]`, `"error"`]

test "a compile error counts even if its lists don't hold names" {
  (field, is_compiled_first) = (each("passed", "failed"), each(false, true))
  with_class(["ann"], (lab, _, tess) => {
    lab.submit("ann", "+-", "x")
    for value in not_names {
      var fields: List<Text> = ["\"{field}\":{value}", not_compiled]
      if is_compiled_first { fields.reverse() }
      expect lab.post(attempt_with(fields)).status() == 204
    }

    ann = progress_of(lab, tess, "ann")
    expect ann.int_at("exercises.0.attempts") == 6
    expect ann.int_at("exercises.0.compile_errors_in_a_row") == 5
    expect ann.json_at("exercises.0.passed") == `["a"]`
    expect ann.json_at("exercises.0.failing") == `["b"]`

    scenarios.move_clock(10m)
    expect tess.get("{lab.path}/stuck").json_at("stuck.0.cannot_compile") == "true"
  })
}

// Any JSON, including what a strict reader refuses. An object may well repeat a name.
type Value =
  | plain(json.Sample)
  | half_a_pair
  | huge_number
  | list(List<Value>)
  | object(List<(Name, Value)>)

table Name    | written: Str {
  compiled    | `"compiled"`
  failed      | `"failed"`
  half_a_pair | `"\udc00"`
}

fn Value.written(self) -> Text {
  match self {
    :plain(sample) => sample.tree().json()
    :half_a_pair => `"\ud83d"`
    :huge_number => "-1e999"
    :list(items) => "[" + items.map(item => item.written()).join(", ") + "]"
    :object(fields) =>
      "\{" + fields.map(((name, value)) => "{name.written}: {value.written()}").join(",\n") + "}"
  }
}

// Sends it twice, as a checker that retries does.
fn expect_one_compile_error(body: Str) {
  with_class(["ann"], (lab, _, tess) => {
    for _ in 0..2 { expect lab.once("build-1").post(body).status() == 204 }

    expect progress_of(lab, tess, "ann").int_at("exercises.0.compile_errors_in_a_row") == 1
    expect tess.get("{lab.path}/order?exercise=x").json_at("checks") == "[]"
  })
}

test "a compile error counts whatever JSON its lists are" (
  passed: Value,
  failed: Value,
  place: u8,
) {
  var fields: List<Text> = ["\"passed\":{passed.written()}", "\"failed\":{failed.written()}"]
  fields.insert(place % 3, not_compiled)
  expect_one_compile_error(attempt_with(fields))
}

test "a compile error counts even if its lists repeat a name, or are very deep or long" {
  value = each(
    `{"line":3,"line":4}`,
    "[".repeat(199_000) + "]".repeat(199_000),
    "[" + "0,".repeat(199_000) + "0]",
  )

  expect_one_compile_error(attempt_with(["\"failed\":{value}", not_compiled]))
}

test "nothing but a compile error's lists goes unchecked" {
  with_class(["ann"], (lab, _, tess) => {
    for value in not_names {
      for list in ["\"passed\":{value}", "\"failed\":{value}"] {
        expect lab.post(attempt_with([list])).status() == 400
        expect lab.post(attempt_with([list, `"compiled":true`])).status() == 400
      }
    }

    valid = attempt_with([not_compiled, each(`"failed":["?"]`, `"failed":[null,"?"]`)])
    for (part, mistake) in [
      (`"failed"`, `"faild":[],"failed"`),
      (`"failed"`, `"failed":[],"failed"`),
      (`"failed"`, `"student":"ann","failed"`),
      (`"compiled"`, `"compiled":true,"compiled"`),
      (`"student":"ann",`, ""),
      (`"ann"`, "3"),
      (`"x"`, `""`),
      (`"x"`, `"\ud83d"`),
      ("false", `"false"`),
      ("false", "null"),
      ("]", ",]"),
      ("}", ""),
    ] {
      expect lab.post(valid.replace(part, mistake)).status() == 400
    }

    expect refusal(lab.post(valid.replace("failed", "faild"))) == "400 unknown_name"

    not_utf8 = valid.bytes.replace("?", [0xFF])
    checker = lab.checker.with_header("content-type", "application/json")
    expect checker.call_with_bytes("POST", "{lab.path}/attempts", not_utf8).status() == 400
    expect tess.get("{lab.path}/exercises").json_at("exercises") == "[]"
  })
}

// Lists of different names, on each side of the limits on their number and their size.
fn each_list_of_names() -> List<Text> {
  (count, size) = each((0, 0), (1, 0), (1, 1), (1, 200), (1, 201), (250, 4), (251, 4))
  List.filled_by(count, n => "{n}".pad_end(size).first_bytes(size))
}

test "the limits on checks apply just to an attempt that compiled" {
  (compiled, field, names) = (each(false, true), each("passed", "failed"), each_list_of_names())
  with_class(["ann"], (lab, prof, _) => {
    body = json.object().put("student", "ann").put("exercise", "sort").put("compiled", compiled)
    reply = lab.post(body.put(field, names).finish())
    if compiled and (names.size > 250 or names.any(name => not (1 <= name.size <= 200))) {
      expect reply.status() == 400 and stored_rows("progress").is_empty()
    } else {
      expect reply.status() == 204
      expect progress_of(lab, prof, "ann").int_at("exercises.0.attempts") == 1
      known = prof.get("{lab.path}/order?exercise=sort").int_at("checks.size")
      expect known == if compiled { names.size } else { 0 }
    }
  })
}
