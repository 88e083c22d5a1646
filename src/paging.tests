// The pages of each list that has them.
import json
import server/scenarios { Reply }
import ./scene { log_in, with_class }

with scenarios

fn has_next(reply: Reply) -> Bool { json.parse(reply.body).root().get("next") is not none }

// One field of each entry in the page's list.
fn each_field(reply: Reply, list: Str, field: Str) -> List<Text> {
  List.filled_by(reply.int_at("{list}.size"), at => reply.text_at("{list}.{at}.{field}"))
}

test "obstacles come in pages, which have no next" {
  with_class(["ann", "bo", "cy", "di"], (lab, prof, _) => {
    for student in ["ann", "bo", "cy"] { lab.submit(student, "+- -+ +- -+", "x") }
    for student in ["ann", "bo", "cy", "di"] { lab.submit(student, "-+ +- -+ +-", "y") }
    on_y = `{"exercise":"y","kind":"checks","checks":["b"],"students":["ann","bo","cy","di"]}`
    on_x = `{"exercise":"x","kind":"checks","checks":["a"],"students":["ann","bo","cy"]}`
    for (query, obstacle) in [("limit=1", on_y), ("skip=1", on_x), ("skip=2", "")] {
      page = prof.get("{lab.path}/obstacles?{query}")
      expect page.json_at("obstacles") == "[{obstacle}]"
      expect page.int_at("lab_size") == 4 and page.int_at("total") == 2 and not has_next(page)
    }
  })
}

test "a bad limit or skip is refused by name, after the caller is checked and before the lab" {
  with_class(["ann"], (lab, prof, _) => {
    ann = log_in("ann")
    for list in ["stuck", "obstacles", "visits"] {
      for (field, value) in [("limit", "0"), ("limit", "201"), ("limit", "x"), ("skip", "-1")] {
        reply = prof.get("{lab.path}/{list}?{field}={value}")
        expect reply.status() == 400 and reply.text_at("field") == field
      }

      expect prof.get("/labs/nowhere/{list}?limit=0").status() == 400
      expect ann.get("{lab.path}/{list}?limit=0").status() == 403
    }
  })
}

test "the pages of one student's visits count only theirs" {
  with_class(["ann", "bo"], (lab, _, tess) => {
    for student in ["ann", "bo"] { lab.submit(student, "+-", "x") }
    ids = ["ann", "bo", "ann", "ann"].map(student => {
      lab.end(tess, lab.visit(tess, student), "cancelled").text_at("id")
    })

    first = tess.get("{lab.path}/visits?student=ann&limit=2")
    expect each_field(first, "visits", "id") == [ids[3], ids[2]]
    expect first.int_at("total") == 3 and first.int_at("next") == 2

    second = tess.get("{lab.path}/visits?student=ann&limit=2&skip=2")
    expect each_field(second, "visits", "id") == [ids[0]]
    expect second.int_at("total") == 3 and not has_next(second)
  })
}

test "a page has 50 labs, unless it's asked for 1 to 200" {
  with_class(["ann"], (_, prof, _) => {
    for week in 2..=51 {
      expect prof.post("/labs", json.object().put("title", "Week {week}").finish()).status() == 201
    }

    newest_first: List<Text> = List.filled_by(51, at => "Week {51 - at}")
    ann = log_in("ann")
    first = ann.get("/labs")
    expect each_field(first, "labs", "title") == newest_first[..50]

    second = ann.get("/labs?from={first.text_at("next")}")
    expect each_field(second, "labs", "title") == ["Week 1"] and not has_next(second)

    expect each_field(ann.get("/labs?limit=200"), "labs", "title") == newest_first
    for limit in [0, 201] { expect ann.get("/labs?limit={limit}").status() == 400 }
  })
}
