# Lab Session Sticking Points

One instructor and two assistants can't watch sixty screens in a programming lab. This HTTP service tells them where to look.

The lab's *checker*, which is whatever program runs the students' automated checks, sends it each attempt. The service groups similar failures, infers which checks tend to be passed first, and notices students who have stalled or are alternating between the same wrong results. Assistants see who is stuck and at what, and say whom they're helping. The instructor gets the *obstacles* that are worth explaining to everyone. Students see only their own progress.

## Running a lab
Build the server and start it:

    stet build
    INSTRUCTOR_NAME=prof INSTRUCTOR_PASSWORD='a long password' tmp/main

It listens on `HOST` and `PORT` (127.0.0.1:8080), and keeps its data in the folder `DATA` (data/). The two settings above add the instructor the first time that the name is used.

Run the rest in another shell. First the instructor logs in, adds four students, opens a lab and gets a key for its checker:

```sh
api() { curl -s "127.0.0.1:8080$2" -H "Authorization: Bearer $1" ${3:+--json "$3"} | awk 1; }
field() { sed "s/.*\"$1\":\"\([^\"]*\)\".*/\1/"; }

PROF=$(curl -s 127.0.0.1:8080/login --json '{"name":"prof","password":"a long password"}' | field token)
for name in ann bo cy di; do
  api $PROF /people '{"name":"'$name'","password":"a first password"}'
done
LAB=/labs/$(api $PROF /labs '{"title":"Week 1"}' | field id)
KEY=$(api $PROF $LAB/key '{"password":"a long password"}' | field key)
```
```json
{"name":"ann","role":"student"}
{"name":"bo","role":"student"}
{"name":"cy","role":"student"}
{"name":"di","role":"student"}
```

Now play the checker. Di passes both checks of the exercise `sort`. Ann, Bo and Cy keep mending one check and breaking the other. An attempt that's saved gets 204, so this prints nothing.

```sh
api $KEY $LAB/attempts '{"student":"di","exercise":"sort","passed":["empty","ties"],"failed":[]}'
for name in ann ann bo bo cy cy; do
  api $KEY $LAB/attempts '{"student":"'$name'","exercise":"sort","passed":["ties"],"failed":["empty"]}'
  api $KEY $LAB/attempts '{"student":"'$name'","exercise":"sort","passed":["empty"],"failed":["ties"]}'
done
```

The groups show that those three are now failing the same check, and that Di has finished:

```sh
api $PROF "$LAB/groups?exercise=sort"
```
```json
{"groups":[{"stage":"failing","failing":["ties"],"students":[{"student":"ann","also_failing":[]},{"student":"bo","also_failing":[]},{"student":"cy","also_failing":[]}]},{"stage":"finished","failing":[],"students":[{"student":"di","also_failing":[]}]}]}
```

Three students who are stuck at `ties` are enough to make it an obstacle:

```sh
api $PROF $LAB/obstacles
```
```json
{"lab_size":4,"total":1,"obstacles":[{"exercise":"sort","kind":"checks","checks":["ties"],"students":["ann","bo","cy"]}]}
```

### An assistant's round
Tess is an assistant. The first entry in the stuck list tells her who has waited longest, and why they're stuck. Your ids and times will differ from those below.

```sh
api $PROF /people '{"name":"tess","password":"her own password","role":"assistant"}'
TESS=$(curl -s 127.0.0.1:8080/login --json '{"name":"tess","password":"her own password"}' | field token)
api $TESS "$LAB/stuck?limit=1"
```
```json
{"name":"tess","role":"assistant"}
{"total":3,"stuck":[{"student":"ann","exercise":"sort","reasons":["alternating"],"seconds_without_progress":0,"stuck_at":["ties"],"failing":["ties"],"cannot_compile":false,"no_results":false,"alternating_between":[["empty"],["ties"]],"has_moved_on":false,"status":"waiting","times_helped":0}],"next":1}
```

Tess takes the next student, who is Ann. The list then shows Ann as `being_helped`, so that nobody else walks to her desk. Afterward Tess says how it went, and Ann is `seen`:

```sh
VISIT=$(api $TESS $LAB/visits '{}' | field id)
api $TESS $LAB/visits/$VISIT/end '{"outcome":"helped","note":"her comparison drops ties"}'
```
```json
{"id":"06648800c0ff10f9386e326ea5450161","student":"ann","exercise":"sort","helper":"tess","began_at":"2027-01-08T05:12:31.242Z","ended_at":"2027-01-08T05:12:31.267Z","outcome":"helped","note":"her comparison drops ties"}
```

To go to someone who has put a hand up, stuck or not, Tess sends `{"student":"ann","exercise":"sort"}` in place of `{}`.

A student also counts as stuck after ten minutes without passing a new check. If the lab turns out harder than expected, the instructor can give everyone longer:

```sh
curl -s -X PUT 127.0.0.1:8080$LAB/stuck_after -H "Authorization: Bearer $PROF" --json '{"stuck_after_minutes":20}'
```
```json
{"id":"06648800ba5020b1446e5082584e621b","title":"Week 1","stuck_after_minutes":20,"opened_at":"2027-01-08T05:12:30.804Z"}
```

### Behind a proxy
Set `STET_BEHIND_PROXY` (see `stet doc http.Config.proxies`). Otherwise everyone has one address, and a student's wrong guesses at an assistant's password can keep that assistant from logging in.

## Routes
Bodies and replies are JSON. A token or a key goes in `Authorization: Bearer …`. Staff are the assistants and the instructor. A page's `?limit=` is from 1 to 200, and its default is 200 unless the table gives another.

| Route | Who | What |
|-|-|-|
| `POST /login` | anyone | `name`, `password`. Returns a `token`, which lasts 12 hours however much it's used |
| `POST /logout` | signed in | Ends the session |
| `POST /password` | signed in | `password`, `new_password`. Returns a new `token`, which lasts 12 hours too |
| `GET /people` | staff | Everyone's name and role |
| `POST /people` | instructor | `name`, `password`, and a `role` of `student` (the default) or `assistant` |
| `PUT /people/:name/password` | instructor | `password` |
| `DELETE /people/:name` | instructor | Removes them, all their progress and the visits to them. The visits that they made stay |
| `GET /labs` | signed in | Newest first. Takes `?limit=` (50 by default), and the last page's `next` as `?from=` |
| `POST /labs` | instructor | `title`, and `stuck_after_minutes` (10 by default, up to 1440) |
| `PUT /labs/:lab/stuck_after` | instructor | `stuck_after_minutes`, a whole number from 1 to 1440. Returns the changed lab. A closed lab gets 409 `lab_closed` |
| `POST /labs/:lab/key` | instructor | `password`, which may be left out for ten minutes after logging in. A wrong one gets 403 `bad_password` even then. Returns the checker's `key`, once, and ends the last one |
| `POST /labs/:lab/close` | instructor | Stops attempts, visits and timers, for good |
| `DELETE /labs/:lab` | instructor | Removes the lab, its results, its visits and its key |
| `POST /labs/:lab/attempts` | the lab's checker | `student`, `exercise`, `passed`, `failed`, and `"compiled":false` if it didn't. Both lists may be empty. Send an `Idempotency-Key` header so that a retry counts once |
| `GET /labs/:lab/progress` | signed in | The caller's own progress |
| `GET /labs/:lab/students/:name` | staff | One student's progress |
| `GET /labs/:lab/exercises` | staff | How many have attempted and finished each |
| `GET /labs/:lab/groups?exercise=` | staff | The current groups |
| `GET /labs/:lab/order?exercise=` | staff | Which checks tend to be passed before others |
| `GET /labs/:lab/stuck` | staff | Who is stuck, why and at what, with their `status`, any `helper`, `times_helped` and any `last_note`. Takes `?limit=`, and the last page's `next` as `?skip=`. A page ends early once it has 8 MB |
| `POST /labs/:lab/visits` | staff | Begins a visit by the caller. `student` and `exercise`, or neither for the stuck list's first `waiting` entry |
| `POST /labs/:lab/visits/:id/end` | its helper or an instructor | An `outcome` of `helped`, `away` or `cancelled`, and an optional `note`. A visit that has ended gets 409 `visit_ended` |
| `GET /labs/:lab/visits` | staff | The `visits`, newest first, and their `total`. Takes `?student=`, `?limit=`, and the last page's `next` as `?skip=` |
| `GET /labs/:lab/obstacles` | instructor | What's worth explaining, most students first. Takes `?skip=` and `?limit=` |
| `GET /healthz` | anyone | Whether the server is up |

A visit has `id`, `student`, `exercise`, `helper` and `began_at`, and once it has ended, `ended_at`, `outcome` and any `note`. A new one gets 400 if its query has `student` or `exercise`, which go in the body, or if its body gives just one of them. It's otherwise refused by the first of these that applies:
1. 409 `lab_closed`
2. 422 `unknown_student`, or 422 `no_attempt` if they haven't attempted that exercise
3. 409 `already_helping`, if the caller has an open visit in the lab
4. 409 `already_being_helped`, if the student has one on any of its exercises, or 409 `nobody_waiting`
5. 409 `too_many_visits`

## Limits
- A lab holds up to 30 exercises, each with up to 200 students and 250 checks. An exercise's or a check's name has up to 200 bytes.
- A lab holds up to 2,000 visits, and a note has 1 to 500 bytes.
- A lab takes 100,000 attempts a day that have an `Idempotency-Key`. The rest get 429 `too_many`, even if the checker is given a new key.
- A data file that's cut short loses attempts, so keep backups. The server takes it for a crash and starts, and only its log hints at the loss.
- Removing a student changes closed labs' reports too, and there's no other way to shut their account.
- People's names ignore case, but not for Turkish i or German ß. So an attempt for `STRAUSS` gets 422 if the account is `Strauß`.
- Paging through a stuck list that's changing can miss a student, or repeat one.
- A visit's running out of time is worked out from the server's clock, and saved when the lab's next visit begins or its `stuck_after_minutes` changes. If the clock is set back before then, the visit can be open again.
- Data from an earlier version doesn't say in which order attempts were saved. There, `has_moved_on` goes by their times, until that student's next attempt in the lab.
- A read doesn't see a write that's still being saved. So if a visit is ended or given longer just before its time runs out, it can show as lapsed until that write is on disk. Nobody can take its student meanwhile.
- A student whose attempts have named only passes looks finished. So the checker should list the checks that it didn't reach as failed.
- A finished student who can no longer compile isn't listed as stuck.
- A crash that fails every check is a result like any other. So a crash and its repair can make A B A B, as when a student fails everything, passes one check, crashes and mends it. A second crash from the same result counts as alternating too.
- When `compiled` is false, `passed` and `failed` may be any JSON values. But a body that isn't UTF-8, or can't be read as JSON at all, gets 400, and the attempt isn't counted. So a checker should leave a compiler's raw output out.
- To withdraw a check, the checker sends it as passed. That counts like any other pass, so a first one restarts the student's timer, and a student whose attempts have named nothing else looks finished.
- The checker is trusted with the names of exercises and checks, and mustn't let students choose them. A name is kept until its lab is removed, so made-up ones could fill the lab and shut out every new one.
- An instructor can't be removed. One who loses their password can be given a second account in the server's settings, but the first keeps its access, even if it was stolen.
- When asking for a key, a misspelled field such as `pasword` counts as leaving the password out. So in the ten minutes after logging in, it issues a key and ends the last one.
- Staff should use another network address than students. Repeated wrong passwords for a name can get its real owner 429 at the same address.

## How it decides
- **Results.** An attempt that compiled changes only the checks that it names. Every other check keeps that student's last result for it, or has none if their own attempts have never named it. That whole picture is their result in all that follows.
- **Compile errors.** An attempt that didn't compile is counted, and is the student's last attempt, but any checks that were sent with it are ignored.
- **Finished.** A student has finished if they're passing a check, and failing none.
- **No results.** They've compiled at some time, but have no result for any check, as when their program crashes at once. They haven't finished, so they stall like anyone else, and the stuck list marks them `no_results`. An attempt that names no check is counted and ends a run of compile errors, but changes no result.
- **Stalled.** Each student has a timer for each exercise. It starts at their first attempt, and again whenever they pass a check for the first time. They've stalled if it reaches `stuck_after_minutes` and they haven't finished. A closed lab's timers stop.
- **Alternating.** Their latest change of result went from one wrong result to another, and they had made that very change before, in the same direction. So A B A B and A B C A B count, and A B C A C doesn't. Their last eight results are remembered, leaving out repeats in a row and compile errors, and a first pass ends any alternating. A student who has stalled or is alternating is *stuck*.
- **Order.** One check usually comes before another if at least three students passed it first, and they're at least four in five of those who passed either one first. Passing both in one attempt counts for neither.
- **Stuck at.** A student is stuck at the failing checks that don't usually come after another that they're failing. They also `cannot_compile` if they never have, or after three compile errors in a row.
- **Visits.** An open visit ends as `lapsed` when it has lasted twice `stuck_after_minutes`, its lab closes or its helper is removed. Help isn't progress, so visits change no timer, result, group or obstacle. A student who finishes during one leaves the stuck list, and the visit stays open.
- **Status.** All of a student's entries in the stuck list have the first of these that applies. They're `being_helped` if they have an open visit. They're `away` if a visit ended that way, and they've neither been helped nor made any attempt since. They're `seen` if they were helped less than `stuck_after_minutes` ago, and otherwise `waiting`. A closed lab keeps the statuses that it had just after closing. `times_helped` and `last_note` are about the entry's own exercise, and the note is the latest one that was left, whatever its visit's outcome.
- **Moved on.** An entry `has_moved_on` just if the student's last saved attempt in that lab was on another exercise, whatever the clock said.
- **Who is next.** The stuck list goes `waiting`, `seen`, `being_helped`, `away`. Within each, those who have moved on to another exercise come last, and otherwise the longest wait comes first. A wait begins when the entry's timer started or the student's last `helped` visit ended, whichever is later.
- **Changing the time.** A new `stuck_after_minutes` applies at once to stalling, obstacles, being `seen` and open visits, each counted from where it was before. An open visit that has already lasted twice the new value lapses at the moment of the change. One that had already lapsed stays as it was. Sending the value that the lab already has changes nothing.
- **Groups.** The checks that a whole group is failing are over half of what each member is failing. Groups form around the commonest patterns. After those `failing` groups come one each for `no_results`, `never_compiled` and `finished`.
- **Obstacles.** An obstacle is a check, or compiling, that at least three students and a fifth of the lab are stuck at. Checks that stop the very same students are one obstacle. Having no results is never one, though those students count toward the lab's size.

## What's proved
`stet prove` proves these for every input and any stored data. The proofs trust sign-in and the store, and say nothing of a request that panics or runs out of time or memory.

These hold for every route:
- Only an open lab's own checker writes results, and progress belongs to the student whom it's about.
- A check keeps its name while its lab exists, a closed lab keeps its time, and a visit that's saved as ended never changes.

These hold for the code that the routes call:
- **Attempts.** Saving one changes nobody else's progress. If it compiled, each check that it names gets that result, and the rest keep theirs. If it didn't, no result changes.
- **The timer** restarts just when a student passes a check for the first time.
- **Groups.** Everyone who has attempted an exercise is in exactly one of its groups, given that their names differ, and nobody else is in any. A group's `stage` is true of each member. They all fail its checks, and those are over half of what each fails.
- **Who is stuck.** The list has just the unfinished students who have stalled or are alternating, whatever visits they've had. Sending the same attempt again neither begins nor ends being stuck. An entry `has_moved_on` just if the student has an attempt with a later id in the lab, or a later time where there are no ids.
- **At what.** The order of checks follows the rule above. Given that order, a student is stuck at their failing checks that come first, or at all of them if none does.
- **Obstacles.** Given who is stuck and the lab's size, just what stops three students and a fifth of the lab is found, with just the students whom it stops.
- **Visits.** While there's room, a valid one is added just if neither its helper nor its student has another in the lab that's saved as open. One that nobody ends lapses at twice the lab's time, or when the lab closes.
- **Status.** A student is `being_helped` just if they have an open visit, and is never `away` or `seen` unless the rules above say so.
- **Changing a lab's time** succeeds just if it's open, and changes no timer, no result and none of its visits that had ended. The step that updates its open visits ends just those that have lasted twice the new time.
- **Privacy.** Only staff can read a saved visit. Saved progress can be read only by staff, by its student or to record an attempt. What a student sees of their own doesn't depend on classmates' progress, on visits or on checks that classmates name later. This doesn't cover how long a reply takes, or stop code from seeing who has attempted an exercise or who has had or is having a visit.

## What's checked on every write
These aren't proved, but the store refuses a write that would break one:
- Only the instructor changes a lab or removes results, and only staff change visits.
- Progress and visits are only removed along with their lab or their student.
- No two students on an exercise share a name, and no two open visits in a lab share a helper or a student.
- A lab stays within its limits on exercises, students and visits.

## What's only tested
Everything else is only tested, including these:
- Each route admits the right callers, passes the proved code the right people, lab, time and values, and fills in its reply or its refusal rightly. None tells a student about classmates or visits.
- Sessions end on time, and a wrong password never issues a key or ends one.
- A valid attempt is accepted, whatever JSON a compile error's lists hold, and later attempts get later ids. Nothing copies a student's progress or puts an old one back.
- An acknowledged attempt, visit or new time survives a crash, and a retried attempt or visit counts once.
- Similar students share a group, and checks that stop the same students are one obstacle. The reports have the right order, pages, counts and details, such as `alternating_between`, and no stuck entry appears twice.
- The right student is next, and `away` and `seen` are given whenever they're due.
- Every route sees a lapse, which frees the helper and the student. Removing a helper, or changing the time, ends just the visits that it should.

`stet test --thorough --scripts` compares every report with a slow model in random labs, and races requests against each other and against disk faults. It checks that a student is sent the same replies however their classmates do, and runs the largest lab through the built program.
