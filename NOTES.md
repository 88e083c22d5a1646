# Notes

## Rules that must always hold
"I" is a student.

1. For each exercise that I've attempted, I'm in exactly one group, however often I submit. If I've stopped making progress on it, the assistants are told, and told at what, whatever visits I've had. If I've finished it, they aren't. A program that compiles but has never given a check's result hasn't finished it.
2. My stuck timer starts again just when I pass a check for the first time. Passing it again doesn't restart it, and nor does a visit or a change to the lab's `stuck_after_minutes`.
3. Only an attempt of mine that compiled changes my results. Once I'm failing a check, I'm failing it until such an attempt passes it.
4. I'm only called alternating if I've made the same change between two wrong results twice.
5. I'm marked as having moved on from every exercise but the one that I last attempted. README.md's limits have an exception, for data from an earlier version.
6. No other student can see my progress, and no student sees anything of visits or notes, even their own.
7. Only the lab's checker can send an attempt, and one that it was told is saved is never lost.
8. A wrong password never issues a checker's key or ends one.
9. In a lab, no student has two helpers at once, and no helper has two students, even when requests arrive together.
10. A visit that has ended never changes. README.md's limits have two exceptions, for a clock that's set back and for a read while a write is being saved.
11. Only an instructor can change a lab's `stuck_after_minutes`, and only while the lab is open.

## Other rules

### People and labs
- Nobody signs up by themselves. The instructor adds each person.
- Accounts and staff are shared by all labs, and anyone who is signed in sees every lab's title.
- A lab has no roster. Its students are those who have made an attempt in it, so staff don't see anyone who has submitted nothing.
- A change to `stuck_after_minutes` gets the first of 403, 400, 404 and 409 that applies.

### The checker's key
- A key doesn't expire, or end with the session or the password that issued it. A closed lab can still be given a new one.
- When asking for a key, a `password` that's null counts as left out, and one that's empty or isn't text is wrong. If two keys are asked for at once, one may get 409.

### Attempts
- Exercises' and checks' names are compared exactly, and come into being when an attempt first names them.
- An attempt gets the first of these that applies: 400 for a body that isn't valid, 404 for another lab's key, 409 `lab_closed`, and 422 `unknown_student` for a name that isn't a student's. After those, it gets 400 if it compiled and names a check as both passed and failed, and 409 if it's over a limit on the lab's exercises or an exercise's students or checks.
- The body of one that compiled isn't valid if it has a list of over 250 checks, or a check's name that's empty or too long. One of over 400,000 bytes gets 413, whether or not it compiled.
- A student may learn that a limit was reached, since an attempt that's refused for it is missing from their progress.
- Attempts are ordered and timed by when the server saves them. So a checker should send one student's attempts one after another.
- Each exercise keeps a summary of a student's attempts, and not the attempts themselves.
- A retry with the same `Idempotency-Key` counts once for a day, even if the lab has a new key by then. So a checker that's given a new key mustn't reuse them for other attempts.

### Reports
- Checks' tendencies can form a circle. If that leaves no failing check that comes first, a student is stuck at all that they're failing.
- A student who breaks an exercise that they had finished is stuck at once if their last first pass was long ago.
- A student who has moved on from an unfinished exercise stays stuck on it, and counts toward its obstacles. Asking for the next student can still pick it, and the reply doesn't say that they've left it.
- `alternating_between` has what the student was failing in each wrong result, oldest first and without repeats. It goes back just far enough to take in each side of their latest change twice.
- Ties in the stuck list fall by the exercise's name, and then by who got their account first.
- Students aren't shown which check they're stuck at, since that's inferred from their classmates' attempts.
- The progress of a member of staff has no exercises. `groups` and `order` get 400 with no `?exercise=`, and 404 for an unknown one.
- A `?limit=` or `?skip=` that's out of range or isn't a number gets 400, whose `field` names it. That comes after 403, and before an unknown lab's 404.

### Visits
- Beginning a visit gets 201, and ending one 200. An unknown lab or visit gets 404. Someone who may not end a visit gets 403 even if it has ended.
- An empty body asks for the next student, as `{}` does. A `student` or `exercise` in the query gets 400 even if it's empty, and other parameters are ignored.
- Listing the visits of a name that isn't a student's gives an empty list, and `total` counts the visits that match. A visit that begins between two pages makes the second repeat an entry.
- Whether an attempt or a visit came after a student was found `away` goes by the order in which they were saved, and not by the clock. An attempt that's refused, or made in another lab, doesn't count.
- A new person who is given a removed helper's name isn't the helper of their visits.
- Removing a student makes room for as many visits as they had.
