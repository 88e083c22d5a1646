# Notes

## Open questions
There are none.

## Rules that must always hold
1. I'm in exactly one group for each exercise that I've attempted, however often I submit.
2. My stuck timer starts again when I pass a check for the first time, and not when I pass it again.
3. An attempt of mine that didn't compile changes nothing that's known about my checks.
4. No other student can see my progress.
5. If I've stopped making progress, the assistants are told, and told at what. If I've finished, they aren't.
6. Only the lab's checker can report an attempt, and one that it was told is saved is never lost.
7. Once I'm failing a check, I'm failing it until an attempt of mine passes it.
8. If my program compiles but no check has ever given a result, I'm in exactly one group, I haven't finished, and the assistants are told when my time runs out.
9. In a lab, no student has two helpers at once, and no helper has two students, even when requests arrive together.
10. A visit never restarts my timer or takes me off the stuck list.
11. A visit that has ended never changes. README.md's limits have two exceptions, for a clock that's set back and for a read while a write is being saved.
12. Students see nothing of visits or notes, even their own.
13. Changing the lab's `stuck_after_minutes` never restarts my timer or changes my results.
14. Only an instructor can change it, and only while the lab is open.
15. I'm only called alternating if I've made the same change between two wrong results twice.
16. I'm marked as having moved on from every exercise but the one that I last attempted. README.md's limits have an exception, for data from an earlier version.
17. A wrong password never issues a key or ends one.

## Other rules
- Nobody signs up by themselves. The instructor adds each person, and can't add another instructor or remove themselves.
- Accounts and staff are shared by all labs, and anyone who is signed in sees every lab's title.
- People's names ignore case. Exercises' and checks' names are compared exactly, and come into being when an attempt first names them.
- An attempt for a name that isn't a student's gets 422. One that compiled gets 400 if it names a check as both passed and failed, or has a list of over 250 checks or a name that's empty or too long. One in a closed lab, or over a limit on the lab's exercises or an exercise's students or checks, gets 409. One of over 400,000 bytes gets 413, whether or not it compiled.
- A student may learn that a limit was reached, since an attempt that's refused for it is missing from their progress.
- A lab has no roster. Its students are those who have made an attempt in it, so staff don't see anyone who has submitted nothing.
- Attempts are ordered and timed by when the server saves them. So a checker should send one student's attempts one after another.
- Each exercise keeps a summary of a student's attempts, and not the attempts themselves.
- Checks' tendencies can form a circle. If that leaves no failing check that comes first, a student is stuck at all that they're failing.
- A student whose latest attempt didn't compile stays in the group that their results put them in.
- A student who breaks an exercise that they had finished is stuck at once if their last first pass was long ago.
- A student who leaves an exercise unfinished for another stays stuck on it, and counts toward its obstacles, since they still haven't solved it. The list of stuck students marks that as `has_moved_on` and puts it last among those with the same status. Asking for the next student can still pick it.
- Ties in the stuck list fall by the exercise's name, and then by who got their account first.
- Students aren't shown which check they're stuck at, since that's inferred from their classmates' attempts.
- A checker's key doesn't expire, or end with the session that issued it.
- When asking for a key, a `password` that's null counts as left out, and one that's empty or isn't text is wrong. If two keys are asked for at once, one may get 409.
- A retry with the same `Idempotency-Key` counts once for a day, even if the lab has a new key by then. So a checker that's given a new key mustn't reuse them for other attempts.
- Beginning a visit gets 201, and ending one 200. An empty body asks for the next student, as `{}` does. A `student` or `exercise` in the query gets 400 even if it's empty, and other parameters are ignored. An unknown lab or visit gets 404. Someone who may not end a visit gets 403 even if it has ended.
- Listing the visits of a name that isn't a student's gives an empty list. `total` counts the visits that match, and a page has 200 unless `?limit=` says otherwise. A visit that begins between two pages makes the second repeat an entry.
- Whether an attempt or a visit came after a student was found `away` goes by the order in which they were saved, and not by the clock. An attempt that's refused, or made in another lab, doesn't count.
- A cancelled or lapsed visit leaves an `away` student away, and a later visit with no note leaves `last_note` as it was.
- A new person who is given a removed helper's name isn't the helper of their visits.
- Removing a student makes room for as many visits as they had.
- A change to `stuck_after_minutes` gets the first of 403, 400, 404 and 409 that applies.
