# Notes

## Open questions
There are none.

## Rules that must always hold
1. I'm in exactly one group for each exercise that I've attempted, however often I submit.
2. My stuck timer starts again when I pass a check for the first time, and not when I pass it again.
3. An attempt of mine that didn't compile changes nothing that's known about my checks.
4. No other student can see my progress.
5. If I've stopped making progress, the assistants are told, and told at what. If I've finished, they aren't.
6. Only the lab's checker can report an attempt, and one that it was told is saved is never lost.
7. Once I'm failing a check, I'm failing it until an attempt of mine passes it.
8. If my program compiles but no check has ever given a result, I'm in exactly one group, I haven't finished, and the assistants are told when my time runs out.

## Other rules
- Nobody signs up by themselves. The instructor adds each person, and can't add another instructor or remove themselves.
- Accounts and staff are shared by all labs, and anyone who is signed in sees every lab's title.
- People's names ignore case. Exercises' and checks' names are compared exactly, and come into being when an attempt first names them.
- An attempt for a name that isn't a student's gets 422. One that compiled gets 400 if it names a check as both passed and failed, or has a list of over 250 checks or a name that's empty or too long. One in a closed lab, or over a limit on the lab's exercises or an exercise's students or checks, gets 409. One of over 400,000 bytes gets 413, whether or not it compiled.
- A student may learn that a limit was reached, since an attempt that's refused for it is missing from their progress.
- A lab has no roster. Its students are those who have made an attempt in it, so staff don't see anyone who has submitted nothing.
- Attempts are ordered and timed by when the server saves them. So a checker should send one student's attempts one after another.
- Each exercise keeps a summary of a student's attempts, and not the attempts themselves.
- Checks' tendencies can form a circle. If that leaves no failing check that comes first, a student is stuck at all that they're failing.
- A student whose latest attempt didn't compile stays in the group that their results put them in.
- A student who breaks an exercise that they had finished is stuck at once if their last first pass was long ago.
- A student who leaves an exercise unfinished for another stays stuck on it, and counts toward its obstacles, since they still haven't solved it. The list of stuck students marks that as `has_moved_on` and puts it last. Otherwise the longest without progress come first.
- Students aren't shown which check they're stuck at, since that's inferred from their classmates' attempts.
- A checker's key doesn't expire, or end with the session that issued it.
- A key can be issued without the password for ten minutes after logging in. If two are asked for at once, one may get 409.
- A retry with the same `Idempotency-Key` counts once for a day, even if the lab has a new key by then. So a checker that's given a new key mustn't reuse them for other attempts.
