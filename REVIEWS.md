# Reviews

## 2027-01-08, at 0f358b0
**No bug found.** I tried these on the built server, and the clock and disk faults in scenes that I didn't commit:
- Odd names for people, exercises and checks, odd bodies and pages, and most routes as a stranger, a checker, a student and an assistant.
- A one-minute lab in real time, through stalling, each status, a lapse, a new time, closing and restarts.
- One attempt sent twenty times at once, retries after a new key, and eight kills while busy. Each of 6,608 attempts counted once.
- The largest lab, with the longest names and loop in every exercise. Six assistants who asked for the next student at once, during twelve reports, each got a different one. No report or visit took a second, and the server peaked at 710 MB.
- A full disk, a power loss, a year's wait, data behind a link, a second server on the same data, and a damaged data file. In the last two the server refuses to start, but see gap 12.

### Gaps for the owner to decide
I saw each of these happen. README.md or NOTES.md already names the first nine.
1. **A student whose reports name only passes looks finished.** Di passed `a`, her report named nothing else, and she was never listed as stuck. Withdrawing a check did the same to Cy, whose program had never reached one.
2. **A student who submits nothing is invisible.** Ann was in no report, and a visit to her got 422 `no_attempt`. She may be the one who most needs help.
3. **An instructor can't be shut out.** A second instructor gets 403 for removing the first or resetting their password. A checker's key also outlives a change of password, so after a theft each open lab needs a new key.
4. **A student can keep an assistant from logging in.** While wrong guesses at Tess's password kept coming, her right one got 429 from the same address. It worked from another.
5. **Made-up names fill a lab for good.** After 250 of them, a real check got 409, and so did a real exercise after 30.
6. **The checker can leave a wrong result without warning.** An older failure that arrived after a pass put a finished student on the stuck list. And with a new key, a new attempt that repeated an earlier one's body and `Idempotency-Key` got 204 but wasn't saved, so a failing student stayed finished.
7. **Asking for the next student can send a helper to an exercise that the student has left,** and the reply doesn't say so.
8. **Breaking a finished exercise makes a student stuck at once,** if their last first pass was long ago.
9. **A lapsed visit can open again.** One did when the clock was set back two minutes, and another helper then got 409 for its student. So did one that was read while a longer time was being saved to a slow disk.
10. **A lab takes only 100,000 attempts a day that have an `Idempotency-Key`.** The rest get 429 `too_many`, even with a new key for the checker. That's 500 each for 200 students. It's the server library's limit, and README.md's limits leave it out.
11. **A finished student who can no longer compile is never listed.** Ed passed everything and then had five compile errors in a row. That follows the rules, but he can't hand in what he has.
12. **A data file that's cut short loses attempts, and only the log hints at it.** With half of the file gone, the server started with 985 of 2,000 attempts, and logged that it had removed 72 bytes. The library takes that for a crash, so keep backups.
13. **Names don't ignore case for Turkish i or German ß.** An attempt for `IŞIK` or `STRAUSS` gets 422 if the account is `Işık` or `Strauß`. The other accented, Greek and Cyrillic names that I tried matched.

### What's called proved
README.md said too much about changing a lab's time. Two of its rules, on open visits and on other labs' visits, are claimed only of `lapse_before_retiming`, and not of `retime`, which calls it. In a copy I swapped that call with the line before it. A visit that should have lapsed at the change then lapsed a minute earlier, and all 141 claims were still proved. A test caught it. README.md now says which part is proved.

## 2027-01-08, at 84d8231
**One small bug found.** I looked where the last review didn't, all on the built server:
- Eighty random labs of up to sixty students, against a model that I wrote from README.md's rules. In 863 comparisons of the order, groups, stuck list and obstacles, only `has_moved_on` differed.
- Data saved by two earlier builds (8a023b8 and 3391482), killed and then opened by this one. Results, sessions, keys and retries carried over. The earlier builds refuse data that has visits.
- Two hundred logins at once from one address, and sixty with typos. Logins and changes of password that raced a reset or a removal. No old session survived.
- A retry after 130 new keys, one `Idempotency-Key` sent by different people, and paging through 262 labs while removing some.
- Names with path characters or combining accents, exercises whose names differ only by zero bytes, and fields that are null, misspelled, repeated or huge.
- Five assistants taking the next student while students were removed and added again 949 times. Nothing panicked.
- The largest lab with 1,950 visits to one student, and 406 requests at once. Then removing that student, and the lab. Nothing took a second.

### Bugs
1. **A student who has moved on isn't marked so if the two attempts arrive back to back, and a helper is sent to the exercise that they left.** It takes attempts less than a millisecond apart, as from a nearby checker that's sending a backlog. No result is lost.
   - **Input.** In a new lab, the checker sends these on one kept-alive connection, each as soon as the last has its 204. On `x`, Ann passes `a` and fails `b`, then the reverse, and then both again. On `y`, she passes `a` and fails `b`. A little later Bo sends the same four on `x`. Staff read the stuck list, and ask for the next student.
   - **The right answer.** The list is Bo, and then Ann with `has_moved_on` true, and the visit goes to Bo. NOTES.md says that attempts are ordered by when they're saved, and that a student who leaves an exercise for another is marked and put last. This checker sent them one after another, as NOTES.md asks.
   - **What it did.** In 73 of 100 runs the list was Ann and then Bo, both with `has_moved_on` false, and the visit went to Ann on `x`. Those were just the runs in which her two exercises showed the same `last_attempt_at`. A restart didn't change it. With a pause of 2 ms before the attempt on `y`, all 100 runs were right.

### More gaps for the owner to decide
I saw each of these happen. The thirteen above are still open.

14. **One slip and its undoing can count as alternating.** Ann failed all three checks, passed one, and then two. She broke everything once, and mended it. She was listed as stuck at once, with 0 `seconds_without_progress`, and `alternating_between` included the middle result, which she had never gone back to. That follows the rule, but most students begin by failing everything, and README.md tells the checker to report unreached checks as failed, so any crash can cause it.
15. **Paging through the stuck list can miss a student.** With `?limit=2`, the first page was Ann and Bo. A helper then took Ann, and the second page was Di and Ann. Cy was on neither, and `total` stayed 4. NOTES.md only warns of repeats, in the list of visits.
16. **Removing a student rewrites closed labs' reports.** A closed lab's one obstacle vanished when one of its three students was removed. So clearing out last term's accounts clears last term's results, and there's no other way to shut an account.
17. **A visit ignores a student who is named in the query.** `POST /labs/:lab/visits?student=bo&exercise=x` with no body got 201 and took Ann, who was next. The reply does name her, but `GET` on the same path takes `?student=`, so it's an easy slip.
18. **A wrong password still issues a key for ten minutes after logging in.** It got 201, and the running checker's key then got 401. NOTES.md says only that the password may be left out.
19. **A compile error can still be refused for what's in its lists.** With `"compiled":false`, a message in `failed` that had invalid UTF-8 or half of a surrogate pair got 400, and so did a `null` there. The attempt isn't counted, so a checker that passes on a compiler's raw output could hide a student who can't compile.
