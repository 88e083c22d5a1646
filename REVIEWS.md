# Reviews

## 2027-01-08, at 0f358b0
**No bug found.** I tried these on the built server, and the clock and disk faults in scenes that I didn't commit:
- Odd names for people, exercises and checks, odd bodies and pages, and most routes as a stranger, a checker, a student and an assistant.
- A one-minute lab in real time, through stalling, each status, a lapse, a new time, closing and restarts.
- One attempt sent twenty times at once, retries after a new key, and eight kills while busy. Each of 6,608 attempts counted once.
- The largest lab, with the longest names and loop in every exercise. Six assistants who asked for the next student at once, during twelve reports, each got a different one. No report or visit took a second, and the server peaked at 710 MB.
- A full disk, a power loss, a year's wait, data behind a link, a second server on the same data, and a damaged data file. In the last two the server refuses to start, but see gap 12.

### Gaps for the owner to decide
I saw each of these happen. README.md or NOTES.md already names the first nine.
1. **A student whose reports name only passes looks finished.** Di passed `a`, her report named nothing else, and she was never listed as stuck. Withdrawing a check did the same to Cy, whose program had never reached one.
2. **A student who submits nothing is invisible.** Ann was in no report, and a visit to her got 422 `no_attempt`. She may be the one who most needs help.
3. **An instructor can't be shut out.** A second instructor gets 403 for removing the first or resetting their password. A checker's key also outlives a change of password, so after a theft each open lab needs a new key.
4. **A student can keep an assistant from logging in.** While wrong guesses at Tess's password kept coming, her right one got 429 from the same address. It worked from another.
5. **Made-up names fill a lab for good.** After 250 of them, a real check got 409, and so did a real exercise after 30.
6. **The checker can leave a wrong result without warning.** An older failure that arrived after a pass put a finished student on the stuck list. And with a new key, a new attempt that repeated an earlier one's body and `Idempotency-Key` got 204 but wasn't saved, so a failing student stayed finished.
7. **Asking for the next student can send a helper to an exercise that the student has left,** and the reply doesn't say so.
8. **Breaking a finished exercise makes a student stuck at once,** if their last first pass was long ago.
9. **A lapsed visit can open again.** One did when the clock was set back two minutes, and another helper then got 409 for its student. So did one that was read while a longer time was being saved to a slow disk.
10. **A lab takes only 100,000 attempts a day that have an `Idempotency-Key`.** The rest get 429 `too_many`, even with a new key for the checker. That's 500 each for 200 students. It's the server library's limit, and README.md's limits leave it out.
11. **A finished student who can no longer compile is never listed.** Ed passed everything and then had five compile errors in a row. That follows the rules, but he can't hand in what he has.
12. **A data file that's cut short loses attempts, and only the log hints at it.** With half of the file gone, the server started with 985 of 2,000 attempts, and logged that it had removed 72 bytes. The library takes that for a crash, so keep backups.
13. **Names don't ignore case for Turkish i or German ß.** An attempt for `IŞIK` or `STRAUSS` gets 422 if the account is `Işık` or `Strauß`. The other accented, Greek and Cyrillic names that I tried matched.

### What's called proved
README.md said too much about changing a lab's time. Two of its rules, on open visits and on other labs' visits, are claimed only of `lapse_before_retiming`, and not of `retime`, which calls it. In a copy I swapped that call with the line before it. A visit that should have lapsed at the change then lapsed a minute earlier, and all 141 claims were still proved. A test caught it. README.md now says which part is proved.
