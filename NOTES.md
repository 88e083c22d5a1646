# Notes

## Open questions
SPEC.md is a short brief, so these were decided without the owner.

- **How long is "stopped making progress"?** Ten minutes, unless the instructor sets another time for the lab.
- **What's "worth explaining to everyone"?** Something that at least three students, and at least a fifth of the class, are stuck at.
- **Is a student stuck if they break an exercise that they had finished?** Yes, and at once if their last first pass was long ago, since passing a check again doesn't reset the timer.
- **Should staff see students who have submitted nothing?** They don't. A lab has no roster, so its class is whoever has made an attempt in it.

## Rules that must always hold
1. I'm in exactly one group for each exercise that I've attempted, however often I submit.
2. My stuck timer starts again when I pass a check for the first time, and not when I pass it again.
3. An attempt of mine that didn't compile changes nothing that's known about my checks.
4. No other student can see my progress.
5. If I've stopped making progress, the assistants are told, and told at what. If I've finished, they aren't.
6. Only the lab's checker can report an attempt, and one that it was told is saved is never lost.
