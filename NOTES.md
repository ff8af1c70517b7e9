# Notes

## Open questions
- SPEC.md doesn't say what happens after the ready message. A game doesn't exit by itself, so a
  launch is watched for a little longer, and is then stopped. Should it have to exit cleanly too?
- Forbidden pairs can leave an allowed pair with no launch that could hold it. Such a pair is listed
  as untested, with that reason, and doesn't make the run fail. Should the plan be refused instead?

## Rules that must always hold
1. No launch contains a forbidden pair.
2. A pair is cleared only if it was in a launch that passed.
3. Every allowed pair is listed once, as cleared, suspect or untested.
4. One crash doesn't hide other pairs: every pair that can be launched is launched, and the pairs of
   a failed launch get another chance.
5. A launch passes only if it printed the ready message in time, and didn't crash.
6. No launch affects the next: each has a fresh folder, and leaves no process behind.
7. Nothing that was in a passing launch is blamed.
