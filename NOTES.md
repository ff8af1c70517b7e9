# Notes

## Open questions
None.

## Rules that must always hold
1. No launch contains a forbidden pair.
2. A pair is cleared only if it was in a launch that passed, in its own run and never in the run
   that's being rechecked.
3. Every allowed pair is listed once, as cleared, suspect or untested.
4. One crash doesn't hide other pairs: every pair that can be launched is launched, and the pairs of
   a failed launch get another chance.
5. A launch passes only if it printed the ready message in time, didn't crash, wasn't frozen when
   its watch ended, and logged none of the plan's fatal texts.
6. A fatal text counts wherever the game or a helper prints it, and nowhere else. That includes
   while it's being stopped, the helpers' last second and the part that a long log leaves out, but
   not the runner's own line `[bytes left out: N]`.
7. A log has all that the game and its helpers printed, unless it's cut for length. Cutting it never
   changes a verdict, and never loses the start or the end of the output.
8. No launch affects the next: each has a fresh folder, and leaves no process behind.
9. An attempt that was paused or cut off counts for nothing, whatever it logged: neither for nor
   against a pair, nor as a try. Its files are never lost.
10. Nothing that was in a passing launch is blamed. Once anything has passed, each failure is blamed
    on something or is reported as unreliable.
11. A run only exits with 0 if it launched the program, no launch failed, and every pair that can be
    launched is cleared.
12. A run comes to an end: the same values are never tried more than three times, however often it's
    resumed.
13. The same plan gives the same series, and the same results give the same follow-ups. So if the
    game behaves the same, a run that's stopped and resumed, anywhere and however often, ends with
    the same report and exit code as an unbroken one.
14. Each result is safely on disk before the next launch starts.
15. Only one runner works on a run at a time, and a refusal launches and changes nothing. A runner
    never changes another run's files, whether it rechecks that run or that run takes its folder's
    path.

## Other rules

### The plan and the command line
- An allowed pair that no launch can hold is listed as untested, with that reason. The plan isn't
  refused, and the run doesn't fail for it.
- If the plan is a link, its folder is that of the file that the link leads to. A named pipe's is
  the one that it's in. A plan in an open file that has no name, as some shells make for a
  here-document, gets the current folder.
- A link in a path on the command line is followed, unless it leads out of `launches`, the `--out`
  folder or the resumed run, and that needs more access than the runner has. It's then refused with
  2, and its real path works. The refusal says that it's a link, unless the link is the path's first
  name. So with `--out .`, a plan `p` that links outside the folder is refused as "access is
  denied", and only `./p` is refused as a link.
- A value with a control character is printed as a plan could spell it, such as `$'\x0a'`.

### A launch
- Launches run one at a time, since games compete for the display and the GPU.
- A launch has no input. It inherits the runner's variables, but the XDG folders for settings, data,
  state and caches are inside its fresh folder, `TERM` is `dumb`, and `XAUTHORITY` still leads to
  the user's own file. An `env` line overrides any of these. The system's temporary folder is
  shared.
- The started process leads its terminal's foreground process group, and its parent is a copy of the
  runner, which leads the session. If that copy is killed, so is the launch, by SIGKILL.
- A helper's crash doesn't fail a launch. The helpers' second isn't cut short by the time limit or
  the watch, and those that are left after it get SIGKILL.
- A launch is stopped with SIGTERM, and SIGKILL two seconds later. How it then ends doesn't count,
  unless it's by a fault such as SIGSEGV or SIGABRT, which is a crash. So is the exit code by which
  a script reports one, such as 139. A frozen launch keeps that verdict, however it ends.
- A process that a debugger holds isn't frozen. One that's suspended by SIGTTIN or SIGTTOU is
  continued, the first time, since it may only have used its terminal too early.
- While a flood lasts, its log has the first 8,000,000 bytes. It stays so if the runner is killed
  outright, as by SIGKILL, since the end of the output is held in memory.
- A launch that's interrupted, or whose program can't be started, is cut off and ends the run. After
  a signal, the runner reports and then ends by that signal.
- A pause is known by the SIGCONT that ends it, so that signal alone also has an attempt made again.
  The attempt is stopped like any launch. Its folder takes the next free name, as a cut-off one's
  does, but its `command.sh` still makes its fresh folder under the plain number. If a signal also
  stopped the run, it's an interrupted launch, and its folder keeps that number.

### Follow-ups and blame
- A suspect is retried until it has failed twice as a launch's only suspect, or three times if it
  can't be launched without others. It gets more tries while they can isolate it further, or leave
  out a value that it has had each time that it failed alone. It isn't retried in a launch that's
  bound to fail anyway: one that holds all the suspects of a failure that it had no part in. So it
  may get no retry at all. Three tries are enough, even if overlapping bugs then leave an innocent
  pair suspect.
- Follow-ups are tried even if nothing has passed. If none passes either, nothing is blamed.
- A failure whose pairs are all cleared is repeated. If it then passes, it's reported as unreliable,
  and the exit code is still 1. If not, its options are changed one at a time to find the three or
  more values that matter. A failure that's one change away, or has those values, isn't repeated.
- A value that never passed is blamed in place of its pairs, which are still listed as suspect.
- Going from the last culprit to the first, each is dropped if the others that remain explain all
  its failures. Rivals don't count for that.

### The record, resuming and rechecking
- A run's folder appears with its record already in it. A runner that's killed before then leaves no
  run, and at most a hidden folder such as `.starting-1` beside the runs.
- Only the record is synced to disk. A power cut can still cost the latest launches' logs and saves.
- A result that can't be recorded ends the run with 2. It's in that report, but a resumed run makes
  the launch again.
- In a folder that has been moved, the last result isn't recorded, since that launch may have failed
  for the loss of its home, and nor is the report saved. A folder counts as moved once its real path
  has changed, even if a link is left at the old one.
- A record's last result is half written if its line has no end, or has the zeros that a power cut
  leaves. Any other change is damage. So is a record that stops short of the launch before the
  latest one that has a folder.
- A recheck works out its culprits from RUN's record, since `report.txt` may be missing or out of
  date. It only works on RUN while it reads that, and several may do so at once.
- A follow-up isn't a recheck, even if it has the same values.
- A recheck whose new run would land inside RUN, as with `--out RUN`, is refused.
