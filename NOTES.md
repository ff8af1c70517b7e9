# Notes

## Open questions
None.

## Rules that must always hold
1. No launch contains a forbidden pair.
2. A pair is cleared only if it was in a launch that passed, in its own run and never in the run
   that's being rechecked.
3. Every allowed pair is listed once, as cleared, suspect or untested.
4. One crash doesn't hide other pairs: every pair that can be launched is launched, and the pairs of
   a failed launch get another chance.
5. A launch passes only if it printed the ready message in time, didn't crash, wasn't frozen when
   its watch ended, and logged none of the plan's fatal texts. So one that logged a fatal text never
   clears a pair, even if a helper only passed it on in the second after the started process ended.
6. No launch affects the next: each has a fresh folder, and leaves no process behind.
7. Nothing that was in a passing launch is blamed. Once anything has passed, each failure is blamed
   on something or is reported as unreliable.
8. A run only exits with 0 if it launched the program, no launch failed, and every pair that can be
   launched is cleared.
9. A run comes to an end: the same values are never tried more than three times, however often
   it's resumed, not counting attempts that were paused or cut off.
10. An attempt during which the runner was paused never counts for or against a pair.
11. Cutting a log never changes a verdict, and never loses the start or the end of the output.
12. If the game behaves the same, a run that's stopped and resumed, anywhere and however often, ends
    with the same report and exit code as an unbroken one.
13. Each result is safely on disk before the next launch starts, and resuming never loses an earlier
    attempt's files.
14. Only one runner works on a run at a time. A refusal launches and changes nothing, and a recheck
    never changes the run that it rechecks.
15. No launch is reported as logging a text that it didn't.
16. A runner never changes another run's files, even if that run takes its folder's path.

## Other rules
- Launches run one at a time, since games compete for the display and the GPU.
- A ready game needn't exit by itself. It's stopped when its watch is over.
- An allowed pair that no launch can hold is listed as untested, with that reason. The plan isn't
  refused, and the run doesn't fail for it. A plan that allows no launch exits with 2.
- Only the process that was started is judged, so a helper's crash doesn't fail a launch.
- The helpers' second isn't cut short by the time limit or the watch. Those that are left after it
  get SIGKILL.
- The started process runs as it would from a shell: it leads its terminal's foreground process
  group, and its parent, a copy of the runner, leads the session. If that copy is killed, so is the
  launch, by SIGKILL.
- A frozen launch keeps that verdict however it ends once it's stopped. A process that a debugger
  holds isn't frozen. One that's suspended by SIGTTIN or SIGTTOU is continued, the first time, since
  it may only have used its terminal too early.
- The same plan gives the same series, and the same results give the same follow-ups.
- A suspect is retried until it has failed twice as a launch's only suspect, or three times if it
  can't be launched without others. It gets more tries while they can isolate it further, or leave
  out a value that it has had each time that it failed alone. It isn't retried in a launch that's
  bound to fail anyway: one that holds all the suspects of a failure that it had no part in. So it
  may get no retry at all. Three tries are enough, even if overlapping bugs then leave an innocent
  pair suspect.
- Follow-ups are tried even if nothing has passed. If none passes either, nothing is blamed.
- A value that never passed is blamed in place of its pairs, which are still listed as suspect.
- Going from the last culprit to the first, each is dropped if the others that remain explain all
  its failures. Rivals don't count for that. `--recheck` takes the same culprits, whatever RUN's
  `report.txt` lists.
- A failure whose pairs are all cleared is repeated. If it then passes, it's reported as unreliable,
  and the exit code is still 1. If not, its options are changed one at a time to find the three or
  more values that matter. A failure that's one change away, or has those values, isn't repeated.
- If the plan is a link, its folder is that of the file that the link leads to. A named pipe's is
  the one that it's in. A plan in an open file that has no name, as some shells make for a
  here-document, gets the current folder.
- A link in a path on the command line is followed, unless it leads out of `launches`, the `--out`
  folder or the resumed run, and that needs more access than the runner has. It's then refused with
  2, and its real path works. The refusal says that it's a link, unless the link is the path's first
  name. So with `--out .`, a plan `p` that links outside the folder is refused as "access is
  denied", and only `./p` is refused as a link.
- A value with a control character is printed as a plan could spell it, such as `$'\x0a'`.
- A launch is stopped with SIGTERM, and SIGKILL two seconds later. How it then ends doesn't count,
  unless it's by a fault such as SIGSEGV or SIGABRT, which is a crash. So is the exit code by which
  a script reports one, such as 139.
- A launch that's interrupted, or whose program can't be started, ends the run and counts neither
  for nor against its pairs. After a signal, the runner reports and then ends by that signal.
- A pause is known by the SIGCONT that ends it, so that signal alone also has an attempt made again.
- A paused attempt is stopped like any launch. If a signal also stopped the run, it's an interrupted
  launch, and its folder keeps the plain number. Otherwise its `command.sh` still makes its fresh
  folder under that number.
- A log also has what the launch printed while it was being stopped, and what its helpers printed.
  A fatal text counts there too.
- A fatal text counts in the part of a long log that's left out (rule 11). The runner's own line
  `[bytes left out: N]` is never matched (rule 15).
- A fatal text in an attempt that was paused or cut off is thrown away with that attempt.
- While a flood lasts, its log has the first 8,000,000 bytes. It stays so if the runner is killed
  outright, as by SIGKILL, since the end of the output is held in memory.
- A launch has no input. It inherits the runner's variables, but the XDG folders for settings, data,
  state and caches are inside its fresh folder, `TERM` is `dumb`, and `XAUTHORITY` still leads to the
  user's own file. An `env` line overrides any of these. The system's temporary folder is shared.
- A result that can't be recorded ends the run with 2. It's in that report, but a resumed run makes
  the launch again.
- A runner whose folder has been moved saves neither its last result nor its report there, since
  that launch may have failed for the loss of its home. Resuming the moved run makes it again.
  A folder counts as moved once its real path has changed, even if a link is left at the old one.
- Only the record is synced to disk. A power cut can still cost the latest launches' logs and saves.
- A run's folder appears with its record already in it. A runner that's killed before then leaves no
  run, and at most a hidden folder such as `.starting-1` beside the runs.
- A record's last result is half written if its line has no end, or has the zeros that a power cut
  leaves. Any other change is damage. So is a record that stops short of the launch before the
  latest one that has a folder.
- A launch that was interrupted, or whose program couldn't start, was cut off too. Paused attempts
  take the next free number, as stopped ones do.
- A recheck takes its culprits from RUN's record, since `report.txt` may be missing or out of date.
  It only works on RUN while it reads that, and several may do so at once.
- A follow-up isn't a recheck, even if it has the same values.
- A recheck whose new run would land inside RUN, as with `--out RUN`, is refused.
