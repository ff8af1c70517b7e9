# Reviews

## 2027-01-08, at 47ad09d

Tried on the built program, with scripts and small C programs as games:
- 3,000 drawn plans and games against brute force, each also stopped, resumed and rechecked. No
  launch was forbidden, no pair was in the wrong list, and every resumed report matched.
- Fatal texts in floods, while stopping, in a paused attempt and behind a filter.
- Odd folder names, links, a record that's cut or a folder that's replaced during a run, 20 runners
  at once, a runner as the game, its output as its plan, SIGKILL, `nohup`, and closed or full streams.
- Plans of up to 3,000 covering launches, with bad values, bad triples and random failures.

Not tried: a game with a window, or a real power cut.

### Bugs

The first two use this `plan`, in an empty folder:

    run bash {here}/game {a} {b}
    ready up
    fatal FATAL
    option a 0 1
    option b 0 1

**1. A launch that prints a fatal text passes, if it filters its output and then exits.** This
`game` puts the time on each line:

    exec > >(while read -r line; do echo "$(date +%T) $line"; done) 2>&1
    echo up; sleep 0.2; echo FATAL

- Right: `logged FATAL`, no pair cleared, and exit code 1. The process that was started prints the
  text, which "counts anywhere in the output" (README.md). `sh launches/run-1/1/command.sh | cat`
  shows both lines.
- Seen, in 10 runs of 10: all four pairs are cleared, and the exit code is 0. output.log has only
  the first line, and nothing says that output was lost.
- With `exec > >(tee game.log) 2>&1` as the first line, and `seq 20000` before the text, 18 launches
  of 20 passed. With no filter, or with `{ …; } | tee game.log`, the text was found 40 times of 40.
- The ready message is lost in the same way. The healthy `exec > >(tee game.log) 2>&1; echo up`
  failed all 8 launches, with "exited with 0 before it was ready".

**2. A runner whose folder was moved or removed destroys the results of the next run.** Someone
clears out `launches` and tries a new build, while an earlier runner is still in a launch:

    echo 'sleep 2; echo up' > game
    pairlaunch plan &
    sleep 0.5; mv launches old       # or rm -r launches
    echo 'echo FATAL; echo up' > new; mv new game
    pairlaunch plan; wait

- Right: the new `launches/run-1` keeps its 8 failures and its report. Only one runner works on a
  run, and a pair is only cleared by a launch of its own run (NOTES.md, rules 14 and 2).
- Seen: the 8 results are gone from its record, which has the first runner's one pass instead. Its
  report.txt is replaced too, and says that launch 1 passed and cleared `a=1 b=0`, though
  `1/output.log` has FATAL. `--resume` refuses the run as damaged.
- If the second run has `--max-launches 1`, `--resume` accepts it with no warning. It reports
  `a=1 b=0` as cleared, for a build that fails every launch.
- If the first runner was paused, and is only killed later, it replaces the finished run's
  report.txt with one of "0 launches". The record survives that.

**3. A wide plan takes minutes of the runner's own time if every launch fails.** This is minor, since
few teams have so many values.

    printf '%s\n' 'run false up {level} {language} {shadows}' 'ready up' \
      "option level $(seq -s' ' 60)" "option language $(seq -s' ' 30)" 'option shadows 1 2 3' > plan

- Right: about 11 s for 5,400 launches, since with `echo` for `false`, 1,800 launches take 3.8 s.
- Seen: 244 s. A plan with 100 levels hadn't finished after 15 minutes. One with 50 levels and 12
  languages took 14 s.

### For the owner to decide

Each of these was seen, and could hurt a user. README.md or NOTES.md already allows for these:
- A script without `exec` hides a SIGSEGV that it doesn't pass on, and one that uses `&` gets no
  watch. Both runs exit with 0. Without `exec`, the game is also ended as soon as its script is, so
  it never prints a fatal text that's due 0.1 s after SIGTERM.
- A game that answers SIGTERM by exiting with 3, or by hanging, passes.
- A fatal text that's only in a paused attempt isn't mentioned, and the run can exit with 0.
- A launch can be `logged FATAL` with no such text in output.log, if that part was left out.
- A run that's resumed after a rebuild can clear every pair, though each build has a bad one.
- A recheck can exit with 0 when its only culprit "doesn't fit the plan".
- With `run ./game-{build}`, one value whose program is missing ends the run, with 2. The other
  values' remaining pairs are left untested.
- A lock file that one launch leaves in /tmp fails the later ones, and an innocent value is blamed.
- 1,000 fatal texts made a healthy game that prints 100 MB miss `timeout 4s`. It took 0.4 s with none.
- In 3 of the 3,000 drawn games, a pair that can pass was blamed. Each had a bad triple and another bug.

They don't mention these:
- A game that faults 0.2 s into a 1 s watch passes, if its crash handler takes a second.
- A game that has stopped itself with SIGSTOP passes as still running.
- Once a game has sent both its streams to a file, what it writes to /dev/tty isn't logged or searched.
- If `launches/run-1` is a link to a run elsewhere, `--resume` and `--recheck` refuse it with "access
  is denied". Its real path works. `--out .` refuses a plan that's such a link, too.
