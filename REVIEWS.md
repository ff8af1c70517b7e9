# Reviews

## 2027-01-08, at 47ad09d

Tried on the built program, with scripts and small C programs as games:
- 3,000 drawn plans and games against brute force, each also stopped, resumed and rechecked. No
  launch was forbidden, no pair was in the wrong list, and every resumed report matched.
- Fatal texts in floods, while stopping, in a paused attempt and behind a filter.
- Odd folder names, links, a record that's cut or a folder that's replaced during a run, 20 runners
  at once, a runner as the game, its output as its plan, SIGKILL, `nohup`, and closed or full streams.
- Plans of up to 3,000 covering launches, with bad values, bad triples and random failures.

Not tried: a game with a window, or a real power cut.

### Bugs

The first two use this `plan`, in an empty folder:

    run bash {here}/game {a} {b}
    ready up
    fatal FATAL
    option a 0 1
    option b 0 1

**1. A launch that prints a fatal text passes, if it filters its output and then exits.** This
`game` puts the time on each line:

    exec > >(while read -r line; do echo "$(date +%T) $line"; done) 2>&1
    echo up; sleep 0.2; echo FATAL

- Right: `logged FATAL`, no pair cleared, and exit code 1. The process that was started prints the
  text, which "counts anywhere in the output" (README.md). `sh launches/run-1/1/command.sh | cat`
  shows both lines.
- Seen, in 10 runs of 10: all four pairs are cleared, and the exit code is 0. output.log has only
  the first line, and nothing says that output was lost.
- With `exec > >(tee game.log) 2>&1` as the first line, and `seq 20000` before the text, 18 launches
  of 20 passed. With no filter, or with `{ …; } | tee game.log`, the text was found 40 times of 40.
- The ready message is lost in the same way. The healthy `exec > >(tee game.log) 2>&1; echo up`
  failed all 8 launches, with "exited with 0 before it was ready".

**2. A runner whose folder was moved or removed destroys the results of the next run.** Someone
clears out `launches` and tries a new build, while an earlier runner is still in a launch:

    echo 'sleep 2; echo up' > game
    pairlaunch plan &
    sleep 0.5; mv launches old       # or rm -r launches
    echo 'echo FATAL; echo up' > new; mv new game
    pairlaunch plan; wait

- Right: the new `launches/run-1` keeps its 8 failures and its report. Only one runner works on a
  run, and a pair is only cleared by a launch of its own run (NOTES.md, rules 14 and 2).
- Seen: the 8 results are gone from its record, which has the first runner's one pass instead. Its
  report.txt is replaced too, and says that launch 1 passed and cleared `a=1 b=0`, though
  `1/output.log` has FATAL. `--resume` refuses the run as damaged.
- If the second run has `--max-launches 1`, `--resume` accepts it with no warning. It reports
  `a=1 b=0` as cleared, for a build that fails every launch.
- If the first runner was paused, and is only killed later, it replaces the finished run's
  report.txt with one of "0 launches". The record survives that.

**3. A wide plan takes minutes of the runner's own time if every launch fails.** This is minor, since
few teams have so many values.

    printf '%s\n' 'run false up {level} {language} {shadows}' 'ready up' \
      "option level $(seq -s' ' 60)" "option language $(seq -s' ' 30)" 'option shadows 1 2 3' > plan

- Right: about 11 s for 5,400 launches, since with `echo` for `false`, 1,800 launches take 3.8 s.
- Seen: 244 s. A plan with 100 levels hadn't finished after 15 minutes. One with 50 levels and 12
  languages took 14 s.

### For the owner to decide

Each of these was seen, and could hurt a user. README.md or NOTES.md already allows for these:
- A script without `exec` hides a SIGSEGV that it doesn't pass on, and one that uses `&` gets no
  watch. Both runs exit with 0. Without `exec`, the game is also ended as soon as its script is, so
  it never prints a fatal text that's due 0.1 s after SIGTERM.
- A game that answers SIGTERM by exiting with 3, or by hanging, passes.
- A fatal text that's only in a paused attempt isn't mentioned, and the run can exit with 0.
- A launch can be `logged FATAL` with no such text in output.log, if that part was left out.
- A run that's resumed after a rebuild can clear every pair, though each build has a bad one.
- A recheck can exit with 0 when its only culprit "doesn't fit the plan".
- With `run ./game-{build}`, one value whose program is missing ends the run, with 2. The other
  values' remaining pairs are left untested.
- A lock file that one launch leaves in /tmp fails the later ones, and an innocent value is blamed.
- 1,000 fatal texts made a healthy game that prints 100 MB miss `timeout 4s`. It took 0.4 s with none.
- In 3 of the 3,000 drawn games, a pair that can pass was blamed. Each had a bad triple and another bug.

They don't mention these:
- A game that faults 0.2 s into a 1 s watch passes, if its crash handler takes a second.
- A game that has stopped itself with SIGSTOP passes as still running.
- Once a game has sent both its streams to a file, what it writes to /dev/tty isn't logged or searched.
- If `launches/run-1` is a link to a run elsewhere, `--resume` and `--recheck` refuse it with "access
  is denied". Its real path works. `--out .` refuses a plan that's such a link, too.

## 2027-01-08, at 90c0bb0

A second look at the same code, where the review above didn't go. Its bugs weren't tried again, and
the numbering goes on from them. Tried on the built program:
- Every exit code and signal as an ending, and a runner that starts with signals ignored or blocked.
- A real terminal: Ctrl-C, Ctrl-Z, closing it, and running under `make`, `timeout` and `tee`.
- What a launch inherits, thousands of helpers, and one that keeps forking.
- A plan that takes 75 s to arrive, and a report that isn't read for 150 s.
- A fatal text on the last line, with the runner slowed by load, slow writes or 100,000 texts.
- Extreme times, about 9,000 odd characters in values, and many spellings of `--out` and RUN.
- Resuming and rechecking runs that were made by the build from before `fatal`.
- Up to 150 options, and up to 858 forbidden pairs.
- 12,000 drawn plans and games, some with a fluke, against NOTES.md's rules on retries and blame.

Not tried: a game with a window, a real power cut, a network disk, or a user other than root.

### Bugs

Both are minor. Neither clears a pair wrongly, or changes the exit code.

**4. A game with one bad pair gets an innocent value named as the likeliest culprit, on one failure.**
It takes options that the forbidden pairs tie together, as `renderer` and `aa` are here:

    run bash {here}/game {renderer} {aa} {vr} {shadows}
    ready up
    option renderer gl vulkan
    option aa fxaa taa
    option vr off on
    option shadows low ultra
    forbid renderer=gl aa=taa
    forbid renderer=vulkan aa=fxaa
    forbid vr=on renderer=gl
    forbid vr=on shadows=low

The `game` is `[ "$1 $4" != "vulkan ultra" ] && echo up`.

- Right: `renderer=vulkan shadows=ultra` comes first, with its rival. It's in all three failures,
  and two of them have `vr=off`. Without the `aa` option, it's the only culprit that's named.
- Seen: "Most likely responsible" begins with `vr=on`, "failed 1 time". The real pair comes second,
  as if there were two bugs. NOTES.md lets a value that never passed be blamed, but this one
  explains nothing that the pair doesn't.
- The three pairs of `vr=on` are also never retried. NOTES.md only skips a suspect that needs another
  "that has failed alone", and here none has. A retry would fail too, so it may be that sentence
  that's wrong. In 22 of the 12,000 drawn games, a suspect had fewer tries than it says. None of
  those suspects could have passed.

**5. A plan with many options takes the runner far too long if every launch fails.** Bug 3 has few
options and thousands of launches, and this has the opposite, so try both after a fix.

    { echo "run false up $(printf '{o%s} ' $(seq 100))"; echo 'ready up'
      printf 'option o%s off on\n' $(seq 100); } > plan

- Right: a few seconds. With `echo` for `false`, the run takes 0.1 s.
- Seen: 104 s for 59 launches that each end at once. With 80 options it took 36 s, and with 60, 9 s.

### For the owner to decide

Each of these was seen, and isn't in the lists above. README.md or NOTES.md already allows for these:
- A game that colors its output on a terminal, whatever `TERM` says, hides a fatal text. With
  `fatal "ERROR: shader"` and `ERROR` in red, the launch passes, though `cat output.log` shows the text.
- A pause with no SIGCONT isn't noticed. With a debugger attached to the runner for 3 s, a game that
  was ready after 1 s of its 2 s was "not ready in time".
- With a pair that crashes 7 times in 10, 31 runs of 100 blamed nothing and listed nothing as
  unreliable. Another 22 put three or four values first, in place of the pair.
- `option tint default #ff0000 #00ff00` has one value, since the rest is a comment. And `}}` isn't
  an escape as `{{` is, so `'{{"lang":"{a}"}}'` gives the game a brace too many. Neither gets a warning.

They don't mention these:
- The SIGTERM that stops a launch goes to the game's helpers too. A healthy game that aborts, or
  prints a fatal text, when its helper dies then fails, though it quits cleanly on its own SIGTERM.
- A game that finds its home by `getpwuid`, and not by `HOME`, gets the user's real one. So its
  settings and saves would be shared by the launches and the user.
- A single bad triple can get a pair that can pass blamed. README.md only warns of that "when several
  bugs overlap". It happened in 1 of the 12,000 games, and in 23 more that also had a fluke.
- A second Ctrl-C while a launch is being stopped ends the runner with no report.
- After a run's folder is moved, its `command.sh` files fail, since they name the old path.
- If the runner and the process that tracks its launch are both killed outright, a helper that has
  left the session keeps running.
- `/dev/stdin` is refused as a plan if it's a socket, which is how some programs pipe to a child.
- A plan with 12 options that must all differ, and only 11 values, allows no launch. It hadn't been
  refused after 60 s. With 10 options and 9 values, that took 16 s.
