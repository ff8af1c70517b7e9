# Shared by the scripts here, which each run the built $PROGRAM in an empty folder.

# Many games here crash on purpose.
ulimit -c 0

fail() {
  echo "$*"
  exit 1
}

# Runs a command, saves what it prints in the files out and err, and checks its exit code.
expect_exit() {
  expected_code=$1
  shift
  code=0
  "$@" > out 2> err || code=$?
  [ "$code" = "$expected_code" ] ||
    fail "$*: expected exit code $expected_code, but got $code: $(cat out err)"
}

expect_text() {
  grep -qF -- "$2" "$1" || fail "expected '$2' in $1, but got: $(cat "$1")"
}

# Writes a game with this body, and a plan that launches it once. Other arguments are more lines.
one_launch() {
  printf '#!/bin/sh\n%s\n' "$1" > game
  chmod +x game
  shift
  printf '%s\n' 'run ./game {here} {a} {b}' 'ready up' 'option a 1' 'option b 1' "$@" > plan
}

# Launches a bash game with the body $1 once, and expects the verdict $2. The plan has the line
# `fatal FATAL`, and then any other arguments.
expect_verdict() {
  body=$1 verdict=$2
  shift 2
  one_launch "$body" 'fatal FATAL' "$@"
  sed -i '1s/sh$/bash/' game
  if [ "$verdict" = passed ]; then exit_code=0; else exit_code=1; fi
  expect_exit $exit_code "$PROGRAM" plan --max-launches 1
  expect_text out "a=1  b=1  $verdict"
  expect_text err "launch 1 of 1: $verdict"
}

# Starts the runner in the background, on the file plan and with any arguments, and sets $runner.
# What it prints goes to the files report and progress. A shell would have it ignore SIGINT.
start_runner() {
  env --default-signal "$PROGRAM" plan "$@" > report 2> progress &
  runner=$!
}

# Lists all that's in the folder $1, in a way that shows any change.
snapshot() { find "$1" -printf '%p %i %s %T@\n' | sort; }

is_running() {
  [ -e "/proc/$1" ] && ! grep -qs '^State:.Z' "/proc/$1/status"
}

# Waits up to 20 seconds for a command to succeed.
eventually() {
  for _ in $(seq 200); do
    if "$@"; then return; fi
    sleep 0.1
  done
  fail "never happened: $*"
}

# Cases that mostly wait run side by side, each in a folder of its own.
cases=
start() {
  (cd "$(mktemp -d case-XXXXXX)"; trap '[ $? = 0 ] || echo "in the case: $*"' EXIT; "$@") &
  cases="$cases $!"
}

wait_for_cases() {
  failures=0
  for case in $cases; do wait "$case" || failures=$((failures + 1)); done
  cases=
  [ $failures = 0 ] || fail "$failures cases failed"
}

# Writes a plan whose every launch fails. Each argument is how many values an option has.
broken_plan() {
  printf '%s\n' "run false $(seq -s ' ' -f '{o%g}' $#)" 'ready up' > plan
  option=0
  for size in "$@"; do
    option=$((option + 1))
    echo "option o$option $(seq -s ' ' "$size")" >> plan
  done
}

# Runs that plan with $1 seconds of CPU time for the runner itself. $2 is what `cksum` prints for
# the report that the runner gave before its follow-ups were sped up, so it shows that the same
# launches are still made. Only replace it if a ticket changes the report's words or the choice of
# launches, and after comparing the two reports. A speed-up or a tidy has to keep it.
expect_quick() {
  (ulimit -t "$1"; "$PROGRAM" plan > out 2> err) || [ $? = 1 ] || fail "stopped at: $(tail -1 err)"
  [ "$(cksum < out)" = "$2" ] || fail "the report has changed: $(tail -2 out)"
  rm -r launches
}
