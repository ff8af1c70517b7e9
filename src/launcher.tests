// These use fake programs and simulated time. The scripts in test/ use real ones.
import exec { Script, ScriptStep }
import server/scenarios { read_file, run_command, start_command, write_file }
import ./machine { launched, variables_of, with_plan }

with scenarios

const game_plan = """
  run ./game "level \{a}"
  env B=\{b}
  ready "Main menu"
  timeout 10s
  watch 2s
  fatal FATAL
  option a 1
  option b 0
  """

// What the runner says of one launch. `afterward` can look at the machine that it was on.
fn outcome_of(script: Script, afterward: fn() = do_nothing) -> Text {
  var said = ""
  with_plan(game_plan, () => {
    Exec.register("/here/game", script)
    said = run_command("HOME=/home/ann plan --max-launches 1").stderr
    afterward()
  })

  said.lines()[0].trim_prefix("launch 1 of 1: ")
}

fn do_nothing() {}

const ready: ScriptStep = :stdout("Main menu\n")

test "a launch passes if it's ready in time, and then exits with 0 or keeps running" {
  steps: List<ScriptStep> = [:sleep(9s), :stdout("Main"), :sleep(10ms), :stdout(" menu")]
  expect outcome_of(Script { steps: steps + [:sleep(each(0s, 1h))] }) == "passed"
}

test "a launch is watched after it's ready, even past the time limit" {
  expect outcome_of(Script { steps: [:sleep(9s), ready, :sleep(1.5s)], code: 3 })
    == "exited with 3 after it was ready"
}

// The plan allows 10s to get ready, and then watches for 2s.
test "the verdict turns at the end of the time limit, and at the end of the watch" {
  ready_after = each(0s, 9.9s, 10.1s)
  exit_after = each(0s, 1.9s, 2.1s)
  code = each(0, 3)
  message = each(ready, :stderr("Main menu"))
  steps: List<ScriptStep> = [:sleep(ready_after), message, :sleep(exit_after)]
  expect outcome_of(Script { steps, code })
    == if ready_after > 10s {
      "not ready in time"
    } else if code != 0 and exit_after < 2s {
      "exited with 3 after it was ready"
    } else {
      "passed"
    }
}

test "a second ready message doesn't lengthen the watch" {
  expect outcome_of(Script { steps: [ready, :sleep(1.5s), ready, :sleep(1s)], code: 3 }) == "passed"
}

test "every folder in which a game keeps its state is inside the fresh one" {
  name = each("HOME", "XDG_CACHE_HOME", "XDG_CONFIG_HOME", "XDG_DATA_HOME", "XDG_STATE_HOME")
  _ = outcome_of(Script { steps: [ready] }, () => {
    expect variables_of(0)
      .any(given => given.name == name and given.value.starts_with("/here/launches/run-1/1/home"))
  })
}

test "a clean exit isn't enough" {
  expect outcome_of(Script { steps: [:stdout("Main")] }) == "exited with 0 before it was ready"
}

test "a ready message that comes while the launch is being stopped is too late" {
  start = Clock.monotonic()
  script = Script { steps: [:sleep(11s), ready, :sleep(1h)], ignores_signals: true }
  expect outcome_of(script, () => { expect 12s <= Clock.monotonic() - start < 13s })
    == "not ready in time"
}

test "a fatal text counts before the ready message, in the watch, and while being stopped" {
  fatal = each(ScriptStep.stdout("FATAL"), :stderr("FATAL"))
  steps: List<ScriptStep> =
    each([fatal, ready], [ready, :sleep(1s), fatal], [ready, :sleep(3s), fatal])
  expect outcome_of(Script { steps: steps + [:sleep(1h)], ignores_signals: true }) == "logged FATAL"
}

test "a fatal text changes neither the time limit nor the watch" {
  ready_after = each(9.9s, 10.1s)
  exit_after = each(1.9s, 2.1s)
  steps: List<ScriptStep> = [:stdout("FATAL"), :sleep(ready_after), ready, :sleep(exit_after)]
  expect outcome_of(Script { steps, code: 3 })
    == if ready_after > 10s {
      "not ready in time"
    } else if exit_after < 2s {
      "exited with 3 after it was ready"
    } else {
      "logged FATAL"
    }
}

test "the folder keeps the command and the output" {
  _ = outcome_of(Script { steps: [:stdout("Loading\n"), ready] }, () => {
    expect launched() == [["/here/game", "level 1"]]
    expect read_file("launches/run-1/1/output.log") == "Loading\nMain menu\n"
    expect (read_file("launches/run-1/1/command.sh") else "").ends_with(
      "  XAUTHORITY=/home/ann/.Xauthority \\\n  B=0 \\\n  /here/game 'level 1'\n"
    )
  })
}

test "a folder is never used twice" {
  with_plan(game_plan.replace("option a 1", "option a 0 1"), () => {
    Exec.register("/here/game", Script { steps: [ready, :sleep(1h)] })
    process = start_command("plan")
    _ = tasks.sleep(1s)
    write_file("launches/run-1/2/save", "")
    expect process.wait_for_exit(1m) == 2 and launched().size == 1
    expect process.stdout().ends_with("Stopped early: launches/run-1/2: it already exists\n")
  })
}

test "a program that can't be started hasn't failed" {
  _ = outcome_of(Script { runnable: false }, () => {
    expect (read_file("launches/run-1/report.txt") else "").ends_with(
      "0 suspect, 1 untested.\nStopped early: launch 1 couldn't start: it isn't a binary, and has no #! line\n"
    )
  })
}
