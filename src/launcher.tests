// These use fake programs and simulated time. The scripts in test/ use real ones.
import exec { FakeExec, FakeStreams, Script, ScriptStep, Scripts }
import system { Disks, FakeDisk, FakeEnv }
import ./examples { launch }
import ./plan

with Fs, Disk, Disks, FileInfo, FileControl = FakeDisk.new(),
  Exec, Scripts = FakeExec.new(),
  Net = FakeStreams.new(),
  Signals = sockets.FakeSignals.new(),
  Env = FakeEnv { vars: Map.of_pairs([("HOME", "/home/ann")]), arguments: [] }

fn launcher() -> Launcher {
  text = """
    run ./game "level \{a}"
    env B=\{b}
    ready "Main menu"
    timeout 10s
    watch 2s
    fatal FATAL
    option a 0 1
    option b 0 1
    """
  Launcher { plan: plan.parse(text), plan_folder: "/games" }
}

fn outcome_of(script: Script) -> Text {
  Exec.register("/games/game", script)
  launcher().run(launch("10"), ".", 1).describe()
}

const ready: ScriptStep = :stdout("Main menu\n")

test "a launch passes if it's ready in time, and then exits with 0 or keeps running" {
  steps: List<ScriptStep> = [:sleep(9s), :stdout("Main"), :sleep(10ms), :stdout(" menu")]
  expect outcome_of(Script { steps: steps + [:sleep(each(0s, 1h))] }) == "passed"
}

test "a launch is watched after it's ready, even past the time limit" {
  expect outcome_of(Script { steps: [:sleep(9s), ready, :sleep(1.5s)], code: 3 })
    == "exited with 3 after it was ready"
}

// The plan allows 10s to get ready, and then watches for 2s.
test "the verdict turns at the end of the time limit, and at the end of the watch" {
  ready_after = each(0s, 9.9s, 10.1s)
  exit_after = each(0s, 1.9s, 2.1s)
  code = each(0, 3)
  message = each(ready, :stderr("Main menu"))
  steps: List<ScriptStep> = [:sleep(ready_after), message, :sleep(exit_after)]
  expect outcome_of(Script { steps, code })
    == if ready_after > 10s {
      "not ready in time"
    } else if code != 0 and exit_after < 2s {
      "exited with 3 after it was ready"
    } else {
      "passed"
    }
}

test "a second ready message doesn't lengthen the watch" {
  expect outcome_of(Script { steps: [ready, :sleep(1.5s), ready, :sleep(1s)], code: 3 }) == "passed"
}

test "every folder in which a game keeps its state is inside the fresh one" {
  _ = outcome_of(Script { steps: [ready] })
  name = each("HOME", "XDG_CACHE_HOME", "XDG_CONFIG_HOME", "XDG_DATA_HOME", "XDG_STATE_HOME")
  home = io.real_path("1/home")
  expect Exec.start_settings[0].env.any(
    given => given.name == name and given.value.starts_with(home)
  )
}

test "a clean exit isn't enough" {
  expect outcome_of(Script { steps: [:stdout("Main")] }) == "exited with 0 before it was ready"
}

test "a ready message that comes while the launch is being stopped is too late" {
  start = Clock.monotonic()
  expect outcome_of(Script { steps: [:sleep(11s), ready, :sleep(1h)], ignores_signals: true })
    == "not ready in time"
  expect Clock.monotonic() - start < 13s
}

test "a fatal text counts before the ready message, in the watch, and while being stopped" {
  fatal = each(ScriptStep.stdout("FATAL"), :stderr("FATAL"))
  steps: List<ScriptStep> =
    each([fatal, ready], [ready, :sleep(1s), fatal], [ready, :sleep(3s), fatal])
  expect outcome_of(Script { steps: steps + [:sleep(1h)], ignores_signals: true }) == "logged FATAL"
}

test "a fatal text changes neither the time limit nor the watch" {
  ready_after = each(9.9s, 10.1s)
  exit_after = each(1.9s, 2.1s)
  steps: List<ScriptStep> = [:stdout("FATAL"), :sleep(ready_after), ready, :sleep(exit_after)]
  expect outcome_of(Script { steps, code: 3 })
    == if ready_after > 10s {
      "not ready in time"
    } else if exit_after < 2s {
      "exited with 3 after it was ready"
    } else {
      "logged FATAL"
    }
}

test "the folder keeps the command and the output" {
  _ = outcome_of(Script { steps: [:stdout("Loading\n"), ready] })
  expect Exec.calls == [["/games/game", "level 1"]]
  expect io.read_text("1/output.log") == "Loading\nMain menu\n"
  expect io.read_text("1/command.sh")
    .ends_with("  XAUTHORITY=/home/ann/.Xauthority \\\n  B=0 \\\n  /games/game 'level 1'\n")
}

test "a folder is never used twice" {
  _ = outcome_of(Script { steps: [ready] })
  expect launcher().run(launch("00"), ".", 1) fails io.Error { reason: :exists, .. }
  expect Exec.calls.size == 1
}

test "a program that can't be started hasn't failed" {
  expect outcome_of(Script { runnable: false }) fails NoOutcome.cannot_start(_)
}
