// These tests run the real main on a simulated machine.
import exec { Script }
import tasks
import server/scenarios {
  CommandResult, HostProcess, power_loss, read_file, set_disk_fault, run_command, start_command,
  write_file,
}
import ./machine { launched, start_with_long_pause, with_plan }

const game_plan = """
  run game \{language} \{subtitles} \{save}
  ready "Main menu"
  option language en ja
  option subtitles on off
  option save local cloud
  forbid language=ja subtitles=off
  """

with scenarios

fn with_tool(scene: fn()) {
  with_plan(game_plan, () => {
    Exec.register("game", Script { steps: [:stdout("Main menu\n"), :sleep(1h)] })
    scene()
  })
}

fn crash_with(values: [Text]) { Exec.register("game", Script { code: 1 }, values) }

test "a dry run lists the launches, and the pairs that none could hold" {
  with_tool(() => {
    write_file("plan", "{game_plan}\nforbid subtitles=on save=cloud")
    expected = """
      Launches:
        language=en  subtitles=on   save=local
        language=en  subtitles=off  save=local
        language=en  subtitles=off  save=cloud
        language=ja  subtitles=on   save=local

      Ruled out by the forbidden pairs:
        language=ja save=cloud

      4 launches would cover 9 of 10 allowed pairs.

      """
    expect run_command("plan --dry-run") == CommandResult { stdout: expected }
    expect launched().is_empty()
  })
}

test "a plan that's missing or wrong is refused" {
  with_tool(() => {
    expect run_command("x")
      == CommandResult { exit_code: 2, stderr: "pairlaunch: x: no such file or folder\n" }
    write_file("plan", "{game_plan}\nforbid language=de save=cloud")
    expect run_command("plan")
      == CommandResult { exit_code: 2, stderr: "pairlaunch: plan:7: language has no value de\n" }
    write_file("plan", "")
    expect run_command("plan").stderr == "pairlaunch: plan: it takes two options to make a pair\n"
  })
}

test "a plan at the top of the file system has / as its folder" {
  with_tool(() => {
    write_file("/top.plan", game_plan.replace("run game", "run game \{here}"))
    expect run_command("/top.plan").exit_code == 0
    expect launched()[0][1] == "/"
  })
}

test "a limit of no launches is refused" {
  with_tool(() => {
    expect run_command("plan --max-launches 0").exit_code == 2 and launched().is_empty()
  })
}

test "a game that always starts has every pair cleared" {
  with_tool(() => {
    result = run_command("plan")
    expect result.exit_code == 0
    expect result.stdout.ends_with("11 allowed pairs: 11 cleared, 0 suspect, 0 untested.\n")
    expect read_file("launches/run-1/report.txt") == result.stdout
    expect not launched().any(words => words.has("ja") and words.has("off"))
  })
}

test "a pair that no launch could hold is untested, and doesn't fail the run" {
  with_tool(() => {
    write_file("plan", "{game_plan}\nforbid subtitles=on save=cloud")
    result = run_command("plan")
    expected = """
      Launches:
        1  language=en  subtitles=on   save=local  passed
        2  language=en  subtitles=off  save=local  passed
        3  language=en  subtitles=off  save=cloud  passed
        4  language=ja  subtitles=on   save=local  passed

      Cleared:
        language=en subtitles=on
        language=en subtitles=off
        language=ja subtitles=on
        language=en save=local
        language=en save=cloud
        language=ja save=local
        subtitles=on save=local
        subtitles=off save=local
        subtitles=off save=cloud

      Untested:
        language=ja save=cloud  ruled out by the forbidden pairs

      4 launches: 4 passed, 0 failed.
      10 allowed pairs: 9 cleared, 0 suspect, 1 untested.

      """
    expect (result.exit_code, result.stdout) == (0, expected)
  })
}

test "a plan that allows no launch at all doesn't pass" {
  with_tool(() => {
    one_language = game_plan.replace("en ja", "ja")
    write_file("plan", "{one_language}\nforbid language=ja subtitles=on")
    result = run_command("plan")
    expect result.exit_code == 2 and launched().is_empty()
    expect result.stdout.ends_with(
      "0 suspect, 6 untested.\nStopped early: the forbidden pairs rule out every launch\n"
    )
  })
}

test "the report of a plan that allows no launch lists its pairs as ruled out" {
  options = "option a x\noption b y\noption c z\nforbid a=x b=y"
  with_plan("run game \{a} \{b} \{c}\nready up\n{options}", () => {
    result = run_command("plan")
    expected = """
      Untested:
        a=x c=z  ruled out by the forbidden pairs
        b=y c=z  ruled out by the forbidden pairs

      0 launches: 0 passed, 0 failed.
      2 allowed pairs: 0 cleared, 0 suspect, 2 untested.
      Stopped early: the forbidden pairs rule out every launch

      """
    expect (result.exit_code, result.stdout) == (2, expected)
  })
}

test "a dry run doesn't pass a plan that allows no launch" {
  with_tool(() => {
    write_file("plan", "{game_plan.replace("en ja", "ja")}\nforbid language=ja subtitles=on")
    result = run_command("plan --dry-run")
    expect result.exit_code == 2
    expect result.stderr == "pairlaunch: the forbidden pairs rule out every launch\n"
  })
}

test "a follow-up clears the pair that only shared a launch with the crash" {
  with_tool(() => {
    crash_with(["ja", "cloud"])
    result = run_command("plan")
    expected = """
      Launches:
        1  language=en  subtitles=on   save=local  passed
        2  language=ja  subtitles=on   save=cloud  exited with 1 before it was ready
        3  language=en  subtitles=off  save=cloud  passed
        4  language=en  subtitles=off  save=local  passed
        5  language=ja  subtitles=on   save=local  passed
        6  language=en  subtitles=on   save=cloud  passed
        7  language=ja  subtitles=on   save=cloud  exited with 1 before it was ready

      Cleared:
        language=en subtitles=on
        language=en subtitles=off
        language=ja subtitles=on
        language=en save=local
        language=en save=cloud
        language=ja save=local
        subtitles=on save=local
        subtitles=on save=cloud
        subtitles=off save=local
        subtitles=off save=cloud

      Suspect:
        language=ja save=cloud

      Most likely responsible:
        language=ja save=cloud
          failed 2 times, last in launch 7: exited with 1 before it was ready

      7 launches: 5 passed, 2 failed.
      11 allowed pairs: 10 cleared, 1 suspect, 0 untested.

      """
    expect (result.exit_code, result.stdout) == (1, expected)
  })
}

test "the limit on launches leaves pairs untested, unless it's just enough" {
  with_tool(() => {
    result = run_command("plan --max-launches 1")
    expect result.exit_code == 3 and launched().size == 1
    expect result.stdout.count("not reached") == 8
    expect result.stdout.ends_with(
      "3 cleared, 0 suspect, 8 untested.\nStopped early, at the limit on launches.\n"
    )
    expect run_command("plan --max-launches 5").exit_code == 0
  })
}

test "a program that can't be started makes no pair suspect" {
  with_tool(() => {
    Exec.register("game", Script { runnable: false })
    result = run_command("plan")
    expect result.exit_code == 2
    expect result.stdout.contains("0 suspect, 11 untested.\nStopped early: launch 1 couldn't start")
  })
}

test "runs that start together get folders of their own" {
  with_tool(() => {
    write_file("out/run-7/report.txt", "earlier")
    results = simulate(only: [], () => tasks.map_index(3, _ => run_command("plan --out out")))
    expect results.all(result => result.exit_code == 0)
    expect read_file("out/run-7/report.txt") == "earlier"
    for number in 8..=10 {
      expect read_file("out/run-{number}/report.txt") == results[0].stdout
    }
  })
}

test "a wrong ready message is blamed on no pair" {
  with_tool(() => {
    write_file("plan", game_plan.replace("Main menu", "Title screen"))
    result = run_command("plan")
    expect result.exit_code == 1
    expect result.stdout.contains("not ready in time")
      and result.stdout.contains("No launch passed")
    expect not result.stdout.contains("Most likely")
  })
}

test "a run that's cut short names each pair that could be to blame" {
  with_tool(() => {
    crash_with(["ja", "cloud"])
    expect run_command("plan --max-launches 5").stdout.contains(
      "responsible:\n  language=ja save=cloud\n    or subtitles=on save=cloud\n    failed 1 time,"
    )
  })
}

test "a launch that fails only once is called unreliable, and still fails the run" {
  with_tool(() => {
    Exec.register_once("game", Script { code: 1 })
    result = run_command("plan")
    expect result.exit_code == 1 and not result.stdout.contains("Most likely")
    expect result.stdout.contains(
      "Unreliable:\n  launch 1 failed, but launch 7 passed with the same values\n"
    )
  })
}

test "an unreliable launch's pairs are all cleared, and nothing is blamed" {
  with_plan("option gpu gl vk\noption aa off taa\nrun game \{gpu} \{aa}\nready up", () => {
    Exec.register("game", Script { steps: [:stdout("up\n")] })
    Exec.register_once("game", Script { code: 1 })
    result = run_command("plan")
    expected = """
      Launches:
        1  gpu=vk  aa=off  exited with 1 before it was ready
        2  gpu=gl  aa=taa  passed
        3  gpu=gl  aa=off  passed
        4  gpu=vk  aa=taa  passed
        5  gpu=vk  aa=off  passed

      Cleared:
        gpu=gl aa=off
        gpu=gl aa=taa
        gpu=vk aa=off
        gpu=vk aa=taa

      Unreliable:
        launch 1 failed, but launch 5 passed with the same values

      5 launches: 4 passed, 1 failed.
      4 allowed pairs: 4 cleared, 0 suspect, 0 untested.

      """
    expect (result.exit_code, result.stdout) == (1, expected)
  })
}

test "a crash that takes three values is blamed on them, though every pair is cleared" {
  options = "option a 0 1\noption b 0 1\noption c 0 1\noption d 0 1"
  with_plan("run game \{a}\{b}\{c} \{d}\nready up\n{options}", () => {
    Exec.register("game", Script { steps: [:stdout("up\n")] })
    Exec.register("game", Script { code: 5 }, ["000"])
    result = run_command("plan")
    expected = """
      Launches:
        1   a=0  b=0  c=0  d=0  exited with 5 before it was ready
        2   a=0  b=1  c=1  d=1  passed
        3   a=1  b=0  c=1  d=0  passed
        4   a=1  b=1  c=0  d=1  passed
        5   a=0  b=0  c=1  d=1  passed
        6   a=1  b=1  c=1  d=0  passed
        7   a=0  b=0  c=0  d=1  exited with 5 before it was ready
        8   a=0  b=1  c=1  d=0  passed
        9   a=1  b=1  c=0  d=0  passed
        10  a=0  b=1  c=0  d=0  passed
        11  a=1  b=0  c=0  d=1  passed
        12  a=0  b=0  c=0  d=0  exited with 5 before it was ready
        13  a=1  b=0  c=0  d=0  passed
        14  a=0  b=0  c=1  d=0  passed

      Cleared:
        a=0 b=0
        a=0 b=1
        a=1 b=0
        a=1 b=1
        a=0 c=0
        a=0 c=1
        a=1 c=0
        a=1 c=1
        a=0 d=0
        a=0 d=1
        a=1 d=0
        a=1 d=1
        b=0 c=0
        b=0 c=1
        b=1 c=0
        b=1 c=1
        b=0 d=0
        b=0 d=1
        b=1 d=0
        b=1 d=1
        c=0 d=0
        c=0 d=1
        c=1 d=0
        c=1 d=1

      Most likely responsible:
        a=0 b=0 c=0
          failed 3 times, last in launch 12: exited with 5 before it was ready

      14 launches: 11 passed, 3 failed.
      24 allowed pairs: 24 cleared, 0 suspect, 0 untested.

      """
    expect (result.exit_code, result.stdout) == (1, expected)
  })
}

test "a signal stops the launch that's running, which counts for nothing, and saves the report" {
  with_tool(() => {
    process = start_command("plan")
    _ = tasks.sleep(1.5s)  // The second launch is ready, and is still being watched.
    process.signal(:term)
    expect process.wait_for_exit(1m) == 143
    report = read_file("launches/run-1/report.txt") else "missing"
    expect report.ends_with("3 cleared, 0 suspect, 8 untested.\nStopped early, by a signal.\n")
    expect launched().size == 2
  })
}

test "a signal that comes as a launch starts isn't taken for a failure to start" {
  run_as_written()
  with_tool(() => {
    process = start_command("plan")
    while read_file("launches/run-1/1/command.sh") is none { _ = tasks.sleep(1ms) }
    _ = tasks.sleep(1ms * each(0..=20))
    process.signal(:term)
    expect process.wait_for_exit(1m) == 143
    expect process.stdout().ends_with("11 untested.\nStopped early, by a signal.\n")
  })
}

test "Ctrl-C ends the runner by that signal, even if it also ended the report's reader" {
  with_tool(() => {
    process = start_command("plan")
    _ = tasks.sleep(1.5s)
    process.close_output()
    process.signal(:int)
    expect process.wait_for_exit(1m) == 130
    expect read_file("launches/run-1/report.txt") is not none
  })
}

fn pause(process: HostProcess) {
  process.signal(:stop)
  _ = tasks.sleep(4s)
  process.signal(:cont)
}

test "a launch can be paused any number of times, and each attempt keeps its files" {
  with_tool(() => {
    for attempt in 1..=4 {
      Exec.register_once("game", Script { steps: [:stdout("attempt {attempt}"), :sleep(1h)] })
    }

    process = start_command("plan --max-launches 1")
    for _ in 1..=4 {
      _ = tasks.sleep(500ms)
      pause(process)
    }

    expect process.wait_for_exit(1m) == 3
    expect process.stdout().contains("1 launch: 1 passed, 0 failed.")
    expect launched() == List.filled(5, launched()[0])
    expect read_file("launches/run-1/1/output.log") == "Main menu\n"
    for attempt in 1..=4 {
      expect read_file("launches/run-1/1-paused-{attempt}/output.log") == "attempt {attempt}"
      expect process.stderr().lines()[attempt - 1]
        == "paused during launch 1, so it starts again "
          + "(the discarded attempt is in launches/run-1/1-paused-{attempt})"
    }
  })
}

test "a long pause doesn't end the run, whichever call it falls in" {
  with_tool(() => {
    Exec.register("game", Script { steps: [:stdout("Main menu\n")] })
    process = start_with_long_pause("plan --max-launches 1")
    expect process.wait_for_exit(1m) == 3
    expect process.stdout().contains("1 launch: 1 passed, 0 failed.")
    expect read_file("launches/run-1/report.txt") == process.stdout()
    expect recorded_count() == 1
  })
}

test "whatever fails, success is only reported with every pair cleared" {
  with_tool(() => {
    result = simulate(() => run_command("plan"))
    expect not launched().any(words => words.has("ja") and words.has("off"))
    if result.exit_code == 0 {
      expect result.stdout.ends_with("11 cleared, 0 suspect, 0 untested.\n")
      expect read_file("launches/run-1/report.txt") == result.stdout
    }
  })
}

fn recorded_count() -> Int? {
  record.parse(try read_file("launches/run-1/record")).map(saved => saved.trials.size)
}

test "each result is on disk before the next launch starts" {
  with_tool(() => {
    Exec.register("game", Script { steps: [:stdout("Main menu\n"), :sleep(5ms)] })
    started = each(1..=5)
    process = start_command("plan")
    while launched().size < started and process.exit_code() is none { _ = tasks.sleep(1ms) }
    power_loss()
    expect recorded_count() == started - 1
  })
}

test "a result that can't be recorded is reported, and ends the run" {
  with_tool(() => {
    process = start_command("plan")
    _ = tasks.sleep(1.5s)  // The second launch is ready, and is still being watched.
    set_disk_fault(:full)
    expect process.wait_for_exit(1m) == 2 and launched().size == 2
    expect process.stdout().contains("2 launches: 2 passed, 0 failed.")
    expect process.stdout().contains("Stopped early: launch 2 couldn't be recorded: ")
    expect recorded_count() == 1
  })
}
