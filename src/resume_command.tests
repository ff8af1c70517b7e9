// These run the real main with --resume, on a simulated machine.
import exec { Script }
import tasks
import server/scenarios { read_file, remove_file, run_command, start_command, write_file }
import ./machine {
  all_files, buggy_plan, change_record, code_and_report, expect_refusal, files_in, launched,
  start_with_long_pause, with_buggy_game,
}
import ./record

with scenarios

const resume = "plan --resume launches/run-1"

const report_after_three = """
  Launches:
    1  language=ja  subtitles=off    save=cloud  passed
    2  language=de  subtitles=large  save=cloud  exited with 4 before it was ready
    3  language=de  subtitles=off    save=local  passed

  Cleared:
    language=de subtitles=off
    language=ja subtitles=off
    language=de save=local
    language=ja save=cloud
    subtitles=off save=local
    subtitles=off save=cloud

  Untested:
    language=en subtitles=off    not reached
    language=en subtitles=large  not reached
    language=ja subtitles=large  not reached
    language=en save=local       not reached
    language=en save=cloud       not reached
    language=ja save=local       not reached
    subtitles=large save=local   not reached

  Suspect:
    language=de subtitles=large
    language=de save=cloud
    subtitles=large save=cloud

  Most likely responsible:
    subtitles=large
      failed 1 time, last in launch 2: exited with 4 before it was ready

  3 launches: 2 passed, 1 failed.
  16 allowed pairs: 6 cleared, 3 suspect, 7 untested.
  Stopped early, at the limit on launches.

  """

const report_after_five = """
  Launches:
    1  language=ja  subtitles=off    save=cloud  passed
    2  language=de  subtitles=large  save=cloud  exited with 4 before it was ready
    3  language=de  subtitles=off    save=local  passed
    4  language=en  subtitles=large  save=cloud  passed
    5  language=ja  subtitles=large  save=local  exited with 3 before it was ready

  Cleared:
    language=en subtitles=large
    language=de subtitles=off
    language=ja subtitles=off
    language=en save=cloud
    language=de save=local
    language=ja save=cloud
    subtitles=off save=local
    subtitles=off save=cloud
    subtitles=large save=cloud

  Untested:
    language=en subtitles=off  not reached
    language=en save=local     not reached

  Suspect:
    language=de subtitles=large
    language=ja subtitles=large
    language=de save=cloud
    language=ja save=local
    subtitles=large save=local

  Most likely responsible:
    language=de subtitles=large
      or language=de save=cloud
      failed 1 time, last in launch 2: exited with 4 before it was ready
    language=ja subtitles=large
      or language=ja save=local
      or subtitles=large save=local
      failed 1 time, last in launch 5: exited with 3 before it was ready

  5 launches: 3 passed, 2 failed.
  16 allowed pairs: 9 cleared, 5 suspect, 2 untested.
  Stopped early, at the limit on launches.

  """

const whole_report = """
  Launches:
    1   language=ja  subtitles=off    save=cloud  passed
    2   language=de  subtitles=large  save=cloud  exited with 4 before it was ready
    3   language=de  subtitles=off    save=local  passed
    4   language=en  subtitles=large  save=cloud  passed
    5   language=ja  subtitles=large  save=local  exited with 3 before it was ready
    6   language=en  subtitles=off    save=local  passed
    7   language=ja  subtitles=large  save=cloud  exited with 3 before it was ready
    8   language=ja  subtitles=off    save=local  passed
    9   language=en  subtitles=large  save=local  passed
    10  language=de  subtitles=large  save=local  passed
    11  language=de  subtitles=off    save=cloud  exited with 4 before it was ready

  Cleared:
    language=en subtitles=off
    language=en subtitles=large
    language=de subtitles=off
    language=de subtitles=large
    language=ja subtitles=off
    language=en save=local
    language=en save=cloud
    language=de save=local
    language=ja save=local
    language=ja save=cloud
    subtitles=off save=local
    subtitles=off save=cloud
    subtitles=large save=local
    subtitles=large save=cloud

  Suspect:
    language=ja subtitles=large
    language=de save=cloud

  Most likely responsible:
    language=de save=cloud
      failed 2 times, last in launch 11: exited with 4 before it was ready
    language=ja subtitles=large
      failed 2 times, last in launch 7: exited with 3 before it was ready

  11 launches: 7 passed, 4 failed.
  16 allowed pairs: 14 cleared, 2 suspect, 0 untested.

  """

test "a run is carried on in its folder, and the limit only counts new launches" {
  with_buggy_game(() => {
    expect code_and_report("plan --max-launches 3") == (1, report_after_three)
    expect code_and_report("{resume} --max-launches 2") == (1, report_after_five)
    expect read_file("launches/run-1/report.txt") == report_after_five

    write_file(
      "tidy",
      "# The nightly smoke test.\n\n{buggy_plan.replace("up", `  "up"  # The menu.`)}",
    )
    expect code_and_report("tidy --resume launches/run-1") == (1, whole_report)
    expect read_file("launches/run-1/report.txt") == whole_report
    expect launched().size == 11 and not all_files().keys().any(name => name.contains("run-2"))
  })
}

// As it was written before results could have a fatal text.
const older_record = [
  `a34b3ce4 {"header":{"plan_folder":"/here","plan_words":[["option","language","en","de","ja"],`,
  `["option","subtitles","off","large"],["option","save","local","cloud"],`,
  `["run","game","{language}","{subtitles}","{save}"],["ready","up"]],`,
  `"options":[{"name":"language","values":["en","de","ja"]},`,
  `{"name":"subtitles","values":["off","large"]},{"name":"save","values":["local","cloud"]}],`,
  `"rechecks":[]}}` + "\n",
  `8cfc5188 {"result":{"launch":{"values":[2,0,1]},`,
  `"outcome":{"was_ready":true,"ending":"stopped"}}}` + "\n",
  `7936e63d {"result":{"launch":{"values":[1,1,1]},`,
  `"outcome":{"was_ready":false,"ending":{"exited":4}}}}` + "\n",
  `74510757 {"result":{"launch":{"values":[1,0,0]},`,
  `"outcome":{"was_ready":true,"ending":"stopped"}}}` + "\n",
].join("")

test "a run from before there were fatal texts can be rechecked and resumed" {
  with_buggy_game(() => {
    write_file("launches/run-1/record", older_record)
    expect run_command("plan --recheck launches/run-1").stdout
      .contains("Rechecked:\n  subtitles=large  failed in launch 1\n")
    expect code_and_report(resume) == (1, whole_report)
    expect (read_file("launches/run-1/record") else "").starts_with(older_record)
  })
}

test "a finished run launches nothing, and gives its report and exit code again" {
  with_buggy_game(() => {
    write_file("plan", each(buggy_plan, buggy_plan.replace("en de ja", "en")))
    first = code_and_report("plan")
    launch_count = launched().size
    remove_file("launches/run-1/report.txt")
    expect code_and_report(resume + each("", " --max-launches 1")) == first
    expect read_file("launches/run-1/report.txt") == first.1 and launched().size == launch_count
  })
}

test "a launch that's paused and cut off again and again keeps each attempt's files" {
  with_buggy_game(() => {
    for round in 1..=3 {
      Exec.register_once("game", Script { steps: [:stdout("paused {round}"), :sleep(1h)] })
      Exec.register_once("game", Script { steps: [:stdout("stopped {round}"), :sleep(1h)] })
      process = start_command(if round == 1 { "plan" } else { resume })
      _ = tasks.sleep(1s)
      process.signal(:cont)
      _ = tasks.sleep(5s)
      process.signal(if round == 2 { :term } else { :kill })
      expect process.wait_for_exit(1m) is not none
    }

    expect code_and_report(resume) == (1, whole_report)
    expect read_file("launches/run-1/1/output.log") == "up\n"
    for round in 1..=3 {
      expect read_file("launches/run-1/1-paused-{round}/output.log") == "paused {round}"
      expect read_file("launches/run-1/1-stopped-{round}/output.log") == "stopped {round}"
    }
  })
}

test "a launch whose result is half written is made again" {
  with_buggy_game(() => {
    _ = run_command("plan --max-launches 3")
    change_record(text => text[..text.size - 20])
    expect code_and_report("{resume} --max-launches 1") == (1, report_after_three)
    expect read_file("launches/run-1/3-stopped-1/output.log") == "up\n"
    expect code_and_report(resume) == (1, whole_report) and launched().size == 12
  })
}

test "a plan with other words, or in another folder, is refused" {
  with_buggy_game(() => {
    _ = run_command("plan --max-launches 3")
    change_record(text => text[..text.size - 20])  // Even this is left as it is.
    lines = buggy_plan.lines()
    for changed in [
      "{buggy_plan}\ntimeout 5s",
      "{buggy_plan}\ntimeout 30s",
      buggy_plan.replace("ready up", "ready 'up '"),
      buggy_plan.replace("off large", "'off large'"),
      "{lines[4]}\n{lines[..4].join("\n")}",
    ] {
      write_file("changed", changed)
      expect_refusal("changed --resume launches/run-1", "run-1: it began with a different plan")
    }

    write_file("copy/plan", buggy_plan)
    expect_refusal("copy/{resume}", "run-1: it began with a plan in another folder")
  })
}

test "a run that's missing, has no record or has a damaged one is refused" {
  with_buggy_game(() => {
    expect_refusal(resume, "launches/run-1: no such file or folder")
    _ = run_command("plan --max-launches 3")
    whole = read_file("launches/run-1/record") else panic("it ran")
    for damaged in [
      "",
      whole.replace(`"exited":4`, `"exited":0`),
      "{whole.lines()[..2].join("\n")}\n",
    ] {
      write_file("launches/run-1/record", damaged)
      expect_refusal(resume, "run-1: its record is damaged")
    }

    remove_file("launches/run-1/record")
    expect_refusal(resume, "run-1: it has no record")
  })
}

test "a record whose launches the plan wouldn't have made is refused" {
  with_buggy_game(() => {
    _ = run_command("plan")
    change_record(text => {
      var saved = record.parse(text) else panic("it's whole")
      if each(true, false) {
        saved.trials.swap(0, 1)
      } else {
        saved.trials.grow_by(3, saved.trials[0])
      }

      saved.text()
    })

    expect_refusal(resume, "its launches don't fit the plan")
  })
}

test "--resume can't be given with --out or --dry-run" {
  with_buggy_game(() => {
    _ = run_command("plan --max-launches 3")
    expect_refusal("{resume} --out other", "--resume can't be given with --out")
    expect_refusal("{resume} --dry-run", "--resume can't be given with --dry-run")
  })
}

test "a run is refused while another runner has it, even a paused one" {
  with_buggy_game(() => {
    is_resumed = each(false, true)
    if is_resumed { _ = run_command("plan --max-launches 2") }
    process = start_command(if is_resumed { resume } else { "plan" })
    _ = tasks.sleep(500ms)
    if each(false, true) { process.signal(:stop) }
    expect_refusal(resume, "run-1: another runner is working on it")
    process.signal(:cont)
    expect process.wait_for_exit(1m) == 1 and process.stdout() == whole_report
  })
}

test "of runners that resume a run together, one carries it on" {
  with_buggy_game(() => {
    _ = run_command("plan --max-launches 3")
    results = simulate(only: [], () => tasks.map_index(3, _ => code_and_report(resume)))
    expect results.sorted() == [(1, whole_report), (2, ""), (2, "")] and launched().size == 11
  })
}

fn has_run() -> Bool { not files_in("launches/run-1").is_empty() }

fn verdicts_in(text: Str) -> List<Text> {
  saved = record.parse(text) else panic("no fault damages a record")
  saved.trials.map(trial => trial.outcome.describe())
}

fn is_games_fault(text: Str) -> Bool {
  ["killed by SIGKILL", "exited with 1", "not ready in time"].any(fault => text.contains(fault))
}

// The faults include a kill, a power cut and a failing disk at each file operation.
test "whatever stops a run or its resumption, it can be carried on to the same end" {
  with_buggy_game(() => {
    is_resumed = each(false, true)
    if is_resumed {
      _ = run_command("plan --max-launches 2")
      change_record(text => text[..text.size - 20])
    }

    first =
      simulate(() => run_command("{if is_resumed { resume } else { "plan" }} --max-launches 2"))
    recorded = read_file("launches/run-1/record").map(text => verdicts_in(text)) else []
    (exit_code, report) = code_and_report(if has_run() { resume } else { "plan" })

    // Three faults are the game's own. Each is a failure like any other, which the run has to keep
    // once it's recorded.
    if is_games_fault(first.stdout) and not first.stdout.contains("couldn't be recorded") {
      expect recorded.any(verdict => is_games_fault(verdict))
    }

    if recorded.any(verdict => is_games_fault(verdict)) {
      for at, verdict in recorded { expect report.lines()[at + 1].ends_with(verdict) }
      expect exit_code == 1 and report.ends_with("14 cleared, 2 suspect, 0 untested.\n")
    } else {
      expect (exit_code, report) == (1, whole_report)
    }
  })
}

test "a long pause doesn't end a resumed run, whichever call it falls in" {
  with_buggy_game(() => {
    _ = run_command("plan --max-launches 2")
    change_record(text => text[..text.size - 20])
    expect start_with_long_pause("{resume} --max-launches 1").wait_for_exit(1m) == 1
    expect code_and_report(resume) == (1, whole_report)
  })
}
