// These run the real main on a simulated machine, with plans that have fatal lines.
import exec { Script, ScriptStep }
import tasks
import server/scenarios { read_file, start_command, write_file }
import ./machine { code_and_report, expect_refusal, healthy, with_plan }

with scenarios

const shader_plan = """
  option gpu gl vk
  option aa off taa
  run game \{gpu} \{aa}
  ready up
  watch 200ms
  fatal "shader compile failed"
  """

const bad_shader = Script { steps: [:stdout("FATAL: shader compile failed\nup\n"), :sleep(5s)] }

fn with_shader_bug(scene: fn()) {
  with_plan(shader_plan, () => {
    Exec.register("game", healthy)
    Exec.register("game", bad_shader, ["gl", "taa"])
    scene()
  })
}

const whole_report = """
  Launches:
    1  gpu=vk  aa=off  passed
    2  gpu=gl  aa=taa  logged 'shader compile failed'
    3  gpu=gl  aa=off  passed
    4  gpu=vk  aa=taa  passed
    5  gpu=gl  aa=taa  logged 'shader compile failed'

  Cleared:
    gpu=gl aa=off
    gpu=vk aa=off
    gpu=vk aa=taa

  Suspect:
    gpu=gl aa=taa

  Most likely responsible:
    gpu=gl aa=taa
      failed 2 times, last in launch 5: logged 'shader compile failed'

  5 launches: 3 passed, 2 failed.
  4 allowed pairs: 3 cleared, 1 suspect, 0 untested.

  """

const report_after_three = """
  Launches:
    1  gpu=vk  aa=off  passed
    2  gpu=gl  aa=taa  logged 'shader compile failed'
    3  gpu=gl  aa=off  passed

  Cleared:
    gpu=gl aa=off
    gpu=vk aa=off

  Untested:
    gpu=vk aa=taa  not reached

  Suspect:
    gpu=gl aa=taa

  Most likely responsible:
    aa=taa
      failed 1 time, last in launch 2: logged 'shader compile failed'

  3 launches: 2 passed, 1 failed.
  4 allowed pairs: 2 cleared, 1 suspect, 1 untested.
  Stopped early, at the limit on launches.

  """

const report_after_fix = """
  Launches:
    1  gpu=gl  aa=taa  passed
    2  gpu=vk  aa=off  passed
    3  gpu=gl  aa=off  passed
    4  gpu=vk  aa=taa  passed

  Cleared:
    gpu=gl aa=off
    gpu=gl aa=taa
    gpu=vk aa=off
    gpu=vk aa=taa

  Rechecked:
    gpu=gl aa=taa  passed in launch 1

  4 launches: 4 passed, 0 failed.
  4 allowed pairs: 4 cleared, 0 suspect, 0 untested.

  """

test "a pair that logs a fatal text is blamed, in a run that can be resumed and rechecked" {
  with_shader_bug(() => {
    process = start_command("plan")
    expect process.wait_for_exit(1m) == 1 and process.stdout() == whole_report
    expect process.stderr().lines().has("launch 2 of 4: logged 'shader compile failed'")

    expect code_and_report("plan --max-launches 3") == (1, report_after_three)
    expect code_and_report("plan --resume launches/run-2") == (1, whole_report)

    Exec.register("game", healthy, ["gl", "taa"])
    expect code_and_report("plan --recheck launches/run-1") == (0, report_after_fix)
  })
}

test "a run isn't resumed with other fatal texts" {
  with_shader_bug(() => {
    _ = code_and_report("plan --max-launches 3")
    write_file("plan", each("{shader_plan}\nfatal panic", shader_plan.replace("fatal", "#")))
    expect_refusal("plan --resume launches/run-1", "it began with a different plan")
  })
}

test "a fatal text in a paused attempt is thrown away with it" {
  with_shader_bug(() => {
    Exec.register_once("game", bad_shader)
    process = start_command("plan")
    _ = tasks.sleep(150ms)
    process.signal(:cont)
    expect process.wait_for_exit(1m) == 1 and process.stdout() == whole_report
    expect (read_file("launches/run-1/1-paused-1/output.log") else "").starts_with("FATAL")
  })
}

// The plan allows just one launch, and `lines` start at its sixth line.
fn with_one_launch(lines: [Text], script: Script, scene: fn()) {
  plan = "option a x\noption b y\nrun game \{a} \{b}\nready up\nwatch 3s\n{lines.join("\n")}"
  with_plan(plan, () => {
    Exec.register("game", script)
    scene()
  })
}

fn failing_report(verdict: Str) -> Text {
  """
    Launches:
      1  a=x  b=y  {verdict}
      2  a=x  b=y  {verdict}

    Suspect:
      a=x b=y

    No launch passed, so no pair stands out. Check the command and the ready message.

    2 launches: 0 passed, 2 failed.
    1 allowed pair: 0 cleared, 1 suspect, 0 untested.

    """
}

test "of several texts in the log, the plan's first is named" {
  steps: List<ScriptStep> = [
    :stdout("out of memory\nup\n"),
    :stderr("FAT"),
    :sleep(100ms),
    :stderr("AL"),
  ]
  with_one_launch(["fatal panic", "fatal FATAL", `fatal "out of memory"`], Script { steps }, () => {
    expect code_and_report("plan") == (1, failing_report("logged FATAL"))
  })
}

test "the match is exact, and nothing is expanded" {
  script = Script { steps: [:stdout("x: a non-fatal error\nup\n")] }
  with_one_launch(["fatal FATAL", `fatal "{a}"`, `fatal "err.r"`], script, () => {
    expected = """
      Launches:
        1  a=x  b=y  passed

      Cleared:
        a=x b=y

      1 launch: 1 passed, 0 failed.
      1 allowed pair: 1 cleared, 0 suspect, 0 untested.

      """
    expect code_and_report("plan") == (0, expected)
  })
}

test "a launch that fails anyway keeps its verdict" {
  script = Script { steps: [:stdout("FATAL\nup\n"), :sleep(200ms)], code: 3 }
  with_one_launch(["fatal FATAL"], script, () => {
    expect code_and_report("plan") == (1, failing_report("exited with 3 after it was ready"))
  })
}

test "a blank fatal text is a mistake in the plan" {
  with_one_launch([`fatal " "`], healthy, () => {
    expect_refusal("plan", "pairlaunch: plan:6: a fatal text can't be blank\n")
  })
}
