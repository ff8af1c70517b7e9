// These run the real main with --recheck, on a simulated machine. recheck.tests only tries how the
// rechecks are picked.
import exec { Script }
import io
import tasks
import server/scenarios { main_host, read_file, run_command, start_command, write_file }
import ./machine {
  buggy_plan, change_record, code_and_report, expect_refusal, files_in, healthy, launched,
  with_buggy_game, with_plan,
}

with scenarios

const recheck = "plan --recheck launches/run-1"

const report_after_one = """
  Launches:
    1  language=de  subtitles=off  save=cloud  exited with 4 before it was ready

  Untested:
    language=en subtitles=off    not reached
    language=en subtitles=large  not reached
    language=de subtitles=large  not reached
    language=ja subtitles=off    not reached
    language=ja subtitles=large  not reached
    language=en save=local       not reached
    language=en save=cloud       not reached
    language=de save=local       not reached
    language=ja save=local       not reached
    language=ja save=cloud       not reached
    subtitles=off save=local     not reached
    subtitles=large save=local   not reached
    subtitles=large save=cloud   not reached

  Suspect:
    language=de subtitles=off
    language=de save=cloud
    subtitles=off save=cloud

  Rechecked:
    language=de save=cloud       failed in launch 1
    language=ja subtitles=large  not reached

  1 launch: 0 passed, 1 failed.
  16 allowed pairs: 0 cleared, 3 suspect, 13 untested.
  Stopped early, at the limit on launches.

  """

const report_after_two = """
  Launches:
    1  language=de  subtitles=off    save=cloud  exited with 4 before it was ready
    2  language=ja  subtitles=large  save=cloud  exited with 3 before it was ready

  Untested:
    language=en subtitles=off    not reached
    language=en subtitles=large  not reached
    language=de subtitles=large  not reached
    language=ja subtitles=off    not reached
    language=en save=local       not reached
    language=en save=cloud       not reached
    language=de save=local       not reached
    language=ja save=local       not reached
    subtitles=off save=local     not reached
    subtitles=large save=local   not reached

  Suspect:
    language=de subtitles=off
    language=ja subtitles=large
    language=de save=cloud
    language=ja save=cloud
    subtitles=off save=cloud
    subtitles=large save=cloud

  Rechecked:
    language=de save=cloud       failed in launch 1
    language=ja subtitles=large  failed in launch 2

  2 launches: 0 passed, 2 failed.
  16 allowed pairs: 0 cleared, 6 suspect, 10 untested.
  Stopped early, at the limit on launches.

  """

const fixed_plan = """
  option save local cloud
  option subtitles off large
  option language en de ja
  run fixed \{language} \{subtitles} \{save}
  ready up
  forbid language=ja subtitles=large
  """

const fixed_report = """
  Launches:
    1  save=cloud  subtitles=off    language=de  passed
    2  save=local  subtitles=off    language=en  passed
    3  save=local  subtitles=large  language=de  passed
    4  save=cloud  subtitles=off    language=ja  passed
    5  save=cloud  subtitles=large  language=en  passed
    6  save=local  subtitles=off    language=ja  passed

  Cleared:
    save=local subtitles=off
    save=local subtitles=large
    save=cloud subtitles=off
    save=cloud subtitles=large
    save=local language=en
    save=local language=de
    save=local language=ja
    save=cloud language=en
    save=cloud language=de
    save=cloud language=ja
    subtitles=off language=en
    subtitles=off language=de
    subtitles=off language=ja
    subtitles=large language=en
    subtitles=large language=de

  Rechecked:
    language=de save=cloud       passed in launch 1
    language=ja subtitles=large  doesn't fit the plan

  6 launches: 6 passed, 0 failed.
  15 allowed pairs: 15 cleared, 0 suspect, 0 untested.

  """

test "a recheck starts with the culprits' launches, and can be resumed once their run is gone" {
  with_buggy_game(() => {
    _ = run_command("plan")
    before = files_in("launches/run-1")
    expect before.has("launches/run-1/record")
    result = run_command("{recheck} --max-launches 1")
    expect (result.exit_code, result.stdout) == (1, report_after_one)
    expect result.stderr.starts_with("launch 1 of 8 (recheck): exited with 4")
    expect files_in("launches/run-1") == before

    main_host().run_function(() => io.remove_tree("launches/run-1"))
    expect code_and_report("plan --resume launches/run-2 --max-launches 1") == (1, report_after_two)
    expect run_command("plan --resume launches/run-2").stderr.starts_with("launch 3 of 8: passed")
  })
}

test "a recheck goes by names in a changed plan, and skips what doesn't fit" {
  with_buggy_game(() => {
    _ = run_command("plan")
    write_file("plan", fixed_plan)
    Exec.register("fixed", healthy)
    expect code_and_report("{recheck} --out fixed") == (0, fixed_report)
    expect_refusal("plan --recheck fixed/run-1", "fixed/run-1: it has no culprit to recheck")
  })
}

test "a pair that passed before isn't cleared, and 'No launch passed' waits for another launch" {
  with_buggy_game(() => {
    _ = run_command("plan")
    write_file("plan", buggy_plan.replace("ready up", "ready never"))
    limit = each(2, 3, 100)
    (exit_code, report) = code_and_report("{recheck} --max-launches {limit}")
    expect exit_code == 1 and report.contains("16 allowed pairs: 0 cleared")
    expect report.contains("ready message.\n\nRechecked:\n") == (limit > 2)
    expect report.contains("cloud       failed in launch 1\n")
  })
}

test "a run with no report can be rechecked, and so can a recheck" {
  with_buggy_game(() => {
    process = start_command("plan")
    while launched().size < 4 and process.exit_code() is none { _ = tasks.sleep(10ms) }
    process.signal(:kill)
    expect process.wait_for_exit(1m) == 137 and read_file("launches/run-1/report.txt") is none

    expect code_and_report(recheck).1
      .contains("\nRechecked:\n  subtitles=large  failed in launch 1\n\n")
    again = code_and_report("plan --recheck launches/run-2").1
    expect again.count(" failed in launch ") == 2
    expect again.contains("\n  language=de save=cloud       failed in launch ")
    expect again.contains("\n  language=ja subtitles=large  failed in launch ")
  })
}

test "a half-written result isn't rechecked, and is left there" {
  with_buggy_game(() => {
    _ = run_command("plan --max-launches 5")
    change_record(text => text[..text.size - 20])
    before = files_in("launches/run-1")
    expect code_and_report("{recheck} --max-launches 1").1.count(" in launch 1\n") == 1
    expect files_in("launches/run-1") == before
  })
}

test "a run that's missing, in use, damaged or without a culprit isn't rechecked" {
  with_buggy_game(() => {
    expect_refusal(recheck, "launches/run-1: no such file or folder")
    _ = run_command("plan --max-launches 1")
    expect_refusal(recheck, "run-1: it has no culprit to recheck")

    process = start_command("plan --resume launches/run-1")
    _ = tasks.sleep(1.5s)
    process.signal(:stop)
    expect_refusal(recheck, "run-1: another runner is working on it")
    process.signal(:cont)
    expect process.wait_for_exit(1m) == 1

    change_record(text => text.replace("language", "Language"))
    expect_refusal(recheck, "run-1: its record is damaged")
  })
}

test "--recheck can't be given with --resume or --dry-run, or put its run inside the old one" {
  with_buggy_game(() => {
    _ = run_command("plan")
    expect_refusal("{recheck} --resume launches/run-1", "--resume can't be given with --recheck")
    expect_refusal("{recheck} --dry-run", "--recheck can't be given with --dry-run")
    expect_refusal("{recheck} --out launches/run-1/again", "the new run would go inside it")
  })
}

test "several runners can recheck a run together" {
  with_buggy_game(() => {
    _ = run_command("plan")
    results = simulate(
      only: [],
      () => tasks.map_index(3, _ => code_and_report("{recheck} --max-launches 2")),
    )
    expect results.all(result => result == (1, report_after_two))
    for number in 2..=4 {
      expect read_file("launches/run-{number}/report.txt") == report_after_two
    }
  })
}

const tied_plan = """
  run game \{renderer} \{aa} \{vr} \{shadows}
  ready up
  option renderer gl vulkan
  option aa fxaa taa
  option vr off on
  option shadows low ultra
  forbid renderer=gl aa=taa
  forbid renderer=vulkan aa=fxaa
  forbid vr=on renderer=gl
  forbid vr=on shadows=low
  """

const tied_report = """
  Launches:
    1  renderer=gl      aa=fxaa  vr=off  shadows=ultra  passed
    2  renderer=vulkan  aa=taa   vr=on   shadows=ultra  exited with 1 before it was ready
    3  renderer=vulkan  aa=taa   vr=off  shadows=low    passed
    4  renderer=gl      aa=fxaa  vr=off  shadows=low    passed
    5  renderer=vulkan  aa=taa   vr=off  shadows=ultra  exited with 1 before it was ready
    6  renderer=vulkan  aa=taa   vr=off  shadows=ultra  exited with 1 before it was ready

  Cleared:
    renderer=gl aa=fxaa
    renderer=vulkan aa=taa
    renderer=gl vr=off
    renderer=vulkan vr=off
    renderer=gl shadows=low
    renderer=gl shadows=ultra
    renderer=vulkan shadows=low
    aa=fxaa vr=off
    aa=taa vr=off
    aa=fxaa shadows=low
    aa=fxaa shadows=ultra
    aa=taa shadows=low
    vr=off shadows=low
    vr=off shadows=ultra

  Untested:
    aa=fxaa vr=on  ruled out by the forbidden pairs

  Suspect:
    renderer=vulkan vr=on
    renderer=vulkan shadows=ultra
    aa=taa vr=on
    aa=taa shadows=ultra
    vr=on shadows=ultra

  Most likely responsible:
    renderer=vulkan shadows=ultra
      or aa=taa shadows=ultra
      failed 3 times, last in launch 6: exited with 1 before it was ready

  6 launches: 3 passed, 3 failed.
  20 allowed pairs: 14 cleared, 5 suspect, 1 untested.

  """

test "a value whose one failure the real pair explains is neither blamed nor rechecked" {
  with_plan(tied_plan, () => {
    Exec.register("game", healthy)
    Exec.register("game", Script { code: 1 }, ["vulkan", "ultra"])
    expect code_and_report("plan") == (1, tied_report)
    expect code_and_report("{recheck} --max-launches 1").1
      .contains("\nRechecked:\n  renderer=vulkan shadows=ultra  failed in launch 1\n\n")
  })
}
