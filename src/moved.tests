// These run the real main on a simulated machine, and take a run's folder away while it works.
import exec
import io
import tasks
import server/scenarios { main_host, read_file, run_command, start_command, write_file }
import ./machine { launched, with_plan }
import ./resume { all_files, ending, healthy }

with scenarios

const game_plan = "option gpu gl vk\noption aa off taa\nrun game \{gpu} \{aa}\nready up\n"

const last_line = "Stopped early: the run's folder was moved or removed\n"

const report_after_one = """
  Launches:
    1  gpu=vk  aa=off  passed

  Cleared:
    gpu=vk aa=off

  Untested:
    gpu=gl aa=off  not reached
    gpu=gl aa=taa  not reached
    gpu=vk aa=taa  not reached

  1 launch: 1 passed, 0 failed.
  4 allowed pairs: 1 cleared, 0 suspect, 3 untested.
  {last_line}
  """

// The plan `other` has a game of its own, which always fails.
fn with_two_plans(scene: fn()) {
  with_plan(game_plan, () => {
    write_file("other", game_plan.replace("game", "broken"))
    Exec.register("game", healthy)
    Exec.register("broken", exec.Script { code: 1 })
    scene()
  })
}

fn move(from: Path, to: Path) { main_host().run_function(() => io.rename(from, to)) }

fn files_in(folder: Str) -> Map<Text, List<u8>> {
  all_files().filter((name, _) => name.starts_with("{folder}/"))
}

test "a runner whose folder is replaced by a copy stops, and leaves the copy to be resumed" {
  with_two_plans(() => {
    process = start_command("plan")
    _ = tasks.sleep(500ms)
    move("launches", "old")
    for name, contents in files_in("old") {
      write_file(name.replace("old/", "launches/"), contents)
    }

    copied = files_in("launches")

    expect process.wait_for_exit(1m) == 2 and process.stdout() == report_after_one
    expect files_in("launches") == copied and launched().size == 1

    Exec.register("game", exec.Script { code: 1 })
    (exit_code, report) = ending("plan --resume launches/run-1 --max-launches 1")
    expect exit_code == 1 and report.contains("\n1 launch: 0 passed, 1 failed.\n")
  })
}

test "a runner doesn't overwrite a new run that has its folder's name" {
  with_two_plans(() => {
    process = start_command("plan")
    _ = tasks.sleep(500ms)
    move("launches", "old")
    report = run_command("other --max-launches 1").stdout
    others = files_in("launches")

    expect process.wait_for_exit(1m) == 2 and process.stdout() == report_after_one
    expect files_in("launches") == others and read_file("launches/run-1/report.txt") == report
  })
}
