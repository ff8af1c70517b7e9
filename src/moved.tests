// These run the real main on a simulated machine, and take a run's folder away while it works.
import exec
import io
import sim
import tasks
import unix
import server/scenarios { main_host, read_file, run_command, start_command, write_file }
import ./machine { code_and_report, files_in, healthy, launched, with_plan }

with scenarios

const game_plan = "option gpu gl vk\noption aa off taa\nrun game \{gpu} \{aa}\nready up\n"

const last_line = "Stopped early: the run's folder was moved or removed\n"

const report_after_one = """
  Launches:
    1  gpu=vk  aa=off  passed

  Cleared:
    gpu=vk aa=off

  Untested:
    gpu=gl aa=off  not reached
    gpu=gl aa=taa  not reached
    gpu=vk aa=taa  not reached

  1 launch: 1 passed, 0 failed.
  4 allowed pairs: 1 cleared, 0 suspect, 3 untested.
  {last_line}
  """

// The plan `other` has a game of its own, which always fails.
fn with_two_plans(scene: fn()) {
  with_plan(game_plan, () => {
    write_file("other", game_plan.replace("game", "broken"))
    Exec.register("game", healthy)
    Exec.register("broken", exec.Script { code: 1 })
    scene()
  })
}

fn move(from: Path, to: Path) { main_host().run_function(() => io.rename(from, to)) }

test "a runner whose folder is replaced by a copy stops, and leaves the copy to be resumed" {
  with_two_plans(() => {
    process = start_command("plan")
    _ = tasks.sleep(500ms)
    move("launches", "old")
    for name, contents in files_in("old") {
      write_file(name.replace("old/", "launches/"), contents)
    }

    copied = files_in("launches")

    expect process.wait_for_exit(1m) == 2 and process.stdout() == report_after_one
    expect files_in("launches") == copied and launched().size == 1

    Exec.register("game", exec.Script { code: 1 })
    (exit_code, report) = code_and_report("plan --resume launches/run-1 --max-launches 1")
    expect exit_code == 1 and report.contains("\n1 launch: 0 passed, 1 failed.\n")
  })
}

test "a runner doesn't overwrite a new run that has its folder's name" {
  with_two_plans(() => {
    process = start_command("plan")
    _ = tasks.sleep(500ms)
    move("launches", "old")
    report = run_command("other --max-launches 1").stdout
    others = files_in("launches")

    expect process.wait_for_exit(1m) == 2 and process.stdout() == report_after_one
    expect files_in("launches") == others and read_file("launches/run-1/report.txt") == report
  })
}

type Loss = moves_results | moves_run | removes_results | removes_run

fn Loss.happen(self) {
  match self {
    :moves_results => move("launches", "old")
    :moves_run => move("launches/run-1", "old")
    :removes_results => main_host().run_function(() => io.remove_tree("launches"))
    :removes_run => main_host().run_function(() => io.remove_tree("launches/run-1"))
  }
}

test "however a runner loses its folder, and whatever comes next, it says so and writes nothing" {
  run_as_written()
  with_two_plans(() => {
    // With the limit, the launch was to be the last anyway.
    process = start_command(each("plan", "plan --max-launches 1"))
    _ = tasks.sleep(500ms)
    signal = each<unix.SignalKind?>(none, :cont, :term)
    if signal is some(:cont) { process.signal(:stop) }
    each(Loss.all).happen()
    if each(false, true) { _ = run_command("other --max-launches 1") }
    others = files_in("launches")

    if signal is some(sent) { process.signal(sent) }
    expect process.wait_for_exit(1m) == if signal is some(:term) { 143 } else { 2 }
    expect files_in("launches") == others and launched().count(words => words[0] == "game") == 1
    expect not process.stderr().contains("launches/run-1")
    if signal is none {
      expect process.stdout() == report_after_one
    } else {
      expect process.stdout().ends_with("0 cleared, 0 suspect, 4 untested.\n{last_line}")
    }
  })
}

const most_operations = 200

test "whichever file operation a runner has reached, it leaves the run that takes its place alone" {
  run_as_written()
  with_two_plans(() => {
    _ = run_command("other --max-launches 1 --out new")
    _ = run_command("plan --max-launches 1")
    is_resumed = each(false, true)
    if is_resumed {
      write_file("launches/run-1/2/output.log", "cut off")
    } else {
      Loss.removes_run.happen()
    }

    others = files_in("new").values()
    loss = each(Loss.moves_results, :removes_results)
    operation = each(1..=most_operations)
    (result, was_reached) = sim.pause_at_file_operation(
      operation,
      10s,
      () => run_command(
        "plan --max-launches 2" + if is_resumed { " --resume launches/run-1" } else { "" }
      ),
      _ => {
        loss.happen()
        move("new", "launches")
      },
    )

    if operation == most_operations { expect was_reached is none }
    if was_reached is not none {
      expect files_in("launches/run-1").values().sorted() == others.sorted()
    }

    expect result.exit_code is 2 | 3
  })
}
