// Helpers for the tests that run the real main: a simulated machine with the tool on it, games to
// launch, and ways to run the tool and look at what it has left.
import exec { Script }
import net { Signal }
import tasks
import unix { ProcessControl, Stderr }
import server/scenarios {
  HostProcess, main_host, read_file, run_command, start_command, write_file,
}
import ./leader
import ./main

with scenarios

// The only other program is the tool itself, as a launch's leader.
pub fn with_plan(plan: Str, scene: fn()) {
  scenarios.run(
    main.main,
    autostart: false,
    files: [("plan", plan)],
    other_programs: _ => run_leader(),
    scene,
  )
}

// Keeps a copy of what a leader tells its runner.
shared type Wiretap { heard: List<u8> = [] }

Wiretap is Stderr {
  fn write(edit self, bytes: [u8]) -> Stderr.write {
    @heard.extend(bytes)
    Stderr.write(bytes)
  }
}

// A real tree sends its SIGTERM to every process in it. The fake only sends it to the leader, so
// this sends it to the game too.
fn run_leader() -> u8 {
  with Stderr = Wiretap {} {
    tasks.cancel_when(
      () => main.main(),
      () => {
        if Signal.wait_for_term() is :stop and leader.news_in(Stderr.heard) is [:started(game)] {
          _ = ProcessControl.signal(game, :term)
        }

        _ = tasks.sleep(forever)
      },
    )
  }
}

pub const healthy = Script { steps: [:stdout("up\n"), :sleep(1h)] }

pub const buggy_plan = """
  option language en de ja
  option subtitles off large
  option save local cloud
  run game \{language} \{subtitles} \{save}
  ready up
  """

// The game has two bugs, which an unbroken run finds in 11 launches.
pub fn with_buggy_game(scene: fn()) {
  with_plan(buggy_plan, () => {
    Exec.register("game", healthy)
    Exec.register("game", Script { code: 3 }, ["ja", "large"])
    Exec.register("game", Script { code: 4 }, ["de", "cloud"])
    scene()
  })
}

// The words of each game that has been started.
pub fn launched() -> List<List<Text>> { Exec.calls.filter(words => not words.has(leader.flag)) }

pub fn variables_of(launch: Int) -> List<exec.Variable> {
  copy Exec.start_settings.filter(settings => not settings.env.is_empty())[launch].env
}

pub fn all_files() -> Map<Text, List<u8>> { main_host().edit_disk(disk => copy disk.files) }

pub fn files_in(folder: Str) -> Map<Text, List<u8>> {
  all_files().filter((name, _) => name.starts_with("{folder}/"))
}

// Rewrites the first run's record.
pub fn change_record(change: fn(Str) -> Text) {
  write_file(
    "launches/run-1/record",
    change(read_file("launches/run-1/record") else panic("it ran")),
  )
}

// Expects exit code 2 with this reason, and that nothing is launched or changed.
pub fn expect_refusal(arguments: Str, reason: Str) {
  (files, launch_count) = (all_files(), launched().size)
  result = run_command(arguments)
  expect (result.exit_code, result.stdout) == (2, "") and result.stderr.contains(reason)
  expect all_files() == files and launched().size == launch_count
}

// Runs the tool to its end, and returns its exit code and its standard output.
pub fn code_and_report(arguments: Str) -> (Int, Text) {
  result = run_command(arguments)
  (result.exit_code, result.stdout)
}

// Starts the tool, pauses it for an hour and lets it go on. The test is run once for each moment of
// a one-launch run. Each call that may wait takes a few milliseconds here, so the pause falls
// inside each in turn.
pub fn start_with_long_pause(arguments: Str) -> HostProcess {
  process = start_command(arguments)
  delay = each(0..=80)
  _ = tasks.sleep(1ms * delay)
  if delay == 80 { expect process.exit_code() is not none }

  process.signal(:stop)
  _ = tasks.sleep(1h)
  process.signal(:cont)
  process
}
