// A simulated machine with the tool on it, for the other modules' tests.
import exec
import net { Signal }
import tasks
import unix { ProcessControl, Stderr }
import server/scenarios
import ./leader
import ./main

with scenarios

// The only other program is the tool itself, as a launch's leader.
pub fn with_plan(plan: Str, scene: fn()) {
  scenarios.run(
    main.main,
    autostart: false,
    files: [("plan", plan)],
    other_programs: _ => run_leader(),
    scene,
  )
}

// Keeps a copy of what a leader tells its runner.
shared type Wiretap { heard: List<u8> = [] }

Wiretap is Stderr {
  fn write(edit self, bytes: [u8]) -> Stderr.write {
    @heard.extend(bytes)
    Stderr.write(bytes)
  }
}

// A real tree sends its SIGTERM to every process in it. The fake only sends it to the leader, so
// this sends it to the game too.
fn run_leader() -> u8 {
  with Stderr = Wiretap {} {
    tasks.cancel_when(
      () => main.main(),
      () => {
        if Signal.wait_for_term() is :stop and leader.news_in(Stderr.heard) is [:started(game)] {
          _ = ProcessControl.signal(game, :term)
        }

        _ = tasks.sleep(forever)
      },
    )
  }
}

// The words of each game that has been started.
pub fn launched() -> List<List<Text>> { Exec.calls.filter(words => not words.has(leader.flag)) }

pub fn variables_of(launch: Int) -> List<exec.Variable> {
  copy Exec.start_settings.filter(settings => not settings.env.is_empty())[launch].env
}
