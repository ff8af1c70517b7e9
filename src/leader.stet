// When the process that leads a terminal's session ends, Linux sends SIGHUP to the foreground
// process group. If that process were the game, its helpers would die with it, and lose what they
// had yet to print. So a copy of this program leads each launch's session, as a shell would. It
// runs the game in the foreground, takes the terminal back, and tells the runner how the game
// ended.
import exec { Exec }
import io
import json { Json }
import sockets
import system
import tasks
import unix { SignalKind }
import ./job { Job }
import ./outcome { Ending }

// The only argument of a copy that's to be a leader.
pub const flag = "--lead-launch"

// How long a launch has between SIGTERM and SIGKILL.
pub const grace = 2s

// Each is a line on the leader's standard error.
pub type News = started(pid: Int) | not_started(Text) | ended(Ending)

pub News is Json

// The news in the whole lines that a leader has written.
pub fn news_in(written: [u8]) -> List<News> {
  written.utf8_lossy().lines().filter_map(line => json.try_decode<News>(line))
}

fn tell(news: News) { _ = Stderr.write("{json.encode(news)}\n") }

// This takes the place of main. The job is its input, since other users can read a process's
// arguments.
pub fn lead() -> u8 {
  input = io.read_stdin() catch e { return io.report(2, "pairlaunch: {e}") }
  job = json.decode<Job>(input) catch e { return io.report(2, "pairlaunch: {e}") }
  sockets.receive_signals([:term], stops => tell(run(job, stops)))
  0
}

fn run(job: Job, stops: sockets.SignalQueue) -> News {
  options = exec.Start {
    output: :inherit,
    error: :same_as_output,
    group: :new_group,
    env: job.variables.map((name, value) => exec.Variable {
      name: system.any_setting(name),
      value,
    }),
  }

  game = match exec.start(exec.any_program(job.words[0], job.words[1..]), options) {
    :started(child) => child
    :not_runnable => return :not_started("it isn't a binary, and has no #! line")
    :failed(reason) => return :not_started("{reason}")
  }

  // An owner would kill the game's helpers when it was dropped.
  id = game.into_id()
  terminal = Exec.standard_stream(:output)
  if terminal is :ok(stream) { _ = Exec.set_foreground(stream, id) }
  tell(:started(Exec.pid(id)))
  ending = see_to_end(id, stops)
  if terminal is :ok(stream) { _ = Exec.reclaim_foreground(stream) }
  :ended(ending)
}

// The runner's SIGTERM goes to the game as well. The SIGKILL has to come from here, since the
// runner's would leave nobody to see whether the game had crashed first.
fn see_to_end(game: exec.ChildId, stops: sockets.SignalQueue) -> Ending {
  if tasks.cancel_when(() => wait_for(game), () => { _ = stops.next() }) is some(ending) {
    return ending
  }

  _ = Exec.signal(game, :cont, true)  // A suspended game can't act on SIGTERM.
  if tasks.limit_waits(grace, () => wait_for(game)) is some(ending) { return ending }
  _ = Exec.signal(game, :kill, true)
  wait_for(game) else panic("nothing cancels this wait")
}

// Returns none if the wait is canceled or runs out of time.
fn wait_for(game: exec.ChildId) -> Ending? {
  var was_continued = false
  loop {
    match Exec.wait(game) {
      :exited(code) => return :exited(code)
      :killed(signal) => return :killed(signal)
      // The game may have used the terminal in the moment before it was given it.
      :stopped(signal) => if SignalKind.of_number(signal) is some(:ttin | :ttou)
          and not was_continued {
        _ = Exec.signal(game, :cont, true)
        was_continued = true
      }
      else => return none
    }
  }
}
