// When the process that leads a terminal's session ends, Linux sends SIGHUP to the foreground
// process group. If that process were the game, its helpers would die with it, and lose what they
// had yet to print. So a copy of this program leads each launch's session, as a shell would. It
// runs the game in the foreground, takes the terminal back, and tells the runner how the game
// ended.
//
// Both ends of that are here: first the runner's, from `start`, and then the leader's, from `lead`.
import children { Children }
import exec { Exec }
import io
import json { Json }
import sockets
import system
import tasks
import unix { SignalKind }
import ./job { Job }
import ./outcome { Ending, NoOutcome }
import ./process

// The only argument of a copy that's to be a leader.
pub const flag = "--lead-launch"

// How long a launch has between SIGTERM and SIGKILL.
pub const grace = 2s

// How long a game's helpers have to finish, once it has ended by itself.
const helper_time = 1s

// How long a leader gets to start its game, or to see it gone. Only one that's stuck takes so long.
const leader_time = 30s

// Each is a line on the leader's standard error.
pub type News = started(pid: Int) | not_started(Text) | ended(Ending)

pub News is Json

// The news in the whole lines that a leader has written.
pub fn news_in(written: [u8]) -> List<News> {
  written.utf8_lossy().lines().filter_map(line => json.try_decode<News>(line))
}

// A game as the runner knows it, through its leader. `news` is all that the leader has written.
pub type Game { leader: Children<()>, pid: Int, news: List<u8> }

// Starts a leader in `home`, and returns once that has started the game.
pub fn start(job: Job, home: Path) -> Game {
  started = exec.start(exec.any_program("/proc/self/exe", [flag]), leader_options(home))
  if started is :failed(reason) { fail NoOutcome.cannot_start("{reason}") }
  :started(child) = started else fail NoOutcome.cannot_start("its leader can't be run")
  input = Exec.stream(child, :input) else panic("the input is a pipe")
  error = Exec.stream(child, :error) else panic("the error stream is a pipe")
  var news = List<u8>()
  tasks.limit_waits(leader_time, () => {
    _ = Net.write(input, json.encode(job))
    Net.close(input)
    while news_in(news).is_empty() and Net.read(error, edit news, 4096) is :ok(_) {}
  })

  pid = match news_in(news).first() {
    some(:started(its_pid)) => its_pid
    some(:not_started(reason)) => fail NoOutcome.cannot_start(reason)
    else => fail NoOutcome.cannot_start("its leader didn't answer")
  }

  var leader = Children<()>.new(0)
  _ = leader.add((), started, forever, exec.StopOptions { grace })
  Game { leader, pid, news }
}

fn leader_options(home: Path) -> exec.Start {
  var modes = exec.TerminalModes {}
  modes.set([:opost], false)  // This keeps carriage returns out of the log.
  exec.Start {
    input: :pipe,
    // Writing to a pipe, C's printf would hold the ready message back until its buffer was full.
    output: :terminal,
    error: :pipe,
    terminal_modes: modes,
    rows: 24,
    columns: 80,
    folder: home,
    // Everything that the program starts ends after it, even what has left its process group.
    group: :tree(helper_time),
  }
}

// `gone` comes last, once nothing is left of the leader, the game or its helpers.
pub type Event = output(List<u8>) | gone(Ending)

// Returns none if there's nothing to do but `wait`.
pub fn Game.next(edit self) -> Event? {
  loop {
    event = try @leader.next()
    match take event {
      :output(_, piece) => return :output(piece)
      :error(_, piece) => @news.extend(piece)
      // A game whose leader has gone without a word was killed along with it.
      :exited(_, _) => return :gone(@ending() else :killed(SignalKind.kill.number))
      :writable(_) => {}
    }
  }
}

pub fn Game.wait(edit self) { @leader.wait() }

fn Game.ending(self) -> Ending? {
  if news_in(@news).last() is some(:ended(ending)) { ending } else { none }
}

pub fn Game.state(self) -> process.State {
  if @ending() is not none { :ended } else { process.state(@pid) }
}

// If the game outlasts the grace, its leader kills it.
pub fn Game.ask_to_stop(self) { @signal_all(:term) }

// This would kill the leader too, so it does nothing until that has said how the game ended.
pub fn Game.kill_leftovers(self) {
  if @ending() is not none { @signal_all(:kill) }
}

// This reaches the leader, the game and all its helpers.
fn Game.signal_all(self, signal: SignalKind) {
  if @leader.child(()) is some(child) { _ = Exec.signal(child, signal, true) }
}

// The game should soon be gone, so a leader that's stuck won't be waited for forever.
pub fn Game.expect_end(edit self) { @leader.set_time_limit((), leader_time) }

// Begins to stop everything, when it no longer matters how the game ends. Its events go on.
pub fn Game.interrupt(edit self) { @leader.stop(()) }

// Stops everything, waits until it's gone, and drops the output that hasn't been read.
pub fn Game.discard(edit self) { @leader.stop_all() }

// This takes the place of main. The job is its input, since other users can read a process's
// arguments.
pub fn lead() -> u8 {
  input = io.read_stdin() catch e { return io.report(2, "pairlaunch: {e}") }
  job = json.decode<Job>(input) catch e { return io.report(2, "pairlaunch: {e}") }
  sockets.receive_signals([:term], stops => tell(run(job, stops)))
  0
}

fn tell(news: News) { _ = Stderr.write("{json.encode(news)}\n") }

fn run(job: Job, stops: sockets.SignalQueue) -> News {
  options = exec.Start {
    output: :inherit,
    error: :same_as_output,
    group: :new_group,
    env: job.variables.map((name, value) => exec.Variable {
      name: system.any_setting(name),
      value,
    }),
  }

  game = match exec.start(exec.any_program(job.words[0], job.words[1..]), options) {
    :started(child) => child
    :not_runnable => return :not_started("it isn't a binary, and has no #! line")
    :failed(reason) => return :not_started("{reason}")
  }

  // An owner would kill the game's helpers when it was dropped.
  id = game.into_id()
  terminal = Exec.standard_stream(:output)
  if terminal is :ok(stream) { _ = Exec.set_foreground(stream, id) }
  tell(:started(Exec.pid(id)))
  ending = see_to_end(id, stops)
  if terminal is :ok(stream) { _ = Exec.reclaim_foreground(stream) }
  :ended(ending)
}

// The runner's SIGTERM goes to the game as well. The SIGKILL has to come from here, since the
// runner's would leave nobody to see whether the game had crashed first.
fn see_to_end(game: exec.ChildId, stops: sockets.SignalQueue) -> Ending {
  if tasks.cancel_when(() => wait_for(game), () => { _ = stops.next() }) is some(ending) {
    return ending
  }

  _ = Exec.signal(game, :cont, true)  // A suspended game can't act on SIGTERM.
  if tasks.limit_waits(grace, () => wait_for(game)) is some(ending) { return ending }
  _ = Exec.signal(game, :kill, true)
  wait_for(game) else panic("nothing cancels this wait")
}

// Returns none if the wait is canceled or runs out of time.
fn wait_for(game: exec.ChildId) -> Ending? {
  var was_continued = false
  loop {
    match Exec.wait(game) {
      :exited(code) => return :exited(code)
      :killed(signal) => return :killed(signal)
      // The game may have used the terminal in the moment before it was given it.
      :stopped(signal) => if SignalKind.of_number(signal) is some(:ttin | :ttou)
          and not was_continued {
        _ = Exec.signal(game, :cont, true)
        was_continued = true
      }
      else => return none
    }
  }
}
