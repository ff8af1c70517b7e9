// Runs one launch in a fresh folder, and sees it to its end.
import children { Children }
import exec { Exec }
import io
import json
import sockets
import system
import tasks
import unix { SignalKind }
import ./command_script
import ./job { Job }
import ./leader { grace, news_in }
import ./outcome { Ending, Lookout, Outcome, TextSearch }
import ./output_log { OutputLog }
import ./pauses { despite_pauses, unless_paused }
import ./plan { Plan }
import ./process { State }
import ./run_folder { RunFolder, set_aside }
import ./space { Launch }
import ./template { Folders }

// How long a game's helpers have to finish, once it has ended by itself.
const helper_time = 1s

// How long a leader gets to start its game, or to see it gone. Only one that's stuck takes so long.
const leader_time = 30s

// How much a log keeps of the start of long output, and again of its end.
const kept_log_bytes = 4_000_000

// The signals that stop a run.
pub const stop_signals: List<SignalKind> = [:int, :term, :hup]

// How long after a signal the report is given up on. With a huge plan, the choice of the next
// launch can take a while, and isn't interrupted. A second Ctrl-C doesn't wait.
pub const time_to_stop = 2m

// The launch has no outcome, and says nothing about its pairs.
pub type NoOutcome = cannot_start(Text) | interrupted

// `plan_folder` is the absolute path of the folder that the plan is in.
pub data Launcher { plan: Plan, plan_folder: Text } where plan_folder.starts_with("/")

// Makes attempts until one isn't paused, which gets the folder that's named by `number`.
pub fn Launcher.run(self, launch: Launch, folder: RunFolder, number: Int) -> Outcome {
  // No launch contains a forbidden pair.
  proved require @plan.space.allows(launch)

  // Only an attempt that was thrown away is followed by another, which has the same values.
  claim before Launcher.attempt(_, tried, _, _) {
    tried == launch and not Launcher.attempt returned some(_) and not Launcher.attempt failed _
  }

  claim if succeeds { last Launcher.attempt returned some(result) }

  folder.check_place()
  loop {
    // A signal that was sent during a pause may not have canceled this task yet, so this asks too.
    (seen, signal) =
      sockets.until_signal(stop_signals, time_to_stop, () => @attempt(launch, folder, number))
    if signal is not none or tasks.is_canceled() { fail NoOutcome.interrupted }
    if seen is some(counted) { return counted }

    folder.check_place()
    aside = set_aside(folder.files, number, :paused)
    io.print_error(
      "paused during launch {number}, so it starts again (the discarded attempt is in {aside})"
    )
  }
}

// Makes the launch's folder, which mustn't exist yet. It gets the command, the output, and a folder
// `home`, which is empty when the program starts in it.
//
// Returns none if the runner was paused. The program and its time limits go on during a pause, but
// nobody reads its output, so it could be misjudged either way.
fn Launcher.attempt(self, launch: Launch, folder: RunFolder, number: Int) -> Outcome? {
  proved require @plan.space.allows(launch)

  // An attempt is thrown away just if a pause was reported during it.
  claim if succeeds { unless_paused<Outcome> returned result }

  // One that counts has the outcome that was seen.
  claim if succeeds and result is some(counted) { Launcher.watch returned counted }

  if folder.files.exists("{number}") { fail folder.files.error("{number}", :exists) }
  folder.files.make_folders("{number}/home", durable: false)

  folders = Folders { plan: @plan_folder, launch: "{folder.real_path}/{number}/home" }
  job = Job.new(@plan, launch, folders)
  script = command_script.text(job, folders.launch)
  despite_pauses(
    () => folder.files.save("{number}/command.sh", system.raw_name_bytes(script), durable: false)
  )
  log_file = folder.files.create_new("{number}/output.log", replacing: none)
  var log = OutputLog.new(log_file, kept_log_bytes)

  // A signal that came since the last launch only cancels this task at a wait.
  if tasks.sleep(0s) is not :woke { fail NoOutcome.interrupted }

  unless_paused(() => {
    // The game finds its home by a path, which may lead elsewhere after an earlier pause.
    folder.check_place()
    home: Path = "{folder.path}/{number}/home"
    var running = Children<()>.new(0)
    game = start_game(job, home, edit running)
    @watch(edit running, game, edit log) catch e {
      running.stop_all()
      fail e
    }
  })
}

fn leader_options(home: Path) -> exec.Start {
  var modes = exec.TerminalModes {}
  modes.set([:opost], false)  // This keeps carriage returns out of the log.
  exec.Start {
    input: :pipe,
    // Writing to a pipe, C's printf would hold the ready message back until its buffer was full.
    output: :terminal,
    error: :pipe,
    terminal_modes: modes,
    rows: 24,
    columns: 80,
    folder: home,
    // Everything that the program starts ends after it, even what has left its process group.
    group: :tree(helper_time),
  }
}

// `news` is all that its leader has written so far.
type Game { pid: Int, news: List<u8> }

// Adds a leader to `running`, once that has started the game.
fn start_game(job: Job, home: Path, edit running: Children<()>) -> Game {
  started = exec.start(exec.any_program("/proc/self/exe", [leader.flag]), leader_options(home))
  if started is :failed(reason) { fail NoOutcome.cannot_start("{reason}") }
  :started(child) = started else fail NoOutcome.cannot_start("its leader can't be run")
  input = Exec.stream(child, :input) else panic("the input is a pipe")
  error = Exec.stream(child, :error) else panic("the error stream is a pipe")
  var news = List<u8>()
  tasks.limit_waits(leader_time, () => {
    _ = Net.write(input, json.encode(job))
    Net.close(input)
    while news_in(news).is_empty() and Net.read(error, edit news, 4096) is :ok(_) {}
  })

  pid = match news_in(news).first() {
    some(:started(its_pid)) => its_pid
    some(:not_started(reason)) => fail NoOutcome.cannot_start(reason)
    else => fail NoOutcome.cannot_start("its leader didn't answer")
  }

  _ = running.add((), started, forever, exec.StopOptions { grace })
  Game { pid, news }
}

fn Game.ending(self) -> Ending? {
  if news_in(@news).last() is some(:ended(ending)) { ending } else { none }
}

fn Launcher.watch(
  self,
  edit running: Children<()>,
  take game: Game,
  edit log: OutputLog,
) -> Outcome {
  // It names the first of the plan's fatal texts that's anywhere in the output.
  claim if succeeds {
    result.logged == @plan.fatal_texts.first_where(text => log.has_got(text, since: old log.output))
  }

  // A launch that logged a fatal text never passes, and none is said to log what it didn't.
  claim if succeeds and result.passed() {
    every text in @plan.fatal_texts { not log.has_got(text, since: old log.output) }
  }

  claim if succeeds and result.logged is some(text) { log.has_got(text, since: old log.output) }

  // One that's found suspended when its time is up never passes.
  claim if succeeds and Game.state returned :suspended {
    result.ending is :frozen and not result.passed()
  }

  var deadline = Clock.monotonic() + @plan.time_limit
  var lookout = Lookout.new(@plan.ready_message)
  var fatal = TextSearch.new(@plan.fatal_texts)
  var was_ready = false, at_deadline: State? = none
  while not tasks.is_canceled() {
    invariant log.output == old log.output + fatal.output and fatal.texts == @plan.fatal_texts
    invariant if Game.state returned :suspended { at_deadline is some(:suspended) }

    time_left = deadline - Clock.monotonic()
    match running.next() {
      none if time_left > 0s => _ = tasks.within(time_left, () => running.wait())
      none if at_deadline is none => {
        at_deadline = game.state()

        // A game that has ended isn't stopped, so that its helpers get the rest of their time.
        if at_deadline is not some(:ended) { signal_all(running, :term) }
        deadline = Clock.monotonic() + grace
        running.set_time_limit((), leader_time)
      }
      none => {
        // The leader kills the game, and whatever else is left is killed once it has said so.
        if at_deadline is not some(:ended) and game.ending() is not none {
          signal_all(running, :kill)
        }

        running.wait()
      }
      some(:output(_, piece)) => {
        // Output goes on arriving after a launch is too late.
        if not was_ready
            and at_deadline is none
            and time_left > 0s
            and lookout.sees_message(piece) {
          was_ready = true
          deadline = Clock.monotonic() + @plan.watch_time
        }

        fatal.add(piece)
        log.add(piece)
      }
      some(:error(_, piece)) => game.news.extend(piece)
      some(:exited(_, _)) => {
        log.flush()

        // A game whose leader has gone without a word was killed along with it.
        ending = game.ending() else :killed(SignalKind.kill.number)
        return Outcome { was_ready, ending: judge(ending, at_deadline), logged: fatal.found }
      }
      some(:writable(_)) => {}
    }
  }

  // Stopping can take a while, and a second Ctrl-C doesn't wait for it.
  log.flush()
  tasks.uncanceled(forever, () => stop_and_finish_log(edit running, edit log))
  fail NoOutcome.interrupted
}

// This reaches the leader, the game and all its helpers.
fn signal_all(running: Children<()>, signal: SignalKind) {
  if running.child(()) is some(child) { _ = Exec.signal(child, signal, true) }
}

// Unlike stop_all, this doesn't drop the output that hasn't been read yet.
fn stop_and_finish_log(edit running: Children<()>, edit log: OutputLog) {
  running.stop(())
  while not running.is_empty() {
    match running.next() {
      none => running.wait()
      some(:output(_, piece)) => log.add(piece)
      some(:error(_, _) | :exited(_, _) | :writable(_)) => {}
    }
  }

  log.flush()
}

fn Game.state(self) -> State {
  if @ending() is not none { :ended } else { process.state(@pid) }
}

// `at_deadline` is the game's state when its time ran out, if it did.
fn judge(ending: Ending, at_deadline: State?) -> Ending {
  if at_deadline is none | some(:ended) { return ending }
  if at_deadline is some(:suspended) { return :frozen }

  // Once a game is being stopped, only a crash counts.
  match ending {
    // A program that crashed may still have been dumping its core when its time ran out.
    :killed(signal) if outcome.is_crash(signal) => ending
    // A script reports its program's crash as 128 plus the signal.
    :exited(code) if outcome.is_crash(code - 128) => ending
    else => :stopped
  }
}
