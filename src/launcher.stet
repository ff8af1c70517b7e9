// Runs one launch in a fresh folder, and sees it to its end.
import io
import sockets
import system
import tasks
import unix { SignalKind }
import ./command_script
import ./job { Job }
import ./leader { Game, grace }
import ./outcome { Ending, Lookout, NoOutcome, Outcome, TextSearch }
import ./output_log { OutputLog }
import ./pauses { despite_pauses, unless_paused }
import ./plan { Plan }
import ./process { State }
import ./run_folder { RunFolder, set_aside }
import ./space { Launch }
import ./template { Folders }

// How much a log keeps of the start of long output, and again of its end.
const kept_log_bytes = 4_000_000

// The signals that stop a run.
pub const stop_signals: List<SignalKind> = [:int, :term, :hup]

// How long after a signal the report is given up on. With a huge plan, the choice of the next
// launch can take a while, and isn't interrupted. A second Ctrl-C doesn't wait.
pub const time_to_stop = 2m

// `plan_folder` is the absolute path of the folder that the plan is in.
pub data Launcher { plan: Plan, plan_folder: Text } where plan_folder.starts_with("/")

// Makes attempts until one isn't paused, which gets the folder that's named by `number`.
pub fn Launcher.run(self, launch: Launch, folder: RunFolder, number: Int) -> Outcome {
  // No launch contains a forbidden pair.
  proved require @plan.space.allows(launch)

  // Only an attempt that was thrown away is followed by another, which has the same values.
  claim before Launcher.attempt(_, tried, _, _) {
    tried == launch and not Launcher.attempt returned some(_) and not Launcher.attempt failed _
  }

  claim if succeeds { last Launcher.attempt returned some(result) }

  folder.check_place()
  loop {
    // A signal that was sent during a pause may not have canceled this task yet, so this asks too.
    (seen, signal) =
      sockets.until_signal(stop_signals, time_to_stop, () => @attempt(launch, folder, number))
    if signal is not none or tasks.is_canceled() { fail NoOutcome.interrupted }
    if seen is some(counted) { return counted }

    folder.check_place()
    aside = set_aside(folder.files, number, :paused)
    io.print_error(
      "paused during launch {number}, so it starts again (the discarded attempt is in {aside})"
    )
  }
}

// Makes the launch's folder, which mustn't exist yet. It gets the command, the output, and a folder
// `home`, which is empty when the program starts in it.
//
// Returns none if the runner was paused. The program and its time limits go on during a pause, but
// nobody reads its output, so it could be misjudged either way.
fn Launcher.attempt(self, launch: Launch, folder: RunFolder, number: Int) -> Outcome? {
  proved require @plan.space.allows(launch)

  // An attempt is thrown away just if a pause was reported during it.
  claim if succeeds { unless_paused<Outcome> returned result }

  // One that counts has the outcome that was seen.
  claim if succeeds and result is some(counted) { Launcher.watch returned counted }

  if folder.files.exists("{number}") { fail folder.files.error("{number}", :exists) }
  folder.files.make_folders("{number}/home", durable: false)

  folders = Folders { plan: @plan_folder, launch: "{folder.real_path}/{number}/home" }
  job = Job.new(@plan, launch, folders)
  script = command_script.text(job, folders.launch)
  despite_pauses(
    () => folder.files.save("{number}/command.sh", system.raw_name_bytes(script), durable: false)
  )
  log_file = folder.files.create_new("{number}/output.log", replacing: none)
  var log = OutputLog.new(log_file, kept_log_bytes)

  // A signal that came since the last launch only cancels this task at a wait.
  if tasks.sleep(0s) is not :woke { fail NoOutcome.interrupted }

  unless_paused(() => {
    // The game finds its home by a path, which may lead elsewhere after an earlier pause.
    folder.check_place()
    home: Path = "{folder.path}/{number}/home"
    var game = leader.start(job, home)
    @watch(edit game, edit log) catch e {
      game.discard()
      fail e
    }
  })
}

fn Launcher.watch(self, edit game: Game, edit log: OutputLog) -> Outcome {
  // It names the first of the plan's fatal texts that's anywhere in the output.
  claim if succeeds {
    result.logged == @plan.fatal_texts.first_where(text => log.has_got(text, since: old log.output))
  }

  // A launch that logged a fatal text never passes, and none is said to log what it didn't.
  claim if succeeds and result.passed() {
    every text in @plan.fatal_texts { not log.has_got(text, since: old log.output) }
  }

  claim if succeeds and result.logged is some(text) { log.has_got(text, since: old log.output) }

  // One that's found suspended when its time is up never passes.
  claim if succeeds and Game.state returned :suspended {
    result.ending is :frozen and not result.passed()
  }

  var deadline = Clock.monotonic() + @plan.time_limit
  var lookout = Lookout.new(@plan.ready_message)
  var fatal = TextSearch.new(@plan.fatal_texts)
  var was_ready = false, at_deadline: State? = none
  while not tasks.is_canceled() {
    invariant log.output == old log.output + fatal.output and fatal.texts == @plan.fatal_texts
    invariant if Game.state returned :suspended { at_deadline is some(:suspended) }

    time_left = deadline - Clock.monotonic()
    match game.next() {
      none if time_left > 0s => _ = tasks.within(time_left, () => game.wait())
      none if at_deadline is none => {
        at_deadline = game.state()

        // A game that has ended isn't stopped, so that its helpers get the rest of their time.
        if at_deadline is not some(:ended) { game.ask_to_stop() }
        deadline = Clock.monotonic() + grace
        game.expect_end()
      }
      none => {
        if at_deadline is not some(:ended) { game.kill_leftovers() }
        game.wait()
      }
      some(:output(piece)) => {
        // Output goes on arriving after a launch is too late.
        if not was_ready
            and at_deadline is none
            and time_left > 0s
            and lookout.sees_message(piece) {
          was_ready = true
          deadline = Clock.monotonic() + @plan.watch_time
        }

        fatal.add(piece)
        log.add(piece)
      }
      some(:gone(ending)) => {
        log.flush()
        return Outcome { was_ready, ending: judge(ending, at_deadline), logged: fatal.found }
      }
    }
  }

  // Stopping can take a while, and a second Ctrl-C doesn't wait for it.
  log.flush()
  tasks.uncanceled(forever, () => stop_and_finish_log(edit game, edit log))
  fail NoOutcome.interrupted
}

fn stop_and_finish_log(edit game: Game, edit log: OutputLog) {
  game.interrupt()
  loop {
    match game.next() {
      none => game.wait()
      some(:output(piece)) => log.add(piece)
      some(:gone(_)) => return log.flush()
    }
  }
}

// `at_deadline` is the game's state when its time ran out, if it did.
fn judge(ending: Ending, at_deadline: State?) -> Ending {
  if at_deadline is none | some(:ended) { return ending }
  if at_deadline is some(:suspended) { return :frozen }

  // Once a game is being stopped, only a crash counts.
  match ending {
    // A program that crashed may still have been dumping its core when its time ran out.
    :killed(signal) if outcome.is_crash(signal) => ending
    // A script reports its program's crash as 128 plus the signal.
    :exited(code) if outcome.is_crash(code - 128) => ending
    else => :stopped
  }
}
