// Sees a game that has been started to its end: logs its output, keeps its time and judges it.
import tasks
import ./leader { Game }
import ./outcome { Ending, Lookout, NoOutcome, Outcome, TextSearch }
import ./output_log { OutputLog }
import ./plan { Plan }

// How far a launch has got. It may end in any phase, and its output is logged in all of them.
type Phase =
  // The ready message counts if it comes in time.
  | loading(ready_by: MonotonicTime)
  // The game is ready, and has to go without crashing.
  | playing(watch_ends: MonotonicTime)
  // Time is up, but the game had ended by itself, so its helpers get the rest of their second.
  | finishing(was_ready: Bool)
  // Time is up, and the game has been asked to stop.
  | stopping(Stop)

type Stop { was_ready: Bool, was_frozen: Bool, grace_ends: MonotonicTime }

pub fn to_end(plan: Plan, edit game: Game, edit log: OutputLog) -> Outcome {
  // It names the first of the plan's fatal texts that's anywhere in the output.
  claim if succeeds {
    result.logged == plan.fatal_texts.first_where(text => log.has_got(text, since: old log.output))
  }

  // A launch that logged a fatal text never passes, and none is said to log what it didn't.
  claim if succeeds and result.passed() {
    every text in plan.fatal_texts { not log.has_got(text, since: old log.output) }
  }

  claim if succeeds and result.logged is some(text) { log.has_got(text, since: old log.output) }

  // One that's found suspended when its time is up never passes.
  claim if succeeds and Game.state returned :suspended {
    result.ending is :frozen and not result.passed()
  }

  var phase = Phase.loading(Clock.monotonic() + plan.time_limit)
  var lookout = Lookout.new(plan.ready_message)
  var fatal = TextSearch.new(plan.fatal_texts)
  while not tasks.is_canceled() {
    invariant log.output == old log.output + fatal.output and fatal.texts == plan.fatal_texts
    invariant if Game.state returned :suspended { phase is :stopping(stop) and stop.was_frozen }

    match game.next() {
      none => phase = wait_or_move_on(phase, edit game)
      some(:output(piece)) => {
        // Output goes on arriving after a launch is too late.
        is_in_time = phase is :loading(ready_by) and Clock.monotonic() < ready_by
        if is_in_time and lookout.sees_message(piece) {
          phase = :playing(Clock.monotonic() + plan.watch_time)
        }

        fatal.add(piece)
        log.add(piece)
      }
      some(:gone(ending)) => {
        log.flush()
        return phase.outcome(ending, fatal.found)
      }
    }
  }

  // Stopping can take a while, and a second Ctrl-C doesn't wait for it.
  log.flush()
  tasks.uncanceled(forever, () => stop_and_finish_log(edit game, edit log))
  fail NoOutcome.interrupted
}

// Waits for the game's next event, or else returns the next phase, if this one's time is up.
fn wait_or_move_on(phase: Phase, edit game: Game) -> Phase {
  now = Clock.monotonic()
  match phase {
    :loading(end) | :playing(end) if now < end => _ = tasks.within(end - now, () => game.wait())
    :loading(_) => return cut_off(edit game, was_ready: false)
    :playing(_) => return cut_off(edit game, was_ready: true)
    :finishing(_) => game.wait()
    :stopping(stop) if now < stop.grace_ends =>
      _ = tasks.within(stop.grace_ends - now, () => game.wait())
    :stopping(_) => {
      game.kill_leftovers()
      game.wait()
    }
  }

  phase
}

// Looks at the game now that its time is up, and stops it unless it has ended.
fn cut_off(edit game: Game, was_ready: Bool) -> Phase {
  state = game.state()
  game.expect_end()
  if state is :ended { return :finishing(was_ready) }

  game.ask_to_stop()
  grace_ends = Clock.monotonic() + leader.grace
  :stopping(Stop { was_ready, was_frozen: state is :suspended, grace_ends })
}

// The outcome of a launch that ends in this phase.
fn Phase.outcome(self, ending: Ending, logged: Text?) -> Outcome {
  match self {
    :loading(_) => Outcome { was_ready: false, ending, logged }
    :playing(_) => Outcome { was_ready: true, ending, logged }
    :finishing(was_ready) => Outcome { was_ready, ending, logged }
    :stopping(stop) => Outcome { was_ready: stop.was_ready, ending: stop.judge(ending), logged }
  }
}

// Once a game is being stopped, only a crash counts.
fn Stop.judge(self, ending: Ending) -> Ending {
  if @was_frozen { return :frozen }
  match ending {
    // A program that crashed may still have been dumping its core when its time ran out.
    :killed(signal) if outcome.is_crash(signal) => ending
    // A script reports its program's crash as 128 plus the signal.
    :exited(code) if outcome.is_crash(code - 128) => ending
    else => :stopped
  }
}

fn stop_and_finish_log(edit game: Game, edit log: OutputLog) {
  game.interrupt()
  loop {
    match game.next() {
      none => game.wait()
      some(:output(piece)) => log.add(piece)
      some(:gone(_)) => return log.flush()
    }
  }
}
