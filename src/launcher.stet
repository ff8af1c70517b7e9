// Makes the attempts at one launch, each in a fresh folder.
import io
import sockets
import tasks
import unix { SignalKind }
import ./command_script
import ./job { Job }
import ./leader
import ./outcome { NoOutcome, Outcome }
import ./output_log { OutputLog }
import ./pauses { unless_paused }
import ./plan { Plan }
import ./run_folder { RunFolder }
import ./space { Launch }
import ./template { Folders }
import ./watch

// How much a log keeps of the start of long output, and again of its end.
const kept_log_bytes = 4_000_000

// The signals that stop a run.
pub const stop_signals: List<SignalKind> = [:int, :term, :hup]

// How long after a signal the report is given up on. With a huge plan, the choice of the next
// launch can take a while, and isn't interrupted. A second Ctrl-C doesn't wait.
pub const time_to_stop = 2m

// `plan_folder` is the absolute path of the folder that the plan is in.
pub data Launcher { plan: Plan, plan_folder: Text } where plan_folder.starts_with("/")

// Makes attempts until one isn't paused, which gets the folder that's named by `number`.
pub fn Launcher.run(self, launch: Launch, folder: RunFolder, number: Int) -> Outcome {
  // No launch contains a forbidden pair.
  proved require @plan.space.allows(launch)

  // Only an attempt that was thrown away is followed by another, which has the same values.
  claim before Launcher.attempt(_, tried, _, _) {
    tried == launch and not Launcher.attempt returned some(_) and not Launcher.attempt failed _
  }

  claim if succeeds { last Launcher.attempt returned some(result) }

  var was_paused = false
  loop {
    // In a moved folder, no attempt is begun, and a paused one isn't set aside. The game would
    // have no home, and the message would give a path that may now be another run's.
    folder.check_place()
    if was_paused {
      aside = folder.set_aside_paused(number)
      io.print_error(
        "paused during launch {number}, so it starts again (the discarded attempt is in {aside})"
      )
    }

    // A signal that was sent during a pause may not have canceled this task yet, so this asks too.
    (seen, signal) =
      sockets.until_signal(stop_signals, time_to_stop, () => @attempt(launch, folder, number))
    if signal is not none or tasks.is_canceled() { fail NoOutcome.interrupted }
    if seen is some(counted) { return counted }
    was_paused = true
  }
}

// Returns none if the runner was paused. The program and its time limits go on during a pause, but
// nobody reads its output, so it could be misjudged either way.
fn Launcher.attempt(self, launch: Launch, folder: RunFolder, number: Int) -> Outcome? {
  proved require @plan.space.allows(launch)

  // An attempt is thrown away just if a pause was reported during it.
  claim if succeeds { unless_paused<Outcome> returned result }

  // One that counts has the outcome that was seen.
  claim if succeeds and result is some(counted) { watch.to_end returned counted }

  home = folder.real_home(number)
  job = Job.new(@plan, launch, Folders { plan: @plan_folder, launch: home })
  log_file = folder.begin_attempt(number, command_script.text(job, home))
  var log = OutputLog.new(log_file, kept_log_bytes)

  // A signal that came since the last launch only cancels this task at a wait.
  if tasks.sleep(0s) is not :woke { fail NoOutcome.interrupted }

  unless_paused(() => {
    var game = leader.start(job, folder.home_to_start_in(number))
    watch.to_end(@plan, edit game, edit log) catch e {
      game.discard()
      fail e
    }
  })
}
