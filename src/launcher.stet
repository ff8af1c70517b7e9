// Makes the attempts at one launch, each in a fresh folder.
import io
import sockets
import system
import tasks
import unix { SignalKind }
import ./command_script
import ./job { Job }
import ./leader
import ./outcome { NoOutcome, Outcome }
import ./output_log { OutputLog }
import ./pauses { despite_pauses, unless_paused }
import ./plan { Plan }
import ./run_folder { RunFolder, set_aside }
import ./space { Launch }
import ./template { Folders }
import ./watch

// How much a log keeps of the start of long output, and again of its end.
const kept_log_bytes = 4_000_000

// The signals that stop a run.
pub const stop_signals: List<SignalKind> = [:int, :term, :hup]

// How long after a signal the report is given up on. With a huge plan, the choice of the next
// launch can take a while, and isn't interrupted. A second Ctrl-C doesn't wait.
pub const time_to_stop = 2m

// `plan_folder` is the absolute path of the folder that the plan is in.
pub data Launcher { plan: Plan, plan_folder: Text } where plan_folder.starts_with("/")

// Makes attempts until one isn't paused, which gets the folder that's named by `number`.
pub fn Launcher.run(self, launch: Launch, folder: RunFolder, number: Int) -> Outcome {
  // No launch contains a forbidden pair.
  proved require @plan.space.allows(launch)

  // Only an attempt that was thrown away is followed by another, which has the same values.
  claim before Launcher.attempt(_, tried, _, _) {
    tried == launch and not Launcher.attempt returned some(_) and not Launcher.attempt failed _
  }

  claim if succeeds { last Launcher.attempt returned some(result) }

  folder.check_place()
  loop {
    // A signal that was sent during a pause may not have canceled this task yet, so this asks too.
    (seen, signal) =
      sockets.until_signal(stop_signals, time_to_stop, () => @attempt(launch, folder, number))
    if signal is not none or tasks.is_canceled() { fail NoOutcome.interrupted }
    if seen is some(counted) { return counted }

    folder.check_place()
    aside = set_aside(folder.files, number, :paused)
    io.print_error(
      "paused during launch {number}, so it starts again (the discarded attempt is in {aside})"
    )
  }
}

// Makes the launch's folder, which mustn't exist yet. It gets the command, the output, and a folder
// `home`, which is empty when the program starts in it.
//
// Returns none if the runner was paused. The program and its time limits go on during a pause, but
// nobody reads its output, so it could be misjudged either way.
fn Launcher.attempt(self, launch: Launch, folder: RunFolder, number: Int) -> Outcome? {
  proved require @plan.space.allows(launch)

  // An attempt is thrown away just if a pause was reported during it.
  claim if succeeds { unless_paused<Outcome> returned result }

  // One that counts has the outcome that was seen.
  claim if succeeds and result is some(counted) { watch.to_end returned counted }

  if folder.files.exists("{number}") { fail folder.files.error("{number}", :exists) }
  folder.files.make_folders("{number}/home", durable: false)

  folders = Folders { plan: @plan_folder, launch: "{folder.real_path}/{number}/home" }
  job = Job.new(@plan, launch, folders)
  script = command_script.text(job, folders.launch)
  despite_pauses(
    () => folder.files.save("{number}/command.sh", system.raw_name_bytes(script), durable: false)
  )
  log_file = folder.files.create_new("{number}/output.log", replacing: none)
  var log = OutputLog.new(log_file, kept_log_bytes)

  // A signal that came since the last launch only cancels this task at a wait.
  if tasks.sleep(0s) is not :woke { fail NoOutcome.interrupted }

  unless_paused(() => {
    // The game finds its home by a path, which may lead elsewhere after an earlier pause.
    folder.check_place()
    home: Path = "{folder.path}/{number}/home"
    var game = leader.start(job, home)
    watch.to_end(@plan, edit game, edit log) catch e {
      game.discard()
      fail e
    }
  })
}
