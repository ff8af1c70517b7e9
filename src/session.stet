// One run of a plan: launches one after another, each in its own folder.
import file_details
import io
import tasks
import ./cover { Cover }
import ./evidence { Trial }
import ./launcher { Launcher, NoOutcome }
import ./strategy

// Why there were no more launches.
pub type End = finished | out_of_launches | interrupted | broke(Text)

pub data Session { trials: List<Trial>, end: End }

// Makes the next of run-1, run-2 and so on. Runs that start together get different ones.
pub fn make_run_folder(results: Path) -> Path {
  io.make_folders(results)
  numbers =
    io.list_names(results).filter_map(name => u32.of(try (try name.strip_prefix("run-")).to_int()))
  var number = Int(numbers.max() else 0)
  loop {
    number += 1
    folder: Path = "{results}/run-{number}"
    file_details.make_folder(folder, 0o777) catch io.Error { reason: :exists, .. } { continue }
    return folder
  }
}

// It doesn't fail, since whatever ends it, the launches up to then are worth reporting.
pub fn run(launcher: Launcher, cover: Cover, folder: Path, max_launches: Int?) -> Session {
  proved require every launch in cover.launches { launcher.plan.space.allows(launch) }

  var trials = List<Trial>()
  while strategy.next_launch(launcher.plan.space, cover, trials) is some(launch) {
    if trials.size == max_launches { return Session { trials, end: :out_of_launches } }
    number = trials.size + 1
    outcome = launcher.run(launch, "{folder}/{number}") catch e {
      end: End = match e {
        NoOutcome(:interrupted) => :interrupted
        NoOutcome(:cannot_start(reason)) => :broke("launch {number} couldn't start: {reason}")
        io.Error(_) if tasks.is_canceled() => :interrupted
        io.Error(failure) => :broke(failure.unquoted())
      }

      return Session { trials, end }
    }

    place = if number <= cover.launches.size { "of {cover.launches.size}" } else { "(follow-up)" }
    io.print_error("launch {number} {place}: {outcome.describe()}")
    trials.push(Trial { launch, outcome })
  }

  // A program that was never started mustn't seem to have passed.
  if trials.is_empty() {
    return Session { trials, end: :broke("the forbidden pairs rule out every launch") }
  }

  Session { trials, end: :finished }
}

pub fn Session.exit_code(self) -> u8 {
  if @end is :broke(_) { return 2 }
  if @trials.any(trial => not trial.passed()) { return 1 }
  if @end is :finished { 0 } else { 3 }
}
