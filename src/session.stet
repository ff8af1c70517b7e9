// One run of a plan: launches one after another, each in its own folder.
part proofs/session

import io
import sockets
import tasks
import ./cover
import ./evidence { Trial, times_tried }
import ./follow_up
import ./launcher { Launcher, stop_signals, time_to_stop }
import ./outcome { NoOutcome }
import ./run_folder { Moved, Run, RunFolder }
import ./series { Series }
import ./space { Launch, Option, Pair, Space, combination_count }
import ./strategy

// Why there were no more launches.
pub type End = finished | out_of_launches | interrupted | moved | broke(Text)

pub data Session { trials: List<Trial>, end: End }

pub spec fn has_happened(trial: Trial) -> Bool {
  any Launcher.run(_, launch, _) returned outcome {
    trial.launch == launch and trial.outcome == outcome
  }
}

// Carries the run on until it ends or a signal stops it, and has the last word on why it ended.
pub fn run_until_signal(launcher: Launcher, edit opened: Run, max_launches: Int?) -> Session {
  proved require strategy.is_on_course(launcher.plan.space, opened.series, opened.earlier)
  proved require cover.is_complete(opened.series.launches, launcher.plan.space)
  proved require opened.series.launches.all_distinct(launch => launch)
  claim every trial in result.trials { (old opened.earlier).has(trial) or has_happened(trial) }

  var (session, signal) = sockets.until_signal(
    stop_signals,
    time_to_stop,
    () => run(launcher, opened.series, edit opened.folder, opened.earlier, max_launches),
  )

  // Shells expect a program to end by the signal that it received. This waits for main to return.
  if signal is some(received) { Signals.exit_with_signal(received) }

  // A lost folder outranks any other end, and may have been its cause. A signal or a failure can
  // end a launch before any other check has noticed.
  opened.folder.check_place() catch _ { session.end = :moved }
  session
}

// It doesn't fail, since whatever ends it, the launches up to then are worth reporting.
// `earlier` has the results from before the run was resumed, which don't count toward the limit.
fn run(
  launcher: Launcher,
  series: Series,
  edit folder: RunFolder,
  earlier: [Trial],
  max_launches: Int?,
) -> Session {
  proved require strategy.is_on_course(launcher.plan.space, series, earlier)
  proved require cover.is_complete(series.launches, launcher.plan.space)
  proved require series.launches.all_distinct(launch => launch)

  claim every trial in result.trials { launcher.plan.space.allows(trial.launch) }

  // The launches come to an end, whatever the program does. That they're far fewer than this is
  // only tested.
  claim Launcher.run.calls.size <= 3 * combination_count(launcher.plan.space.options) + 1
  claim every launch: Launch { times_tried(result.trials, launch) <= 3 }

  // The trials are what really happened: none is made up, and none is left out.
  claim result.trials.size >= earlier.size and result.trials[..earlier.size] == earlier
  claim every trial in result.trials[earlier.size..] { has_happened(trial) }
  claim every Launcher.run(_, launch, _) returned outcome {
    result.trials.has(Trial { launch, outcome })
  }

  // Nor is a repeat dropped or counted twice. Only a last launch with no outcome has no trial.
  claim Launcher.run.calls.size
    == result.trials.size - earlier.size + if Launcher.run failed _ { 1 } else { 0 }

  // The numbering goes on, and each result is recorded before the next launch starts.
  claim before Launcher.run(_, _, _, number) {
    number == earlier.size + Launcher.run.calls.size + 1
      and RunFolder.add_result.calls.size == Launcher.run.calls.size
      and RunFolder.add_result never failed
  }

  claim RunFolder.add_result.calls.size == result.trials.size - earlier.size
  claim before RunFolder.add_result(_, number, trial) {
    last Launcher.run(_, trial.launch, _, number) returned trial.outcome
  }

  // What's launched next, and whether the run is over, only depend on the results so far. So it
  // makes no difference where the run was stopped.
  claim every at in earlier.size..result.trials.size {
    strategy.next_launch(launcher.plan.space, series, result.trials[..at])
      == result.trials[at].launch
  }

  claim (result.end is :finished)
    == (strategy.next_launch(launcher.plan.space, series, result.trials) is none
      and not result.trials.is_empty()
      and RunFolder.add_result never failed)

  // The limit is kept, and a run only stops early at it, at a launch with no outcome, at a result
  // that can't be recorded, or because there's nothing to launch.
  claim if max_launches is some(limit) and limit >= 0 { Launcher.run.calls.size <= limit }
  claim result.end is :finished
    or result.trials.size - earlier.size == max_launches
    or Launcher.run failed _
    or RunFolder.add_result failed _
    or (series.launches.is_empty() and result.trials.is_empty())

  // A run that finishes has started the program, and has tried every pair that can be launched.
  claim if result.end is :finished { not result.trials.is_empty() }
  claim every pair: Pair {
    if result.end is :finished and launcher.plan.space.can_launch(pair) {
      any trial in result.trials { trial.launch.holds(pair) }
    }
  }

  // One crash doesn't hide the other pairs that it was launched with.
  claim every pair: Pair {
    if result.end is :finished {
      follow_up.has_had_its_chance(launcher.plan.space, result.trials, pair)
    }
  }

  var trials = copy earlier
  while strategy.next_launch(launcher.plan.space, series, trials) is some(launch) {
    // There are only so many launches, so this is why the loop ends.
    invariant every each: Launch { times_tried(trials, each) <= 3 }
    invariant Launcher.run.calls.size == trials.size - earlier.size
    invariant every at in 0..min(trials.size, series.launches.size) {
      trials[at].launch == series.launches[at]
    }

    if trials.size - earlier.size == max_launches {
      return Session { trials, end: :out_of_launches }
    }

    proof trials_are_few(launcher.plan.space, trials)
    number = trials.size + 1
    outcome = launcher.run(launch, folder, number) catch e {
      end: End = match e {
        Moved(_) => :moved
        NoOutcome(:interrupted) => :interrupted
        NoOutcome(_) | io.Error(_) if tasks.is_canceled() => :interrupted
        NoOutcome(:cannot_start(reason)) => :broke("launch {number} couldn't start: {reason}")
        io.Error(failure) => :broke(failure.unquoted())
      }

      return Session { trials, end }
    }

    trial = Trial { launch, outcome }
    trials.push(trial)
    folder.add_result(number, trial) catch e {
      end: End = match e {
        Moved(_) => :moved
        io.Error(failure) => :broke("launch {number} couldn't be recorded: {failure.unquoted()}")
      }

      return Session { trials, end }
    }

    io.print_error("launch {number} {place_in(series, number)}: {outcome.describe()}")
  }

  // A program that was never started mustn't seem to have passed.
  if trials.is_empty() {
    return Session { trials, end: :broke("the forbidden pairs rule out every launch") }
  }

  Session { trials, end: :finished }
}

fn place_in(series: Series, number: Int) -> Text {
  if number > series.launches.size { return "(follow-up)" }
  "of {series.launches.size}" + if number <= series.recheck_count() { " (recheck)" } else { "" }
}

pub fn Session.exit_code(self) -> u8 {
  claim (result == 0) == (@end is :finished and every trial in @trials { trial.outcome.passed() })
  claim if result == 1 {
    any trial in @trials { not trial.outcome.passed() }
  }

  if @end is :moved | :broke(_) { return 2 }
  if @trials.any(trial => not trial.passed()) { return 1 }
  if @end is :finished { 0 } else { 3 }
}
