// Decides what to launch next, from the launches so far.
import ./evidence { Trial }
import ./follow_up
import ./narrowing
import ./series { Series }
import ./space { Launch, Pair, Space }

// Returns none when there's nothing left to learn.
pub fn next_launch(space: Space, series: Series, trials: [Trial]) -> Launch? {
  proved require every launch in series.launches { space.allows(launch) }
  proved require every trial in trials { space.allows(trial.launch) }
  claim if result is some(launch) { space.allows(launch) }

  // The whole series is launched, whatever fails on the way.
  claim if trials.size < series.launches.size { result == series.launches[trials.size] }

  // After that, no launch gets a fourth try.
  claim if trials.size >= series.launches.size and result is some(launch) {
    evidence.times_tried(trials, launch) < 3
  }

  claim if result is none {
    every pair: Pair { follow_up.has_had_its_chance(space, trials, pair) }
  }

  claim terminates

  if trials.size < series.launches.size { return series.launches[trials.size] }
  follow_up.next_launch(space, trials) else narrowing.next_launch(space, trials)
}

// The series and the launches so far are allowed, the launches begin with the series, and none has
// had a fourth try.
pub spec fn is_on_course(space: Space, series: Series, trials: [Trial]) -> Bool {
  (every launch in series.launches { space.allows(launch) })
    and (every trial in trials { space.allows(trial.launch) })
    and (every at in 0..min(trials.size, series.launches.size) {
      trials[at].launch == series.launches[at]
    })
    and (every launch: Launch { evidence.times_tried(trials, launch) <= 3 })
}

// Whether a run that's had these launches can be carried on.
pub fn can_go_on(space: Space, series: Series, trials: [Trial]) -> Bool {
  claim result == is_on_course(space, series, trials)

  if not series.launches.all(launch => space.allows(launch)) { return false }
  for at, trial in trials {
    if not space.allows(trial.launch) { return false }
    if series.launches.get(at) is some(planned) and trial.launch != planned { return false }
    if trials.count(other => other.launch == trial.launch) > 3 { return false }
  }

  true
}
