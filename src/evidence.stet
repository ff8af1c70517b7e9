// What the launches so far say about each pair.
import ./outcome { Outcome }
import ./space { Launch, Pair, Space }

// A launch that was seen to its end.
pub data Trial { launch: Launch, outcome: Outcome }

pub fn Trial.passed(self) -> Bool { @outcome.passed() }

pub type Status = cleared | suspect | untested

pub fn status(trials: [Trial], pair: Pair) -> Status {
  if trials.any(trial => trial.launch.holds(pair) and trial.passed()) { return :cleared }
  if trials.any(trial => trial.launch.holds(pair)) { :suspect } else { :untested }
}

pub data Coverage { cleared: Set<Pair>, suspect: Set<Pair>, untested: Set<Pair> }

pub fn coverage(space: Space, trials: [Trial]) -> Coverage {
  pairs = space.allowed_pairs()
  Coverage {
    cleared: pairs.filter(pair => status(trials, pair) == :cleared),
    suspect: pairs.filter(pair => status(trials, pair) == :suspect),
    untested: pairs.filter(pair => status(trials, pair) == :untested),
  }
}
