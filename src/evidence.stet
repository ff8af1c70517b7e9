// What the launches so far say about each pair.
import ./outcome { Outcome }
import ./space { Choice, Launch, Pair, Space }

// A launch that was seen to its end.
pub data Trial { launch: Launch, outcome: Outcome }

pub fn Trial.passed(self) -> Bool { @outcome.passed() }

pub type Status = cleared | suspect | untested

pub fn status(trials: [Trial], pair: Pair) -> Status {
  claim (result == :cleared) == is_cleared(trials, pair)
  claim (result == :untested) == every trial in trials { not trial.launch.holds(pair) }

  if trials.any(trial => trial.launch.holds(pair) and trial.passed()) { return :cleared }
  if trials.any(trial => trial.launch.holds(pair)) { :suspect } else { :untested }
}

pub fn has_passed(trials: [Trial], combination: [Choice]) -> Bool {
  claim result == any trial in trials {
    trial.outcome.passed()
      and every choice in combination { trial.launch.values.get(choice.option) == choice.value }
  }

  trials.any(trial => trial.launch.has_all(combination) and trial.passed())
}

pub spec fn times_tried(trials: [Trial], launch: Launch) -> Int {
  trials.count(trial => trial.launch == launch)
}

pub spec fn is_only_suspect(trials: [Trial], launch: Launch, pair: Pair) -> Bool {
  every other: Pair {
    (launch.holds(other) and status(trials, other) == :suspect) == (other == pair)
  }
}

pub spec fn times_alone(trials: [Trial], pair: Pair) -> Int {
  trials.count(trial => is_only_suspect(trials, trial.launch, pair))
}

pub data Coverage { cleared: Set<Pair>, suspect: Set<Pair>, untested: Set<Pair> }

pub fn coverage(space: Space, trials: [Trial]) -> Coverage {
  // Every allowed pair is in just one of the lists, and no other pair is in any.
  claim every pair: Pair {
    [result.cleared.has(pair), result.suspect.has(pair), result.untested.has(pair)].count_of(true)
      == if space.allows_pair(pair) { 1 } else { 0 }
  }

  // A pair is cleared by a launch that passed, and in no other way.
  claim every pair: Pair {
    result.cleared.has(pair)
      == (space.allows_pair(pair)
        and any trial in trials { trial.launch.holds(pair) and trial.outcome.passed() })
  }

  // No pair is suspected without a failure, and no failure is lost among the untested.
  claim every pair in result.suspect {
    any trial in trials { trial.launch.holds(pair) and not trial.outcome.passed() }
  }

  claim every pair in result.untested {
    every trial in trials { not trial.launch.holds(pair) }
  }

  pairs = space.allowed_pairs()
  Coverage {
    cleared: pairs.filter(pair => status(trials, pair) == :cleared),
    suspect: pairs.filter(pair => status(trials, pair) == :suspect),
    untested: pairs.filter(pair => status(trials, pair) == :untested),
  }
}

// A launch that failed, and those of its pairs that haven't been cleared. There may be none.
pub data Failure { launch: Launch, suspects: List<Pair> }

pub spec fn is_cleared(trials: [Trial], pair: Pair) -> Bool {
  any trial in trials { trial.launch.holds(pair) and trial.outcome.passed() }
}

pub spec fn has_failed(trials: [Trial], launch: Launch) -> Bool {
  any trial in trials { trial.launch == launch and not trial.outcome.passed() }
}

pub spec fn Failure.agrees_with(self, trials: [Trial]) -> Bool {
  @suspects.all_distinct(pair => pair) and every pair: Pair {
    @suspects.has(pair) == (@launch.holds(pair) and not is_cleared(trials, pair))
  }
}

pub fn failures(trials: [Trial]) -> List<Failure> {
  claim every failure in result {
    has_failed(trials, failure.launch) and failure.agrees_with(trials)
  }

  claim every trial in trials {
    trial.outcome.passed() or any failure in result { failure.launch == trial.launch }
  }

  claim every launch: Launch {
    result.count(failure => failure.launch == launch)
      == trials.count(trial => trial.launch == launch and not trial.outcome.passed())
  }

  claim every pair: Pair {
    result.count(failure => is_only_suspect(trials, failure.launch, pair))
      <= times_alone(trials, pair)
  }

  passes = trials.filter(trial => trial.passed())
  prove every pair: Pair { is_cleared(passes, pair) == is_cleared(trials, pair) }
  trials.filter_map(trial => if trial.passed() {
    none
  } else {
    some(Failure.of(trial.launch, passes))
  })
}

fn Failure.of(launch: Launch, passes: [Trial]) -> Failure {
  claim result.launch == launch and result.agrees_with(passes)

  var suspects = launch.pairs()
  suspects.retain(pair => status(passes, pair) != :cleared)
  Failure { launch, suspects }
}
