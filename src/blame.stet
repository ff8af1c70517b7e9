// Explains the failures with as few combinations of values as it can.
import ./evidence { Failure, Trial }
import ./narrowing
import ./space { Choice, Launch }

// `rivals` were in just the same failures, so nothing tells them from `combination`.
pub data Culprit { combination: List<Choice>, rivals: List<List<Choice>> }

// The last is the best one to look into, since follow-ups have the least else wrong with them.
pub fn Culprit.last_failure(self, trials: [Trial]) -> Size {
  trials.find_last_where(trial => trial.launch.has_all(@combination))
    else panic("a culprit has failed")
}

spec fn explains(culprits: [Culprit], launch: Launch) -> Bool {
  any culprit in culprits { launch.has_all(culprit.combination) }
}

spec fn has_own_failure(culprits: [Culprit], at: Int, trials: [Trial]) -> Bool {
  any trial in trials {
    every other, culprit in culprits { trial.launch.has_all(culprit.combination) == (other == at) }
  }
}

// The likeliest comes first. If nothing has passed, everything is equally to blame, so none is.
pub fn culprits(trials: [Trial]) -> List<Culprit> {
  // Nothing that was in a passing launch is blamed.
  claim every culprit in result { not evidence.has_passed(trials, culprit.combination) }
  claim every culprit in result {
    every rival in culprit.rivals { not evidence.has_passed(trials, rival) }
  }

  // Once anything has passed, each failure is explained, unless the same values have also passed.
  claim if any trial in trials { trial.outcome.passed() } {
    every trial in trials {
      trial.outcome.passed()
        or evidence.has_passed(trials, trial.launch.choices())
        or explains(result, trial.launch)
    }
  }

  // Nothing is blamed without a failure of its own, which no other culprit explains.
  claim every at in 0..result.size { has_own_failure(result, at, trials) }

  claim terminates

  var found = List<Culprit>()
  if not trials.any(trial => trial.passed()) { return found }

  failures = evidence.failures(trials)
  all_candidates = candidates(trials, failures)
  var unexplained = copy failures
  loop {
    decreases unexplained.size
    invariant every failure in failures {
      explains(found, failure.launch) or any left in unexplained { left.launch == failure.launch }
    }

    useful = all_candidates.filter(each => each.explained_count(unexplained) > 0)
    best = useful.max_by(each => each.rank(unexplained)) else return drop_needless(found, trials)
    rivals = all_candidates.filter(each => each.is_rival_of(best, failures))
    found.push(Culprit {
      combination: best.combination,
      rivals: rivals.map(each => each.combination),
    })

    unexplained.retain(failure => not failure.launch.has_all(best.combination))
  }
}

// Going from the last to the first, drops each culprit whose failures the others all explain.
fn drop_needless(take found: List<Culprit>, trials: [Trial]) -> List<Culprit> {
  claim every culprit in result { (old found).has(culprit) }
  claim every trial in trials {
    explains(result, trial.launch) == explains(old found, trial.launch)
  }

  claim every at in 0..result.size { has_own_failure(result, at, trials) }

  for at in reverse 0..found.size {
    invariant every kept in at..found.size { has_own_failure(found, kept, trials) }

    is_needed = trials.any(trial => {
      trial.launch.has_all(found[at].combination)
        and not found[..at].any(other => trial.launch.has_all(other.combination))
        and not found[at + 1..].any(other => trial.launch.has_all(other.combination))
    })

    if not is_needed { _ = found.remove(at) }
  }

  found
}

// A combination that has failed and never passed. It's direct if it's a single value or was a
// failure's only suspect. Any other may only have been standing next to the cause.
type Candidate { combination: List<Choice>, is_direct: Bool }

spec fn has_candidate(
  is_direct: Map<List<Choice>, Bool>,
  trials: [Trial],
  failure: Failure,
) -> Bool {
  evidence.has_passed(trials, failure.launch.choices()) or any key: List<Choice> {
    is_direct.has(key) and failure.launch.has_all(key) and not evidence.has_passed(trials, key)
  }
}

fn candidates(trials: [Trial], failures: [Failure]) -> List<Candidate> {
  proved require every failure in failures { failure.agrees_with(trials) }
  claim every each in result { not evidence.has_passed(trials, each.combination) }
  claim every failure in failures {
    evidence.has_passed(trials, failure.launch.choices())
      or any each in result { failure.launch.has_all(each.combination) }
  }

  var is_direct = Map<List<Choice>, Bool>()
  for at, failure in failures {
    invariant every done in failures[..at] { has_candidate(is_direct, trials, done) }

    spec before = is_direct
    for choice in failure.launch.choices() {
      invariant every key: List<Choice> {
        if before.has(key) { is_direct.has(key) }
      }

      is_direct[[choice]] = true
    }

    if failure.suspects.is_empty() {
      is_direct[narrowing.values_that_matter(trials, failure.launch)] = false
    }

    spec midway = is_direct
    for done, suspect in failure.suspects {
      invariant every key: List<Choice> {
        if midway.has(key) { is_direct.has(key) }
      }

      invariant every pair in failure.suspects {
        failure.suspects[done..].has(pair) or is_direct.has(pair.choices())
      }

      edit direct = is_direct.get_or_insert(suspect.choices(), false)
      if failure.suspects.size == 1 { direct = true }
    }
  }

  is_direct
    .map((combination, direct) => Candidate { combination, is_direct: direct })
    .filter(each => not evidence.has_passed(trials, each.combination))
}

fn Candidate.rank(self, unexplained: [Failure]) -> (Bool, Int, Int) {
  (@is_direct, @explained_count(unexplained), -@combination.size)
}

fn Candidate.explained_count(self, failures: [Failure]) -> Int {
  failures.count(failure => failure.launch.has_all(@combination))
}

fn Candidate.is_rival_of(self, other: Candidate, failures: [Failure]) -> Bool {
  @combination != other.combination
    and @combination.size == other.combination.size
    and failures.all(
      each => each.launch.has_all(@combination) == each.launch.has_all(other.combination)
    )
}
