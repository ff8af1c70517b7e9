// Explains the failures with as few combinations of values as it can.
import ./evidence { Failure, Trial }
import ./narrowing
import ./space { Choice }

// `rivals` were in just the same failures, so nothing tells them from `combination`.
pub data Culprit { combination: List<Choice>, rivals: List<List<Choice>> }

// The likeliest comes first. If nothing has passed, everything is equally to blame, so none is.
pub fn culprits(trials: [Trial]) -> List<Culprit> {
  // Nothing that was in a passing launch is blamed.
  claim every culprit in result { not evidence.has_passed(trials, culprit.combination) }
  claim every culprit in result {
    every rival in culprit.rivals { not evidence.has_passed(trials, rival) }
  }

  var found = List<Culprit>()
  if not trials.any(trial => trial.passed()) { return found }

  failures = evidence.failures(trials)
  all_candidates = candidates(trials, failures)
  var unexplained = copy failures
  loop {
    useful = all_candidates.filter(each => each.explained_count(unexplained) > 0)
    best = useful.max_by(each => each.rank(unexplained)) else return found
    rivals = all_candidates.filter(each => each.is_rival_of(best, failures))
    found.push(Culprit {
      combination: best.combination,
      rivals: rivals.map(each => each.combination),
    })

    unexplained.retain(failure => not failure.launch.has_all(best.combination))
  }
}

// A combination that has failed and never passed. It's direct if it's a single value or was a
// failure's only suspect. Any other may only have been standing next to the cause.
type Candidate { combination: List<Choice>, is_direct: Bool }

fn candidates(trials: [Trial], failures: [Failure]) -> List<Candidate> {
  var is_direct = Map<List<Choice>, Bool>()
  for failure in failures {
    for choice in failure.launch.choices() { is_direct[[choice]] = true }
    if failure.suspects.is_empty() {
      is_direct[narrowing.values_that_matter(trials, failure.launch)] = false
    }

    for suspect in failure.suspects {
      edit direct = is_direct.get_or_insert(suspect.choices(), false)
      if failure.suspects.size == 1 { direct = true }
    }
  }

  is_direct
    .map((combination, direct) => Candidate { combination, is_direct: direct })
    .filter(each => not evidence.has_passed(trials, each.combination))
}

fn Candidate.rank(self, unexplained: [Failure]) -> (Bool, Int, Int) {
  (@is_direct, @explained_count(unexplained), -@combination.size)
}

fn Candidate.explained_count(self, failures: [Failure]) -> Int {
  failures.count(failure => failure.launch.has_all(@combination))
}

fn Candidate.is_rival_of(self, other: Candidate, failures: [Failure]) -> Bool {
  @combination != other.combination
    and @combination.size == other.combination.size
    and failures.all(
      each => each.launch.has_all(@combination) == each.launch.has_all(other.combination)
    )
}
