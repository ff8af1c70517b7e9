// Counts the strikes against each suspect, and says from them which launches it still deserves.
//
// A follow-up that passes clears its suspect, and one that fails is a strike against it. A suspect
// that has struck out only gets a launch with fewer companions than ever, or without one that it
// has always had. A strike is only taken back when something new is learned.
part proofs/strikes

import ./evidence { Failure, Trial }
import ./failure_list { FailureList, repeats }
import ./space { Launch, Pair, Space }

// One failure may be a fluke, so it takes a second to give up on a pair. It takes a third if the
// pair can't be the only suspect in a launch, since its company may have been at fault.
const max_strikes_alone = 2
const max_strikes_in_company = 3

// The case against one suspect. A strike is a failure that can't be explained without it, and
// `fewest_suspects` is the number of suspects in the most telling of those. `failed_in` has the
// positions of all its failures.
pub type Case {
  failed_in: List<Size> = [],
  pub readonly strikes: Size = 0,
  pub readonly strikes_alone: Size = 0,
  pub readonly fewest_suspects: Int? = none,
}

pub type Inquiry {
  pub readonly space: read Space,
  pub readonly failures: FailureList,
  pub readonly cases: Map<Pair, Case>,
  pub readonly has_any_passed: Bool,
}
  // There's a case for each suspect of each failure, and it has all of that suspect's strikes.
  claim every failure in @failures.all { not failure.suspects.is_empty() }
  claim every failure in @failures.all { failure.suspects.all_distinct(pair => pair) }
  claim every failure in @failures.all {
    every pair: Pair {
      failure.suspects.has(pair) == (failure.launch.holds(pair) and @cases.has(pair))
    }
  }
  claim every pair: Pair {
    case_of(@cases, pair).records(@failures.all, @failures.all, pair)
  }
  claim every pair: Pair {
    case_of(@cases, pair).lists(@failures.all, @failures.all.size, pair)
  }

// Whether the suspect deserves a launch that has this many suspects in all.
pub fn Case.deserves(self, suspect_count: Int) -> Bool {
  if suspect_count == 1 { return @strikes_alone < max_strikes_alone }
  fewest = @fewest_suspects else return true
  suspect_count < fewest or @strikes < max_strikes_in_company
}

pub fn Inquiry.new(space: Space, trials: [Trial]) -> Inquiry {
  claim identical(result.space, space)
  claim every pair: Pair {
    case_of(result.cases, pair).strikes_alone <= evidence.times_alone(trials, pair)
  }

  claim every pair: Pair {
    result.cases.has(pair) == (evidence.status(trials, pair) == :suspect)
  }

  claim every launch: Launch {
    if any pair: Pair { launch.holds(pair) and result.cases.has(pair) } {
      result.times_failed(launch) == evidence.times_tried(trials, launch)
    }
  }

  failures = FailureList.new(failures_with_suspects(trials))
  cases = build_cases(failures)
  prove every pair: Pair {
    failures.all.count(each => is_strike(failures.all, each, pair) and each.suspects.size == 1)
      <= failures.all.count(each => evidence.is_only_suspect(trials, each.launch, pair))
  } by {
    lone_strikes_are_real(trials, failures.all, pair)
  }

  Inquiry { space, failures, cases, has_any_passed: trials.any(trial => trial.passed()) }
}

// The others are left to narrowing.stet.
fn failures_with_suspects(trials: [Trial]) -> List<Failure> {
  claim every each in result {
    not each.suspects.is_empty()
      and evidence.has_failed(trials, each.launch)
      and each.agrees_with(trials)
  }

  claim every pair: Pair {
    (any each in result { each.suspects.has(pair) }) == (evidence.status(trials, pair) == :suspect)
  }

  claim every pair: Pair {
    result.count(each => evidence.is_only_suspect(trials, each.launch, pair))
      <= evidence.times_alone(trials, pair)
  }

  claim every launch: Launch {
    if any pair: Pair { launch.holds(pair) and not evidence.is_cleared(trials, pair) } {
      result.count(each => each.launch == launch) == evidence.times_tried(trials, launch)
    }
  }

  var found = evidence.failures(trials)
  spec all_found = found
  found.retain(failure => not failure.suspects.is_empty())
  prove found == all_found.filter(failure => not failure.suspects.is_empty())
  found
}

fn build_cases(failures: FailureList) -> Map<Pair, Case> {
  proved require every each in failures.all { shares_suspects(failures.all, each) }
  claim every pair: Pair {
    result.has(pair) == any each in failures.all { each.suspects.has(pair) }
  }

  claim every pair: Pair {
    case_of(result, pair).records(failures.all, failures.all, pair)
  }

  claim every pair: Pair {
    case_of(result, pair).lists(failures.all, failures.all.size, pair)
  }

  var cases = Map<Pair, Case>()
  for at in 0..failures.all.size {
    proof smaller_are_enough(failures.all, failures.all[at])
    count_strikes(edit cases, failures, at)
  }

  cases
}

// Adds one of the failures to the case against each of its suspects.
fn count_strikes(edit cases: Map<Pair, Case>, failures: FailureList, at: Size) {
  require at < failures.all.size
  proved require every pair: Pair {
    case_of(cases, pair).records(failures.all, failures.all[..at], pair)
  }

  proved require every pair: Pair { case_of(cases, pair).lists(failures.all, at, pair) }
  proved require failures.all[at].suspects.all_distinct(pair => pair)
  proved require every pair: Pair {
    is_strike_by_smaller(failures.all, failures.all[at], pair)
      == is_strike(failures.all, failures.all[at], pair)
  }

  claim every pair: Pair { case_of(cases, pair).lists(failures.all, at + 1, pair) }
  claim every pair: Pair {
    case_of(cases, pair).records(failures.all, failures.all[..at + 1], pair)
  }

  claim every pair: Pair {
    cases.has(pair) == ((old cases).has(pair) or failures.all[at].suspects.has(pair))
  }

  suspects = failures.all[at].suspects
  size = suspects.size
  explanations = failures.explanations(failures.all[at].launch, size)
  for done, suspect in suspects {
    invariant every pair: Pair {
      cases.has(pair)
        == ((old cases).has(pair) or (suspects.has(pair) and not suspects[done..].has(pair)))
    }

    invariant every pair: Pair {
      if suspects[done..].has(pair) { case_of(cases, pair) == case_of(old cases, pair) }
    }

    invariant every pair: Pair {
      suspects[done..].has(pair)
        or case_of(cases, pair).records(failures.all, failures.all[..at + 1], pair)
    }

    invariant every pair: Pair {
      suspects[done..].has(pair) or case_of(cases, pair).lists(failures.all, at + 1, pair)
    }

    edit case = cases.get_or_insert(suspect, Case {})
    case.failed_in.push(at)
    if explanations.all(other => failures.all[other].launch.holds(suspect)) {
      case.strikes += 1
      if size == 1 { case.strikes_alone += 1 }
      case.fewest_suspects = min(case.fewest_suspects else size, size)
    }
  }
}

pub fn Inquiry.launches_with(self, suspect: Pair) -> List<Launch> {
  @cases[suspect].failed_in.map(at => @failures.all[at].launch)
}

// The launches in which it has failed as the only suspect.
pub fn Inquiry.launches_alone(self, suspect: Pair) -> List<Launch> {
  claim every failure in @failures.all {
    if failure.suspects.has(suspect) and failure.suspects.size == 1 { result.has(failure.launch) }
  }

  @cases[suspect].failed_in
    .filter(at => @failures.all[at].suspects.size == 1)
    .map(at => @failures.all[at].launch)
}

pub fn Inquiry.suspects_in(self, launch: Launch) -> List<Pair> {
  claim every pair: Pair {
    result.has(pair) == (launch.holds(pair) and @cases.has(pair))
  }

  claim result.all_distinct(pair => pair)

  launch.pairs().filter(pair => @cases.has(pair))
}

// A launch that's bound to fail anyway would say nothing about the suspect.
pub fn Inquiry.is_worth_trying(self, suspect: Pair, launch: Launch) -> Bool {
  claim if result and launch.holds(suspect) { @times_failed(launch) < 3 }

  suspects = @suspects_in(launch)
  proof smaller_are_enough(@failures.all, Failure { launch, suspects })
  proof repeats_are_strikes(self, suspect, launch, suspects)
  @cases[suspect].deserves(suspects.size)
    and @failures.explanations(launch, suspects.size)
      .all(at => @failures.all[at].launch.holds(suspect))
}

// Whether the launch repeats one of the suspect's failures. If it's worth trying, it repeats no
// other.
pub fn Inquiry.is_expected_to_fail(self, suspect: Pair, launch: Launch) -> Bool {
  @cases[suspect].failed_in.any(at => repeats(launch, @failures.all[at]))
}
