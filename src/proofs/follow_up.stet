// Why no launch is tried for ever: each time that it fails is a strike against its suspect.
part of follow_up

spec fn is_strike(failures: [Failure], failure: Failure, suspect: Pair) -> Bool {
  failure.suspects.has(suspect) and every other in failures {
    if failure.suspects.has_all(other.suspects) { other.suspects.has(suspect) }
  }
}

spec fn case_of(cases: Map<Pair, Case>, pair: Pair) -> Case { cases.get(pair) else Case {} }

// Whether the case has each strike among `counted`, which are some of the failures.
spec fn Case.records(self, failures: [Failure], counted: [Failure], suspect: Pair) -> Bool {
  @strikes == counted.count(each => is_strike(failures, each, suspect))
    and @strikes_alone
      == counted.count(each => is_strike(failures, each, suspect) and each.suspects.size == 1)
    and every each in counted {
      if is_strike(failures, each, suspect) {
        @fewest_suspects is some(fewest) and fewest <= each.suspects.size
      }
    }
}

spec fn Inquiry.times_failed(self, launch: Launch) -> Int {
  @failures.count(failure => failure.launch == launch)
}

spec fn Inquiry.is_alone_in(self, suspect: Pair, launch: Launch) -> Bool {
  every pair: Pair {
    (launch.holds(pair) and @cases.has(pair)) == (pair == suspect)
  }
}

spec fn Inquiry.is_settled(self, suspect: Pair) -> Bool {
  case_of(@cases, suspect).strikes_alone >= 2
    or not any launch: Launch { @space.allows(launch) and @is_alone_in(suspect, launch) }
}

proof fn same_size(one: Set<Pair>, other: Set<Pair>) {
  require every pair: Pair { one.has(pair) == other.has(pair) }
  claim one.size == other.size
}

proof fn repeats_are_strikes(inquiry: Inquiry, suspect: Pair, launch: Launch, suspects: Set<Pair>) {
  require every pair: Pair {
    suspects.has(pair) == (launch.holds(pair) and inquiry.cases.has(pair))
  }

  claim if is_strike(inquiry.failures, Failure { launch, suspects }, suspect)
      and inquiry.times_failed(launch) >= 3 {
    not case_of(inquiry.cases, suspect).deserves(suspects.size)
  }

  failures = inquiry.failures
  if not is_strike(failures, Failure { launch, suspects }, suspect) { return }
  prove every failure in failures {
    if failure.launch == launch { failure.suspects.size == suspects.size }
  } by {
    same_size(failure.suspects, suspects)
  }

  prove every failure in failures {
    if failure.launch == launch { is_strike(failures, failure, suspect) }
  }
}

proof fn has_one(pairs: Set<Pair>, only: Pair) {
  require every pair: Pair { pairs.has(pair) == (pair == only) }
  claim pairs.size == 1
}

proof fn lone_failures_are_strikes(inquiry: Inquiry, suspect: Pair, launch: Launch) {
  require inquiry.is_alone_in(suspect, launch)
  claim inquiry.times_failed(launch) <= case_of(inquiry.cases, suspect).strikes_alone
  claim every failure in inquiry.failures {
    if failure.launch == launch { failure.suspects.size == 1 }
  }

  failures = inquiry.failures
  prove every failure in failures {
    if failure.launch == launch { failure.suspects.size == 1 }
  } by {
    has_one(failure.suspects, suspect)
  }

  prove every failure in failures {
    if failure.launch == launch { is_strike(failures, failure, suspect) }
  }
}

proof fn lone_strikes_are_real(trials: [Trial], failures: [Failure], pair: Pair) {
  require every each in failures {
    evidence.has_failed(trials, each.launch) and each.agrees_with(trials)
  }

  claim failures.count(each => is_strike(failures, each, pair) and each.suspects.size == 1)
    <= failures.count(each => evidence.is_only_suspect(trials, each.launch, pair))
}
