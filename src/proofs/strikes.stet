// Why no launch is tried for ever: each time that it fails is a strike against its suspect.
part of strikes

spec fn is_strike(failures: [Failure], failure: Failure, suspect: Pair) -> Bool {
  failure.suspects.has(suspect) and every other in failures {
    if repeats(failure.launch, other) { other.launch.holds(suspect) }
  }
}

spec fn case_of(cases: Map<Pair, Case>, pair: Pair) -> Case { cases.get(pair) else Case {} }

// Whether the case has each strike among `counted`, which are some of the failures.
spec fn Case.records(self, failures: [Failure], counted: [Failure], suspect: Pair) -> Bool {
  @strikes == counted.count(each => is_strike(failures, each, suspect))
    and @strikes_alone
      == counted.count(each => is_strike(failures, each, suspect) and each.suspects.size == 1)
    and every each in counted {
      if is_strike(failures, each, suspect) {
        @fewest_suspects is some(fewest) and fewest <= each.suspects.size
      }
    }
}

// Whether the case lists just the suspect's failures, of the first `count`.
spec fn Case.lists(self, failures: [Failure], count: Int, suspect: Pair) -> Bool {
  every at: Size {
    @failed_in.has(at) == (at < min(count, failures.size) and failures[at].suspects.has(suspect))
  }
}

pub spec fn Inquiry.times_failed(self, launch: Launch) -> Int {
  @failures.all.count(failure => failure.launch == launch)
}

pub spec fn Inquiry.is_alone_in(self, suspect: Pair, launch: Launch) -> Bool {
  every pair: Pair {
    (launch.holds(pair) and @cases.has(pair)) == (pair == suspect)
  }
}

pub spec fn Inquiry.is_settled(self, suspect: Pair) -> Bool {
  case_of(@cases, suspect).strikes_alone >= 2
    or not any launch: Launch { @space.allows(launch) and @is_alone_in(suspect, launch) }
}

spec fn is_strike_by_smaller(failures: [Failure], failure: Failure, suspect: Pair) -> Bool {
  failure.suspects.has(suspect) and every other in failures {
    if other.suspects.size < failure.suspects.size and repeats(failure.launch, other) {
      other.launch.holds(suspect)
    }
  }
}

// Whether each suspect of the failures is one of this failure's too, if its launch holds it.
spec fn shares_suspects(failures: [Failure], failure: Failure) -> Bool {
  every other in failures {
    other.suspects.all_distinct(pair => pair) and every pair in other.suspects {
      other.launch.holds(pair) and if failure.launch.holds(pair) { failure.suspects.has(pair) }
    }
  }
}

// A failure that's repeated by one with no more suspects has just the same ones.
proof fn smaller_are_enough(failures: [Failure], failure: Failure) {
  require shares_suspects(failures, failure)
  claim every pair: Pair {
    is_strike_by_smaller(failures, failure, pair) == is_strike(failures, failure, pair)
  }

  prove every other in failures {
    if repeats(failure.launch, other) and other.suspects.size >= failure.suspects.size {
      repeats(other.launch, failure)
    }
  } by {
    pigeonhole(other.suspects, pair => pair, failure.suspects)
  }
}

proof fn same_size(one: [Pair], other: [Pair]) {
  require every pair: Pair { one.has(pair) == other.has(pair) }
  require one.all_distinct(pair => pair), other.all_distinct(pair => pair)
  claim one.size == other.size

  pigeonhole(one, pair => pair, other)
  pigeonhole(other, pair => pair, one)
}

proof fn repeats_are_strikes(
  inquiry: Inquiry,
  suspect: Pair,
  launch: Launch,
  suspects: List<Pair>,
) {
  require suspects.all_distinct(pair => pair)
  require every pair: Pair {
    suspects.has(pair) == (launch.holds(pair) and inquiry.cases.has(pair))
  }

  claim if is_strike(inquiry.failures.all, Failure { launch, suspects }, suspect)
      and inquiry.times_failed(launch) >= 3 {
    not case_of(inquiry.cases, suspect).deserves(suspects.size)
  }

  failures = inquiry.failures.all
  if not is_strike(failures, Failure { launch, suspects }, suspect) { return }
  prove every failure in failures {
    if failure.launch == launch { failure.suspects.size == suspects.size }
  } by {
    same_size(failure.suspects, suspects)
  }
}

proof fn has_one(pairs: List<Pair>, only: Pair) {
  require every pair: Pair { pairs.has(pair) == (pair == only) }
  require pairs.all_distinct(pair => pair)
  claim pairs.size == 1
}

pub proof fn lone_failures_are_strikes(inquiry: Inquiry, suspect: Pair, launch: Launch) {
  require inquiry.is_alone_in(suspect, launch)
  claim inquiry.times_failed(launch) <= case_of(inquiry.cases, suspect).strikes_alone
  claim every failure in inquiry.failures.all {
    if failure.launch == launch { failure.suspects.size == 1 }
  }

  failures = inquiry.failures.all
  prove every failure in failures {
    if failure.launch == launch { failure.suspects.size == 1 }
  } by {
    has_one(failure.suspects, suspect)
  }

  prove every failure in failures {
    if failure.launch == launch { is_strike(failures, failure, suspect) }
  }
}

proof fn lone_strikes_are_real(trials: [Trial], failures: [Failure], pair: Pair) {
  require every each in failures {
    evidence.has_failed(trials, each.launch) and each.agrees_with(trials)
  }

  claim failures.count(each => is_strike(failures, each, pair) and each.suspects.size == 1)
    <= failures.count(each => evidence.is_only_suspect(trials, each.launch, pair))
}
