// Chooses launches that separate the suspects. Each one is for a suspect that hasn't had a fair
// chance yet. It keeps that apart from the others, except for some that are probably innocent too.
//
// A follow-up that passes clears its suspect, and one that fails is a strike against it. A suspect
// that has struck out only gets a launch with fewer companions than ever, or without one that it
// has always had. A strike is only taken back when something new is learned.
part proofs/follow_up

import random { Rng }
import ./evidence { Failure, Trial }
import ./failure_list { FailureList, repeats }
import ./search
import ./space { Launch, Pair, Space }

// One failure may be a fluke, so it takes a second to give up on a pair. It takes a third if the
// pair can't be the only suspect in a launch, since its company may have been at fault.
const max_strikes_alone = 2
const max_strikes_in_company = 3

// How many launches are drafted for a suspect that can't be launched without others.
const drafts_per_suspect = 5

// How many suspects are offered a place in a launch. If most launches fail, there are thousands.
const passengers_tried = 300

// How much worse a suspect is than a cleared pair, as company for another suspect.
const suspect_cost = 100

// A launch tells the most when it's about as likely to pass as to fail.
const max_risk = 0.5

// The chance that a suspect is guilty, if each of its failures can be explained without it.
const risk_without_strikes = 0.1

// The case against one suspect. A strike is a failure that can't be explained without it, and
// `fewest_suspects` is the number of suspects in the most telling of those. `failed_in` has the
// positions of all its failures.
type Case {
  failed_in: List<Size> = [],
  strikes: Size = 0,
  strikes_alone: Size = 0,
  fewest_suspects: Int? = none,
}

type Inquiry {
  space: read Space,
  failures: FailureList,
  cases: Map<Pair, Case>,
  has_any_passed: Bool,
}
  // There's a case for each suspect of each failure, and it has all of that suspect's strikes.
  claim every failure in @failures.all { not failure.suspects.is_empty() }
  claim every failure in @failures.all { failure.suspects.all_distinct(pair => pair) }
  claim every failure in @failures.all {
    every pair: Pair {
      failure.suspects.has(pair) == (failure.launch.holds(pair) and @cases.has(pair))
    }
  }
  claim every pair: Pair {
    case_of(@cases, pair).records(@failures.all, @failures.all, pair)
  }
  claim every pair: Pair {
    case_of(@cases, pair).lists(@failures.all, @failures.all.size, pair)
  }

// If the pair can be launched as the only suspect, it has failed twice that way.
pub spec fn has_had_its_chance(space: Space, trials: [Trial], pair: Pair) -> Bool {
  evidence.times_alone(trials, pair) >= 2 or not any launch: Launch {
    space.allows(launch) and evidence.is_only_suspect(trials, launch, pair)
  }
}

// Returns none once every suspect has had its chance.
pub fn next_launch(space: Space, trials: [Trial]) -> Launch? {
  claim if result is some(launch) { space.allows(launch) }
  claim if result is some(launch) { evidence.times_tried(trials, launch) < 3 }
  claim if result is none {
    every pair: Pair { has_had_its_chance(space, trials, pair) }
  }

  inquiry = Inquiry.new(space, trials)
  suspects = inquiry.cases.keys().sorted_by(pair => inquiry.cases[pair].priority())
  var rng = random.new(1), confirmation: Launch? = none
  for at, suspect in suspects {
    invariant if confirmation is none {
      every done in suspects[..at] { inquiry.is_settled(done) }
    }

    launch = inquiry.isolate(suspect, edit rng) else continue
    if not inquiry.is_expected_to_fail(suspect, launch) {
      return inquiry.add_passengers(launch, suspect, suspects)
    }

    // This one is expected to fail again, so it waits for those that may clear something. The
    // suspects share `rng`, so skipping any but all the rest would change their launches.
    if confirmation is none {
      if suspects[at + 1..].all(other => inquiry.is_spent(other)) { return launch }
      confirmation = launch
    }
  }

  prove every pair: Pair {
    if confirmation is none and inquiry.cases.has(pair) { inquiry.is_settled(pair) }
  }

  confirmation
}

// The likeliest to be innocent go first, since each pair that's cleared makes room for others.
fn Case.priority(self) -> (Int, F64) { (@strikes, @risk()) }

// A guess at the chance that the suspect is guilty.
fn Case.risk(self) -> F64 {
  fewest = @fewest_suspects else return risk_without_strikes
  1.0 / F64(fewest)
}

// Whether the suspect deserves a launch that has this many suspects in all.
fn Case.deserves(self, suspect_count: Int) -> Bool {
  if suspect_count == 1 { return @strikes_alone < max_strikes_alone }
  fewest = @fewest_suspects else return true
  suspect_count < fewest or @strikes < max_strikes_in_company
}

fn Inquiry.new(space: Space, trials: [Trial]) -> Inquiry {
  claim identical(result.space, space)
  claim every pair: Pair {
    case_of(result.cases, pair).strikes_alone <= evidence.times_alone(trials, pair)
  }

  claim every pair: Pair {
    result.cases.has(pair) == (evidence.status(trials, pair) == :suspect)
  }

  claim every launch: Launch {
    if any pair: Pair { launch.holds(pair) and result.cases.has(pair) } {
      result.times_failed(launch) == evidence.times_tried(trials, launch)
    }
  }

  var found = evidence.failures(trials)
  spec all_found = found
  found.retain(failure => not failure.suspects.is_empty())
  prove found == all_found.filter(failure => not failure.suspects.is_empty())
  failures = FailureList.new(found)
  var cases = Map<Pair, Case>()
  for at in 0..failures.all.size {
    invariant every pair: Pair {
      cases.has(pair) == any each in failures.all[..at] { each.suspects.has(pair) }
    }

    invariant every pair: Pair {
      case_of(cases, pair).records(failures.all, failures.all[..at], pair)
    }

    invariant every pair: Pair { case_of(cases, pair).lists(failures.all, at, pair) }

    proof smaller_are_enough(failures.all, failures.all[at])
    count_strikes(edit cases, failures, at)
  }

  prove every pair: Pair {
    failures.all.count(each => is_strike(failures.all, each, pair) and each.suspects.size == 1)
      <= failures.all.count(each => evidence.is_only_suspect(trials, each.launch, pair))
  } by {
    lone_strikes_are_real(trials, failures.all, pair)
  }

  Inquiry { space, failures, cases, has_any_passed: trials.any(trial => trial.passed()) }
}

// Adds one of the failures to the case against each of its suspects.
fn count_strikes(edit cases: Map<Pair, Case>, failures: FailureList, at: Size) {
  require at < failures.all.size
  proved require every pair: Pair {
    case_of(cases, pair).records(failures.all, failures.all[..at], pair)
  }

  proved require every pair: Pair { case_of(cases, pair).lists(failures.all, at, pair) }
  proved require failures.all[at].suspects.all_distinct(pair => pair)
  proved require every pair: Pair {
    is_strike_by_smaller(failures.all, failures.all[at], pair)
      == is_strike(failures.all, failures.all[at], pair)
  }

  claim every pair: Pair { case_of(cases, pair).lists(failures.all, at + 1, pair) }
  claim every pair: Pair {
    case_of(cases, pair).records(failures.all, failures.all[..at + 1], pair)
  }

  claim every pair: Pair {
    cases.has(pair) == ((old cases).has(pair) or failures.all[at].suspects.has(pair))
  }

  suspects = failures.all[at].suspects
  size = suspects.size
  explanations = failures.explanations(failures.all[at].launch, size)
  for done, suspect in suspects {
    invariant every pair: Pair {
      cases.has(pair)
        == ((old cases).has(pair) or (suspects.has(pair) and not suspects[done..].has(pair)))
    }

    invariant every pair: Pair {
      if suspects[done..].has(pair) { case_of(cases, pair) == case_of(old cases, pair) }
    }

    invariant every pair: Pair {
      suspects[done..].has(pair)
        or case_of(cases, pair).records(failures.all, failures.all[..at + 1], pair)
    }

    invariant every pair: Pair {
      suspects[done..].has(pair) or case_of(cases, pair).lists(failures.all, at + 1, pair)
    }

    edit case = cases.get_or_insert(suspect, Case {})
    case.failed_in.push(at)
    if explanations.all(other => failures.all[other].launch.holds(suspect)) {
      case.strikes += 1
      if size == 1 { case.strikes_alone += 1 }
      case.fewest_suspects = min(case.fewest_suspects else size, size)
    }
  }
}

fn Inquiry.launches_with(self, suspect: Pair) -> List<Launch> {
  @cases[suspect].failed_in.map(at => @failures.all[at].launch)
}

// If nothing has passed, all of any launch's pairs are suspects, so there's no better company to
// find.
fn Inquiry.is_hopeless(self, suspect: Pair) -> Bool {
  not @has_any_passed and not @cases[suspect].deserves(@failures.all[0].launch.pair_count())
}

// Whether the suspect can only be tried in launches that have failed before.
fn Inquiry.is_spent(self, suspect: Pair) -> Bool {
  @is_hopeless(suspect)
    or Set.of(@launches_with(suspect)).size == @space.most_launches_with(suspect)
}

fn Inquiry.suspects_in(self, launch: Launch) -> List<Pair> {
  claim every pair: Pair {
    result.has(pair) == (launch.holds(pair) and @cases.has(pair))
  }

  claim result.all_distinct(pair => pair)

  launch.pairs().filter(pair => @cases.has(pair))
}

// A launch that's bound to fail anyway would say nothing about the suspect.
fn Inquiry.is_worth_trying(self, suspect: Pair, launch: Launch) -> Bool {
  claim if result and launch.holds(suspect) { @times_failed(launch) < 3 }

  suspects = @suspects_in(launch)
  proof smaller_are_enough(@failures.all, Failure { launch, suspects })
  proof repeats_are_strikes(self, suspect, launch, suspects)
  @cases[suspect].deserves(suspects.size)
    and @failures.explanations(launch, suspects.size)
      .all(at => @failures.all[at].launch.holds(suspect))
}

// Whether the launch repeats one of the suspect's failures. If it's worth trying, it repeats no
// other.
fn Inquiry.is_expected_to_fail(self, suspect: Pair, launch: Launch) -> Bool {
  @cases[suspect].failed_in.any(at => repeats(launch, @failures.all[at]))
}

// Returns a launch with the suspect and as few others as can be found, if that's worth trying.
fn Inquiry.isolate(self, suspect: Pair, edit rng: Rng) -> Launch? {
  proved require @cases.has(suspect)
  claim if result is some(launch) { @space.allows(launch) }
  claim if result is some(launch) { launch.holds(suspect) and @times_failed(launch) < 3 }
  claim if result is none { @is_settled(suspect) }

  earlier = @launches_with(suspect)
  alone = search.find_launch(@space, suspect, edit rng, pair => @rate_alone(pair, suspect, earlier))

  if alone is some(launch) {
    proof lone_failures_are_strikes(self, suspect, launch)
    return if @cases[suspect].deserves(1) { launch } else { @drop_common_value(suspect, edit rng) }
  }

  if @is_hopeless(suspect) { return none }
  var drafts = List<Launch>()
  for _ in 0..drafts_per_suspect {
    draft = search.find_launch(@space, suspect, edit rng, pair => @rate(pair, suspect, earlier))
    drafts.push_unique(try draft)
  }

  drafts.retain(draft => @is_worth_trying(suspect, draft))
  drafts.min_by(draft => @suspects_in(draft).size)
}

// Returns a launch with no other suspect, and without a value that this one has had each time that
// it failed alone. The crash may have needed that value, so the suspect could still pass.
fn Inquiry.drop_common_value(self, suspect: Pair, edit rng: Rng) -> Launch? {
  proved require @cases.has(suspect)
  claim if result is some(launch) { @space.allows(launch) and @is_alone_in(suspect, launch) }
  claim if result is some(launch) { @times_failed(launch) == 0 }

  earlier = @cases[suspect].failed_in
    .filter(at => @failures.all[at].suspects.size == 1)
    .map(at => @failures.all[at].launch)
  for common in earlier[0].choices() {
    if suspect.has(common) or not earlier.all(launch => launch.has(common)) { continue }
    found = search.find_launch(@space, suspect, edit rng, pair => {
      if pair.has(common) { :avoid } else { @rate_alone(pair, suspect, earlier) }
    })

    launch = found else continue

    // It hasn't failed before, since it would then be among `earlier`, and have `common`.
    prove not launch.holds(Pair.of(common, suspect.first))
    proof lone_failures_are_strikes(self, suspect, launch)
    prove every failure in @failures.all { failure.launch != launch }
    return launch
  }

  none
}

fn Inquiry.rate_alone(self, pair: Pair, suspect: Pair, earlier: [Launch]) -> search.Rating {
  if pair != suspect and @cases.has(pair) { :avoid } else { @rate(pair, suspect, earlier) }
}

// Rates a pair as company for the suspect, which has failed in the `earlier` launches. New company
// is better than old, which may have been the real cause.
fn Inquiry.rate(self, pair: Pair, suspect: Pair, earlier: [Launch]) -> search.Rating {
  times_together = earlier.count(launch => launch.holds(pair))
  case = @cases.get(pair) else return :worth(-times_together)
  if pair != suspect and case.strikes_alone > 0 { return :avoid }
  :worth(-suspect_cost * (1 + times_together) - case.strikes)
}

// Changes the launch to hold more suspects, so that one pass can clear several.
fn Inquiry.add_passengers(self, take launch: Launch, suspect: Pair, others: [Pair]) -> Launch {
  claim if @space.allows(old launch) { @space.allows(result) }
  claim result == old launch or (result.holds(suspect) and @times_failed(result) < 3)

  var count = @suspects_in(launch).size
  for other in others.first_items(passengers_tried) {
    if count == launch.pair_count() { break }
    fuller = launch.with_choice(other.first).with_choice(other.second)
    if not fuller.holds(suspect) or not @space.allows(fuller) { continue }
    aboard = @suspects_in(fuller)
    risk = aboard.map(pair => @cases[pair].risk()).sum()
    if aboard.size > count and risk <= max_risk and @is_worth_trying(suspect, fuller) {
      launch = fuller
      count = aboard.size
    }
  }

  launch
}
