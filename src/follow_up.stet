// Chooses launches that separate the suspects. Each one is for a suspect that hasn't had a fair
// chance yet. It keeps that apart from the others, except for some that are probably innocent too.
//
// The same results have to give the same launches, even in a later release. A record only has the
// results, so a resumed run works out the rest again, and has to end as an unbroken one would. The
// suspects share one `rng`, so even leaving out a search that finds nothing can change a launch.
import random { Rng }
import ./evidence { Trial }
import ./search
import ./shortcuts
import ./space { Launch, Pair, Space }
import ./strikes { Case, Inquiry }

// How many launches are drafted for a suspect that can't be launched without others.
const drafts_per_suspect = 5

// How many suspects are offered a place in a launch. If most launches fail, there are thousands.
const passengers_tried = 300

// How much worse a suspect is than a cleared pair, as company for another suspect.
const suspect_cost = 100

// A launch tells the most when it's about as likely to pass as to fail.
const max_risk = 0.5

// The chance that a suspect is guilty, if each of its failures can be explained without it.
const risk_without_strikes = 0.1

// If the pair can be launched as the only suspect, it has failed twice that way.
pub spec fn has_had_its_chance(space: Space, trials: [Trial], pair: Pair) -> Bool {
  evidence.times_alone(trials, pair) >= 2 or not any launch: Launch {
    space.allows(launch) and evidence.is_only_suspect(trials, launch, pair)
  }
}

// Returns none once every suspect has had its chance.
pub fn next_launch(space: Space, trials: [Trial]) -> Launch? {
  claim if result is some(launch) { space.allows(launch) }
  claim if result is some(launch) { evidence.times_tried(trials, launch) < 3 }
  claim if result is none {
    every pair: Pair { has_had_its_chance(space, trials, pair) }
  }

  inquiry = Inquiry.new(space, trials)
  suspects = inquiry.cases.keys().sorted_by(pair => priority(inquiry.cases[pair]))
  var rng = random.new(1), confirmation: Launch? = none
  for at, suspect in suspects {
    invariant if confirmation is none {
      every done in suspects[..at] { inquiry.is_settled(done) }
    }

    launch = isolate(inquiry, suspect, edit rng) else continue
    if not inquiry.is_expected_to_fail(suspect, launch) {
      return add_passengers(inquiry, launch, suspect, suspects)
    }

    // A launch that's expected to fail again waits for those that may clear something.
    if confirmation is none {
      confirmation = launch
      if shortcuts.can_skip_rest(inquiry, suspects[at + 1..]) { break }
    }
  }

  prove every pair: Pair {
    if confirmation is none and inquiry.cases.has(pair) { inquiry.is_settled(pair) }
  }

  confirmation
}

// The likeliest to be innocent go first, since each pair that's cleared makes room for others.
fn priority(case: Case) -> (Int, F64) { (case.strikes, risk(case)) }

// A guess at the chance that the suspect is guilty.
fn risk(case: Case) -> F64 {
  fewest = case.fewest_suspects else return risk_without_strikes
  1.0 / F64(fewest)
}

// Returns a launch with the suspect and as few others as can be found, if that's worth trying.
fn isolate(inquiry: Inquiry, suspect: Pair, edit rng: Rng) -> Launch? {
  proved require inquiry.cases.has(suspect)
  claim if result is some(launch) { inquiry.space.allows(launch) }
  claim if result is some(launch) { launch.holds(suspect) and inquiry.times_failed(launch) < 3 }
  claim if result is none { inquiry.is_settled(suspect) }

  earlier = inquiry.launches_with(suspect)
  launch = find_alone(inquiry, suspect, earlier, edit rng) else {
    if shortcuts.can_skip_drafts(inquiry, suspect) { return none }
    return best_draft(inquiry, suspect, earlier, edit rng)
  }

  proof strikes.lone_failures_are_strikes(inquiry, suspect, launch)
  if inquiry.cases[suspect].deserves(1) { return launch }
  drop_common_value(inquiry, suspect, edit rng)
}

// Returns a launch with no other suspect, if there is one.
fn find_alone(inquiry: Inquiry, suspect: Pair, earlier: [Launch], edit rng: Rng) -> Launch? {
  space = inquiry.space
  search.find_launch(space, suspect, edit rng, pair => rate_alone(inquiry, pair, suspect, earlier))
}

// Of the drafts that are worth trying, returns the one with the fewest suspects.
fn best_draft(inquiry: Inquiry, suspect: Pair, earlier: [Launch], edit rng: Rng) -> Launch? {
  claim if result is some(launch) { inquiry.space.allows(launch) }
  claim if result is some(launch) { launch.holds(suspect) and inquiry.times_failed(launch) < 3 }

  space = inquiry.space
  var drafts = List<Launch>()
  for _ in 0..drafts_per_suspect {
    draft =
      search.find_launch(space, suspect, edit rng, pair => rate(inquiry, pair, suspect, earlier))
    drafts.push_unique(try draft)
  }

  drafts.retain(draft => inquiry.is_worth_trying(suspect, draft))
  drafts.min_by(draft => inquiry.suspects_in(draft).size)
}

// Returns a launch with no other suspect, and without a value that this one has had each time that
// it failed alone. The crash may have needed that value, so the suspect could still pass.
fn drop_common_value(inquiry: Inquiry, suspect: Pair, edit rng: Rng) -> Launch? {
  proved require inquiry.cases.has(suspect)
  claim if result is some(launch) {
    inquiry.space.allows(launch) and inquiry.is_alone_in(suspect, launch)
  }

  claim if result is some(launch) { inquiry.times_failed(launch) == 0 }

  earlier = inquiry.launches_alone(suspect)
  for common in earlier[0].choices() {
    if suspect.has(common) or not earlier.all(launch => launch.has(common)) { continue }
    found = search.find_launch(inquiry.space, suspect, edit rng, pair => {
      if pair.has(common) { :avoid } else { rate_alone(inquiry, pair, suspect, earlier) }
    })

    launch = found else continue

    // It hasn't failed before, since it would then be among `earlier`, and have `common`.
    prove not launch.holds(Pair.of(common, suspect.first))
    proof strikes.lone_failures_are_strikes(inquiry, suspect, launch)
    prove every failure in inquiry.failures.all { failure.launch != launch }
    return launch
  }

  none
}

fn rate_alone(inquiry: Inquiry, pair: Pair, suspect: Pair, earlier: [Launch]) -> search.Rating {
  if pair != suspect and inquiry.cases.has(pair) {
    :avoid
  } else {
    rate(inquiry, pair, suspect, earlier)
  }
}

// Rates a pair as company for the suspect, which has failed in the `earlier` launches. New company
// is better than old, which may have been the real cause.
fn rate(inquiry: Inquiry, pair: Pair, suspect: Pair, earlier: [Launch]) -> search.Rating {
  times_together = earlier.count(launch => launch.holds(pair))
  case = inquiry.cases.get(pair) else return :worth(-times_together)
  if pair != suspect and case.strikes_alone > 0 { return :avoid }
  :worth(-suspect_cost * (1 + times_together) - case.strikes)
}

// Changes the launch to hold more suspects, so that one pass can clear several.
fn add_passengers(inquiry: Inquiry, take launch: Launch, suspect: Pair, others: [Pair]) -> Launch {
  claim if inquiry.space.allows(old launch) { inquiry.space.allows(result) }
  claim result == old launch or (result.holds(suspect) and inquiry.times_failed(result) < 3)

  var count = inquiry.suspects_in(launch).size
  for other in others.first_items(passengers_tried) {
    if count == launch.pair_count() { break }
    fuller = launch.with_choice(other.first).with_choice(other.second)
    if not fuller.holds(suspect) or not inquiry.space.allows(fuller) { continue }
    aboard = inquiry.suspects_in(fuller)
    total_risk = aboard.map(pair => risk(inquiry.cases[pair])).sum()
    if aboard.size > count and total_risk <= max_risk and inquiry.is_worth_trying(suspect, fuller) {
      launch = fuller
      count = aboard.size
    }
  }

  launch
}
