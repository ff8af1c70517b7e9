// Builds a short series of launches that covers the allowed pairs. The same plan always gives the
// same series.
import random { Rng }
import ./search
import ./space { Launch, Pair, Space }

// How many launches are drafted for each one that's kept. More would barely shorten the series.
const drafts_per_launch = 20

// An allowed pair is impossible if every launch that holds it also holds a forbidden one.
pub data Cover { launches: List<Launch>, impossible: Set<Pair> }

pub spec fn is_complete(launches: [Launch], space: Space) -> Bool {
  every pair: Pair {
    if space.can_launch(pair) {
      any launch in launches { launch.holds(pair) }
    }
  }
}

pub fn build(space: Space) -> Cover {
  claim every launch in result.launches { space.allows(launch) }
  claim result.launches.all_distinct(launch => launch)

  // No pair is forgotten.
  claim every pair: Pair {
    if space.allows_pair(pair) {
      result.impossible.has(pair) or result.launches.any(launch => launch.holds(pair))
    }
  }

  // A pair is only set aside if no allowed launch holds it.
  claim every pair in result.impossible { not space.can_launch(pair) }
  claim is_complete(result.launches, space)
  claim terminates

  var cover = Cover { launches: [], impossible: Set() }
  var uncovered = space.allowed_pairs(), rng = random.new(1)
  while not uncovered.is_empty() {
    decreases uncovered.size
    invariant every pair: Pair {
      if uncovered.has(pair) {
        every launch in cover.launches { not launch.holds(pair) }
      }
    }

    invariant every pair: Pair {
      if space.allows_pair(pair) {
        uncovered.has(pair)
          or cover.impossible.has(pair)
          or cover.launches.any(launch => launch.holds(pair))
      }
    }

    wanted = uncovered.key_at(rng.below(uncovered.size))
    if best_launch(space, wanted, uncovered, edit rng) is some(launch) {
      uncovered.retain(pair => not launch.holds(pair))
      cover.launches.push(launch)
    } else {
      cover.impossible.add(wanted)
      uncovered.swap_remove(wanted)
    }
  }

  cover
}

// Of several launches that hold `wanted`, returns the one that covers the most.
fn best_launch(space: Space, wanted: Pair, uncovered: Set<Pair>, edit rng: Rng) -> Launch? {
  claim if result is some(launch) { space.allows(launch) and launch.holds(wanted) }
  claim if result is none and uncovered.has(wanted) { not space.can_launch(wanted) }

  var best: Launch? = none, most_covered = 0
  for drafted in 0..drafts_per_launch {
    invariant if best is none and uncovered.has(wanted) { drafted == 0 and most_covered == 0 }

    draft = try search.find_launch(space, wanted, edit rng, pair => {
      :worth(if uncovered.has(pair) { 1 } else { 0 })
    })

    covered = draft.pairs().count(pair => uncovered.has(pair))
    if covered > most_covered {
      best = draft
      most_covered = covered
    }
  }

  best
}
