// Finds an allowed launch that holds a given pair. It's greedy, but it backtracks when forbidden
// pairs lead it into a dead end, so it finds a launch whenever there is one.
part proofs/search

import random { Rng }
import ./space { Choice, Launch, Pair, Space }

// How much the caller wants a pair to be in the launch.
pub type Rating = worth(Int) | avoid

type Candidate { choice: Choice, worth: Int = 0 }

// An option that has no value yet. `narrowed_by` has the options whose values have ruled out some
// of its candidates.
type Undecided { option: Size, candidates: List<Candidate>, narrowed_by: Set<Size> = Set() }

// A dead end names the options whose values led to it.
type Progress = finished(List<Choice>) | dead_end(Set<Size>)

pub spec fn has_pair_to_avoid(launch: Launch, rate: fn(Pair) -> Rating) -> Bool {
  any pair: Pair { launch.holds(pair) and rate(pair) is :avoid }
}

// Returns none if every allowed launch with `wanted` has a pair to avoid. `rng` only breaks ties.
pub fn find_launch(space: Space, wanted: Pair, edit rng: Rng, rate: fn(Pair) -> Rating) -> Launch? {
  require space.has(wanted.first) and space.has(wanted.second)
  claim if result is some(launch) { space.allows(launch) and launch.holds(wanted) }
  claim if result is some(launch) { not has_pair_to_avoid(launch, rate) }
  claim if result is none {
    every launch: Launch {
      if space.allows(launch) and launch.holds(wanted) { has_pair_to_avoid(launch, rate) }
    }
  }

  var undecided = List<Undecided>()
  for option in 0..space.options.size {
    invariant undecided.size == option
    invariant every at, each in undecided {
      each.option == at
        and each.offers_only(space, wanted)
        and each.narrowed_by.is_empty()
        and each.has_own_candidates()
    }

    invariant every launch: Launch {
      if space.allows(launch) and launch.holds(wanted) {
        every each in undecided { each.admits(launch) }
      }
    }

    undecided.push(Undecided.new(space, option, wanted, edit rng))
  }

  spec in_order = undecided
  rng.shuffle(edit undecided)
  progress = decide(undecided, pair => if space.forbidden.has(pair) { :avoid } else { rate(pair) })
  :finished(choices) = progress else return none
  launch = launch_of(choices)
  prove every choice in choices { is_open_to(choice, space, wanted) }
  prove every option in 0..space.options.size {
    any choice in choices { choice.option == option }
  } by {
    prove in_order[option].option == option
  }

  prove every option, value in launch.values { choices.has(Choice { option, value }) }

  prove every pair: Pair {
    if launch.holds(pair) { not space.forbidden.has(pair) and rate(pair) is not :avoid }
  }

  launch
}

fn launch_of(choices: [Choice]) -> Launch {
  proved require every choice in choices { choice.option < choices.size }
  claim result.values.size == choices.size
  claim every choice in choices {
    any each in choices { each.option == choice.option and result.has(each) }
  }

  var values = List.filled(choices.size, Size(0))
  for choice in choices { values[choice.option] = choice.value }

  Launch { values }
}

fn Undecided.new(space: Space, option: Size, wanted: Pair, edit rng: Rng) -> Undecided {
  proved require space.has(wanted.first) and space.has(wanted.second)
  claim result.offers_only(space, wanted)
  claim result.option == option and result.narrowed_by.is_empty() and result.has_own_candidates()
  claim every launch: Launch {
    if space.allows(launch) and launch.holds(wanted) { result.admits(launch) }
  }

  fixed = wanted.choices().filter(choice => choice.option == option)
  var choices = if fixed.is_empty() { space.choices_of(option) } else { fixed }
  prove every launch: Launch {
    if space.allows(launch) and launch.holds(wanted) {
      launch.has(choices[min(launch.values[option], choices.size - 1)])
    }
  }

  rng.shuffle(edit choices)
  Undecided { option, candidates: choices.map(choice => Candidate { choice }) }
}

// Gives a value to the option that has the fewest left, and then to the others.
fn decide(take undecided: List<Undecided>, rate: fn(Pair) -> Rating) -> Progress {
  proved require is_consistent(undecided)
  decreases undecided.size

  // If it finishes, each option has one of its candidates, and no two make a pair to avoid.
  claim if result is :finished(choices) { choices.size == old undecided.size }
  claim if result is :finished(choices) {
    every choice in choices {
      any each in old undecided { each.offers(choice) }
    }
  }

  claim if result is :finished(choices) {
    every each in old undecided {
      any choice in choices { choice.option == each.option }
    }
  }

  claim if result is :finished(choices) {
    every pair: Pair {
      if choices.has(pair.first) and choices.has(pair.second) { rate(pair) is not :avoid }
    }
  }

  // A dead end can't be escaped without changing one of its causes.
  claim if result is :dead_end(causes) {
    every launch: Launch {
      has_pair_to_avoid(launch, rate)
        or any each in old undecided { each.shuts_out(launch, causes) }
    }
  }

  at = undecided.find_min_by(each => each.candidates.size) else return :finished([])
  next = undecided.remove(at)
  var causes = copy next.narrowed_by
  spec first_causes = causes
  candidates = next.candidates.sorted_by(each => -each.worth)
  for tried, candidate in candidates {
    invariant every option: Size {
      if first_causes.has(option) { causes.has(option) }
    }

    invariant every launch: Launch {
      if any each in candidates[..tried] { launch.has(each.choice) } {
        has_pair_to_avoid(launch, rate) or any each in undecided { each.shuts_out(launch, causes) }
      }
    }

    match decide(undecided.map(other => other.after(candidate.choice, rate)), rate) {
      :finished(choices) => {
        prove every choice in choices {
          choice.option != candidate.choice.option
            and rate(Pair.of(candidate.choice, choice)) is not :avoid
        }

        return :finished(choices + [candidate.choice])
      }
      :dead_end(later_causes) => {
        // If this option had no part in it, its other values would meet the same dead end. Trying
        // them anyway would take time that's exponential in the number of such options.
        if not later_causes.has(next.option) { return :dead_end(later_causes) }
        causes.add_all(later_causes)
      }
    }
  }

  causes.swap_remove(next.option)
  :dead_end(causes)
}

// What's left for this option once another has been given a value.
fn Undecided.after(self, chosen: Choice, rate: fn(Pair) -> Rating) -> Undecided {
  proved require @has_own_candidates() and chosen.option != @option
  claim result.option == @option and result.has_own_candidates()
  claim every option: Size {
    if option != chosen.option { result.narrowed_by.has(option) == @narrowed_by.has(option) }
  }

  claim every launch: Launch {
    if @admits(launch) and not result.admits(launch) {
      result.narrowed_by.has(chosen.option)
        and (not launch.has(chosen) or has_pair_to_avoid(launch, rate))
    }
  }

  claim every each in result.candidates {
    @offers(each.choice) and rate(Pair.of(chosen, each.choice)) is not :avoid
  }

  var left = Undecided { option: @option, candidates: [], narrowed_by: @narrowed_by }
  for candidate in @candidates {
    match rate(Pair.of(chosen, candidate.choice)) {
      :worth(more) => left.candidates.push(Candidate { ..candidate, worth: candidate.worth + more })
      :avoid => left.narrowed_by.add(chosen.option)
    }
  }

  left
}
