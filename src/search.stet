// Finds an allowed launch that holds a given pair. It's greedy, but it backtracks when forbidden
// pairs lead it into a dead end, so it finds a launch whenever there is one.
import random { Rng }
import ./space { Choice, Launch, Pair, Space }

// How much the caller wants a pair to be in the launch.
pub type Rating = worth(Int) | avoid

type Candidate { choice: Choice, worth: Int = 0 }

// An option that has no value yet. `narrowed_by` has the options whose values have ruled out some
// of its candidates.
type Undecided { option: Size, candidates: List<Candidate>, narrowed_by: Set<Size> = Set() }

// A dead end names the options whose values led to it.
type Progress = finished(List<Choice>) | dead_end(Set<Size>)

// Returns none if every allowed launch with `wanted` has a pair to avoid. `rng` only breaks ties.
pub fn find_launch(space: Space, wanted: Pair, edit rng: Rng, rate: fn(Pair) -> Rating) -> Launch? {
  claim if result is some(launch) { space.allows(launch) and launch.holds(wanted) }

  var undecided = List<Undecided>()
  for option in 0..space.options.size {
    fixed = wanted.choices().filter(choice => choice.option == option)
    var choices = if fixed.is_empty() { space.choices_of(option) } else { fixed }
    rng.shuffle(edit choices)
    undecided.push(Undecided { option, candidates: choices.map(choice => Candidate { choice }) })
  }

  rng.shuffle(edit undecided)
  progress = decide(undecided, pair => if space.forbidden.has(pair) { :avoid } else { rate(pair) })
  :finished(choices) = progress else return none
  launch = Launch { values: choices.sorted_by(each => each.option).map(each => each.value) }
  if not space.allows(launch) or not launch.holds(wanted) { panic("the search broke a rule") }
  launch
}

// Gives a value to the option that has the fewest left, and then to the others.
fn decide(take undecided: List<Undecided>, rate: fn(Pair) -> Rating) -> Progress {
  at = undecided.find_min_by(each => each.candidates.size) else return :finished([])
  next = undecided.remove(at)
  var causes = copy next.narrowed_by
  for candidate in next.candidates.sorted_by(each => -each.worth) {
    match decide(undecided.map(other => other.after(candidate.choice, rate)), rate) {
      :finished(choices) => return :finished(choices + [candidate.choice])
      :dead_end(later_causes) => {
        // If this option had no part in it, its other values would meet the same dead end. Trying
        // them anyway would take time that's exponential in the number of such options.
        if not later_causes.has(next.option) { return :dead_end(later_causes) }
        causes.add_all(later_causes)
      }
    }
  }

  causes.swap_remove(next.option)
  :dead_end(causes)
}

// What's left for this option once another has been given a value.
fn Undecided.after(self, chosen: Choice, rate: fn(Pair) -> Rating) -> Undecided {
  var left = Undecided { option: @option, candidates: [], narrowed_by: @narrowed_by }
  for candidate in @candidates {
    match rate(Pair.of(chosen, candidate.choice)) {
      :worth(more) => left.candidates.push(Candidate { ..candidate, worth: candidate.worth + more })
      :avoid => left.narrowed_by.add(chosen.option)
    }
  }

  left
}
