// Looks into a mystery: a failure whose pairs have all been cleared. Either it was a fluke, or the
// crash takes three values or more. So the launch is repeated, and if it fails again, its options
// are changed one at a time to see which of them matter.
import ./evidence { Trial }
import ./space { Choice, Launch, Space }

// Returns none once every mystery has been looked into.
pub fn next_launch(space: Space, trials: [Trial]) -> Launch? {
  proved require every trial in trials { space.allows(trial.launch) }
  claim if result is some(launch) { space.allows(launch) }
  claim if result is some(launch) { evidence.times_tried(trials, launch) < 2 }

  var varied = List<Launch>(), solved = List<List<Choice>>()
  for mystery in mysteries(trials) {
    // Looking into our own changes to a mystery might never end, if the program fails at random.
    is_variation = varied.any(earlier => differences(earlier, mystery).size <= 1)
    is_solved = solved.any(combination => mystery.has_all(combination))
    if is_variation or is_solved or evidence.has_passed(trials, mystery.choices()) { continue }
    if trials.count(trial => trial.launch == mystery) == 1 { return mystery }
    if untried_variation(space, trials, mystery) is some(launch) { return launch }
    varied.push(mystery)
    solved.push(values_that_matter(trials, mystery))
  }

  none
}

// Leaves out each value that the launch has also failed without, unless the rest have passed.
pub fn values_that_matter(trials: [Trial], mystery: Launch) -> List<Choice> {
  claim mystery.has_all(result)
  claim if not evidence.has_passed(trials, mystery.choices()) {
    not evidence.has_passed(trials, result)
  }

  failed = mysteries(trials)
  var combination = mystery.choices()
  for choice in mystery.choices() {
    if not failed.any(other => differences(mystery, other) == [choice]) { continue }
    rest = combination.filter(each => each != choice)
    if not evidence.has_passed(trials, rest) { combination = rest }
  }

  combination
}

fn mysteries(trials: [Trial]) -> List<Launch> {
  evidence.failures(trials).filter(each => each.suspects.is_empty()).map(each => each.launch)
}

// The values of `launch` that `other` doesn't have.
fn differences(launch: Launch, other: Launch) -> List<Choice> {
  launch.choices().filter(choice => not other.has(choice))
}

// Changes one option that hasn't been changed yet, in a way that brings in no suspect.
fn untried_variation(space: Space, trials: [Trial], mystery: Launch) -> Launch? {
  claim if result is some(launch) { space.allows(launch) }
  claim if result is some(launch) { evidence.times_tried(trials, launch) == 0 }

  for current in mystery.choices() {
    variations = space.choices_of(current.option)
      .filter(choice => choice != current)
      .map(choice => mystery.with_choice(choice))
      .filter(launch => space.allows(launch))
    if trials.any(trial => variations.has(trial.launch) and is_clear(trials, trial.launch)) {
      continue
    }

    if variations.first_where(launch => is_clear(trials, launch)) is some(launch) { return launch }
  }

  none
}

fn is_clear(trials: [Trial], launch: Launch) -> Bool {
  launch.pairs().all(pair => evidence.status(trials, pair) == :cleared)
}
