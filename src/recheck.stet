// Picks the launches that try an earlier run's culprits again.
import ./blame
import ./evidence { Trial }
import ./space { Launch, Option, Space }

// `culprit` is spelled as in the earlier report. `launch` goes by the new plan's positions, and is
// none if it doesn't fit that plan. Nothing here says how any earlier launch went.
pub data Recheck { culprit: Text, launch: Launch? }

// Has one for each culprit of the run that had these options and trials, in its report's order.
pub fn list(options: [Option], trials: [Trial], space: Space) -> List<Recheck> {
  claim result.size == blame.culprits(trials).size
  claim every recheck in result {
    if recheck.launch is some(launch) { space.allows(launch) }
  }

  earlier = Space { options, forbidden: Set() }
  blame.culprits(trials).map(culprit => Recheck {
    culprit: earlier.describe(culprit.combination),
    launch: match_by_name(options, trials[culprit.last_failure(trials)].launch, space),
  })
}

fn match_by_name(options: [Option], launch: Launch, space: Space) -> Launch? {
  require launch.values.size == options.size
  require every at, value in launch.values { value < options[at].values.size }
  claim if result is some(matched) { space.allows(matched) }

  // Each option has the value of the same name as before.
  claim if result is some(matched) {
    every at, option in space.options {
      any was_at, was in options {
        was.name == option.name
          and was.values[launch.values[was_at]] == option.values[matched.values[at]]
      }
    }
  }

  if options.size != space.options.size { return none }
  var values = List<Size>()
  for option in space.options {
    at = try options.find_where(each => each.name == option.name)
    values.push(try option.values.find(options[at].values[launch.values[at]]))
  }

  matched = Launch { values }
  if space.allows(matched) { matched } else { none }
}
