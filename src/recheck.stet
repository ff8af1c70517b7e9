// Picks the launches that try an earlier run's culprits again, and puts them first in a new run.
import ./blame
import ./cover { Cover }
import ./evidence { Trial }
import ./space { Launch, Option, Space }

// `culprit` is spelled as in the earlier report. `launch` goes by the new plan's positions, and is
// none if it doesn't fit that plan. Nothing here says how any earlier launch went.
pub data Recheck { culprit: Text, launch: Launch? }

// Has one for each culprit of the run that had these options and trials, in its report's order.
pub fn list(options: [Option], trials: [Trial], space: Space) -> List<Recheck> {
  earlier = Space { options, forbidden: Set() }
  blame.culprits(trials).map(culprit => Recheck {
    culprit: earlier.describe(culprit.combination),
    launch: match_by_name(options, trials[culprit.last_failure(trials)].launch, space),
  })
}

fn match_by_name(options: [Option], launch: Launch, space: Space) -> Launch? {
  if options.size != space.options.size { return none }
  var values = List<Size>()
  for option in space.options {
    at = try options.find_where(each => each.name == option.name)
    values.push(try option.values.find(options[at].values[launch.values[at]]))
  }

  matched = Launch { values }
  if space.allows(matched) { matched } else { none }
}

// The rechecks, and then the covering series, with no launch twice.
pub fn series(rechecks: [Recheck], cover: Cover) -> Cover {
  var first = List<Launch>()
  for recheck in rechecks {
    if recheck.launch is some(launch) { first.push_unique(launch) }
  }

  rest = cover.launches.filter(launch => not first.has(launch))
  Cover { ..cover, launches: first + rest, recheck_count: first.size }
}
