import ./cover
import ./small_spaces { SmallSpace, trial_of }

// This is next_launch with every search made, for every suspect.
fn without_shortcuts(space: Space, trials: [Trial]) -> Launch? {
  inquiry = Inquiry.new(space, trials)
  suspects = inquiry.cases.keys().sorted_by(pair => priority(inquiry.cases[pair]))
  var rng = random.new(1), found = List<(Pair, Launch)>()
  for suspect in suspects {
    earlier = inquiry.launches_with(suspect)
    chosen = match find_alone(inquiry, suspect, earlier, edit rng) {
      some(alone) if inquiry.cases[suspect].deserves(1) => some(alone)
      some(_) => drop_common_value(inquiry, suspect, edit rng)
      none => best_draft(inquiry, suspect, earlier, edit rng)
    }

    if chosen is some(launch) { found.push((suspect, launch)) }
  }

  for (suspect, launch) in found {
    if not inquiry.failures.all.any(failure => failure.suspects.all(pair => launch.holds(pair))) {
      return add_passengers(inquiry, launch, suspect, suspects)
    }
  }

  found.first().map(((_, launch)) => launch)
}

// The shortcuts are for games that always fail, or nearly always, so few launches pass here.
test "the shortcuts change no launch" (small: SmallSpace, passes_at: List<u8>) {
  space = small.build()
  series = cover.build(space).launches
  passes = passes_at.first_items(each(0, 1, 4)).map(at => Int(at % 16))
  var trials = List<Trial>()
  while (series.get(trials.size) else next_launch(space, trials)) is some(launch) {
    if trials.size >= series.size { expect without_shortcuts(space, trials) == launch }
    trials.push(trial_of(launch, passes.has(trials.size)))
  }

  expect without_shortcuts(space, trials) is none
}
