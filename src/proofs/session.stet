// Why a run ends: the launches can be numbered, and no number comes up more than three times.
part of session

spec fn fits(options: [Option], values: [Size]) -> Bool {
  values.size == options.size and every at, value in values { value < options[at].values.size }
}

// Reads the values as the digits of a number.
spec fn number_of(options: [Option], values: [Size]) -> Int {
  claim if fits(options, values) { 0 <= result < combination_count(options) }

  if options.is_empty() or values.size != options.size { return 0 }
  last = options.size - 1
  number_of(options[..last], values[..last]) * options[last].values.size + values[last]
}

proof fn numbers_differ(options: [Option], one: [Size], other: [Size]) {
  require fits(options, one),
    fits(options, other),
    number_of(options, one) == number_of(options, other)
  claim one == other

  if options.is_empty() { return }
  last = options.size - 1
  numbers_differ(options[..last], one[..last], other[..last])
}

spec fn count_between(options: [Option], trials: [Trial], low: Int, high: Int) -> Int {
  trials.count(trial => low <= number_of(options, trial.launch.values) < high)
}

proof fn counts_add_up(options: [Option], trials: [Trial], last: Int) {
  require last >= 0
  claim count_between(options, trials, 0, last + 1)
    == count_between(options, trials, 0, last) + count_between(options, trials, last, last + 1)

  if not trials.is_empty() { counts_add_up(options, trials[..trials.size - 1], last) }
}

proof fn few_are_below(options: [Option], trials: [Trial], limit: Int) {
  require limit >= 0, every trial in trials { fits(options, trial.launch.values) }
  require every launch: Launch { times_tried(trials, launch) <= 3 }
  claim count_between(options, trials, 0, limit) <= 3 * limit
  decreases limit

  if limit == 0 { return }
  last = limit - 1
  few_are_below(options, trials, last)
  counts_add_up(options, trials, last)
  if trials.first_where(trial => number_of(options, trial.launch.values) == last) is some(first) {
    prove every trial in trials {
      if number_of(options, trial.launch.values) == last { trial.launch == first.launch }
    } by {
      numbers_differ(options, trial.launch.values, first.launch.values)
    }
  }
}

proof fn trials_are_few(space: Space, trials: [Trial]) {
  require every trial in trials { space.allows(trial.launch) }
  require every launch: Launch { times_tried(trials, launch) <= 3 }
  claim trials.size <= 3 * combination_count(space.options)

  few_are_below(space.options, trials, combination_count(space.options))
}
