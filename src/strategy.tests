// These run whole investigations of made-up games, and compare them with all the launches there
// are.
import crc
import random
import ./blame
import ./cover
import ./evidence
import ./small_spaces {
  SmallSpace, choice, every_allowed_launch, is_in, pair, pick_pairs, space_of, trial_of,
}
import ./space { Choice }

// The game crashes when it's given all the values of any one bug.
fn crashes(bugs: [List<Choice>], launch: Launch) -> Bool {
  bugs.any(bug => bug.all(each => launch.values[each.option] == each.value))
}

fn play(space: Space, passes: fn(Launch, Int) -> Bool) -> List<Trial> {
  series = Series.new([], cover.build(space))
  var trials = List<Trial>()
  while next_launch(space, series, trials) is some(launch) {
    expect not space.forbidden.any(forbidden => is_in(forbidden, launch))
    expect trials.size < 2000
    trials.push(trial_of(launch, passes(launch, trials.size)))
  }

  trials
}

fn investigate(space: Space, bugs: [List<Choice>]) -> List<Trial> {
  play(space, (launch, _) => not crashes(bugs, launch))
}

// The pairs that could have been in a launch that passed, but weren't.
fn hidden_pairs(space: Space, bugs: [List<Choice>], trials: [Trial]) -> List<Pair> {
  good = every_allowed_launch(space).filter(launch => not crashes(bugs, launch))
  space.allowed_pairs().keys().filter(wanted => {
    good.any(launch => is_in(wanted, launch))
      and not trials.any(trial => is_in(wanted, trial.launch) and good.has(trial.launch))
  })
}

fn suspects(space: Space, trials: [Trial]) -> List<Pair> {
  evidence.coverage(space, trials).suspect.keys()
}

test "with no failures there are no follow-ups" (small: SmallSpace) {
  space = small.build()
  expect investigate(space, []).map(trial => trial.launch) == cover.build(space).launches
}

test "one bad pair hides no other" (small: SmallSpace, pick: u8) {
  space = small.build()
  bugs = pick_pairs(small.sizes, [pick]).map(bad => bad.choices())
  expect hidden_pairs(space, bugs, investigate(space, bugs)) == []
}

test "any two bad pairs are told from all the rest" {
  space = space_of([3, 3, 3])
  pairs = space.allowed_pairs().keys()
  for at, one in pairs {
    for other in pairs[at + 1..] {
      expect suspects(space, investigate(space, [one.choices(), other.choices()])) == [one, other]
    }
  }
}

test "a suspect that can be launched without the others has failed twice that way" (
  small: SmallSpace,
  picks: List<u8>,
) {
  space = small.build()
  trials =
    investigate(space, pick_pairs(small.sizes, picks.first_items(5)).map(bad => bad.choices()))
  left = suspects(space, trials)
  for suspect in left {
    alone = every_allowed_launch(space)
      .filter(launch => left.filter(each => is_in(each, launch)) == [suspect])
    if not alone.is_empty() { expect trials.count(trial => alone.has(trial.launch)) >= 2 }
  }
}

test "a value that always crashes hides no other pair" (small: SmallSpace) {
  space = small.build()
  bugs: List<List<Choice>> = [[choice("b0")]]
  expect hidden_pairs(space, bugs, investigate(space, bugs)) == []
}

test "a fluke leaves no suspect, and nothing is blamed for it" {
  space = space_of([3, 3, 3, 3])
  fluke = each(0..9)
  trials = play(space, (_, at) => at != fluke)
  expect suspects(space, trials) == [] and blamed(trials).is_empty()
}

test "a second fluke is repeated too, even if it's one value away from the first" {
  space = space_of([2, 1, 3, 2], [pair("a1 c0")])
  expect blamed(play(space, (_, at) => at != 0 and at != 5)).is_empty()
}

test "wherever two flukes fall, each is tried again unless it leaves a suspect" (
  small: SmallSpace,
) {
  space = small.build()
  for first in 0..3 {
    for second in first + 1..8 {
      trials = play(space, (_, at) => at != first and at != second)
      left = suspects(space, trials)
      for fluke in trials.filter(trial => not trial.passed()) {
        expect left.any(suspect => is_in(suspect, fluke.launch))
          or trials.count(trial => trial.launch == fluke.launch) >= 2
      }
    }
  }
}

test "it ends with each failure explained, whatever the launches do" (
  small: SmallSpace,
  results: List<Bool>,
) {
  trials = play(small.build(), (_, at) => not results.is_empty() and results[at % results.size])
  passes = trials.filter(trial => trial.passed()).map(trial => trial.launch)
  bugs = blamed(trials).keys()
  for trial in trials {
    expect passes.is_empty() or crashes(bugs, trial.launch) == not passes.has(trial.launch)
  }
}

// The failed launch has 66 pairs, and many of them are in no other launch of the series.
test "suspects are cleared several at a time" {
  space = space_of(List.filled(12, Size(4)))
  trials = investigate(space, [pair("a0 b1").choices()])
  expect suspects(space, trials) == [pair("a0 b1")]
  expect trials.size - cover.build(space).launches.size <= 8
}

fn blamed(trials: [Trial]) -> Set<List<Choice>> {
  Set.of(blame.culprits(trials).map(culprit => culprit.combination))
}

test "a bad pair and a bad value are each blamed, and nothing else is" (pick: u8) {
  space = space_of([3, 3, 3, 3, 3])
  bugs: List<List<Choice>> = [pick_pairs([3, 3, 3, 3], [pick])[0].choices(), [choice("e1")]]
  expect blamed(investigate(space, bugs)) == Set.of(bugs)
}

test "a crash that takes three values is narrowed down to them" {
  space = space_of([3, 3, 3, 3, 3, 3])
  values = cover.build(space).launches[each(0..cover.build(space).launches.size)].choices()
  bug: List<Choice> = [values[each(0, 1)], values[each(2, 3)], values[5]]
  trials = investigate(space, [bug])
  expect suspects(space, trials) == []
  expect blamed(trials).keys() == [bug]
}

test "a bad pair doesn't get a pair from a bad triple blamed" {
  space = space_of([4, 2, 2, 3, 2])
  bad_pair = pair("d0 e1")
  triple: List<Choice> = [choice("a3"), choice("b0"), choice("d0")]
  trials = investigate(space, [bad_pair.choices(), triple])
  expect suspects(space, trials) == [bad_pair]

  // No launch could show that e=0 doesn't matter, since e=1 brings in the bad pair.
  expect blamed(trials).keys() == [bad_pair.choices(), triple + [choice("e0")]]
}

test "with bad pairs and a bad triple, no suspect is left that would pass alone" (seed: u8) {
  space = space_of([4, 2, 2, 3, 2])
  launches = every_allowed_launch(space)
  var rng = random.new(seed)
  for launched in cover.build(space).launches {
    var values = launched.choices()
    rng.shuffle(edit values)
    var bugs: List<List<Choice>> = [values[..3]], pairs = space.allowed_pairs().keys()
    rng.shuffle(edit pairs)
    for bad in pairs[..rng.below(4)] { bugs.push(bad.choices()) }

    left = suspects(space, investigate(space, bugs))
    for launch in launches {
      if left.count(suspect => is_in(suspect, launch)) == 1 { expect crashes(bugs, launch) }
    }
  }
}

test "a program that fails at random doesn't keep the launches going" (seed: u8) {
  space = space_of(List.filled(10, Size(2)))
  var rng = random.new(seed)
  expect play(space, (_, _) => rng.below(2) == 0).size < 300
}

// A checksum of the launches for some drawn games. Half of them always fail, or nearly always.
fn checksum_of_launches(game_count: Int) -> u32 {
  var sum: u32 = 0, rng = random.new(1)
  for game in 0..game_count {
    sizes = List.filled_by(2 + rng.below(4), _ => Size(1 + rng.below(4)))
    picks = List.filled_by(12, _ => u8(rng.below(256)))
    space = space_of(sizes, pick_pairs(sizes, picks[..rng.below(7)]))
    bugs = pick_pairs(sizes, picks[6 + rng.below(6)..]).map(bad => bad.choices())
    trials = play(space, (launch, _) => match game % 4 {
      0 => false
      1 => rng.below(10) == 0
      2 => not crashes(bugs, launch)
      else => not crashes(bugs, launch) and launch.values[0] != 1 and rng.below(10) != 0
    })

    sum = crc.crc32(sum, "{trials.map(trial => trial.launch.values)}")
  }

  sum
}

// The number is what the code gave at commit c82b1fb, before it was sped up. It may only change if
// a ticket changes the choice of launches, since older runs would then resume differently, or if
// the games above are drawn another way. In that case, take the new number from the unchanged code.
test "the follow-ups stay the same from one release to the next" {
  expect checksum_of_launches(200) == 2629817057
}
