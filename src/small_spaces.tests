// Helpers for the tests of pure modules: small spaces, their launches and trials, and a slow way to
// list all of a space's launches.
import ./evidence { Trial }
import ./outcome { Outcome }
import ./space { Choice, Launch, Option, Pair, Space }

// The options are named a, b, c and so on, and their values 0, 1, 2 and so on.
pub fn space_of(sizes: [Size], forbidden: [Pair] = []) -> Space {
  options = List.filled_by(sizes.size, option => Option {
    name: "{Char(u8(97 + option % 26))}".repeat(option / 26 + 1),
    values: List.filled_by(sizes[option], value => "{value}"),
  })

  Space { options, forbidden: Set.of(forbidden) }
}

// Reads a choice such as "b2".
pub fn choice(text: Str) -> Choice { Choice { option: text[0] - 'a', value: text[1] - '0' } }

// Reads a pair such as "a0 b2".
pub fn pair(text: Str) -> Pair { Pair.of(choice(text[..2]), choice(text[3..])) }

// Reads a launch such as "021", which has a digit for each option.
pub fn launch(text: Str) -> Launch {
  Launch { values: text.bytes.map(digit => Size(digit - '0')) }
}

pub fn is_in(pair: Pair, launch: Launch) -> Bool {
  launch.values[pair.first.option] == pair.first.value
    and launch.values[pair.second.option] == pair.second.value
}

pub fn every_allowed_launch(space: Space) -> List<Launch> {
  var rows: List<List<Size>> = [[]]
  for option in space.options {
    rows = rows.flat_map(row => List.filled_by(option.values.size, value => row + [Size(value)]))
  }

  rows
    .map(values => Launch { values })
    .filter(each => not space.forbidden.any(forbidden => is_in(forbidden, each)))
}

type ValueCount = Size where 1 <= it <= 3
pub type ValueCounts = List<ValueCount> where 2 <= it.size <= 5

// Picks among all the pairs of a space with these sizes.
pub fn pick_pairs(sizes: [Size], picks: [u8]) -> List<Pair> {
  pairs = space_of(sizes).allowed_pairs().keys()
  picks.map(pick => pairs[Int(pick) % pairs.size])
}

// A space that tests can generate.
pub data SmallSpace { sizes: ValueCounts, forbidden: List<u8> } where forbidden.size <= 8

pub fn SmallSpace.build(self) -> Space { space_of(@sizes, pick_pairs(@sizes, @forbidden)) }

pub fn trial_of(launch: Launch, passes: Bool) -> Trial {
  Trial {
    launch,
    outcome: Outcome { was_ready: passes, ending: :exited(if passes { 0 } else { 1 }) },
  }
}

pub fn passed(text: Str) -> Trial { trial_of(launch(text), true) }
pub fn failed(text: Str) -> Trial { trial_of(launch(text), false) }
