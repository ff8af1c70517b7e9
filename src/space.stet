// The options of the program under test, and the launches and pairs that they make. Options and
// values go by their positions in the plan, and only get their names back when they're shown.
import shlex

pub data Option { name: Text, values: List<Text> }

// One value of one option.
pub data Choice { option: Size, value: Size }

// Values of two different options. They're kept in order, so that a pair has only one spelling.
pub data Pair { first: Choice, second: Choice } where first.option < second.option

// A value for each option.
pub data Launch { values: List<Size> }

pub data Space { options: List<Option>, forbidden: Set<Pair> }

pub fn Pair.of(one: Choice, other: Choice) -> Pair {
  require one.option != other.option

  if one.option < other.option { return Pair { first: one, second: other } }
  Pair { first: other, second: one }
}

pub fn Pair.choices(self) -> List<Choice> { [@first, @second] }

pub fn Pair.has(self, choice: Choice) -> Bool { @first == choice or @second == choice }

pub fn Launch.has(self, choice: Choice) -> Bool {
  choice.option < @values.size and @values[choice.option] == choice.value
}

pub fn Launch.holds(self, pair: Pair) -> Bool {
  claim result
    == (@values.get(pair.first.option) == pair.first.value
      and @values.get(pair.second.option) == pair.second.value)

  @has(pair.first) and @has(pair.second)
}

pub fn Launch.has_all(self, choices: [Choice]) -> Bool {
  claim result == every choice in choices { @values.get(choice.option) == choice.value }

  choices.all(choice => @has(choice))
}

pub fn Launch.with_choice(take self, choice: Choice) -> Launch {
  @values[choice.option] = choice.value
  self
}

fn Launch.choice(self, option: Size) -> Choice { Choice { option, value: @values[option] } }

pub fn Launch.choices(self) -> List<Choice> {
  claim result.size == @values.size
  claim every option, choice in result {
    choice.option == option and choice.value == @values[option]
  }

  List.filled_by(@values.size, option => @choice(option))
}

pub fn Launch.pair_count(self) -> Int { @values.size * (@values.size - 1) / 2 }

pub fn Launch.pairs(self) -> List<Pair> {
  claim every pair: Pair { result.has(pair) == @holds(pair) }
  claim result.all_distinct(pair => pair)

  var pairs = List<Pair>()
  pairs.reserve(@pair_count())
  for one in 0..@values.size {
    for other in one + 1..@values.size {
      invariant every pair: Pair {
        pairs.has(pair) == (@holds(pair) and (pair.first.option, pair.second.option) < (one, other))
      }

      pairs.push(Pair { first: @choice(one), second: @choice(other) })
    }
  }

  pairs
}

pub fn Space.choices_of(self, option: Size) -> List<Choice> {
  claim result.size == @options[option].values.size
  claim every value, choice in result { choice.option == option and choice.value == value }

  List.filled_by(@options[option].values.size, value => Choice { option, value })
}

pub fn Space.has(self, choice: Choice) -> Bool {
  choice.option < @options.size and choice.value < @options[choice.option].values.size
}

pub fn Space.allows(self, launch: Launch) -> Bool {
  // An allowed launch has a value for every option, and never both values of a forbidden pair.
  claim if result { launch.values.size == @options.size }
  claim if result {
    every pair in @forbidden {
      launch.values.get(pair.first.option) != pair.first.value
        or launch.values.get(pair.second.option) != pair.second.value
    }
  }

  // Nothing else keeps a launch from being allowed.
  claim result
    == (launch.values.size == @options.size
      and every option, value in launch.values { value < @options[option].values.size }
      and every pair in @forbidden { not launch.holds(pair) })

  launch.values.size == @options.size
    and launch.choices().all(choice => @has(choice))
    and not @forbidden.any(pair => launch.holds(pair))
}

// How many launches there are, forbidden or not.
pub spec fn combination_count(options: [Option]) -> Int {
  claim result >= 0

  last = options.last() else return 1
  combination_count(options[..options.size - 1]) * last.values.size
}

// No more allowed launches than this hold the pair. It's none if they're too many to count.
pub fn Space.most_launches_with(self, pair: Pair) -> Int? {
  var count = 1
  for option in 0..@options.size {
    if option == pair.first.option or option == pair.second.option { continue }
    count = try count.checked_mul(@choices_of(option).count(choice => {
      not @forbidden.has(Pair.of(pair.first, choice))
        and not @forbidden.has(Pair.of(pair.second, choice))
    }))
  }

  count
}

pub spec fn Space.can_launch(self, pair: Pair) -> Bool {
  any launch: Launch { @allows(launch) and launch.holds(pair) }
}

pub spec fn Space.allows_pair(self, pair: Pair) -> Bool {
  @has_both(pair) and not @forbidden.has(pair)
}

spec fn Space.has_both(self, pair: Pair) -> Bool { @has(pair.first) and @has(pair.second) }

pub fn Space.allowed_pairs(self) -> Set<Pair> {
  claim every pair: Pair { result.has(pair) == @allows_pair(pair) }

  var pairs = Set<Pair>()
  for one in 0..@options.size {
    for other in one + 1..@options.size {
      invariant every pair: Pair {
        pairs.has(pair)
          == (@has_both(pair) and (pair.first.option, pair.second.option) < (one, other))
      }

      pairs.add_all(@pairs_between(one, other))
    }
  }

  pairs.difference(@forbidden)
}

spec fn Space.is_between(self, pair: Pair, one: Int, other: Int) -> Bool {
  @has_both(pair) and pair.first.option == one and pair.second.option == other
}

fn Space.pairs_between(self, one: Size, other: Size) -> Set<Pair> {
  require one < other < @options.size
  claim every pair: Pair { result.has(pair) == @is_between(pair, one, other) }

  var pairs = Set<Pair>()
  for row, first in @choices_of(one) {
    invariant every pair: Pair {
      pairs.has(pair) == (@is_between(pair, one, other) and pair.first.value < row)
    }

    for column, second in @choices_of(other) {
      invariant every pair: Pair {
        pairs.has(pair)
          == (@is_between(pair, one, other)
            and (pair.first.value, pair.second.value) < (row, column))
      }

      pairs.add(Pair { first, second })
    }
  }

  pairs
}

// Spells the choices as a plan does, as in `language=ja save='in cloud'`.
pub fn Space.describe(self, choices: [Choice]) -> Text {
  choices
    .map(choice => {
      option = @options[choice.option]
      "{option.name}={spell(option.values[choice.value])}"
    })
    .join(" ")
}

// A table shows every control character as the same mark, which would make two values look like
// one. So those are escaped, in a way that a plan can read back.
pub fn spell(value: Str) -> Text {
  if not value.chars.any(c => c.is_unsafe_to_print()) { return shlex.quote(value) }
  var escaped = ""
  for c in value.chars {
    if c.is_unsafe_to_print() or c is '\'' | '\\' {
      for byte in "{c}".bytes { escaped.add("\\x{byte.hex(2)}") }
    } else {
      escaped.push_char(c)
    }
  }

  "$'{escaped}'"
}
