import unicode
import ./small_spaces { SmallSpace, choice, every_allowed_launch, launch, pair, space_of }

test "a pair is the same whichever way round it's given" { expect pair("b1 a0") == pair("a0 b1") }

test "a launch has a pair for each two options" {
  expect launch("021").pairs() == [pair("a0 b2"), pair("a0 c1"), pair("b2 c1")]
}

test "the allowed pairs are all but the forbidden ones" {
  space = space_of([2, 2, 1], [pair("a1 b0")])
  expected = ["a0 b0", "a0 b1", "a1 b1", "a0 c0", "a1 c0", "b0 c0", "b1 c0"]
  expect space.allowed_pairs().keys() == expected.map(text => pair(text))
}

test "a launch needs one known value for each option" {
  space = space_of([2, 2])
  expect space.allows(launch("11"))
  expect not space.allows(launch(each("1", "111", "12")))
}

test "a launch is allowed unless it holds a forbidden pair" (small: SmallSpace) {
  space = small.build()
  expect every_allowed_launch(space_of(small.sizes)).filter(each => space.allows(each))
    == every_allowed_launch(space)
}

test "a value is quoted if it needs to be" {
  var space = space_of([1, 1])
  space.options[1].values = ["in cloud"]
  expect space.describe([choice("a0"), choice("b0")]) == "a=0 b='in cloud'"
}

test spell {
  "\n"      => `$'\x0a'`
  "\r"      => `$'\x0d'`
  "it's\t1" => `$'it\x27s\x091'`
}

test "a value reads back from a table, so no two look the same" (start: Text, end: Text) {
  value = start + each("", "\t", "\\\n", "\u{85}", "\u{200e}", "\u{61c}", "\u{202e}") + end
  if value.has(0) { return }  // A plan with a NUL is refused.
  expect shlex.split(unicode.format_table([[spell(value)]], [])) == [value]
}
