// These try how the rechecks are picked. recheck_command.tests runs the whole tool with --recheck.
import ./small_spaces { failed, launch, pair, passed, space_of }

// The culprits are a=0 b=0, last in "001", and then a=2 b=2, last in "220".
fn two_bugs() -> List<Trial> {
  passes = ["010", "011", "100", "101", "120", "210"].map(text => passed(text))
  passes + [failed("220"), failed("000"), failed("001")]
}

fn launches_for(space: Space) -> List<Launch?> {
  list(space_of([3, 3, 3]).options, two_bugs(), space).map(recheck => recheck.launch)
}

test "each culprit gets the values of its last failure, in the report's order" {
  space = space_of([3, 3, 3])
  expect list(space.options, two_bugs(), space) == [
    Recheck { culprit: "a=0 b=0", launch: launch("001") },
    Recheck { culprit: "a=2 b=2", launch: launch("220") },
  ]
}

test "a rival gets no recheck" {
  space = space_of([3, 3, 3])
  expect list(space.options, [failed("000"), passed("010"), passed("101")], space)
    == [Recheck { culprit: "a=0 b=0", launch: launch("000") }]
}

test "options and values are matched by name" {
  var space = space_of([4, 3, 3])
  space.options[0].values.reverse()
  space.options.reverse()
  expect launches_for(space) == [launch("103"), launch("021")]
}

test "no recheck fits a plan that has gained, lost or renamed an option" {
  var renamed = space_of([3, 3, 3])
  renamed.options[2].name = "d"
  expect launches_for(each(space_of([3, 3, 3, 1]), space_of([3, 3]), renamed)) == [none, none]
}

test "a recheck doesn't fit a plan that lacks any of its values, or forbids any of its pairs" {
  expect launches_for(space_of([3, 3, 1])) == [none, launch("220")]
  expect launches_for(space_of([3, 3, 3], [pair("b2 c0")])) == [launch("001"), none]
}
