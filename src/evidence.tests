import ./small_spaces { failed, pair, passed, space_of }

test "a failure clears nothing, and takes back nothing that a pass has cleared" {
  space = space_of([2, 2, 1], [pair("a1 b1")])
  found = coverage(space, [failed("000"), passed("010"), failed("000")])
  expect found.cleared.keys() == [pair("a0 b1"), pair("a0 c0"), pair("b1 c0")]
  expect found.suspect.keys() == [pair("a0 b0"), pair("b0 c0")]
  expect found.untested.keys() == [pair("a1 b0"), pair("a1 c0")]
}
