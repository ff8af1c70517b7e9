import ./small_spaces { failed, passed, space_of }

test "only the first few of a culprit's rivals are named" {
  trials = [failed("00000"), passed("01111"), passed("10000"), passed("11111")]
  expect findings(space_of([2, 2, 2, 2, 2]), trials, 0).count("\n    or a=0 ") == 3

  wider = [failed("000000"), passed("011111"), passed("100000")]
  expect findings(space_of([2, 2, 2, 2, 2, 2]), wider, 0).contains("\n    or 1 other\n")
}
