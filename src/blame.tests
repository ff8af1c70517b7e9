import ./small_spaces { choice, failed, passed, space_of }

fn blamed(trials: [Trial]) -> List<Text> {
  space = space_of([3, 3, 3])
  culprits(trials).map(culprit => {
    ([culprit.combination] + culprit.rivals).map(each => space.describe(each)).join(" or ")
  })
}

test "a failure's only suspect is blamed" {
  expect blamed([failed("000"), passed("010"), passed("100")]) == ["a=0 b=0"]
}

test "suspects that nothing tells apart are named together" {
  expect blamed([failed("000"), passed("010"), passed("101")]) == ["a=0 b=0 or b=0 c=0"]
}

test "a value that never passed is blamed in place of its pairs" {
  expect blamed([failed("200"), failed("211"), passed("000"), passed("011")]) == ["a=2"]
}

test "a suspect that only failed beside a culprit isn't blamed" {
  trials = [failed("000"), failed("001"), passed("010"), passed("100"), passed("111")]
  expect blamed(trials) == ["a=0 b=0"]
}

test "the culprit with more failures comes first" {
  passes = ["010", "011", "100", "101", "120", "210"].map(text => passed(text))
  expect blamed(passes + [failed("220"), failed("000"), failed("001")]) == ["a=0 b=0", "a=2 b=2"]
}

test "of culprits that can't all be dropped, the last goes first, and its rivals explain nothing" {
  found = ["a0", "b0", "c0"].map(text => Culprit {
    combination: [choice(text)],
    rivals: [[choice("d0")]],
  })

  expect drop_needless(found, [failed("0010"), failed("0100"), failed("1000")]) == found[..2]
}

test "nothing is blamed unless something passed and something failed" {
  expect blamed([]) == [] and blamed([passed("000")]) == [] and blamed([failed("000")]) == []
}
