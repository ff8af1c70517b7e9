import ./small_spaces { SmallSpace, every_allowed_launch, is_in, pair, space_of }

test "every pair that can be launched is covered, by allowed launches" (small: SmallSpace) {
  space = small.build()
  allowed = every_allowed_launch(space)
  cover = build(space)
  expect cover.launches.all(launch => allowed.has(launch))
  expect Set.of(cover.launches).size == cover.launches.size
  for wanted in space.allowed_pairs() {
    is_possible = allowed.any(launch => is_in(wanted, launch))
    expect cover.launches.any(launch => is_in(wanted, launch)) == is_possible
    expect cover.impossible.has(wanted) == not is_possible
  }
}

test "two forbidden pairs can make a third impossible" {
  cover = build(space_of([2, 2, 2], [pair("a0 c0"), pair("b0 c1")]))
  expect cover.impossible.keys() == [pair("a0 b0")]
}

fn length(sizes: [Size]) -> Int { build(space_of(sizes)).launches.size }

// The shortest series that are known have 9, 16 and 15 launches.
test "the series is short" {
  expect length([3, 3, 3, 3]) == 9
  expect length([4, 4, 3, 2, 2]) == 16
  expect length(List.filled(13, Size(3))) <= 19
}
