import ./small_spaces {
  SmallSpace, every_allowed_launch, is_in, launch, pair, pick_pairs, space_of,
}

test "a launch is found just when there is one" (small: SmallSpace, picks: List<u8>, seed: u8) {
  space = small.build()
  avoided = pick_pairs(small.sizes, picks.first_items(6))
  usable = every_allowed_launch(space).filter(each => not avoided.any(bad => is_in(bad, each)))
  var rng = random.new(seed)
  for wanted in space_of(small.sizes).allowed_pairs() {
    found =
      find_launch(space, wanted, edit rng, p => if avoided.has(p) { :avoid } else { :worth(0) })
    match found {
      some(chosen) => expect usable.has(chosen) and is_in(wanted, chosen)
      none => expect not usable.any(each => is_in(wanted, each))
    }
  }
}

test "the values that are worth most are tried first" (seed: u8) {
  var rng = random.new(seed)
  liked = [pair("a0 c2"), pair("b1 d1")]
  found = find_launch(
    space_of([3, 3, 3, 3]),
    pair("a0 b1"),
    edit rng,
    each => :worth(if liked.has(each) { 1 } else { 0 }),
  )
  expect found == launch("0121")
}

test "a dead end isn't met again for each mix of the options that have no part in it" {
  // Four options with three values can't all differ, but the 40 switches are decided first.
  var forbidden = List<Pair>()
  for value in 0..3 {
    for names in ["ab", "ac", "ad", "bc", "bd", "cd"] {
      forbidden.push(pair("{names[..1]}{value} {names[1..]}{value}"))
    }
  }

  space = space_of(List.filled(4, Size(3)) + List.filled(40, Size(2)), forbidden)
  var rng = random.new(1)
  expect find_launch(space, pair("e0 f0"), edit rng, _ => :worth(0)) is none
}
