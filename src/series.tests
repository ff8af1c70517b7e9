import ./small_spaces { launch }

test "culprits share a launch, which the covering series then leaves out" {
  wanted: List<Launch?> = [launch("10"), none, launch("11"), launch("10")]
  cover = Cover { launches: ["00", "10", "01"].map(text => launch(text)), impossible: Set() }
  both = Series.new(wanted.map(each => Recheck { culprit: "", launch: each }), cover)
  expect both.launches == ["10", "11", "00", "01"].map(text => launch(text))
  expect both.recheck_count() == 2
  expect Series.new([], cover)
    == Series { launches: cover.launches, rechecks: [], impossible: Set() }
}
