// The launches that a run makes whatever their results: its rechecks, and then the covering series.
import ./cover { Cover }
import ./recheck { Recheck }
import ./space { Launch, Pair }

// `rechecks` has one for each earlier culprit, even if it shares a launch or has none. `impossible`
// is the cover's.
pub data Series { launches: List<Launch>, rechecks: List<Recheck>, impossible: Set<Pair> }

// It has no launch twice.
pub fn Series.new(rechecks: [Recheck], cover: Cover) -> Series {
  claim result.recheck_count() <= result.launches.size
  claim every launch: Launch {
    result.launches[..result.recheck_count()].has(launch)
      == any recheck in rechecks { recheck.launch == launch }
  }

  claim every launch: Launch {
    result.launches.has(launch)
      == (cover.launches.has(launch) or any recheck in rechecks { recheck.launch == launch })
  }

  claim if cover.launches.all_distinct(launch => launch) {
    result.launches.all_distinct(launch => launch)
  }

  first = launches_of(rechecks)
  rest = cover.launches.filter(launch => not first.has(launch))
  Series { launches: first + rest, rechecks, impossible: cover.impossible }
}

// How many of the first launches are rechecks.
pub fn Series.recheck_count(self) -> Size { launches_of(@rechecks).size }

fn launches_of(rechecks: [Recheck]) -> List<Launch> {
  Set.of(rechecks.filter_map(recheck => recheck.launch)).keys()
}
