// The failures that have suspects, and which of them would explain another.
import ./evidence { Failure }
import ./space { Launch }

// Whether the launch has all of the failure's suspects, and so is expected to fail too.
pub fn repeats(launch: Launch, failure: Failure) -> Bool {
  failure.suspects.all(pair => launch.holds(pair))
}

// `smallest_first` has the positions in `all`, by how many suspects are there. It's only for speed.
// If nothing has passed, there may be thousands of failures, but none is smaller than another.
pub type FailureList { pub readonly all: List<Failure>, smallest_first: List<Size> }
  claim every at in @smallest_first { at < @all.size }
  claim every at in 0..@all.size { @smallest_first.has(at) }
  claim every later in 0..@smallest_first.size {
    every earlier in 0..later {
      @all[@smallest_first[earlier]].suspects.size <= @all[@smallest_first[later]].suspects.size
    }
  }

pub fn FailureList.new(take all: List<Failure>) -> FailureList {
  claim result.all == old all

  var smallest_first = List.filled_by(all.size, at => Size(at))
  smallest_first.sort_by_int(at => all[at].suspects.size)
  FailureList { all, smallest_first }
}

// The positions of the failures that the launch repeats, and that have fewer suspects than it has.
// Only those would explain its failure without one of its suspects.
pub fn FailureList.explanations(self, launch: Launch, suspect_count: Int) -> List<Size> {
  claim every at: Size {
    result.has(at)
      == (at < @all.size and @all[at].suspects.size < suspect_count and repeats(launch, @all[at]))
  }

  var found = List<Size>()
  for at in @smallest_first {
    if @all[at].suspects.size >= suspect_count { break }
    if repeats(launch, @all[at]) { found.push(at) }
  }

  found
}
