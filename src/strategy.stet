// Decides what to launch next, from the launches so far.
import ./cover { Cover }
import ./evidence { Trial }
import ./space { Launch }

// Returns none when there's nothing left to learn.
pub fn next_launch(cover: Cover, trials: [Trial]) -> Launch? { cover.launches.get(trials.size) }
