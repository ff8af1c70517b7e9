// Deals with the runner being paused. SIGSTOP can't be caught, so a pause is known by the SIGCONT
// that ends it.
import io
import sockets
import tasks

// If the runner is paused during `work`, this cancels it on resuming, and returns none.
pub fn unless_paused<T: Owned, E>(work: fn() -> T fails E) -> T? {
  // Neither a result nor a failure gets past a pause, and nothing else is thrown away.
  claim (succeeds and result is none) == (sockets.SignalQueue.next returned some(_))

  sockets.receive_signals([:cont], resumes => {
    // After a pause, `work` can end before the other task gets the signal, so each end asks again.
    var was_paused = false
    done = tasks.cancel_when_with(edit was_paused, work, has_resumed => {
      has_resumed = resumes.next() is not none
    }) catch e {
      if was_paused or resumes.next(wait: 0s) is not none { return none }
      fail e
    }

    if was_paused or resumes.next(wait: 0s) is not none { none } else { some(done) }
  })
}

// A pause counts toward a file call's own time limit. This repeats a call that ran out of it so.
pub fn despite_pauses<T: Owned>(call: fn() -> T fails io.Error) -> T {
  sockets.receive_signals([:cont], resumes => {
    loop {
      return call() catch e {
        // A save that times out in its last step fails with :other.
        if e.reason is :busy | :other and resumes.next(wait: 0s) is not none { continue }
        fail e
      }
    }
  })
}
