// Reads from /proc what a process is doing, which it can only tell thread by thread.
import io

pub type State = running | suspended | ended

// One thread is enough to make it suspended, since the first may have exited, and another be held
// up in a disk call.
pub fn state(pid: Int) -> State {
  listing: Path = "/proc/{pid}/task"
  threads = io.list_names(listing) catch _ {
    return if has_vanished(listing) { :ended } else { :running }
  }

  if threads.all(thread => has_ended("{listing}/{thread}")) { return :ended }
  if threads.any(thread => is_suspended("{listing}/{thread}")) { :suspended } else { :running }
}

// A process's end is only announced once its memory has been freed. That takes a while for a game,
// and meanwhile each of its threads is listed with no memory, or not at all.
fn has_ended(thread: Path) -> Bool {
  sizes: Path = "{thread}/statm"
  io.read(sizes).starts_with("0 ") catch _ { has_vanished(sizes) }
}

// A debugger's stop has a small t.
fn is_suspended(thread: Path) -> Bool {
  io.read("{thread}/status").contains("\nState:\tT") catch _ { false }
}

fn has_vanished(entry: Path) -> Bool { io.exists("/proc/self") and not io.exists(entry) }
