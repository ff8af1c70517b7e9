// Decides whether a launch passed, from what it printed and how it ended.
import unix { SignalKind }
import ./space { spell }

// `stopped` means that it was still running when its time was up, and was stopped from here.
pub type Ending = exited(Int) | killed(Int) | stopped

// `logged` is the first of the plan's fatal texts that it printed, if it printed any.
pub data Outcome { was_ready: Bool, ending: Ending, logged: Text? = none }

pub fn Outcome.passed(self) -> Bool {
  // Neither a launch that never got ready nor one that crashed can pass.
  claim if not @was_ready or @ending is :killed(_) { not result }
  claim if @ending is :exited(code) and code != 0 { not result }

  // Nor can one that logged a fatal text.
  claim if @logged is not none { not result }

  // Any other that got ready passes if it then quit cleanly, or was still running.
  claim if @was_ready and @logged is none and (@ending == :exited(0) or @ending == :stopped) {
    result
  }

  @ran_well() and @logged is none
}

fn Outcome.ran_well(self) -> Bool { @was_ready and @ending is :exited(0) | :stopped }

// Whether a signal comes from a fault in the program, and not from being stopped.
pub fn is_crash(signal: Int) -> Bool {
  SignalKind.of_number(signal) is some(:segv | :abrt | :bus | :ill | :fpe | :trap | :sys)
}

pub fn Outcome.describe(self) -> Text {
  if @passed() { return "passed" }

  // A fatal text is only named if nothing else went wrong.
  if @ran_well() and @logged is some(text) { return "logged {spell(text)}" }

  moment = if @was_ready { "after it was ready" } else { "before it was ready" }
  match @ending {
    :exited(code) => "exited with {code} {moment}"
    :killed(signal) => "killed by {signal_name(signal)} {moment}"
    :stopped => "not ready in time"
  }
}

fn signal_name(number: Int) -> Text {
  kind = SignalKind.of_number(number) else return "signal {number}"
  "SIG{kind.name.upper_ascii()}"
}

// Looks for a message in output that arrives in pieces, without keeping all of the output.
pub type Lookout { message: Text, recent: List<u8> = [] }

pub fn Lookout.new(message: Str) -> Lookout { Lookout { message } }

// Takes the next piece. The first piece for which it returns true is the one that ends the message.
pub fn Lookout.sees_message(edit self, piece: [u8]) -> Bool {
  @recent.extend(piece)
  is_seen = @recent.contains(@message)
  @recent = copy @recent.last_items(@message.size)
  is_seen
}

// Finds the first of some texts, in their own order, that's anywhere in output that arrives in
// pieces.
pub type TextSearch {
  pub readonly found: Text? = none,
  lookouts: List<Lookout>,  // For the texts before `found`, since only those can take its place.
}

pub fn TextSearch.new(texts: [Text]) -> TextSearch {
  TextSearch { lookouts: texts.map(text => Lookout.new(text)) }
}

pub fn TextSearch.add(edit self, piece: [u8]) {
  for at in 0..@lookouts.size {
    if @lookouts[at].sees_message(piece) {
      @found = @lookouts[at].message
      @lookouts.truncate(at)
      return
    }
  }
}
