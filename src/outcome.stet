// Decides whether a launch passed, from what it printed and how it ended.
part proofs/outcome

import unix { SignalKind }
import ./space { spell }

// `stopped` means that it was still running when its time was up, and was stopped from here.
// `frozen` means that it was suspended by a signal at that time.
pub type Ending = exited(Int) | killed(Int) | stopped | frozen

// `logged` is the first of the plan's fatal texts that it printed, if it printed any.
pub data Outcome { was_ready: Bool, ending: Ending, logged: Text? = none }

// The launch has no outcome, and says nothing about its pairs.
pub type NoOutcome = cannot_start(Text) | interrupted

pub fn Outcome.passed(self) -> Bool {
  // Neither a launch that never got ready nor one that crashed or froze can pass.
  claim if not @was_ready or @ending is :killed(_) | :frozen { not result }
  claim if @ending is :exited(code) and code != 0 { not result }

  // Nor can one that logged a fatal text.
  claim if @logged is not none { not result }

  // Any other that got ready passes if it then quit cleanly, or was still running.
  claim if @was_ready and @logged is none and (@ending == :exited(0) or @ending == :stopped) {
    result
  }

  @ran_well() and @logged is none
}

fn Outcome.ran_well(self) -> Bool { @was_ready and @ending is :exited(0) | :stopped }

// Whether a signal comes from a fault in the program, and not from being stopped.
pub fn is_crash(signal: Int) -> Bool {
  SignalKind.of_number(signal) is some(:segv | :abrt | :bus | :ill | :fpe | :trap | :sys)
}

pub fn Outcome.describe(self) -> Text {
  if @passed() { return "passed" }

  // A fatal text is only named if nothing else went wrong.
  if @ran_well() and @logged is some(text) { return "logged {spell(text)}" }

  moment = if @was_ready { "after it was ready" } else { "before it was ready" }
  match @ending {
    :exited(code) => "exited with {code} {moment}"
    :killed(signal) => "killed by {signal_name(signal)} {moment}"
    :frozen if @was_ready => "frozen {moment}"
    :stopped | :frozen => "not ready in time"
  }
}

fn signal_name(number: Int) -> Text {
  kind = SignalKind.of_number(number) else return "signal {number}"
  "SIG{kind.name.upper_ascii()}"
}

// Looks for a message in output that arrives in pieces, without keeping all of the output.
pub type Lookout { message: Text, recent: List<u8> = [] }

spec fn last_bytes(bytes: [u8], count: Int) -> [u8] { bytes[max(bytes.size - max(count, 0), 0)..] }

pub fn Lookout.new(message: Str) -> Lookout { Lookout { message } }

// Takes the next piece. The first piece for which it returns true is the one that ends the message.
pub fn Lookout.sees_message(edit self, piece: [u8]) -> Bool {
  claim @message == old @message
  claim result == (old @recent + piece).contains(@message)
  claim @recent == last_bytes(old @recent + piece, @message.size)

  @recent.extend(piece)
  is_seen = @recent.contains(@message)
  @recent = copy @recent.last_items(@message.size)
  is_seen
}

// Finds the first of some texts, in their own order, that's anywhere in output that arrives in
// pieces.
pub type TextSearch {
  pub readonly found: Text? = none,
  lookouts: List<Lookout>,  // For the texts before `found`, since only those can take its place.
  pub readonly texts: ProofOnly<List<Text>>,
  pub readonly output: ProofOnly<List<u8>> = proof_only([]),
}
  claim @lookouts.size <= @texts.size and @found == @texts.get(@lookouts.size)
  claim if @found is some(text) { @output.contains(text) }
  claim every at, lookout in @lookouts {
    lookout.message == @texts[at] and lookout.has_watched(@output)
  }

// Whether it has taken just this output, in which its message isn't.
spec fn Lookout.has_watched(self, output: [u8]) -> Bool {
  @recent == last_bytes(output, @message.size) and not output.contains(@message)
}

pub fn TextSearch.new(texts: [Text]) -> TextSearch {
  require every text in texts { not text.is_empty() }
  claim result.texts == texts and result.output.is_empty()

  TextSearch { lookouts: texts.map(text => Lookout.new(text)), texts: proof_only(texts) }
}

pub fn TextSearch.add(edit self, piece: [u8]) {
  claim @texts == old @texts and @output == old @output + piece

  spec earlier = @output
  @output = proof_only(@output + piece)
  for at in 0..@lookouts.size {
    // The lookouts before this one have taken the piece, and still haven't seen their texts.
    invariant every each in 0..at { @lookouts[each].has_watched(@output) }

    proof recent_is_enough(earlier, piece, @lookouts[at].message)
    if @lookouts[at].sees_message(piece) {
      @found = @lookouts[at].message
      @lookouts.truncate(at)
      return
    }
  }

  if @found is some(text) {
    proof stays_in(earlier, piece, text)
  }
}
