// A launch's output.log. Of output that's too long, it keeps the start and the end.
import io
import streams

pub type OutputLog {
  file: io.File,
  kept_bytes: Size,
  total_bytes: Int = 0,
  tail: streams.Tail,
  pub readonly output: ProofOnly<List<u8>> = proof_only([]),  // All that it's been given, uncut.
}

// `file` has to be empty. `kept_bytes` is how much to keep of each end of the output.
pub fn OutputLog.new(take file: io.File, kept_bytes: Size) -> OutputLog {
  OutputLog { file, kept_bytes, tail: streams.Tail.new(kept_bytes) }
}

// Output is written as it arrives for as long as it could be kept whole. The rest waits for
// `flush`.
pub fn OutputLog.add(edit self, piece: [u8]) {
  room = 2 * @kept_bytes - @total_bytes
  if room > 0 { @file.add(piece.first_items(room)) }
  @tail.add(piece)
  @total_bytes += piece.size
  @output = proof_only(@output + piece)
}

// Brings the file up to date. More output may follow.
pub fn OutputLog.flush(self) {
  left_out = @total_bytes - 2 * @kept_bytes
  if left_out > 0 {
    @file.write_at(@kept_bytes, concat(["\n[bytes left out: {left_out}]\n", @tail.bytes()]))
  }
}

// Whether the text is in what the log has been given, after the output `since`.
pub spec fn OutputLog.has_got(self, text: [u8], since: [u8]) -> Bool {
  @output[min(since.size, @output.size)..].contains(text)
}
