// Why a search needn't keep all of the output.
part of outcome

proof fn stays_in(earlier: [u8], piece: [u8], text: [u8]) {
  require earlier.contains(text)
  claim (earlier + piece).contains(text)
}

// A text that wasn't in the earlier output can only begin in its last few bytes.
proof fn recent_is_enough(earlier: [u8], piece: [u8], text: [u8]) {
  require not earlier.contains(text)
  claim (last_bytes(earlier, text.size) + piece).contains(text) == (earlier + piece).contains(text)
  claim last_bytes(last_bytes(earlier, text.size) + piece, text.size)
    == last_bytes(earlier + piece, text.size)

  spec recent = last_bytes(earlier, text.size)
  spec dropped = earlier.size - recent.size

  prove every at in 0..recent.size + piece.size + 1 {
    appears_at(recent + piece, text, at) == appears_at(earlier + piece, text, at + dropped)
  }
}
