fn described(was_ready: Bool, ending: Ending) -> Text { Outcome { was_ready, ending }.describe() }

test described {
  true, :stopped     => "passed"
  true, :exited(0)   => "passed"
  true, :exited(3)   => "exited with 3 after it was ready"
  true, :killed(11)  => "killed by SIGSEGV after it was ready"
  true, :frozen      => "frozen after it was ready"
  false, :frozen     => "not ready in time"
  false, :stopped    => "not ready in time"
  false, :exited(0)  => "exited with 0 before it was ready"
  false, :killed(32) => "killed by signal 32 before it was ready"
}

fn described_with(text: Str, was_ready: Bool, ending: Ending) -> Text {
  Outcome { was_ready, ending, logged: text }.describe()
}

test described_with {
  "FATAL", true, :stopped    => "logged FATAL"
  "no GPU", true, :exited(0) => "logged 'no GPU'"
  "\nE:", true, :stopped     => `logged $'\x0aE:'`
  "FATAL", true, :exited(3)  => "exited with 3 after it was ready"
  "FATAL", true, :killed(11) => "killed by SIGSEGV after it was ready"
  "FATAL", true, :frozen     => "frozen after it was ready"
  "FATAL", false, :stopped   => "not ready in time"
  "FATAL", false, :exited(0) => "exited with 0 before it was ready"
}

test is_crash {
  4  => true
  5  => true
  6  => true
  7  => true
  8  => true
  11 => true
  31 => true
  9  => false
  15 => false
}

type Letter = a | b

test "the message is seen as soon as it's complete, however it's cut up" (
  pieces: List<List<Letter>>,
) {
  var lookout = Lookout.new("abab"), printed = ""
  for letters in pieces {
    piece = spelled(letters)
    printed.add(piece)
    expect lookout.sees_message(piece) == printed.contains("abab")
    if printed.contains("abab") { return }
  }
}

type Word = List<Letter> where 1 <= it.size <= 6

fn spelled(letters: [Letter]) -> Text { letters.map(letter => letter.name).join("") }

test "a search finds the first of its texts that's been printed, however the output is cut up" (
  words: List<Word>,
  pieces: List<List<Letter>>,
) {
  texts = words.map(word => spelled(word))
  var search = TextSearch.new(texts), printed = ""
  for letters in pieces {
    search.add(spelled(letters))
    printed.add(spelled(letters))
    expect search.found == texts.first_where(text => printed.contains(text))
  }
}
