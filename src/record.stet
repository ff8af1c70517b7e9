// What a run keeps on disk, so that it can be picked up later: a header, and then a line for each
// result. Each line is a checksum and some JSON.
import crc
import json { Json }
import ./evidence { Trial }
import ./recheck { Recheck }
import ./space { Option, Space }

// How the run began. Its launches go by positions in `options`.
pub data Header {
  plan_folder: Text,
  plan_words: List<List<Text>>,
  options: List<Option>,
  rechecks: List<Recheck> = [],
}

pub data Record { header: Header, trials: List<Trial> }

type Entry = header(Header) | result(Trial)

Entry is Json { is_saved = true }

// The checksum starts from the line's position, so it also shows a line that's lost or moved.
fn checksum(position: Int, text: [u8]) -> Text { crc.crc32(u32.wrap(position), text).hex(8) }

fn write_line(position: Int, entry: Entry) -> Text {
  text = json.encode(entry)
  "{checksum(position, text)} {text}\n"
}

fn read_line(position: Int, line: [u8]) -> Entry? {
  (sum, some(text)) = line.cut(' ') else return none
  if sum != checksum(position, text).bytes { return none }
  json.decode_saved<Entry>(text) catch _ { return none }
}

// The line that's added for the launch with this number.
pub fn result_line(number: Int, trial: Trial) -> Text { write_line(number, :result(trial)) }

pub fn Record.text(self) -> Text {
  var text = write_line(0, :header(@header))
  for at, trial in @trials { text.add(result_line(at + 1, trial)) }
  text
}

// Returns none if the record is damaged. A last result that's half written is left out.
pub fn parse(contents: [u8]) -> Record? {
  var lines = contents.split('\n').list()

  // A crash can leave the last line without its end, and a power cut can leave zeros in it.
  unended = try lines.pop()
  if unended.is_empty() and lines.last() is some(last) and last.has(0) { _ = lines.pop() }

  some(:header(header)) = read_line(0, try lines.first()) else return none
  space = Space { options: header.options, forbidden: Set() }
  var trials = List<Trial>()
  for number in 1..lines.size {
    some(:result(trial)) = read_line(number, lines[number]) else return none
    if not space.allows(trial.launch) { return none }
    trials.push(trial)
  }

  Record { header, trials }
}
