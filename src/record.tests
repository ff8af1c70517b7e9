import ./small_spaces { failed, passed, space_of }
import ./outcome { Outcome }

fn example() -> Record {
  header = Header {
    plan_folder: "/games",
    plan_words: [["ready", "Main\nmenu"], ["run", "game"]],
    options: space_of([2, 2]).options,
  }

  Record { header, trials: [passed("00"), failed("01"), passed("11")] }
}

fn example_with(count: Int) -> Record {
  Record { ..example(), trials: example().trials.first_items(count) }
}

test "a record reads back as it was written" (folder: Text, word: Text, outcomes: List<Outcome>) {
  record = Record {
    header: Header { ..example().header, plan_folder: folder, plan_words: [[word]] },
    trials: outcomes.map(outcome => Trial { launch: small_spaces.launch("10"), outcome }),
  }

  expect parse(record.text()) == record
}

test "a record that's cut short keeps its whole results, but needs its header" {
  text = example().text()
  for size in 0..=text.size {
    whole_lines = text[..size].count("\n")
    expect parse(text[..size])
      == if whole_lines == 0 { none } else { example_with(whole_lines - 1) }
  }
}

test "a last result with zeros in any part of it is left out" {
  start = example_with(2).text().size
  whole = example().text().into_bytes()
  for from in start..whole.size {
    for to in from + 1..=whole.size {
      torn = concat([whole[..from], List.filled(to - from, u8(0)), whole[to..]])
      expect parse(torn) == example_with(2)
    }
  }
}

// Without the last byte, the last line has no end, as if it were half written.
test "any other changed byte is damage" {
  whole = example().text().into_bytes()
  for at in 0..whole.size - 1 {
    for flip in [u8(1), 2, 0x40, 0x80] {
      var changed = copy whole
      changed[at] ^= flip
      expect parse(changed) is none
    }
  }
}

test "a line that's lost, repeated or moved is damage" {
  lines = example().text().lines().map(line => "{line}\n")
  order = each("123", "023", "013", "0213", "01123", "01233", "00123")
  expect parse(order.bytes.map(digit => lines[digit - '0']).join("")) is none
}

test "a result with values that the options don't have is damage" {
  expect parse(Record { ..example(), trials: [passed(each("02", "0", "000"))] }.text()) is none
}
