fn lines_after(text: [u8], capacity: Size = 1024, start: Size = 0) -> Lines {
  var window = Window(capacity, start), lines = Lines()
  for byte in text {
    window.push(byte)
    lines.advance(byte, window)
  }

  lines
}

test "the bytes above are those that splitting the text into lines finds" (picks: List<u8>) {
  text = picks.first_items(500).map(pick => "ab\n".bytes[pick % 3])
  rows = text.split('\n').list()
  column = rows[rows.size - 1].size
  previous = if rows.size > 1 { concat([rows[rows.size - 2], "\n"]) } else { List<u8>() }

  lines = lines_after(text)
  expect lines.column == column
  expect lines.above == previous.get(column)
  expect lines.above_right == previous.get(column + 1)
}

test "the bytes above are found on either side of 4 GiB" {
  lines = lines_after("\nabcd\nxy", start: (1 << 32) - each(0..=8))
  expect lines.column == 2 and lines.above == 'c' and lines.above_right == 'd'
}

test "it notices when a line is repeating the one above" {
  expect lines_after("abc\nxb").repeats == 0b01
  expect lines_after("abc\nax").repeats == 0b10
}

test "there's nothing above once the previous line has left the window" {
  expect lines_after("abcdefg\nab", capacity: 8).above == 'c'
  expect lines_after("abcdefgh\nab", capacity: 8).above is none
}
