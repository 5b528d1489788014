import ./samples { noise }

// Returns the match after each byte. The index is large enough to forget nothing.
fn matches(text: [u8], capacity: Size = 4096, start: Size = 0) -> List<Match?> {
  var window = Window(capacity, start), matcher = Matcher(1 << 15), found = List<Match?>()
  for byte in text {
    window.push(byte)
    matcher.advance(byte, window)
    matcher.search(window)
    found.push(matcher.best)
  }

  found
}

fn match_after(text: [u8], capacity: Size = 4096) -> Match? {
  matches(text, capacity)[text.size - 1]
}

// The plain version compares the text's end with the bytes before `next`.
fn plain_length(text: [u8], next: Size) -> Int {
  var length = 0
  while length < next and text.ends_with(text[next - length - 1..next]) { length += 1 }
  length
}

test "four bytes aren't a match, and five are" {
  expect match_after("abcd-x abcd") is none
  expect match_after("abcde-x abcde") == Match { next: 5, length: 5 }
}

test "a longer match wins over a more recent one" {
  expect match_after("the quick brown fox! a red fox? quick brown fox")?.next == 19

  // Here the recent match is the longer one until the last five bytes.
  expect match_after("1 one two three four! 2 one two threw four? 2 one two three four")?.next == 20
}

test "a match survives a changed byte, but not a run of them" {
  expect match_after("abcdefghijklmnopq abcdef_hi") == Match { next: 9, length: 2, misses: 1 }
  expect match_after("abcdefghijklmnopq abcdef123456789") is none
}

test "a match's length stops at the limit" {
  expect match_after(noise(600) + noise(599)) == Match { next: 599, length: 512 }
}

test "a match that has left the window isn't used" {
  text = concat(["abcdefgh", noise(100), "abcdefg"])
  expect match_after(text, capacity: 128) == Match { next: 7, length: 7 }
  expect match_after(text, capacity: 64) is none
}

// This is the window of the default memory, and far more than any pinned archive uses.
test "a match is found at the far end of a large window" {
  set_time_limit(120s)
  var window = Window(32 << 20), matcher = Matcher(16)
  for gap in [0, (32 << 20) - 16] {
    for _ in 0..gap { window.push(0) }
    for byte in "abcdefgh".bytes {
      window.push(byte)
      matcher.advance(byte, window)
      matcher.search(window)
    }
  }

  expect matcher.best == Match { next: 8, length: 8 }
}

// The index holds only 32 bits of a position. The edge comes before both copies, in the first,
// between them, in the second, or after both.
test "a second copy is found as a match, however far into the file it is" {
  edge = each(1 << 31, 1 << 32, 1 << 33, 1 << 40)
  start = edge - each(-70_000, 0, 3, 500, 1000, 1003, 1500, 2000)
  found = matches(noise(1000) + noise(1000), start: start)
  for length in 5..=1000 {
    expect found[999 + length] == Match { next: start + length, length: min(length, 512) }
  }
}

test "a match is real, and as long as the latest one of each key's length" (picks: List<Bool>) {
  // The second copy follows a few copies of its parts, which tempt it with shorter matches.
  part = picks.first_items(40).map(pick => if pick { u8('a') } else { u8('b') })
  whole = concat([part, part.last_items(13), part.first_items(7), part])
  for last, found in matches(whole) {
    text = whole[..=last]
    if found is some(best) { expect best.length == plain_length(text, best.next) }

    lengths = List.filled_by(text.size, next => plain_length(text, next))
    for key_length in [5, 12, 24] {
      expect (found?.length else 0) >= (lengths.last_where(length => length >= key_length) else 0)
    }
  }
}
