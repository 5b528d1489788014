// Follows the longest earlier match for the bytes that were just seen, and expects what came next.
//
// An index has the latest place where each run of 5, 12 and 24 bytes ended. After each byte, those
// three places are compared with the window, and one that's longer than the current match replaces
// it. The longer keys find a long match that a more recent short one would hide.
import ./cache { BucketCount, Cache, hash }
import ./guess { Kind }
import ./window { Window }

const min_length = 5
const max_length = 512
type Length = Int where 0 <= it <= max_length

// A match outlives a few wrong bytes, since a copy often goes on after a small change. They're
// forgiven once it has been right `trusted_length` times in a row.
const max_misses = 8
const trusted_length = 16

data Match {
  next: Size,      // The position of the byte that it expects.
  length: Length,  // How many bytes before that are the same as the latest ones.
  misses: u8 = 0,
}

// Sorts matches by their length, more finely where they're short, and then by their misses.
fn Match.kind(self) -> Kind {
  grade = match @length {
    0..=7 => @length
    8..=15 => 4 + @length / 2
    else => min(7 + @length.bit_width(), 15)
  }

  grade * 4 + min(@misses, 3)
}

const key_count = 3

pub type Matcher {
  // Holds the low 32 bits of positions, which is enough to tell distances within a window.
  index: Cache<u32, 8>,
  recent: [u64; 3] = [0; 3],  // The last 24 bytes, with the latest in the first item's lowest bits.
  keys: [u64; key_count] = [0; key_count],
  best: Match? = none,
  pub readonly expected: u8? = none,
  pub readonly kind: Kind = 0,
}

pub fn Matcher.new(bucket_count: BucketCount) -> Matcher {
  Matcher { index: Cache<u32, 8>(bucket_count, 0) }
}

pub spec fn Matcher.bucket_count(self) -> Int { @index.bucket_count() }

// Moves past `byte`, which has just been pushed to the window. `search` has to follow, and is
// separate so that the caller can do other work while the index is loaded.
pub fn Matcher.advance(edit self, byte: u8, window: Window) {
  if @best is some(found) { @best = followed(found, byte, window) }

  [first, second, third] = @recent
  @recent = [
    (first <<% 8) | u64(byte),
    (second <<% 8) | (first >> 56),
    (third <<% 8) | (second >> 56),
  ]

  @keys = [
    hash(@recent[0] & 0xff_ffff_ffff, 0),
    hash(hash(@recent[0], 1), @recent[1] & 0xffff_ffff),
    hash(hash(hash(@recent[0], 2), @recent[1]), @recent[2]),
  ]

  for key in @keys { @index.prefetch(key) }
}

fn followed(found: Match, byte: u8, window: Window) -> Match? {
  next = found.next.plus_capped(1)
  if window.get(found.next) == byte {
    length = min(found.length + 1, max_length)
    Match { next, length, misses: if length >= trusted_length { 0 } else { found.misses } }
  } else if found.misses < max_misses {
    Match { next, length: 0, misses: found.misses + 1 }
  } else {
    none
  }
}

// Looks for a longer match, and records this place for later ones.
pub fn Matcher.search(edit self, window: Window) {
  here = u32.wrap(window.end)
  for key in copy @keys {
    slot = @index.look_up(key)
    distance = here -% replace(edit @index.value(slot), here)
    if distance > 0 { @consider(window.end - Int(distance), window) }
  }

  if @best is some(found) {
    @expected = window.get(found.next)
    @kind = found.kind()
  } else {
    @expected = none
  }
}

// The index may be stale or confuse two keys, so only what the window shows counts.
inline fn Matcher.consider(edit self, next: Int, window: Window) {
  needed = max((@best?.length else 0) + 1, min_length)
  if needed > max_length or next < needed { return }

  // Most candidates differ at the byte that would make them longer, so try that one first.
  if window.get(next - needed) != window.get(window.end - needed) { return }

  length = match_length(next, window)
  if length >= needed { @best = Match { next, length } }
}

fn match_length(next: Size, window: Window) -> Length {
  for length in 0..max_length {
    earlier = window.get(next - 1 - length) else return length
    if window.get(window.end - 1 - length) != earlier { return length }
  }

  max_length
}
