// Works out each model's context from the bytes so far.
import ./cache { hash }
import ./lines { Lines }
import ./models { Model, context_count }
import ./window { Window }

const max_order = 6

// Columns from here on share their statistics.
const max_column = 255

pub type Contexts {
  recent: u64 = 0,  // The last eight bytes, with the latest in the lowest bits.
  word: u64 = 0,    // A hash of the current word so far, or 0 between words.
  previous_word: u64 = 0,
  pub readonly window: Window,
  pub readonly lines: Lines,
}
  claim @lines.is_within(@window)

pub fn Contexts.new(window_bytes: Size) -> Contexts {
  Contexts { window: Window(window_bytes), lines: Lines() }
}

pub fn Contexts.push(edit self, byte: u8) {
  @recent = (@recent <<% 8) | u64(byte)
  @window.push(byte)
  @lines.advance(byte, @window)
  if is_in_word(byte) {
    @word = hash(@word, u64(byte.lower_ascii()))
  } else if @word != 0 {
    @previous_word = @word
    @word = 0
  }
}

// Bytes beyond ASCII count as letters, so that words in UTF-8 stay whole.
inline fn is_in_word(byte: u8) -> Bool { byte.is_letter() or byte >= 128 }

// Returns the byte that was pushed `age` bytes before the latest.
pub inline fn Contexts.recent_byte(self, age: Int) -> u8 {
  require 0 <= age < 8

  u8.wrap(@recent >> (8 * age))
}

// Returns a hash of each model's context for the next byte.
pub fn Contexts.hashes(self) -> [u64; context_count] {
  var keys = [u64(0); context_count]
  for order in 0..=max_order {
    keys[Int(Model.order_0) + order] = @recent & ((u64(1) << (8 * order)) - 1)
  }

  word_or_gap = if @word != 0 { @word } else { u64(@recent_byte(0)) }
  keys[Int(Model.word)] = word_or_gap
  keys[Int(Model.word_pair)] = hash(word_or_gap, @previous_word)

  // Both of these go by the byte above. One adds its neighbors, and the other its column.
  above = cell(@lines.above) * 2 + u64(@lines.repeats & 1)
  keys[Int(Model.neighbors)] =
    above | (cell(@lines.above_right) << 16) | (u64(@recent_byte(0)) << 32)
  keys[Int(Model.column)] = above | (u64(min(@lines.column, max_column)) << 16)

  for model, edit key in keys { key = hash(key, u64(model)) }
  keys
}

// Gives a missing byte a number of its own.
inline fn cell(byte: u8?) -> u64 {
  if byte is some(value) { u64(value) } else { 256 }
}
