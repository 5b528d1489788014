// Works out each model's context from the bytes so far.
import ./cache { hash }
import ./models { Model, context_count }

const max_order = 6

// `recent` has the last eight bytes, with the latest in its lowest bits.
pub type Contexts { recent: u64 = 0 }

pub fn Contexts.new() -> Contexts { Contexts {} }

pub fn Contexts.push(edit self, byte: u8) { @recent = (@recent <<% 8) | u64(byte) }

// Returns the byte that was pushed `age` bytes before the latest.
pub inline fn Contexts.recent_byte(self, age: Int) -> u8 {
  require 0 <= age < 8

  u8.wrap(@recent >> (8 * age))
}

// Returns a hash of each model's context for the next byte.
pub fn Contexts.hashes(self) -> [u64; context_count] {
  var keys = [u64(0); context_count]
  for order in 0..=max_order {
    keys[Int(Model.order_0) + order] = @recent & ((u64(1) << (8 * order)) - 1)
  }

  for model, edit key in keys { key = hash(key, u64(model)) }
  keys
}
