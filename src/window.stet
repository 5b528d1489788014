// The latest bytes of the file, as many as fit. Positions count from the start of the file.
//
// They stop at 2^56, which would take thousands of years to reach. That would only spoil some
// predictions, and the decoder's in the same way, so the predictor needs no limit on a file's size.

// Distances within a window have to fit in 32 bits.
pub const max_window_bytes = 1 << 31

pub type Window { ring: List<u8>, pub readonly end: Size = 0 }
  where ring.size.is_power_of_two() and ring.size <= max_window_bytes

// It begins as if `zeros` zeros had been pushed, so that a test can start far into a file.
pub fn Window.new(capacity: Size, zeros: Size = 0) -> Window {
  require capacity.is_power_of_two(), capacity <= max_window_bytes

  Window { ring: List.filled(capacity, u8(0)), end: zeros }
}

pub spec fn Window.capacity(self) -> Int { @ring.size }

pub inline fn Window.push(edit self, byte: u8) {
  @ring[@end & (@ring.size - 1)] = byte
  @end.increment_capped()
}

// Returns none if that byte hasn't come yet, or has been overwritten.
pub inline fn Window.get(self, position: Int) -> u8? {
  if not (0 <= position < @end and @end - position <= @ring.size) { return none }
  @ring[position & (@ring.size - 1)]
}

test "it holds just the latest bytes" (bytes: List<u8>, is_near_4_gib: Bool) {
  zeros = if is_near_4_gib { (1 << 32) - 3 } else { 0 }
  var window = Window(4, zeros)
  for byte in bytes { window.push(byte) }
  for position in -2..bytes.size + 2 {
    byte = if position < 0 and is_near_4_gib { u8(0) } else { bytes.get(position) }
    expected = if position >= bytes.size - 4 { byte } else { none }
    expect window.get(zeros + position) == expected
  }
}
