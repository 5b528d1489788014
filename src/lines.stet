// Finds what's above the next byte, in the previous line. Columns count bytes.
import ./window { Window }

pub type Lines {
  start: Size = 0,
  previous_start: Size = 0,
  pub readonly column: Size = 0,

  // These are none where the previous line doesn't reach.
  pub readonly above: u8? = none,
  pub readonly above_right: u8? = none,

  // A bit for each recent byte, latest lowest, which is 1 if it was the same as the one above it.
  pub readonly repeats: u8 = 0,
}

pub fn Lines.new() -> Lines { Lines {} }

pub spec fn Lines.is_within(self, window: Window) -> Bool { @start <= window.end }

// Moves past `byte`, which has just been pushed to the window.
pub fn Lines.advance(edit self, byte: u8, window: Window) {
  proved require @is_within(window)
  claim @is_within(window)

  @repeats = (@repeats <<% 1) | u8(@above == byte)
  if byte == '\n' {
    @previous_start = @start
    @start = window.end
  }

  @column = window.end - @start
  @above = @in_previous_line(@column, window)
  @above_right = @in_previous_line(@column + 1, window)
}

inline fn Lines.in_previous_line(self, column: Int, window: Window) -> u8? {
  position = @previous_start + column
  if position < @start { window.get(position) } else { none }
}
