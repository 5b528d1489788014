// Finds what's above the next byte, in the previous line. Columns count bytes.
import ./window { Window }

// Stands for the byte in a column that the previous line doesn't reach.
pub const nothing = 256
pub type Cell = Int where 0 <= it <= nothing

pub type Lines {
  start: Size = 0,
  previous_start: Size = 0,
  pub readonly column: Size = 0,
  pub readonly above: Cell = nothing,
  pub readonly above_right: Cell = nothing,

  // Whether the last byte was the same as the one above it.
  pub readonly is_repeating: Bool = false,
}

pub fn Lines.new() -> Lines { Lines {} }

// Moves past `byte`, which has just been pushed to the window.
pub fn Lines.advance(edit self, byte: u8, window: Window) {
  @is_repeating = @above == Int(byte)
  if byte == '\n' {
    @previous_start = @start
    @start = window.end
  }

  @column = window.end - @start
  @above = @cell(@column, window)
  @above_right = @cell(@column + 1, window)
}

inline fn Lines.cell(self, column: Int, window: Window) -> Cell {
  position = @previous_start + column
  if position < @start and window.get(position) is some(byte) { Int(byte) } else { nothing }
}
