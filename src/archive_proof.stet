// Proves that decompressing undoes compressing. Nothing here is part of the built program.
part of archive

spec fn bit_of(bytes: [u8], at: Int) -> Bit {
  require 0 <= at < 8 * bytes.size

  Int(bytes[at / 8] >> (7 - at % 8)) % 2
}

// The predictor once it has learned the first `count` bits of a block.
spec fn predictor_after(start: Predictor, block: [u8], count: Int) -> Predictor {
  require 0 <= count <= 8 * block.size

  if count == 0 { return start }
  predictor_after(start, block, count - 1).updated(bit_of(block, count - 1))
}

// Where the coder is after those bits.
spec fn cursor_after(start: Predictor, block: [u8], count: Int) -> Cursor {
  require 0 <= count <= 8 * block.size

  if count == 0 { return Cursor.first() }
  probability = predictor_after(start, block, count - 1).probability
  cursor_after(start, block, count - 1).after(bit_of(block, count - 1), probability)
}

// Whether `code` means the first `count` bits of a block.
spec fn spells(code: [u8], start: Predictor, block: [u8], count: Int) -> Bool {
  require 0 <= count <= 8 * block.size

  every at in 0..count {
    probability = predictor_after(start, block, at).probability
    cursor_after(start, block, at).reads(code, bit_of(block, at), probability)
  }
}

// Whether it means the whole block, and ends there.
spec fn is_code_of(code: [u8], start: Predictor, block: [u8]) -> Bool {
  spells(code, start, block, 8 * block.size)
    and cursor_after(start, block, 8 * block.size).ends(code)
}

// Whether the first `count` bits of `original` have been shifted into `block`, which began as
// zeros.
spec fn has_bits_of(block: [u8], original: [u8], count: Int) -> Bool {
  block.size == original.size and every at in 0..block.size {
    Int(block[at])
      == if at < count / 8 {
        Int(original[at])
      } else if at == count / 8 {
        Int(original[at]) >> (8 - count % 8)
      } else {
        0
      }
  }
}
