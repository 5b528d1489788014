import bytes
import ./memory { min_memory }
import ./samples { noise, prose }

// Feeds it the bytes, and returns what they'd cost in bits for each one.
fn Predictor.cost(edit self, text: [u8]) -> F64 {
  var bits = 0.0
  for byte in text {
    for shift in reverse 0..8 {
      bit = Int(byte >> shift) & 1
      chance = if bit == 1 { @probability } else { certainty - @probability }
      bits -= (F64(chance) / F64(certainty)).log2()
      @update(bit)
    }
  }

  bits / F64(text.size)
}

test "it learns a text's words" {
  var predictor = Predictor(min_memory)

  // Choosing a word takes 3 bits, which is 0.51 for each byte.
  expect predictor.cost(prose(5000)) < 0.75
}

test "noise costs little more than its size" {
  var predictor = Predictor(min_memory)
  expect 7.95 < predictor.cost(noise(5000)) < 8.25
}

test "it goes on learning once its table is full" {
  var predictor = Predictor(min_memory)
  _ = predictor.cost(noise(5000))
  expect predictor.cost(prose(5000)) < 1.0
}

test "all that it holds fits in the chosen memory, before and after its table fills" {
  size = each(min_memory, 300_001, 1 << 20)
  var predictor = Predictor(size)
  held = bytes.memory_size(predictor) else panic("it can be measured")
  expect size * 9 / 10 < held <= size
  _ = predictor.cost(noise(2000))
  expect bytes.memory_size(predictor) == held
}

test "it learns that each line is mostly a copy of the one above" {
  // One random byte changes in every two, so no match is long enough to help.
  var line = noise(40).map(byte => byte | 128), text = List<u8>()
  for count, byte in noise(4000, seed: 2) {
    line[count % 20 * 2 + Int(byte) % 2] = byte | 128
    if count % 20 == 19 { text.extend(line + ['\n']) }
  }

  var with_lines = Predictor(1 << 20), without_lines = Predictor(1 << 20)
  expect with_lines.cost(text) < 0.8 * without_lines.cost(text.replace("\n", " "))
}

test "a second copy of noise is almost free, even when the contexts have been forgotten" {
  var predictor = Predictor(min_memory)
  _ = predictor.cost(noise(3000))
  expect predictor.cost(noise(3000)) < 0.5
}

fn held_bytes(size: Memory) -> Int {
  bytes.memory_size(Predictor(size)) else panic("it can be measured")
}

// The proofs take a bucket to be 64 bytes. Here one more, in either table, would add over 96K.
test "its buckets take no more than the plan allows" {
  size = 64 << 20
  expect size - memory.fixed_bytes < held_bytes(size) <= size
}

test "it fits however the allocator rounds its tables up" (extra: u16) {
  size = min_memory + Int(extra)
  expect held_bytes(size) <= size
}
