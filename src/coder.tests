import random

fn encode_all(steps: [Step]) -> List<u8> {
  var encoder = Encoder()
  for step in steps { encoder.encode(step.bit, step.probability) }
  encoder.finish()
}

fn decode_all(input: [u8], steps: [Step]) -> List<Bit> {
  var decoder = Decoder(input), bits = List<Bit>()
  for step in steps { bits.push(decoder.decode(step.probability)) }
  decoder.finish()
  bits
}

test "decoding undoes encoding" (steps: List<Step>) {
  expect decode_all(encode_all(steps), steps) == steps.map(step => step.bit)
}

test "the proved round trip runs" (steps: List<Step>) {
  expect round_trips(steps, encode_all(steps))
}

test "even odds write each bit inverted, and then four closing bytes" {
  bits: List<Bit> = [1, 0, 1, 1, 0, 0, 0, 0]
  steps = bits.map(bit => Step { bit, probability: certainty / 2 })
  expect encode_all(steps) == [0b0100_1111, 0, 0, 0, 0]
}

test "the least likely bit can be coded, again and again" {
  step = each(Step { bit: 1, probability: 1 }, Step { bit: 0, probability: certainty - 1 })
  steps = List.filled(100, step)
  encoded = encode_all(steps)
  expect encoded.size <= 100 * 2 + 4
  expect decode_all(encoded, steps) == List.filled(100, step.bit)
}

// Bits that keep the interval astride a byte boundary squeeze it down to two codes.
test "both bits can be coded in the narrowest interval" {
  var encoder = Encoder(), steps = List<Step>()
  while encoder.interval.high - encoder.interval.low > 1 {
    bit: Bit = Int(encoder.interval.split(21_000) >= 1 << 31)
    encoder.encode(bit, 21_000)
    steps.push(Step { bit, probability: 21_000 })
  }

  steps.push(Step { bit: each(0, 1), probability: each(1, certainty - 1) })
  expect decode_all(encode_all(steps), steps) == steps.map(step => step.bit)
}

test "the output is within a few bytes of what the probabilities call for" {
  var rng = random.new(1), steps = List<Step>(), ideal_bits = 0.0
  for _ in 0..20_000 {
    probability = 1 + rng.below(certainty - 1)
    bit: Bit = Int(rng.below(certainty) < probability)
    chance = if bit == 1 { probability } else { certainty - probability }
    ideal_bits -= (F64(chance) / F64(certainty)).log2()
    steps.push(Step { bit, probability })
  }

  encoded = encode_all(steps)
  expect F64(encoded.size) < ideal_bits / 8.0 + 6.0
  expect decode_all(encoded, steps) == steps.map(step => step.bit)
}

test "input that is too short or too long is refused" (steps: List<Step>) {
  encoded = encode_all(steps)
  expect decode_all(encoded[..encoded.size - 1], steps) fails BadCode {}
  expect decode_all(encoded + [0], steps) fails BadCode {}
}
