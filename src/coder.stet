// A binary arithmetic coder. Each bit narrows an interval of numbers in proportion to its
// probability, and the output is the digits of a number in the final interval.
part coder_proof

import ./probability { Bit, Probability, certainty }

// The next four bytes of the output, as a number.
type Code = Int where 0 <= it < 1 << 32

const top_byte = 1 << 24

// The codes from `low` to `high`, inclusive, that the bits so far allow.
type Interval { low: Code = 0, high: Code = (1 << 32) - 1 } where low <= high

// Returns the last code that means 1. Those above it mean 0.
inline fn Interval.split(self, probability: Probability) -> Code {
  // However narrow the interval and lopsided the odds, each bit gets at least one code.
  claim if not @is_settled() { @low <= result < @high }

  @low + (@high - @low) * probability / certainty
}

inline fn Interval.narrowed(self, bit: Bit, probability: Probability) -> Interval {
  require not @is_settled()

  split = @split(probability)
  if bit == 1 {
    Interval { low: @low, high: split }
  } else {
    Interval { low: split + 1, high: @high }
  }
}

// Whether all of the codes begin with the same byte, which later bits can't change.
inline fn Interval.is_settled(self) -> Bool { @low / top_byte == @high / top_byte }

inline fn Interval.shifted(self) -> Interval {
  require @is_settled()

  Interval { low: shift(@low, 0), high: shift(@high, 255) }
}

// Drops a code's first byte, and adds another at its end.
inline fn shift(code: Code, byte: u8) -> Code { code % top_byte * 256 + byte }

pub type Encoder { interval: Interval, output: List<u8> }
  claim not @interval.is_settled()

pub fn Encoder.new() -> Encoder { Encoder { interval: Interval {}, output: [] } }

pub inline fn Encoder.encode(edit self, bit: Bit, probability: Probability) {
  claim @interval == (old @interval).narrowed(bit, probability).renormalized()
  claim @output.size
    == old @output.size + (old @interval).narrowed(bit, probability).settled_bytes()

  // Whatever the output goes on to be, it has a code that means this bit.
  claim every stream: [u8] {
    if leads_to(@output, @interval, stream) {
      leads_to(old @output, (old @interval).narrowed(bit, probability), stream)
    }
  }

  claim @cursor() == (old self).cursor().after(bit, probability)
  claim every stream: [u8] {
    if @can_write(stream) {
      (old self).can_write(stream) and (old self).cursor().reads(stream, bit, probability)
    }
  }

  var interval = @interval.narrowed(bit, probability)
  spec narrowed = interval
  while interval.is_settled() {
    decreases interval.settled_bytes()
    invariant interval.renormalized() == narrowed.renormalized()
    invariant @output.size + interval.settled_bytes() == old @output.size + narrowed.settled_bytes()

    // Writing a settled byte rules no stream in that the narrowed interval had ruled out.
    invariant every stream: [u8] {
      if leads_to(@output, interval, stream) { leads_to(old @output, narrowed, stream) }
    }

    @output.push(u8(interval.low / top_byte))
    interval = interval.shifted()
  }

  @interval = interval
}

pub fn Encoder.finish(take self) -> List<u8> {
  claim leads_to(old @output, old @interval, result)
  claim result.size == old @output.size + 4
    and code_at(result, old @output.size) == old @interval.low

  var output = take @output
  output.put_be32(u32(@interval.low))
  output
}

// The input isn't what an encoder wrote with these probabilities.
pub data BadCode {}

pub type Decoder { interval: Interval, code: Code, input: [u8], position: Size }
  claim not @interval.is_settled()
  claim 4 <= @position <= @input.size and @code == code_at(@input, @position - 4)

pub fn Decoder.new(input: [u8]) -> Decoder {
  code = input.be32(0) else fail BadCode {}
  Decoder { interval: Interval {}, code: Int(code), input, position: 4 }
}

pub inline fn Decoder.decode(edit self, probability: Probability) -> Bit {
  spec expected = Int(old @code <= (old @interval).split(probability))
  spec narrowed = (old @interval).narrowed(expected, probability)
  claim @input == old @input
  claim succeeds == (old @position + narrowed.settled_bytes() <= @input.size)
  claim if succeeds {
    result == expected
      and @interval == narrowed.renormalized()
      and @position == old @position + narrowed.settled_bytes()
  }

  claim if succeeds { @cursor() == (old self).cursor().after(result, probability) }

  bit: Bit = Int(@code <= @interval.split(probability))
  var interval = @interval.narrowed(bit, probability)
  while interval.is_settled() {
    invariant interval.renormalized() == narrowed.renormalized()
    invariant @position + interval.settled_bytes() == old @position + narrowed.settled_bytes()

    @code = shift(@code, @input.get(@position) else fail BadCode {})
    @position += 1
    interval = interval.shifted()
  }

  @interval = interval
  bit
}

// Fails unless the input ends just as the encoder would have ended it.
pub fn Decoder.finish(self) {
  if @position != @input.size or @code != @interval.low { fail BadCode {} }
}
