// Proves that decoding undoes encoding. Nothing here is part of the built program.
part of coder

pub data Step { bit: Bit, probability: Probability }

// For any bits and probabilities: if `stream` is what the encoder writes, then the decoder, given
// the same probabilities, accepts it and returns the same bits.
//
// The archive's round trip only covers the probabilities that today's predictor gives. This covers
// any at all, so it shows that no model, however wrong, could make a bit impossible to code.
pub fn round_trips(steps: [Step], stream: [u8]) -> Bool {
  claim result
  claim never panics

  var encoder = Encoder()
  var decoder = Decoder(stream) catch _ { return stream.size < 4 }
  var agrees = true
  for step in steps {
    invariant if leads_to(encoder.output, encoder.interval, stream) {
      agrees
        and decoder.interval == encoder.interval
        and decoder.position == encoder.output.size + 4
    }

    encoder.encode(step.bit, step.probability)
    decoded: Bit? = some(decoder.decode(step.probability)) catch _ { none }
    if decoded != step.bit { agrees = false }
  }

  decoder.finish() catch _ { agrees = false }
  encoder.finish() != stream or agrees
}

// How far the encoder or the decoder has got: its interval, and where in the stream its codes
// start.
pub spec type Cursor { interval: Interval, at: Int } where at >= 0 and not interval.is_settled()

pub spec fn Cursor.first() -> Cursor { Cursor { interval: Interval {}, at: 0 } }

pub spec fn Cursor.after(self, bit: Bit, probability: Probability) -> Cursor {
  narrowed = @interval.narrowed(bit, probability)
  Cursor { interval: narrowed.renormalized(), at: @at + narrowed.settled_bytes() }
}

// Whether the stream means `bit` here, and has the bytes that it takes to go on.
pub spec fn Cursor.reads(self, stream: [u8], bit: Bit, probability: Probability) -> Bool {
  @after(bit, probability).at + 4 <= stream.size
    and bit == Int(code_at(stream, @at) <= @interval.split(probability))
}

pub spec fn Cursor.ends(self, stream: [u8]) -> Bool {
  stream.size == @at + 4 and code_at(stream, @at) == @interval.low
}

pub spec fn Encoder.cursor(self) -> Cursor { Cursor { interval: @interval, at: @output.size } }

pub spec fn Encoder.can_write(self, stream: [u8]) -> Bool { leads_to(@output, @interval, stream) }

pub spec fn Decoder.cursor(self) -> Cursor { Cursor { interval: @interval, at: @position - 4 } }

pub spec fn Decoder.stream(self) -> [u8] { @input }

// Whether an encoder in this state could go on to write `stream`.
spec fn leads_to(output: [u8], interval: Interval, stream: [u8]) -> Bool {
  output.size + 4 <= stream.size
    and (every at in 0..output.size { stream[at] == output[at] })
    and interval.low <= code_at(stream, output.size) <= interval.high
}

spec fn code_at(stream: [u8], at: Int) -> Int {
  require 0 <= at <= stream.size - 4

  ((Int(stream[at]) * 256 + stream[at + 1]) * 256 + stream[at + 2]) * 256 + stream[at + 3]
}

// The interval once its settled bytes have been shifted out.
spec fn Interval.renormalized(self) -> Interval {
  decreases (1 << 32) - (@high - @low)
  claim not result.is_settled()

  if @is_settled() { @shifted().renormalized() } else { self }
}

spec fn Interval.settled_bytes(self) -> Int {
  decreases (1 << 32) - (@high - @low)
  claim result >= 0

  if @is_settled() { 1 + @shifted().settled_bytes() } else { 0 }
}
