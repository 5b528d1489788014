// Turns a guess at the next byte into a prediction of the next bit, by learning how often such
// guesses come true.
import ./estimate { Estimate }
import ./probability { Bit, Logit }

// The bits so far of the byte that's being coded, after a leading 1.
pub type PartialByte = Int where 1 <= it < 256

pub inline fn bits_done(partial: PartialByte) -> Int { partial.bit_width() - 1 }

// Guesses of one kind are taken to be equally reliable.
pub type Kind = Int where 0 <= it < 64

// `used` is the estimate that made the latest prediction.
pub type Guesser { estimates: [Estimate; 128] = [Estimate(); 128], used: u8? = none }
  where (used else 0) < 128

pub fn Guesser.new() -> Guesser { Guesser {} }

// Has no opinion if there's no guess, or the bits so far show that it was wrong.
pub inline fn Guesser.predict(edit self, guess: u8?, kind: Kind, partial: PartialByte) -> Logit {
  @used = none
  byte = guess else return 0
  through_next_bit = (256 + Int(byte)) >> (7 - bits_done(partial))
  if through_next_bit / 2 != partial { return 0 }

  index = kind * 2 + through_next_bit % 2
  @used = u8(index)
  @estimates[index].logit()
}

pub inline fn Guesser.has_opinion(self) -> Bool { @used is not none }

pub inline fn Guesser.learn(edit self, bit: Bit) {
  if @used is some(index) { @estimates[index].learn(bit) }
}

test "it comes to trust a kind of guess that comes true, for bytes that it hasn't seen" {
  var guesser = Guesser()
  for _ in 0..100 {
    _ = guesser.predict(0b1000_0000, 5, 1)
    guesser.learn(1)
  }

  expect guesser.predict(0b0110_0000, 5, 0b101) > 1000
  expect guesser.predict(0b0110_0000, 6, 0b101) == 0 and guesser.has_opinion()
  expect guesser.predict(0b0110_0000, 5, 0b111) == 0 and not guesser.has_opinion()
}
