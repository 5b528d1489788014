// Inputs that several modules' tests share.
import random

pub fn noise(size: Size, seed: u64 = 1) -> List<u8> {
  var rng = random.new(seed)
  List.filled_by(size, _ => u8(rng.below(256)))
}

// Lines of words, which are drawn at random from a few.
pub fn prose(size: Size) -> List<u8> {
  words = ["the ", "mixer ", "weighs ", "each ", "model ", "and ", "learns, ", "quickly.\n"]
  var rng = random.new(1), text = List<u8>()
  while text.size < size { text.extend(words[rng.below(words.size)]) }
  text.truncate(size)
  text
}
