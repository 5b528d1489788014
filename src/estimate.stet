// Learns how often the next bit is 1 in some situation, such as after a certain history.
import ./probability { Bit, Logit, stretch }

// The top 22 bits are the chance of a 1, and the rest count the bits that it has learned from.
pub type Estimate { packed: u32 }

const count_bits = 10
const max_count = (1 << count_bits) - 1
const max_chance = (1 << 22) - 1

// How far, out of 65,536, an estimate with each count moves toward the next bit. At first that
// makes it an average, and once the count stops, older bits fade.
const rates: [u16; max_count + 1] = rate_table()

fn rate_table() -> [u16; max_count + 1] {
  var entries = [u16(0); max_count + 1]
  for count in 0..=max_count { entries[count] = u16(2 * 65_536 / (2 * count + 7)) }
  entries
}

// Starts from a guess that's based on these counts.
pub fn Estimate.new(zeros: Int = 0, ones: Int = 0) -> Estimate {
  require zeros >= 0, ones >= 0

  chance = (5 * ones + 2) * (max_chance + 1) / (5 * (zeros + ones) + 4)
  Estimate { packed: u32(chance << count_bits) }
}

pub inline fn Estimate.logit(self) -> Logit { stretch(u16(@packed >> 16)) }

pub inline fn Estimate.learn(edit self, bit: Bit) {
  chance = Int(@packed >> count_bits)
  count = Int(@packed & max_count)
  moved = chance + (((bit * max_chance - chance) * rates[count]) >> 16)
  @packed = u32((moved << count_bits) + min(count + 1, max_count))
}
