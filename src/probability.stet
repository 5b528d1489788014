// Probabilities and their log-odds, as integers. Even the tables are computed without floats, so
// every machine makes the same predictions.

pub type Bit = Int where 0 <= it <= 1

pub const certainty = 1 << 16

// The chance that the next bit is 1, out of `certainty`. It leaves some chance for either bit.
pub type Probability = Int where 0 < it < certainty

pub const max_logit = 3071

// The log-odds ln(p / (1 - p)), in 256ths. Predictions are mixed in this form.
pub type Logit = i32 where -max_logit <= it <= max_logit

// Turns log-odds into a probability.
pub inline fn squash(logit: Logit) -> Probability { Int(squashed[Int(logit) + max_logit]) }

// Turns a probability into log-odds, going by its top 12 bits.
pub inline fn stretch(probability: u16) -> Logit { stretched[probability >> 4] }

type PackedProbability = u16 where it > 0

const squashed: [PackedProbability; 2 * max_logit + 1] = squash_table()
const stretched: [Logit; 4096] = stretch_table()

fn squash_table() -> [PackedProbability; 2 * max_logit + 1] {
  one = 1 << 31
  step = 2_139_111_403  // This is exp(-1 / 256), out of `one`.

  var entries: [PackedProbability; 2 * max_logit + 1] = [1; 2 * max_logit + 1]
  var odds_against = one
  for logit in 0..=max_logit {
    total = one + odds_against

    // The longest odds would round to nothing, and they get the least chance that there is.
    unlikely = max((odds_against * certainty + total / 2) / total, 1)
    entries[max_logit - logit] = u16(unlikely)
    entries[max_logit + logit] = u16(certainty - unlikely)
    odds_against = (odds_against * step + one / 2) / one
  }

  entries
}

fn stretch_table() -> [Logit; 4096] {
  var entries: [Logit; 4096] = [0; 4096]
  var logit: Logit = 0
  for index in 2048..4096 {
    middle = index * 16 + 8
    while squash(logit) + squash(logit + 1) < 2 * middle { logit += 1 }
    entries[index] = logit
    entries[4095 - index] = -logit
  }

  entries
}
