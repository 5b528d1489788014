// Weighs the models' predictions, and learns which of them to trust.
//
// Which model is best depends on the situation, so there are many rows of weights. The caller
// selects several rows for each bit, and an input's weight is its total in those rows. They all
// learn from the error of the one prediction, by gradient descent on its cost in bits.
import ./probability { Bit, Logit, Probability, certainty, max_logit, squash }

// The number of inputs, which is a whole number of vectors.
pub const lanes = 16

// The number of rows that are selected for each bit.
pub const selected_rows = 6

pub const row_count = 1024
pub const row_bytes = lanes * 4

pub type Inputs = [Logit; lanes]
pub type RowIndex = Int where 0 <= it < row_count
pub type Selection = [RowIndex; selected_rows]

// A weight of 1 is 2^20. Weights stop at 4, so that a weighted sum fits in 32 bits.
const max_weight = 4 << 20
type Weight = i32 where -max_weight <= it <= max_weight

// This gives each input a total weight of about 0.2.
const first_weight = 36_000

// An input times its weight, in 1,024ths of a Logit.
const max_vote = max_logit * selected_rows * (max_weight >> 10)
pub type Vote = i32 where -max_vote <= it <= max_vote

// The learning rate starts at the sum of these, and the boost halves after `boost_half_life` bits.
const steady_rate = 18
const boost = 96
const boost_half_life = 1 << 18
type Rate = Int where steady_rate <= it <= steady_rate + boost

pub type Mixer { rows: Box<[[Weight; lanes]; row_count]>, bits_seen: Size = 0, rate: Rate }

pub fn Mixer.new() -> Mixer {
  Mixer { rows: Box.of([[first_weight; lanes]; row_count]), rate: steady_rate + boost }
}

pub inline fn Mixer.votes(self, inputs: Inputs, selection: Selection) -> [Vote; lanes] {
  var votes: [Vote; lanes] = [0; lanes]
  [a, b, c, d, e, f] = selection
  for lane in 0..lanes {
    weight = @rows[a][lane]
      + @rows[b][lane]
      + @rows[c][lane]
      + @rows[d][lane]
      + @rows[e][lane]
      + @rows[f][lane]
    votes[lane] = (weight >> 10) * inputs[lane]
  }

  votes
}

pub simd fn Mixer.predict(self, inputs: Inputs, selection: Selection) -> Probability {
  votes = @votes(inputs, selection)
  var total: i32 = 0
  for lane in 0..lanes { total += votes[lane] }
  squash((total / 1024).clamp(-max_logit, max_logit))
}

// `predicted` is what `predict` returned for these inputs and rows.
pub simd fn Mixer.learn(
  edit self,
  inputs: Inputs,
  selection: Selection,
  predicted: Probability,
  bit: Bit,
) {
  error = i32(((bit * certainty - predicted) * @rate) >> 4)
  var steps = [i32(0); lanes]
  for lane in 0..lanes { steps[lane] = (inputs[lane] * error + (1 << 15)) >> 16 }

  for index in selection {
    edit row = @rows[index]
    for lane in 0..lanes {
      row[lane] = (row[lane] + steps[lane]).clamp(-max_weight, max_weight)
    }
  }

  @bits_seen.increment_capped()  // The boost has run out long before the cap.
  if @bits_seen % 1024 == 0 {
    @rate = steady_rate + boost * boost_half_life / (boost_half_life + @bits_seen)
  }
}
