import random

const first_rows: Selection = [0, 1, 2, 3, 4, 5]

fn two_inputs(first: Logit, second: Logit) -> Inputs {
  var inputs: Inputs = [0; lanes]
  inputs[0] = first
  inputs[1] = second
  inputs
}

fn Mixer.train(edit self, inputs: Inputs, selection: Selection, bit: Bit) {
  @learn(inputs, selection, @predict(inputs, selection), bit)
}

fn toward(bit: Bit) -> Logit {
  if bit == 1 { 500 } else { -500 }
}

test "with no opinions, the odds are even" {
  expect Mixer().predict([0; lanes], first_rows) == certainty / 2
}

test "it learns which input to trust in each situation" {
  other_rows: Selection = [0, 11, 12, 13, 14, 15]
  var mixer = Mixer(), rng = random.new(1)
  for _ in 0..6000 {
    (bit, noise) = (rng.below(2), rng.below(2))
    mixer.train(two_inputs(toward(bit), toward(noise)), first_rows, bit)
    mixer.train(two_inputs(toward(noise), toward(bit)), other_rows, bit)
  }

  expect mixer.predict(two_inputs(500, -500), first_rows) > certainty * 99 / 100
  expect mixer.predict(two_inputs(500, -500), other_rows) < certainty / 100
}

test "the largest weights and inputs don't overflow, and leave the other bit a chance" {
  var mixer = Mixer()
  for index in first_rows { mixer.rows[index] = [max_weight; lanes] }
  expect mixer.predict([max_logit; lanes], first_rows) == certainty - 1
  expect mixer.predict([-max_logit; lanes], first_rows) == 1
  mixer.train([each(max_logit, -max_logit); lanes], first_rows, each(0, 1))
}

// The plain version works in 64 bits, a weight at a time. Its numbers are written out, since
// they're part of the format: a change to one would make saved archives unreadable.
type PlainMixer { weights: Map<(Int, Int), Int> = Map(), bits_seen: Int = 0 }

// Returns what it predicted before it learned the bit.
fn PlainMixer.train(edit self, inputs: Inputs, selection: Selection, bit: Bit) -> Probability {
  var total = 0
  for lane in 0..lanes {
    weight = selection.sum(row => @weights.get_or_insert((row, lane), 36_000))
    total += weight.floor_div(1024) * inputs[lane]
  }

  predicted = squash(i32((total / 1024).clamp(-3071, 3071)))
  rate = 18 + 96 * 262_144 / (262_144 + @bits_seen / 1024 * 1024)
  error = ((bit * 65_536 - predicted) * rate).floor_div(16)
  for lane in 0..lanes {
    for row in selection {
      edit weight = @weights.get_or_insert((row, lane), 36_000)
      weight += (error * inputs[lane] + 32_768).floor_div(65_536)
      weight = weight.clamp(-4_194_304, 4_194_304)
    }
  }

  @bits_seen += 1
  predicted
}

test "it matches a plain version" (steps: List<(Inputs, Bit)>, selection: Selection) {
  var mixer = Mixer(), plain = PlainMixer {}
  for (inputs, bit) in steps.first_items(100) {
    expect mixer.predict(inputs, selection) == plain.train(inputs, selection, bit)
    mixer.train(inputs, selection, bit)
  }
}

// No pinned archive drives a weight this far. A faint input that's always right, or wrong, does.
test "it matches the plain version as the weights reach their limits" {
  inputs = two_inputs(16, -16)
  one_row: Selection = [0; selected_rows]
  var mixer = Mixer(), plain = PlainMixer {}
  for _ in 0..100_000 {
    expect mixer.predict(inputs, one_row) == plain.train(inputs, one_row, 1)
    mixer.train(inputs, one_row, 1)
  }

  expect mixer.rows[0][0] == 4_194_304 and mixer.rows[0][1] == -4_194_304
}

test "the learning rate falls to its last value, and stays there" {
  var mixer = Mixer(), rates = List<Int>()
  for bits_seen in [1024, 1 << 18, 95 << 18, (95 << 18) + 1024, 1 << 25, 1 << 32, 1 << 55] {
    mixer.bits_seen = bits_seen - 1
    mixer.train([0; lanes], first_rows, 1)
    rates.push(mixer.rate)
  }

  expect rates == [113, 66, 19, 18, 18, 18, 18]
}
