import random

const first_rows: Selection = [0, 1, 2, 3, 4, 5]

fn two_inputs(first: Logit, second: Logit) -> Inputs {
  var inputs: Inputs = [0; lanes]
  inputs[0] = first
  inputs[1] = second
  inputs
}

fn Mixer.train(edit self, inputs: Inputs, selection: Selection, bit: Bit) {
  @learn(inputs, selection, @predict(inputs, selection), bit)
}

fn toward(bit: Bit) -> Logit {
  if bit == 1 { 500 } else { -500 }
}

test "with no opinions, the odds are even" {
  expect Mixer().predict([0; lanes], first_rows) == certainty / 2
}

test "it learns which input to trust in each situation" {
  other_rows: Selection = [0, 11, 12, 13, 14, 15]
  var mixer = Mixer(), rng = random.new(1)
  for _ in 0..6000 {
    (bit, noise) = (rng.below(2), rng.below(2))
    mixer.train(two_inputs(toward(bit), toward(noise)), first_rows, bit)
    mixer.train(two_inputs(toward(noise), toward(bit)), other_rows, bit)
  }

  expect mixer.predict(two_inputs(500, -500), first_rows) > certainty * 99 / 100
  expect mixer.predict(two_inputs(500, -500), other_rows) < certainty / 100
}

test "the largest weights and inputs don't overflow, and leave the other bit a chance" {
  var mixer = Mixer()
  for index in first_rows { mixer.rows[index] = [max_weight; lanes] }
  expect mixer.predict([max_logit; lanes], first_rows) == certainty - 1
  expect mixer.predict([-max_logit; lanes], first_rows) == 1
  mixer.train([each(max_logit, -max_logit); lanes], first_rows, each(0, 1))
}

// The plain version works in 64 bits, a weight at a time.
test "it matches a plain version" (steps: List<(Inputs, Bit)>, selection: Selection) {
  var mixer = Mixer(), weights = Map<(Int, Int), Int>()
  for (inputs, bit) in steps.first_items(100) {
    var total = 0
    for lane in 0..lanes {
      weight = selection.sum(row => weights.get_or_insert((row, lane), 36_000))
      total += weight.floor_div(1024) * inputs[lane]
    }

    expected = squash(i32((total / 1024).clamp(-3071, 3071)))
    expect mixer.predict(inputs, selection) == expected

    mixer.train(inputs, selection, bit)
    error = ((bit * 65_536 - expected) * 114).floor_div(16)
    for lane in 0..lanes {
      for row in selection {
        edit weight = weights.get_or_insert((row, lane), 36_000)
        weight += (error * inputs[lane] + 32_768).floor_div(65_536)
        weight = weight.clamp(-4_194_304, 4_194_304)
      }
    }
  }
}
