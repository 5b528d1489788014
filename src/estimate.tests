fn Estimate.chance(self) -> F64 { F64(@packed >> count_bits) / F64(max_chance + 1) }

test "the first guess leans toward the commoner bit" {
  expect Estimate().logit() == 0
  expect Estimate(zeros: 1).logit() < 0 < Estimate(ones: 1).logit() < Estimate(ones: 9).logit()
}

test "it follows a plain running average" (bits: List<Bit>) {
  var estimate = Estimate(), average = 0.5
  for count, bit in bits {
    estimate.learn(bit)
    average += (F64(bit) - average) / (F64(count) + 3.5)
    expect (estimate.chance() - average).abs() < 0.001
  }
}

test "it can become nearly sure, and still change its mind" {
  var estimate = Estimate()
  for _ in 0..20_000 { estimate.learn(1) }
  expect estimate.logit() > 2000
  for _ in 0..20_000 { estimate.learn(0) }
  expect estimate.logit() < -2000
}
