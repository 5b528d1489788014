test "squash is the logistic function, to the nearest step that leaves both bits a chance" {
  for logit in -max_logit..=max_logit {
    exact = 65_536.0 / (1.0 + (F64(-logit) / 256.0).exp())
    expect (F64(squash(i32(logit))) - exact.clamp(1.0, 65_535.0)).abs() < 0.51
  }
}

test "squash favors neither bit" (logit: Logit) {
  expect squash(logit) + squash(-logit) == certainty
}

test "stretch is the inverse of squash" {
  for middle in 8..certainty by 16 {
    expect (squash(stretch(u16(middle))) - middle).abs() <= 32
    exact = 256.0 * (F64(middle) / F64(certainty - middle)).ln()
    expect (F64(stretch(u16(middle))) - exact).abs() < 16.0
  }
}
