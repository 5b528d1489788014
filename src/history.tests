fn history_of(bits: [Bit]) -> History {
  var history = unseen
  for bit in bits { history = after(history, bit) }
  history
}

test "a short history has exact counts" (bits: List<Bit>) {
  first = bits.first_items(5)
  expect counts(history_of(first)) == (first.count(bit => bit == 0), first.count(bit => bit == 1))
}

test "a short history knows which bit came last" { expect history_of([0, 1]) != history_of([1, 0]) }

test "a long run stops counting, and one surprise discounts it" {
  run: List<Bit> = List.filled(1000, 1)
  expect counts(history_of(run)) == (0, 40)
  expect counts(history_of(run + [0])) == (1, 7)
}

test "every history leads to another, which has the new bit in it" {
  for history in 0..state_count {
    expect counts(after(u8(history), 0)).0 > 0
    expect counts(after(u8(history), 1)).1 > 0
  }
}
