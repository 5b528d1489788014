// The models, in the order of the mixer's inputs.

pub table Model | title: Str {
  order_0       | "order 0"
  order_1       | "order 1"
  order_2       | "order 2"
  order_3       | "order 3"
  order_4       | "order 4"
  order_5       | "order 5"
  order_6       | "order 6"
  word          | "word"
  word_pair     | "word pair"
  above         | "above"
  column        | "column"
  bias          | "bias"  // A constant, by which the mixer can lean toward one bit.
}

// The models at the start of the list predict from what followed the same context before.
pub const context_count = 11

expect context_count == Int(Model.bias)
