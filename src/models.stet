// The models, in the order of the mixer's inputs.

pub table Model | title: Str {
  // These predict from what followed the same context before.
  order_0       | "order 0"
  order_1       | "order 1"
  order_2       | "order 2"
  order_3       | "order 3"
  order_4       | "order 4"
  order_5       | "order 5"
  order_6       | "order 6"
  word          | "word"
  word_pair     | "word pair"
  neighbors     | "neighbors"
  column        | "column"

  // These guess that the next byte is a copy of an earlier one.
  above         | "byte above"
  longest_match | "match"

  // This is a constant, by which the mixer can lean toward one bit.
  bias          | "bias"
}

pub const context_count = 11

expect context_count == Int(Model.above)
