fn context(model: Model, text: [u8]) -> u64 {
  var contexts = Contexts(1024)
  for byte in text { contexts.push(byte) }
  contexts.hashes()[Int(model)]
}

test "an order's context is just that many bytes" {
  order = each(0..=max_order)
  model = Model.all[order]
  ending = "abcdef".last_bytes(order)
  expect context(model, "xx{ending}") == context(model, "yy{ending}")
  if order > 0 {
    expect context(model, "xx{ending}") != context(model, "xx_{ending[1..]}")
  }
}

test "models don't share contexts" { expect Set.of(Contexts(1024).hashes()).size == context_count }

test "a word is the same in either case, whatever came before it" {
  expect context(:word, "one. Compress") == context(:word, "two-compRESS")
  expect context(:word, "compress") != context(:word, "decompress")
  expect context(:word, "résumé") != context(:word, "consumé")
}

test "a word pair ignores what's between the words" {
  expect context(:word_pair, "a big, red") == context(:word_pair, "the big\n  red")
  expect context(:word_pair, "big red") != context(:word_pair, "small red")
  expect context(:word_pair, "big ") != context(:word_pair, "small ")
}
