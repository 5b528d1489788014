import codec

expect spelled("B é/日本\u{a0}\u{2028}\u{10feff}~") == "B é/日本\u{a0}\u{2028}\u{10feff}~"
expect spelled("a\\b\n\u{1f}\u{7f}\u{80}\u{9f}") == `a\x5cb\x0a\x1f\x7f\xc2\x80\xc2\x9f`

expect spelled([0xff, 0xe2, 0x82, 'a', 0xc0, 0xaf, 0xed, 0xa0, 0x80])
  == `\xff\xe2\x82a\xc0\xaf\xed\xa0\x80`

test "a spelling is one line, and stands for just one path" (bytes: List<u8>, text: Text) {
  path = concat([bytes, text, `\x41`])
  pieces = spelled(path).split('\\').map(piece => copy piece.bytes)
  var restored = copy pieces[0]
  for piece in pieces[1..] {
    restored.extend(concat([codec.from_hex(piece[1..3]) else panic("it's hex"), piece[3..]]))
  }

  expect restored == path and spelled(path).bytes.all(byte => byte >= ' ')
}
