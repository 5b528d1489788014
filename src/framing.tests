fn header_with_size(size: u64) -> List<u8> {
  fields = concat(["CMC", [1], size.le_bytes()])
  concat([fields, crc32(0, fields).le_bytes()])
}

test "the header records the memory size" (size: Memory) {
  expect encode_header(size) == header_with_size(u64(size))
  expect decode_header(encode_header(size)) == size
}

test "a memory size that's out of range is refused, even with the right checksum" {
  size: u64 = each(0, (256 << 10) - 1, (64 << 30) + 1, u64.max_value())
  expect decode_header(header_with_size(size)) fails :damaged
}

test "other files and other versions are told apart from damage" {
  expect decode_header("") fails :not_an_archive
  expect decode_header("just some ordinary text") fails :not_an_archive
  var header = encode_header(1 << 20)
  header[3] = 2
  expect decode_header(header) fails :unknown_version
}

test "a block's header reads back" (header: BlockHeader) {
  expect BlockHeader.decode(header.encode()) == header
}

test "a block can't be too large, or smaller than its payload" {
  expect BlockHeader.decode([1, 0, 4, 0, 0, 0, 0, 0, 0, 0, 0, 0]) fails :damaged
  expect BlockHeader.decode([1, 0, 0, 0, 2, 0, 0, 0, 0, 0, 0, 0]) fails :damaged
}
