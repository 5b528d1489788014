fn header_with(version: u8, size: u64) -> List<u8> {
  fields = concat(["CMC", [version], size.le_bytes()])
  concat([fields, crc32(0, fields).le_bytes()])
}

test "the header records the version and the memory size" (header: Header) {
  number: u8 = match header.version {
    :v1 => 1
    :v2 => 2
    :v3 => 3
  }

  expect header.encode() == header_with(number, u64(header.memory))
  expect Header.decode(header.encode()) == header
}

test "a memory size that's out of range is refused, even with the right checksum" {
  size: u64 = each(0, (256 << 10) - 1, (64 << 30) + 1, u64.max_value())
  expect Header.decode(header_with(each(1, 2, 3), size)) fails :damaged
}

test "other files and other versions are told apart from damage" {
  expect Header.decode("") fails :not_an_archive
  expect Header.decode("just some ordinary text") fails :not_an_archive
  var header = header_with(2, 1 << 20)
  header[3] = each(0, 4)
  expect Header.decode(header) fails :unknown_version
}

test "a block's header reads back" (header: BlockHeader) {
  version: Version = if header.position is none { :v1 } else { :v2 }
  expect BlockHeader.decode(header.encode(), version) == header
}

test "a block can't be too large, or smaller than its payload" {
  version = each(Version.all)
  rest = List.filled(version.block_header_size() - 8, u8(0))
  expect BlockHeader.decode(concat([[1, 0, 4, 0, 0, 0, 0, 0], rest]), version) fails :damaged
  expect BlockHeader.decode(concat([[1, 0, 0, 0, 2, 0, 0, 0], rest]), version) fails :damaged
}
