// The layout of an archive. Numbers are little-endian.
//
// The header
//   3 bytes   "CMC"
//   1 byte    the version, which changes whenever any prediction would
//   8 bytes   the memory size, in bytes
//   4 bytes   the CRC-32 of those 12 bytes
// Each block
//   4 bytes   how many of the file's bytes it stands for, up to `max_block_size`
//   4 bytes   the size of its payload
//   4 bytes   the CRC-32 of the file, from its start to the end of this block
//   the rest  the payload: the arithmetic coder's output if that's shorter than the block's bytes,
//             and otherwise those bytes themselves
//
// An empty block ends the archive. The coder starts again in each block, but the models don't.
import crc { crc32 }
import ./memory { Memory }

const magic = "CMC"
const version = 1

pub const header_size = 16
pub const block_header_size = 12
pub const max_block_size = 256 << 10

pub type BlockSize = Int where 0 <= it <= max_block_size

pub table BadArchive | message: Str {
  not_an_archive     | "not a cmc archive"
  unknown_version    | "the archive is in a format that this version can't read"
  damaged            | "the archive is damaged"
  truncated          | "the archive is incomplete"
  trailing_bytes     | "there's more data after the end of the archive"
}

pub fn encode_header(size: Memory) -> List<u8> {
  var bytes = copy magic.bytes
  bytes.push(version)
  bytes.put_le64(u64(size))
  bytes.put_le32(crc32(0, bytes))
  bytes
}

// Returns the memory size.
pub fn decode_header(bytes: [u8]) -> Memory fails BadArchive {
  claim never panics

  if not bytes.starts_with(magic) { fail :not_an_archive }
  if bytes.size < header_size { fail :truncated }
  if bytes[3] != version { fail :unknown_version }
  if bytes.load_le32(12) != crc32(0, bytes[..12]) { fail :damaged }
  Memory.of(bytes.load_le64(4)) else fail :damaged
}

// Whether a block's payload is the coder's output. Otherwise it's the block's own bytes.
pub fn is_coded(payload_size: Size, block_size: Size) -> Bool { payload_size < block_size }

pub data BlockHeader { size: BlockSize, payload_size: BlockSize, checksum: u32 }
  where payload_size <= size

pub fn BlockHeader.encode(self) -> List<u8> {
  claim result.size == block_header_size and BlockHeader.decode(result) == self

  var bytes = List<u8>()
  bytes.put_le32(u32(@size))
  bytes.put_le32(u32(@payload_size))
  bytes.put_le32(@checksum)
  bytes
}

pub fn BlockHeader.decode(bytes: [u8]) -> BlockHeader fails BadArchive {
  claim never panics

  if bytes.size < block_header_size { fail :truncated }
  size = Int(bytes.load_le32(0))
  payload_size = Int(bytes.load_le32(4))
  if not (payload_size <= size <= max_block_size) { fail :damaged }
  BlockHeader { size, payload_size, checksum: bytes.load_le32(8) }
}

// The decoder plans its tables with the very size that the encoder used.
pub proof fn header_reads_back(size: Memory) { claim decode_header(encode_header(size)) == size }
