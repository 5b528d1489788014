// The layout of an archive. Numbers are little-endian.
//
// The header
//   3 bytes   "CMC"
//   1 byte    the version, which changes whenever this layout or any prediction would
//   8 bytes   the memory size, in bytes
//   4 bytes   the CRC-32 of those 12 bytes
// Each block
//   4 bytes   how many of the file's bytes it stands for, up to `max_block_size`
//   4 bytes   the size of its payload
//   4 bytes   the CRC-32 of the file, from its start to the end of this block
//   8 bytes   its position: how many of the file's bytes come before it. Version 1 lacks this.
//   the rest  the payload: the arithmetic coder's output if that's shorter than the block's bytes,
//             and otherwise those bytes themselves
//
// An empty block ends the archive. The coder starts again in each block, but the models don't.
//
// A file can have the same CRC-32 after several blocks, so it takes the positions to keep them in
// order.
//
// Version 3 is for a folder. Its blocks are version 2's, and stand for a catalog (catalog.stet) and
// then each file's contents in turn. The contents start a new block, so a listing decodes none.
import crc { crc32 }
import ./memory { Memory }

const magic = "CMC"

pub const header_size = 16
pub const max_block_size = 256 << 10

pub type BlockSize = Int where 0 <= it <= max_block_size

pub type Subject = file | folder

pub table Version | number: u8 | has_positions: Bool | subject: Subject {
  v1              | 1          | false               | :file
  v2              | 2          | true                | :file
  v3              | 3          | true                | :folder
}

pub table latest_version(subject: Subject) -> Version {
  :file   => :v2
  :folder => :v3
}

pub fn Version.block_header_size(self) -> Size {
  if @has_positions { 20 } else { 12 }
}

pub table BadArchive | message: Str {
  not_an_archive     | "not a cmc archive"
  unknown_version    | "the archive is in a format that this version can't read"
  damaged            | "the archive is damaged"
  truncated          | "the archive is incomplete"
  trailing_bytes     | "there's more data after the end of the archive"
}

pub data Header { version: Version, memory: Memory }

pub fn Header.encode(self) -> List<u8> {
  var bytes = copy magic.bytes
  bytes.push(@version.number)
  bytes.put_le64(u64(@memory))
  bytes.put_le32(crc32(0, bytes))
  bytes
}

pub fn Header.decode(bytes: [u8]) -> Header fails BadArchive {
  claim never panics

  if not bytes.starts_with(magic) { fail :not_an_archive }
  if bytes.size < header_size { fail :truncated }
  version = Version.all.first_where(known => known.number == bytes[3]) else fail :unknown_version
  if bytes.load_le32(12) != crc32(0, bytes[..12]) { fail :damaged }
  memory = Memory.of(bytes.load_le64(4)) else fail :damaged
  Header { version, memory }
}

// Whether a block's payload is the coder's output. Otherwise it's the block's own bytes.
pub fn is_coded(payload_size: Size, block_size: Size) -> Bool { payload_size < block_size }

// The position is none in a version that doesn't record it.
pub data BlockHeader { size: BlockSize, payload_size: BlockSize, checksum: u32, position: Size? }
  where payload_size <= size

pub fn BlockHeader.encode(self) -> List<u8> {
  claim every version: Version {
    if version.has_positions == (@position is not none) {
      result.size == version.block_header_size() and BlockHeader.decode(result, version) == self
    }
  }

  var bytes = List<u8>()
  bytes.put_le32(u32(@size))
  bytes.put_le32(u32(@payload_size))
  bytes.put_le32(@checksum)
  if @position is some(position) { bytes.put_le64(u64(position)) }
  bytes
}

pub fn BlockHeader.decode(bytes: [u8], version: Version) -> BlockHeader fails BadArchive {
  claim never panics

  if bytes.size < version.block_header_size() { fail :truncated }
  size = Int(bytes.load_le32(0))
  payload_size = Int(bytes.load_le32(4))
  if not (payload_size <= size <= max_block_size) { fail :damaged }

  var position: Size? = none
  if version.has_positions { position = Size.of(bytes.load_le64(12)) else fail :damaged }
  BlockHeader { size, payload_size, checksum: bytes.load_le32(8), position }
}

// The decoder plans its tables with the very size that the encoder used.
pub proof fn header_reads_back(header: Header) { claim Header.decode(header.encode()) == header }
