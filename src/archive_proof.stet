// Proves that decompressing undoes compressing. Nothing here is part of the built program.
part of archive

pub type Block = List<u8> where it.size <= max_block_size

// For any version, any memory size and any blocks, with or without a report: the decoder accepts
// the header and each block as they were written, and returns the same bytes. It stops reading just
// where each one ends, whatever comes `next`.
//
// This makes the calls that `compress` and `decompress` make, but takes turns. Their own loops,
// which pass the bytes to and from the files, are only tested.
pub fn round_trips(header: Header, blocks: [Block], take report: Report?, next: [u8]) -> Bool {
  claim result

  start = header.encode() + next
  var source = MemoryInput { rest: start }
  var sender = Progress(header)
  var receiver = read_header(
    header.memory,
    header.version.subject,
    count => source.read(count),
  ) catch _ {
    return false
  }

  if source.rest != next { return false }

  for block in blocks {
    invariant identical(sender, receiver)

    packed = sender.pack(edit report, block)
    input = packed[..] + next
    var later = MemoryInput { rest: input }
    spec split = sender.version.block_header_size()
    prove input[split..][..packed.size - split] == packed[split..]
    restored = receiver.read_block(count => later.read(count)) catch _ { return false }
    if restored != block or later.rest != next { return false }
  }

  true
}

// Whatever the file holds, a decoder that's waiting for block number `due` refuses each of the
// archive's other blocks, and that includes the empty one that ends it. So the first block that's
// lost, repeated or out of order stops it.
//
// It stands where the encoder stood before that block, as `round_trips` shows that it would.
pub fn refuses_stray(
  subject: Subject,
  size: Memory,
  blocks: [Block],
  due: Size,
  stray: Size,
  next: [u8],
) -> Bool {
  require due < blocks.size, stray < blocks.size, stray != due
  require blocks.size <= (1 << 56) / max_block_size  // So the file has at most 2^56 bytes.
  proved require every at in 0..blocks.size - 1 { not blocks[at].is_empty() }
  claim result

  var sender = Progress(Header { version: framing.latest_version(subject), memory: size })
  var receiver = copy sender, offered = List<u8>(), report: Report? = none
  spec var stray_position: Size = 0
  for at, block in blocks {
    invariant sender.version is not :v1 and receiver.version is not :v1
    invariant sender.position <= at * max_block_size
    invariant if stray < at { has_position(offered, stray_position) }

    // Each block but the last moves the position on, so no two have the same.
    invariant if due < at < blocks.size { receiver.position < sender.position }
    invariant if stray < at < blocks.size { stray_position < sender.position }
    invariant if due < at and stray < at { receiver.position != stray_position }

    if at == due { receiver = copy sender }
    spec stray_position = if at == stray { sender.position } else { stray_position }
    packed = sender.pack(edit report, block)
    if at == stray { offered = packed }
  }

  input = offered[..] + next
  var source = MemoryInput { rest: input }
  prove input[..20] == offered[..20]
  _ = receiver.read_block(count => source.read(count)) catch _ { return true }
  false
}

// An input that's held in memory.
type MemoryInput { rest: [u8] }

fn MemoryInput.read(edit self, count: Size) -> List<u8> {
  piece = copy @rest.first_items(count)
  @rest = @rest[piece.size..]
  piece
}

spec fn Progress.after(self, block: [u8]) -> Progress {
  Progress {
    version: @version,
    predictor: predictor_after(@predictor, block, 8 * block.size),
    checksum: crc.crc32_of(@checksum, block),
    position: min(@position + block.size, 1 << 56),
  }
}

// Whether `packed` is a header and a payload that stand for `block`.
spec fn is_packed(packed: [u8], start: Progress, block: [u8]) -> Bool {
  split = start.version.block_header_size()
  if packed.size < split { return false }
  header = BlockHeader.decode(packed[..split], start.version) catch _ { return false }
  stands_for(header, packed[split..], start, block)
}

spec fn has_position(packed: [u8], position: Size) -> Bool {
  if packed.size < 20 { return false }
  header = BlockHeader.decode(packed[..20], :v2) catch _ { return false }
  header.position == position
}

spec fn stands_for(header: BlockHeader, payload: [u8], start: Progress, block: [u8]) -> Bool {
  header.size == block.size
    and header.payload_size == payload.size
    and if start.version is :v1 {
      header.position is none
    } else {
      header.position == start.position
    }
    and header.checksum == start.after(block).checksum
    and if payload.size < block.size {
      is_code_of(payload, start.predictor, block)
    } else {
      payload == block
    }
}

spec fn bit_of(bytes: [u8], at: Int) -> Bit {
  require 0 <= at < 8 * bytes.size

  Int(bytes[at / 8] >> (7 - at % 8)) % 2
}

// The predictor once it has learned the first `count` bits of a block.
spec fn predictor_after(start: Predictor, block: [u8], count: Int) -> Predictor {
  require 0 <= count <= 8 * block.size

  if count == 0 { return start }
  predictor_after(start, block, count - 1).updated(bit_of(block, count - 1))
}

// Where the coder is after those bits.
spec fn cursor_after(start: Predictor, block: [u8], count: Int) -> Cursor {
  require 0 <= count <= 8 * block.size

  if count == 0 { return Cursor.first() }
  probability = predictor_after(start, block, count - 1).probability
  cursor_after(start, block, count - 1).after(bit_of(block, count - 1), probability)
}

// Whether `code` means the first `count` bits of a block.
spec fn spells(code: [u8], start: Predictor, block: [u8], count: Int) -> Bool {
  require 0 <= count <= 8 * block.size

  every at in 0..count {
    probability = predictor_after(start, block, at).probability
    cursor_after(start, block, at).reads(code, bit_of(block, at), probability)
  }
}

// Whether it means the whole block, and ends there.
spec fn is_code_of(code: [u8], start: Predictor, block: [u8]) -> Bool {
  spells(code, start, block, 8 * block.size)
    and cursor_after(start, block, 8 * block.size).ends(code)
}

// Whether the first `count` bits of `original` have been shifted into `block`, which began as
// zeros.
spec fn has_bits_of(block: [u8], original: [u8], count: Int) -> Bool {
  block.size == original.size and every at in 0..block.size {
    Int(block[at])
      == if at < count / 8 {
        Int(original[at])
      } else if at == count / 8 {
        Int(original[at]) >> (8 - count % 8)
      } else {
        0
      }
  }
}
