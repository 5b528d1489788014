// Compresses and decompresses a stream, a block at a time. framing.stet has the layout.
//
// In both directions, `read(n)` returns the input's next n bytes, or fewer only at its end.
part archive_proof, unpacker

import crc { crc32 }
import ./catalog { Catalog }
import ./coder { Cursor, Decoder, Encoder }
import ./framing { BadArchive, BlockHeader, BlockSize, Header, Subject, Version, max_block_size }
import ./memory { Memory }
import ./predictor { Predictor }
import ./probability { Bit }
import ./report { Report }

pub data Sizes { file: Int, archive: Int }

// Records each prediction in `report`, if there is one.
//
// For a folder, `catalog` is its encoded catalog, which the report and the file's size leave out,
// and `read` gives its files' contents.
pub fn compress<E>(
  size: Memory,
  edit report: Report?,
  read: fn(Size) -> List<u8> fails E,
  write: fn([u8]) fails E,
  block_size: BlockSize = max_block_size,
  catalog: [u8]? = none,
) -> Sizes {
  require block_size > 0

  subject: Subject = if catalog is none { :file } else { :folder }
  header = Header { version: framing.latest_version(subject), memory: size }
  write(header.encode())
  var progress = Progress(header), sizes = Sizes { file: 0, archive: framing.header_size }
  if catalog is some(names) {
    var no_report: Report? = none
    for block in names.chunks(block_size) {
      packed = progress.pack(edit no_report, block)
      write(packed)
      sizes.archive += packed.size
    }
  }

  loop {
    block = read(block_size)
    packed = progress.pack(edit report, block)
    write(packed)

    sizes.file += block.size
    sizes.archive += packed.size
    if block.is_empty() { return sizes }
  }
}

// The archive was made with more memory than the caller allows.
pub data NeedsMemory { size: Memory }

// The archive is a file's where a folder's was wanted, or the other way around.
pub data WrongSubject { wanted: Subject, found: Subject }

// Writes each block only after its position and its checksum have matched.
pub fn decompress<E>(limit: Memory, read: fn(Size) -> List<u8> fails E, write: fn([u8]) fails E) {
  claim never panics

  // It only succeeds once it has read the block that ends the archive.
  claim if succeeds { last Progress.read_block returned block and block.is_empty() }

  var progress = read_header(limit, :file, read)
  loop {
    block = progress.read_block(read)
    if block.is_empty() { break }
    write(block)
  }

  if not read(1).is_empty() { fail BadArchive.trailing_bytes }
}

// All that either side carries from one block to the next.
type Progress {
  version: Version,
  predictor: Predictor,
  checksum: u32 = 0,
  position: Size = 0,  // The file's bytes so far. Like the window's count, it stops at 2^56.
}

fn Progress.new(header: Header) -> Progress {
  Progress { version: header.version, predictor: Predictor(header.memory) }
}

// What the next block's header has for its position.
fn Progress.recorded_position(self) -> Size? {
  if @version.has_positions { @position } else { none }
}

fn read_header<E>(limit: Memory, wanted: Subject, read: fn(Size) -> List<u8> fails E) -> Progress {
  header = Header.decode(read(framing.header_size))
  found = header.version.subject
  if found != wanted { fail WrongSubject { wanted, found } }
  if header.memory > limit { fail NeedsMemory { size: header.memory } }
  Progress(header)
}

// Returns the next block as the archive has it, with its header.
fn Progress.pack(edit self, edit report: Report?, block: [u8]) -> List<u8> {
  require block.size <= max_block_size
  claim is_packed(result, old self, block) and identical(self, (old self).after(block))

  // However badly it's predicted, a block grows by no more than its header.
  claim result.size <= block.size + if @version is :v1 { 12 } else { 20 }
  claim never panics
  claim terminates

  @checksum = crc32(@checksum, block)
  coded = encode_block(edit @predictor, edit report, block)
  payload = if framing.is_coded(coded.size, block.size) { coded[..] } else { block[..] }
  header = BlockHeader {
    size: block.size,
    payload_size: payload.size,
    checksum: @checksum,
    position: @recorded_position(),
  }

  @position = @position.plus_capped(block.size)
  var packed = header.encode()
  packed.extend(payload)
  spec split = @version.block_header_size()
  prove packed[..split] == header.encode() and packed[split..] == payload
  packed
}

fn Progress.read_block<E>(edit self, read: fn(Size) -> List<u8> fails E) -> List<u8> {
  // There's no way around the check of the block's position, size and checksum.
  claim if succeeds { last Progress.unpack returned block and result == block }

  header = BlockHeader.decode(read(@version.block_header_size()), @version)
  payload = read(header.payload_size)
  if payload.size < header.payload_size { fail BadArchive.truncated }
  @unpack(header, payload)
}

fn Progress.unpack(edit self, header: BlockHeader, take payload: List<u8>) -> List<u8> {
  proved require payload.size == header.payload_size
  claim every block: [u8] {
    if stands_for(header, payload, old self, block) {
      succeeds and result == block and identical(self, (old self).after(block))
    }
  }

  // Whatever the archive holds, what it returns has the size and the checksum that were recorded.
  claim if succeeds {
    result.size == header.size
      and @checksum == header.checksum
      and header.checksum == crc32(old @checksum, result)
  }

  // From version 2 on, the block also has to start just where the last one ended.
  claim if succeeds and old @version is not :v1 { header.position == old @position }

  claim never panics
  claim terminates

  if header.position != @recorded_position() { fail BadArchive.damaged }
  block = restore_block(edit @predictor, payload, header.size)
  @position = @position.plus_capped(block.size)
  @checksum = crc32(@checksum, block)
  if @checksum != header.checksum { fail BadArchive.damaged }
  block
}

fn encode_block(edit predictor: Predictor, edit report: Report?, block: [u8]) -> List<u8> {
  // Neither of these depends on the report.
  claim is_code_of(result, old predictor, block)
  claim identical(predictor, predictor_after(old predictor, block, 8 * block.size))

  var encoder = Encoder()
  for at in 0..8 * block.size {
    invariant identical(predictor, predictor_after(old predictor, block, at))
    invariant encoder.cursor() == cursor_after(old predictor, block, at)
    invariant every code: [u8] {
      if encoder.can_write(code) { spells(code, old predictor, block, at) }
    }

    bit = bit_at(block, at)
    if edit report is some(accounts) { accounts.record(predictor, bit) }
    encoder.encode(bit, predictor.probability)
    predictor.update(bit)
  }

  encoder.finish()
}

fn restore_block(edit predictor: Predictor, take payload: List<u8>, size: BlockSize) -> List<u8> {
  if framing.is_coded(payload.size, size) {
    return decode_block(edit predictor, payload, size) catch _ { fail BadArchive.damaged }
  }

  // The encoder learned from this block before it chose to store it, so the decoder has to as well.
  learn_block(edit predictor, payload)
  payload
}

fn learn_block(edit predictor: Predictor, block: [u8]) {
  claim identical(predictor, predictor_after(old predictor, block, 8 * block.size))

  for at in 0..8 * block.size { predictor.update(bit_at(block, at)) }
}

fn decode_block(edit predictor: Predictor, payload: [u8], size: BlockSize) -> List<u8> {
  claim if succeeds { result.size == size }
  claim every original: [u8] {
    if original.size == size and is_code_of(payload, old predictor, original) {
      succeeds
        and result == original
        and identical(predictor, predictor_after(old predictor, original, 8 * size))
    }
  }

  var decoder = Decoder(payload), block = List.filled(size, u8(0))
  for at in 0..8 * size {
    invariant block.size == size and decoder.stream() == payload
    invariant every original: [u8] {
      if original.size == size and is_code_of(payload, old predictor, original) {
        identical(predictor, predictor_after(old predictor, original, at))
          and decoder.cursor() == cursor_after(old predictor, original, at)
          and has_bits_of(block, original, at)
      }
    }

    bit = decoder.decode(predictor.probability)
    predictor.update(bit)
    block[at / 8] = (block[at / 8] <<% 1) | u8(bit)
  }

  decoder.finish()
  block
}

// Each byte's highest bit comes first.
inline fn bit_at(bytes: [u8], at: Int) -> Bit {
  require 0 <= at < 8 * bytes.size
  claim result == bit_of(bytes, at)

  Int(bytes[at / 8] >> (7 - at % 8)) & 1
}
