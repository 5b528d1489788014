import ./memory { max_memory, min_memory }
import ./samples { file_entry, folder_entry, forged_catalog, link_entry, noise, prose }

// Returns an archive's header, and then each of its blocks. With a `catalog`, it's a folder's.
fn pack_apart(
  contents: [u8],
  block_size: BlockSize,
  size: Memory = min_memory,
  catalog: [u8]? = none,
) -> List<List<u8>> {
  var source = MemoryInput { rest: contents }, parts = List<List<u8>>(), report: Report? = none
  sizes =
    compress(size, edit report, n => source.read(n), part => parts.push(part), block_size, catalog)
  expect sizes == Sizes { file: contents.size, archive: parts.sum(part => part.size) }
  parts
}

fn pack(
  contents: [u8],
  block_size: BlockSize = max_block_size,
  size: Memory = min_memory,
  catalog: [u8]? = none,
) -> List<u8> {
  pack_apart(contents, block_size, size, catalog).join([])
}

// Rewrites an archive as version 1 had it, which differs only in having no positions.
fn as_version_1(packed: [u8]) -> List<u8> {
  var older = concat(["CMC", [1], packed[4..12]]), at = 16
  older.put_le32(crc32(0, older))
  while at < packed.size {
    payload = packed[at + 20..][..Int(packed.load_le32(at + 4))]
    older.extend(concat([packed[at..at + 12], payload]))
    at += 20 + payload.size
  }

  older
}

fn pack_as(version: Version, file: [u8], block_size: BlockSize) -> List<u8> {
  packed = pack(file, block_size)
  if version is :v1 { as_version_1(packed) } else { packed }
}

fn unpack_into(edit file: List<u8>, packed: [u8], limit: Memory = max_memory) {
  var source = MemoryInput { rest: packed }
  decompress(limit, count => source.read(count), bytes => file.extend(bytes))
}

fn unpack(packed: [u8], limit: Memory = max_memory) -> List<u8> {
  var file = List<u8>()
  unpack_into(edit file, packed, limit)
  file
}

// At 40 bytes a block, this has coded blocks before and after a stored one, and a short one.
fn mixed_sample() -> List<u8> { prose(80) + noise(40) + prose(30) }

type Piece = bytes(List<u8>) | words(u8) | run(u8, u8) | everything_again

test "any file comes back, with any memory and block size" (
  pieces: List<Piece>,
  extra: u16,
  step: u8,
) {
  var file = List<u8>()
  for piece in pieces.first_items(5) {
    match piece {
      :bytes(bytes) => file.extend(bytes)
      :words(size) => file.extend(prose(size))
      :run(byte, size) => file.grow_by(size, byte)
      :everything_again => file.append(copy file)
    }
  }

  packed = pack(file, block_size: Int(step) + 1, size: min_memory + extra)
  expect unpack(packed) == file
  expect unpack(as_version_1(packed)) == file
}

test "the proved round trip runs" (version: Version, blocks: List<Block>, next: List<u8>) {
  expect round_trips(Header { version, memory: min_memory }, blocks.first_items(3), Report(), next)
}

test "files that end at or near the edge of a block come back" {
  file = prose(each(0, 1, 99, 100, 101, 200))
  expect unpack(pack(file, block_size: 100)) == file
}

// Returns the size of a file's code, whether or not the archive would use it.
fn coded_size(file: [u8]) -> Size {
  var predictor = Predictor(min_memory), report: Report? = none
  encode_block(edit predictor, edit report, file).size
}

// Only the sizes tell the decoder which it was, so a tie is where the two sides could disagree.
test "a block is stored unless its code is shorter, and comes back either way" {
  (file, code_size, is_stored) =
    each(("aaaaa", 6, true), ("aaaaaa", 6, true), ("aaaaaaa", 6, false))
  expect coded_size(file) == code_size
  expect pack(file).contains(file) == is_stored
  expect unpack(pack(file)) == file.bytes

  // The models have learned from it too, so the next block comes back.
  longer = concat([file, "a".repeat(20)])
  expect unpack(pack(longer, block_size: file.size)) == longer
}

test "a file that overfills the tables comes back" {
  file = noise(20_000) + prose(20_000)
  packed = pack(file, block_size: 10_000)
  expect packed.size < 23_000
  expect unpack(packed) == file
}

test "noise grows by only the headers" {
  expect pack([]).size == 36
  expect pack(noise(3000), block_size: 1000).size == 3000 + 36 + 3 * 20
}

test "an archive with any byte changed is refused, and no wrong byte is written" {
  file = mixed_sample()
  var packed = pack_as(each(:v1, :v2), file, 40), written = List<u8>()
  expect packed.contains(noise(40)) and not packed.contains(prose(40))
  packed[each(0..packed.size)] ^= each(1, 0x80)
  expect unpack_into(edit written, packed) fails BadArchive(_)
  expect file.starts_with(written)
}

test "an archive that's cut short anywhere is refused" {
  packed = pack_as(each(:v1, :v2), mixed_sample(), 40)
  expect unpack(packed[..each(3..packed.size)]) fails BadArchive(:truncated)
}

test "an archive that has lost a whole block is refused" {
  (version, size) = each((Version.v1, 22), (Version.v2, 30))
  packed = pack_as(version, noise(30), 10)
  start = 16 + size * each(0..3)
  expect unpack(concat([packed[..start], packed[start + size..]])) fails BadArchive(:damaged)
}

test "an archive whose blocks are swapped or repeated is refused" {
  (version, size) = each((Version.v1, 22), (Version.v2, 30))
  packed = pack_as(version, noise(30), 10)
  order = [each(0..3), each(0..3), each(0..3)]
  if order == [0, 1, 2] { return }

  var shuffled = copy packed[..16], written = List<u8>()
  for block in order { shuffled.extend(packed[16 + size * block..][..size]) }
  shuffled.extend(packed[16 + size * 3..])
  expect unpack_into(edit written, shuffled) fails BadArchive(:damaged)
  expect noise(30).starts_with(written)
}

// A block of 8 bytes. A sealed one brings the file's CRC-32 to FFFFFFFF, where zeros leave it, so
// many of these files have the same checksum after several blocks.
type Filling = noisy(u64) | sealed(u32) | zeros

fn file_of(fillings: [Filling]) -> List<u8> {
  var file = List<u8>()
  for filling in fillings {
    match filling {
      :noisy(bits) => file.put_le64(bits)
      :sealed(bits) => {
        file.put_le32(bits)
        file.put_le32(~crc32(0, file))
      }
      :zeros => file.put_le64(0)
    }
  }

  file
}

type Mishap = lose(u8) | repeat(u8, u8) | swap(u8, u8)

test "any archive is refused once its blocks are lost, repeated or moved" (
  fillings: List<Filling>,
  mishaps: List<Mishap>,
) {
  file = file_of(fillings.first_items(6))
  parts = pack_apart(file, 8)
  (header, blocks) = (parts[0], parts[1..])
  intact = List.filled_by(blocks.size, number => number)
  var order = copy intact
  for mishap in mishaps.first_items(3) {
    count = order.size
    if count == 0 { break }
    match mishap {
      :lose(at) => _ = order.remove(Int(at) % count)
      :repeat(from, to) => order.insert(Int(to) % (count + 1), order[Int(from) % count])
      :swap(first, second) => order.swap(Int(first) % count, Int(second) % count)
    }
  }

  var packed = copy header, written = List<u8>()
  for number in order { packed.extend(blocks[number]) }
  if order == intact {
    unpack_into(edit written, packed)
  } else {
    expect unpack_into(edit written, packed) fails BadArchive(_)
  }

  // What was written is just the blocks before the first that's out of place.
  var in_place = 0
  while order.get(in_place) == in_place { in_place += 1 }
  expect written == file.first_items(8 * in_place)
}

fn progress_at(position: Size) -> Progress {
  Progress { ..Progress(Header { version: :v2, memory: min_memory }), position }
}

test "blocks on either side of 4 GiB record their whole positions, and come back" {
  start = each(1 << 31, 1 << 32, 1 << 40) - each(0, 5, 10, 20)
  var sender = progress_at(start), receiver = progress_at(start), report: Report? = none
  for number, block in [noise(10), prose(10), List<u8>()] {
    packed = sender.pack(edit report, block)
    expect packed[12..20] == u64(start + 10 * number).le_bytes()

    var source = MemoryInput { rest: packed }
    expect receiver.read_block(count => source.read(count)) == block
  }
}

// Nothing else differs, as when all that was lost or repeated left the checksum as it was.
test "a block that's out of place by just 4 GiB is refused" {
  (made_at, read_at) = each((7, (1 << 32) + 7), ((1 << 32) + 7, 7), (1 << 32, 1 << 33))
  var sender = progress_at(made_at), receiver = progress_at(read_at), report: Report? = none
  packed = sender.pack(edit report, noise(each(0, 10)))
  var source = MemoryInput { rest: packed }
  expect receiver.read_block(count => source.read(count)) fails BadArchive(:damaged)
}

test "bytes after the end are refused" {
  expect unpack(pack_as(each(:v1, :v2), "abc", 10) + [0]) fails BadArchive(:trailing_bytes)
}

test "the caller can limit the memory that an archive asks for" {
  packed = pack("abc", size: 300_000)
  expect unpack(packed, limit: 300_000) == "abc".bytes
  expect unpack(packed, limit: 299_999) fails NeedsMemory { size: 300_000 }
}

test "a made-up payload is refused" (version: Version, payload: List<u8>, extra: u8) {
  position: Size? = if version.has_positions { 0 } else { none }
  header = BlockHeader {
    size: payload.size + 1 + extra,
    payload_size: payload.size,
    checksum: 1,
    position,
  }

  packed = concat([Header { version, memory: min_memory }.encode(), header.encode(), payload])
  match version.subject {
    :file => expect unpack(packed) fails BadArchive(:damaged)
    :folder => expect unpack_folder(packed) fails BadArchive(:damaged)
  }
}

// The "format" row takes up whatever the models aren't credited with, so the total would be right
// even if some bits were never recorded.
test "a report covers every block, and doesn't change the archive" {
  file = prose(3000)
  var source = MemoryInput { rest: file }, packed = List<u8>(), report: Report? = Report()
  sizes = compress(
    min_memory,
    edit report,
    count => source.read(count),
    bytes => packed.extend(bytes),
    1000,
  )
  expect packed == pack(file, block_size: 1000)

  text = (report else panic("it was asked for")).text(sizes.file, sizes.archive)
  expect saved_in_row(text, "total") == 3000 - packed.size

  // Headers take 96 bytes, each block's code ends with 3 or 4 more, and each of 14 rows is rounded.
  expect 96 + 9 - 7 <= -saved_in_row(text, "format") <= 96 + 12 + 7
}

fn saved_in_row(report: Str, title: Str) -> Int {
  row = report.lines().first_where(line => line.starts_with(title)) else panic("no row for {title}")
  cells = row.words().list()
  cells[cells.size - 2].replace(",", "").to_int() else panic("it's a number")
}

// A round trip can't notice a change to the predictions, but it would make every saved archive
// unreadable. If the change is meant, add a version in framing.stet. test/pinned.py expects the
// same archive from the built program, whose vector code the tests don't run.
test "the format hasn't changed" {
  var text = ""
  for line in 1..=3000 { text.add("line {line} of the Table, {line * line % 977}\n") }
  packed = pack(text)
  expect packed.size == 4049 and crc32(0, packed) == 0xe2194d6f

  older = as_version_1(packed)
  expect older.size == 4033 and crc32(0, older) == 0x2b1d286e
}

// Its files take 150 bytes, as `mixed_sample` does.
fn sample_catalog() -> List<u8> {
  forged_catalog([
    folder_entry("a"),
    file_entry("a/b", 40),
    file_entry("c", 70),
    link_entry("d", "a"),
    file_entry("e"),
    file_entry("f", 40),
  ])
}

fn Unpacker.read_file(edit self, start: Size, size: Size, edit source: MemoryInput) -> List<u8> {
  var file = List<u8>()
  while file.size < size {
    file.append(@piece(start + file.size, start + size, n => source.read(n)))
  }

  file
}

// Returns each entry's contents.
fn unpack_folder(packed: [u8]) -> List<List<u8>> {
  var source = MemoryInput { rest: packed }
  var (catalog, unpacker) = open_folder(max_memory, n => source.read(n))
  files = catalog.items.map(item => unpacker.read_file(item.start, item.entry.size(), edit source))
  unpacker.finish(n => source.read(n))
  files
}

test "a folder's files come back, wherever its blocks end" {
  contents = mixed_sample()
  files = unpack_folder(pack(contents, each(1, 7, 40, 41, 1000), catalog: sample_catalog()))
  expect files.map(file => Int(file.size)) == [0, 40, 70, 0, 0, 40] and files.join([]) == contents
}

test "the catalog and a single file need no block after their own" {
  contents = mixed_sample()
  parts = pack_apart(contents, 40, catalog: sample_catalog())
  packed = parts.join([])
  var source = MemoryInput { rest: packed }
  var (catalog, unpacker) = open_folder(max_memory, n => source.read(n))
  expect catalog.encode() == sample_catalog() and source.rest == parts.last_items(5).join([])

  (start, size, blocks_left) = each((0, 40, 4), (40, 70, 2), (110, 40, 1))
  expect unpacker.read_file(start, size, edit source) == contents[start..][..size]
  expect source.rest == parts.last_items(blocks_left).join([])
}

test "a folder's archive is refused with any byte changed, cut off or added" {
  var packed = pack(mixed_sample(), 100, catalog: sample_catalog())
  at = each(0..=packed.size)
  if at == packed.size {
    expect unpack_folder(packed + [0]) fails BadArchive(:trailing_bytes)
    return
  }

  expect unpack_folder(packed[..at]) fails BadArchive(_)
  packed[at] ^= 1
  expect unpack_folder(packed) fails BadArchive(_)
}

test "contents that are shorter or longer than the catalog says are refused" {
  packed = pack(prose(each(0, 149, 151)), each(40, 50), catalog: sample_catalog())
  expect unpack_folder(packed) fails BadArchive(:damaged)
}

test "a file's archive and a folder's aren't taken for each other" {
  expect unpack_folder(pack(forged_catalog([]))) fails WrongSubject { found: :file, .. }
  expect unpack(pack([], 40, catalog: forged_catalog([]))) fails WrongSubject { found: :folder, .. }
}
