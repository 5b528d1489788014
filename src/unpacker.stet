// Reads a folder's archive: its catalog, and then as much of its files as the caller wants.
part of archive

// It reads a block only when one of that block's bytes is needed, or a later one's.
pub type Unpacker {
  progress: Progress,
  block: List<u8> = [],
  used: Size = 0,      // How many of the block's bytes have been returned or skipped.
  position: Size = 0,  // The same, for the files' contents.
}

pub fn open_folder<E>(limit: Memory, read: fn(Size) -> List<u8> fails E) -> (Catalog, Unpacker) {
  var unpacker = Unpacker { progress: read_header(limit, :folder, read) }
  catalog = Catalog.decode(count => unpacker.read_exactly(count, read))
  (catalog, unpacker)
}

// Returns at least one byte of the files' contents, from `start` and before `end`. It can't go
// back.
pub fn Unpacker.piece<E>(
  edit self,
  start: Size,
  end: Size,
  read: fn(Size) -> List<u8> fails E,
) -> List<u8> {
  require @position <= start < end

  // The models have to learn from what's skipped.
  while @position < start { @position += @read_some(start - @position, read).size }
  piece = @read_some(end - start, read)
  @position += piece.size
  piece
}

// Call this after the last file. It fails unless the archive ends just there.
pub fn Unpacker.finish<E>(edit self, read: fn(Size) -> List<u8> fails E) {
  claim if succeeds { last Progress.read_block returned block and block.is_empty() }

  if @used < @block.size { fail BadArchive.damaged }
  if not @progress.read_block(read).is_empty() { fail BadArchive.damaged }
  if not read(1).is_empty() { fail BadArchive.trailing_bytes }
}

fn Unpacker.read_some<E>(edit self, most: Size, read: fn(Size) -> List<u8> fails E) -> List<u8> {
  if @used == @block.size {
    @block = @progress.read_block(read)
    @used = 0
    if @block.is_empty() { fail BadArchive.damaged }
  }

  piece = copy @block[@used..].first_items(most)
  @used += piece.size
  piece
}

fn Unpacker.read_exactly<E>(
  edit self,
  count: Size,
  read: fn(Size) -> List<u8> fails E,
) -> List<u8> {
  var bytes = List<u8>()
  while bytes.size < count { bytes.append(@read_some(count - bytes.size, read)) }
  bytes
}
