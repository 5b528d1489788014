// What an archive records of one file, folder or link. Numbers are little-endian.
//
// An entry
//   1 byte    its kind: f, d or l
//   10 bytes  its attributes: 2 for the permission bits, and 8 for the time, which has a sign
//   8 bytes   the size of the file or of the link's target, or 0 for a folder
//   8 bytes   the size of its path
//   the rest  the path, and then a link's target
import ./framing { BadArchive }

// These are Linux's limits.
pub const max_name_size = 255
pub const max_target_size = 4095

pub const attributes_size = 10
const fields_size = 27

pub type PermissionBits = Int where 0 <= it <= 0o777

// Seconds since 1970. A restore can only set these, which go from late 1684 to early 2255.
pub type Seconds = Int where -9_000_000_000 < it < 9_000_000_000

pub data Attributes { mode: PermissionBits, modified: Seconds }

pub type Kind = file(size: Size) | folder | link(target: List<u8>)

// The path is relative to the archive's folder. A link's attributes aren't used.
pub data Entry { path: List<u8>, kind: Kind, attributes: Attributes }

// How many of the archive's bytes of contents are this entry's.
pub fn Entry.size(self) -> Size {
  if @kind is :file(size) { size } else { 0 }
}

pub fn Attributes.encode(self) -> List<u8> {
  var bytes = List<u8>()
  bytes.put_le16(u16(@mode))
  bytes.put_le64(u64.wrap(@modified))
  bytes
}

pub fn Attributes.decode(bytes: [u8]) -> Attributes fails BadArchive {
  if bytes.size != attributes_size { fail :damaged }
  mode = PermissionBits.of(bytes.load_le16(0)) else fail :damaged
  modified = Seconds.of(Int.wrap(bytes.load_le64(2))) else fail :damaged
  Attributes { mode, modified }
}

pub fn Entry.encode(self) -> List<u8> {
  match @kind {
    :file(size) => @encode_up_to_target('f', size)
    :folder => @encode_up_to_target('d', 0)
    :link(target) => @encode_up_to_target('l', target.size) + target
  }
}

fn Entry.encode_up_to_target(self, letter: u8, size: Size) -> List<u8> {
  var bytes: List<u8> = [letter]
  bytes.extend(@attributes.encode())
  bytes.put_le64(u64(size))
  bytes.put_le64(u64(@path.size))
  bytes.extend(@path)
  bytes
}

// `read(n)` returns the next n bytes, or fails. It's never asked for more than an entry may need,
// so a forged size can't take up memory.
pub fn Entry.decode<E>(
  max_path_size: Int,
  read: fn(Size) -> List<u8> fails E | BadArchive,
) -> Entry {
  fields = read(fields_size)
  if fields.size != fields_size { fail BadArchive.damaged }
  attributes = Attributes.decode(fields[1..11])
  size = Size.of(fields.load_le64(11)) else fail BadArchive.damaged
  path_size = Size.of(fields.load_le64(19)) else fail BadArchive.damaged
  if path_size > max_path_size { fail BadArchive.damaged }

  path = read(path_size)
  kind: Kind = match fields[0] {
    'f' => :file(size)
    'd' if size == 0 => :folder
    'l' if size <= max_target_size => :link(read(size))
    else => fail BadArchive.damaged
  }

  Entry { path, kind, attributes }
}

// An entry reads back as it was written, and reading stops at its end, whatever comes `next`. This
// isn't part of the built program.
pub fn reads_back(entry: Entry, next: [u8]) -> Bool {
  require if entry.kind is :link(target) { target.size <= max_target_size }
  claim result

  input = entry.encode() + next
  var source = StrictInput { rest: input }
  decoded = Entry.decode(entry.path.size, count => source.read(count)) catch _ { return false }
  decoded == entry and source.rest == next
}

// An input that's held in memory, and that fails if it's asked for more than it has.
type StrictInput { rest: [u8] }

fn StrictInput.read(edit self, count: Size) -> List<u8> fails BadArchive {
  if count > @rest.size { fail :truncated }
  piece = copy @rest[..count]
  @rest = @rest[count..]
  piece
}
