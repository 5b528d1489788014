// A folder's entries, in the order that they're listed. Both the compressor and the decompressor
// build theirs with `add`, so what one accepts the other does too.
//
// In an archive
//   10 bytes  the folder's own attributes
//   8 bytes   the number of entries, little-endian
//   the rest  the entries, as entries.stet has them
import ./entries { Attributes, Entry, attributes_size, max_name_size, max_target_size }
import ./framing { BadArchive }

// The files' contents follow one another, and `start` is how many bytes come before this entry's.
pub data Item { entry: Entry, start: Size }

pub fn Item.end(self) -> Size { @start + @entry.size() }

pub type Catalog {
  pub readonly top: Attributes,
  pub readonly items: List<Item> = [],
  pub readonly contents_size: Size = 0,
  places: Map<List<u8>, Size> = Map(),  // Where each path is in `items`.
}

pub table Flaw | message: Str {
  bad_name     | "its name isn't a file's name"
  long_name    | "its name is over 255 bytes, so it couldn't be restored"
  reserved     | "its name is that of an unfinished restore, so it couldn't be restored"
  bad_target   | "its target is empty or over 4,095 bytes, so it couldn't be restored"
  repeated     | "it's listed twice"
  no_folder    | "it isn't in a folder"
  out_of_order | "it's out of order"
  too_large    | "the files add up to over 2^56 bytes"
}

// A restore builds its tree in a folder whose name starts like this, and won't create another.
const reserved_prefix = ".partial-tree-"

pub fn Catalog.new(top: Attributes) -> Catalog { Catalog { top } }

pub fn Catalog.find(self, path: [u8]) -> read Item? { @items[try @places.get(path)] }

// Returns all that's below one of its folders, with paths that are relative to that.
pub fn Catalog.below(self, folder: [u8]) -> List<Item> {
  prefix = concat([folder, "/"])
  @items.filter_map(item => item.without_prefix(prefix))
}

fn Item.without_prefix(self, prefix: [u8]) -> Item? {
  Item { ..self, entry: Entry { ..@entry, path: try @entry.path.strip_prefix(prefix) } }
}

pub fn Catalog.add(edit self, take entry: Entry) fails Flaw {
  slash = entry.path.find_last('/')
  check_name(if slash is some(at) { entry.path[at + 1..] } else { entry.path[..] })
  if entry.kind is :link(target) and not is_target(target) { fail :bad_target }

  if @places.has(entry.path) { fail :repeated }
  if slash is some(at) {
    parent = @find(entry.path[..at]) else fail :no_folder
    if parent.entry.kind is not :folder { fail :no_folder }
  }

  if @items.last() is some(last) and not comes_before(last.entry.path, entry.path) {
    fail :out_of_order
  }

  start = @contents_size
  @contents_size = Size.of(start + entry.size()) else fail :too_large
  @places[entry.path] = @items.size
  @items.push(Item { entry, start })
}

fn check_name(name: [u8]) fails Flaw {
  if name.is_empty() or name == ".".bytes or name == "..".bytes or name.has(0) { fail :bad_name }
  if name.size > max_name_size { fail :long_name }
  if name.first_items(reserved_prefix.size).equals_no_case_ascii(reserved_prefix) { fail :reserved }
}

fn is_target(target: [u8]) -> Bool { 1 <= target.size <= max_target_size and not target.has(0) }

// A slash counts as the lowest byte, so that a folder's contents directly follow it.
fn comes_before(first: [u8], second: [u8]) -> Bool {
  first.replace("/", [0]) < second.replace("/", [0])
}

pub fn Catalog.encode(self) -> List<u8> {
  var bytes = @top.encode()
  bytes.put_le64(u64(@items.size))
  for item in @items { bytes.append(item.entry.encode()) }
  bytes
}

// `read(n)` returns the next n bytes, or fails.
pub fn Catalog.decode<E>(read: fn(Size) -> List<u8> fails E | BadArchive) -> Catalog {
  var catalog = Catalog(Attributes.decode(read(attributes_size)))
  count = Size.of(read(8).le64(0) else fail BadArchive.damaged) else fail BadArchive.damaged

  // A path has at most one more name than the one before it.
  var last_size: Size = 0
  for _ in 0..count {
    entry = Entry.decode(last_size + 1 + max_name_size, read)
    last_size = entry.path.size
    catalog.add(entry) catch _ { fail BadArchive.damaged }
  }

  catalog
}
