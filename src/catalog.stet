// A folder's entries, in the order that they're listed. Both the compressor and the decompressor
// build theirs with `add`, so what one accepts the other does too.
//
// In an archive
//   10 bytes  the folder's own attributes
//   8 bytes   the number of entries, little-endian
//   the rest  the entries, as entries.stet has them
import ./entries { Attributes, Entry, attributes_size, max_name_size, max_target_size }
import ./framing { BadArchive }

// The files' contents follow one another, and `start` is how many bytes come before this entry's.
pub data Item { entry: Entry, start: Size }

pub fn Item.end(self) -> Size { @start + @entry.size() }

pub type Catalog {
  pub readonly top: Attributes,
  pub readonly items: List<Item> = [],
  pub readonly contents_size: Size = 0,
  places: Map<List<u8>, Size> = Map(),  // Where each path is in `items`.
}
  // Each path has one place, so none is repeated.
  claim every at, item in @items { @places.get(item.entry.path) == at }
  claim every path, at in @places { at < @items.size and @items[at].entry.path == path }

  // No path can lead out of the folder, by its spelling or by way of a link.
  claim every item in @items { stays_inside(item.entry.path) }
  claim every item in @items {
    every at, byte in item.entry.path {
      if byte == '/' { is_folder_in(@items, @places, item.entry.path[..at]) }
    }
  }

  // Each file's contents start where the last one's end.
  claim every at, item in @items { item.start == end_of(@items[..at]) }
  claim @contents_size == end_of(@items)

// Whether a path has no NUL, and no part that's empty, . or .., which rules out an absolute one.
spec fn stays_inside(path: [u8]) -> Bool {
  (every byte in path { byte != 0 }) and every at in 0..=path.size {
    if at == 0 or path[at - 1] == '/' {
      not ends_part(path, at)
        and not (path[at] == '.' and ends_part(path, at + 1))
        and not (path[at] == '.' and path[at + 1] == '.' and ends_part(path, at + 2))
    }
  }
}

spec fn ends_part(path: [u8], at: Int) -> Bool { not (0 <= at < path.size) or path[at] == '/' }

spec fn is_folder_in(items: [Item], places: Map<List<u8>, Size>, path: [u8]) -> Bool {
  places.get(path) is some(at) and at < items.size and items[at].entry.kind is :folder
}

spec fn end_of(items: [Item]) -> Int {
  last = items.last() else return 0
  if last.entry.kind is :file(size) { last.start + size } else { last.start }
}

pub table Flaw | message: Str {
  bad_name     | "its name isn't a file's name"
  long_name    | "its name is over 255 bytes, so it couldn't be restored"
  reserved     | "its name is that of an unfinished restore, so it couldn't be restored"
  bad_target   | "its target is empty or over 4,095 bytes, so it couldn't be restored"
  repeated     | "it's listed twice"
  no_folder    | "it isn't in a folder"
  out_of_order | "it's out of order"
  too_large    | "the files add up to over 2^56 bytes"
}

// A restore builds its tree in a folder whose name starts like this, and won't create another.
const reserved_prefix = ".partial-tree-"

pub fn Catalog.new(top: Attributes) -> Catalog { Catalog { top } }

pub fn Catalog.find(self, path: [u8]) -> read Item? { @items[try @places.get(path)] }

// Returns all that's below one of its folders, with paths that are relative to that.
pub fn Catalog.below(self, folder: [u8]) -> List<Item> {
  // Nothing is left out, and nothing else is added.
  claim every item in @items {
    if item.entry.path.starts_with(folder + ['/']) {
      any part in result { is_moved(part, folder, item) }
    }
  }

  claim every part in result {
    any item in @items { is_moved(part, folder, item) }
  }

  prefix = folder + ['/']
  @items.filter_map(item => item.without_prefix(prefix))
}

// Whether `part` is `item` as it's seen from `folder`, with the same contents and attributes.
spec fn is_moved(part: Item, folder: [u8], item: Item) -> Bool {
  item.entry.path == folder + ['/'] + part.entry.path
    and part.entry.kind == item.entry.kind
    and part.entry.attributes == item.entry.attributes
    and part.start == item.start
}

fn Item.without_prefix(self, prefix: [u8]) -> Item? {
  Item { ..self, entry: Entry { ..@entry, path: try @entry.path.strip_prefix(prefix) } }
}

pub fn Catalog.add(edit self, take entry: Entry) fails Flaw {
  claim if succeeds {
    @items == old @items + [Item { entry: old entry, start: old @contents_size }]
  }

  slash = entry.path.find_last('/')
  check_name(if slash is some(at) { entry.path[at + 1..] } else { entry.path[..] })
  if entry.kind is :link(target) and not is_target(target) { fail :bad_target }

  if @places.has(entry.path) { fail :repeated }
  if slash is some(at) {
    parent = @find(entry.path[..at]) else fail :no_folder
    if parent.entry.kind is not :folder { fail :no_folder }
  }

  if @items.last() is some(last) and not comes_before(last.entry.path, entry.path) {
    fail :out_of_order
  }

  start = @contents_size
  @contents_size = Size.of(start + entry.size()) else fail :too_large
  @places[entry.path] = @items.size
  @items.push(Item { entry, start })
}

fn check_name(name: [u8]) fails Flaw {
  if name.is_empty() or name == ".".bytes or name == "..".bytes or name.has(0) { fail :bad_name }
  if name.size > max_name_size { fail :long_name }
  if name.first_items(reserved_prefix.size).equals_no_case_ascii(reserved_prefix) { fail :reserved }
}

fn is_target(target: [u8]) -> Bool { 1 <= target.size <= max_target_size and not target.has(0) }

// A slash counts as the lowest byte, so that a folder's contents directly follow it.
fn comes_before(first: [u8], second: [u8]) -> Bool {
  first.replace("/", [0]) < second.replace("/", [0])
}

pub fn Catalog.encode(self) -> List<u8> {
  var bytes = @top.encode()
  bytes.put_le64(u64(@items.size))
  for item in @items { bytes.append(item.entry.encode()) }
  bytes
}

// `read(n)` returns the next n bytes, or fails.
pub fn Catalog.decode<E>(read: fn(Size) -> List<u8> fails E | BadArchive) -> Catalog {
  var catalog = Catalog(Attributes.decode(read(attributes_size)))
  count = Size.of(read(8).le64(0) else fail BadArchive.damaged) else fail BadArchive.damaged

  // A path has at most one more name than the one before it.
  var last_size: Size = 0
  for _ in 0..count {
    entry = Entry.decode(last_size + 1 + max_name_size, read)
    last_size = entry.path.size
    catalog.add(entry) catch _ { fail BadArchive.damaged }
  }

  catalog
}
