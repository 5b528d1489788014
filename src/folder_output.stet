// Restores from a folder's archive.
part of main

// An archive that's been read as far as its files' contents.
type Packed { input: Input, unpacker: archive.Unpacker }

fn Packed.piece(edit self, start: Size, end: Size) -> List<u8> {
  @unpacker.piece(start, end, count => @input.read(count))
}

fn Packed.copy_file(edit self, item: Item, write: fn([u8]) fails io.Error) {
  var at: Size = item.start
  while at < item.end() {
    piece = @piece(at, item.end())
    write(piece)
    at += piece.size
  }
}

fn Packed.finish(edit self) { @unpacker.finish(count => @input.read(count)) }

fn decompress_folder(take input: Input, output: Output, options: Decompress) {
  source = input.source()
  (catalog, unpacker) = archive.open_folder(options.max_memory.size, count => input.read(count))
  var packed = Packed { input, unpacker }
  only = options.only else return write_folder(
    output.path,
    source.access,
    catalog.top,
    catalog.items,
    edit packed,
    :whole_archive,
  )

  item = find_listed(catalog, only.text())
  attributes = item.entry.attributes
  match item.entry.kind {
    :link(_) => fail BadChoice.link
    :folder => {
      below = catalog.below(item.entry.path)
      write_folder(output.path, source.access, attributes, below, edit packed, :part)
    }
    :file(_) => {
      write_output(source, output, write => packed.copy_file(item, write), restored: attributes)
    }
  }
}

table BadChoice | message: Str {
  unlisted      | "--only names a path that the archive doesn't list"
  link          | "--only names a link, and not a file or a folder"
}

fn find_listed(catalog: Catalog, argument: Str) -> Item {
  spelling = system.raw_name_bytes(argument)
  catalog.items.first_where(item => listing.spelled(item.entry.path).bytes == spelling)
    else fail BadChoice.unlisted
}

// A part stops reading once it has its files.
type Extent = whole_archive | part

// Makes a new folder, whole or not at all. Until then it's in one that only this user can enter.
fn write_folder(
  named: Path?,
  access: Access,
  top: Attributes,
  items: [Item],
  edit packed: Packed,
  extent: Extent,
) {
  // Whatever the archive holds, it's only given to one save, which can't replace anything.
  claim never uses files except [files.read, try_disk, file_trees.save_tree_preserving]
  claim before file_trees.save_tree_preserving(saved, options, _, _, _) {
    named is some(path)
      and saved.bytes == path.bytes
      and not options.replace_target
      and not options.allow_empty_target
  }

  output = named else fail BadOutput.folder_to_stream
  if io.exists(output) { fail BadOutput.folder_exists }

  // A umask such as 177 would shut this run out of the folders that it makes.
  _ = ProcessControl.umask(0o077)
  disk = try_disk(output)
  var mode: privacy.Mode = disk.fixed_mode else top.mode
  for limit in access.usual_limits() {
    mode = privacy.narrowed_folder_mode(Permissions { mode, group: disk.group }, limit)
  }

  if disk.fixed_mode is some(fixed) and fixed & 0o055 != mode & 0o055 { fail BadOutput.too_open }

  keep = file_trees.Preserve { modes: disk.fixed_mode is none }
  var has_begun = false, next: Size = 0, at: Size = 0, end: Size = 0
  untimed = file_trees.save_tree_preserving(output, tree_options(), keep, none, (_, edit bytes) => {
    if not replace(edit has_begun, true) {
      // The save has made the top folder already.
      return :folder("", EntryMetadata {
        mode: mode & 0o777,
        modified: top.modified,
        is_duplicate: true,
      })
    }

    if at < end {
      piece = packed.piece(at, end)
      at += piece.size
      bytes.append(piece)
      return :bytes
    }

    item = items.get(next) else {
      if extent is :whole_archive { packed.finish() }
      return :done
    }

    (next, at, end) = (next + 1, item.start, item.end())
    step_for(item.entry)
  })

  for name in untimed { warn_of_time("{output.display()}/{name}") }
}

// The catalog has checked the entries, so there are no more limits here.
fn tree_options() -> system.TreeOptions {
  system.TreeOptions {
    max_total_bytes: Size.largest(),
    max_entries: Size.largest(),
    max_name_bytes: Size.largest(),
    max_depth: Size.largest(),
    special_files: :inside_links_or_reject,
    allow_control_chars: true,
  }.any_links()
}

fn step_for(entry: Entry) -> system.UnpackStep {
  name = system.decode_file_name(entry.path)
  kept = EntryMetadata { mode: entry.attributes.mode, modified: entry.attributes.modified }
  match entry.kind {
    :file(_) => :file(name, kept)
    :folder => :folder(name, kept)
    :link(target) => :link(name, system.decode_file_name(target), EntryMetadata {})
  }
}

// What a disk gives to new files and folders in some place. Some, such as FAT, choose the mode too.
data NewFiles { group: Int, fixed_mode: privacy.Mode? }

// Finds that out from an empty draft of the output, which it then removes.
fn try_disk(output: Path) -> NewFiles {
  claim Disk.publish never called

  // A disk that chooses the mode would let the owner write, too.
  asked = 0o500
  folder = open_folder_of(output)
  draft = create_draft(folder, output, :nothing, asked)
  details = discard_on_failure(draft, () => file_details.metadata_of(draft))
  unlink_draft(draft)
  if details.mode & ~asked == 0 { return NewFiles { group: details.group, fixed_mode: none } }

  // Its folders may have another mode than its files.
  NewFiles {
    group: details.group,
    fixed_mode: details.mode | file_details.metadata_of(folder).mode,
  }
}
