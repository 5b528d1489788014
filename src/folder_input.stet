// Reads a folder for its archive. The catalog comes first there, so the folder is surveyed before
// any file is read, and again afterward, to see what has changed.
part of main

// Refuses an output whose name is inside the folder. It may also be in there by a hard link, or by
// the shell's `>`, so this returns what has that name now, for a survey to look out for.
fn check_outside(folder: Path, output: Output) -> unix.Metadata? {
  if output.path is some(named) and not is_descriptor(named) {
    destination = if output.force { file_details.resolve_link(named) } else { named }
    if io.is_within(destination, folder) { fail BadOutput.inside }
  }

  file_details.metadata(output.path else "/dev/stdout", follow: true)
}

// What a run without --remove finds at its start. It has a message for each entry that's left out.
type FirstLook { survey: Survey, skipped: Set<Text> }

const skipped_as_special = "skipped, since it isn't a file, a folder or a link"
const skipped_as_new = "skipped, since it appeared during the run"

fn first_look(top: io.Folder, output: unix.Metadata?) -> FirstLook {
  var survey = Survey(top), skipped = Set<Text>()
  walk(top, path => add_or_skip(top, path, output, edit survey, edit skipped))
  for message in skipped { warn(message) }
  FirstLook { survey, skipped }
}

// Fails if an entry that's in the archive has changed. Any other is only named, so nothing new can
// fail the run.
fn last_look(top: io.Folder, output: unix.Metadata?, first: FirstLook) {
  var later = Survey(top), skipped = Set<Text>()
  walk(top, path => if first.survey.catalog.find(system.raw_name_bytes(path)) is none {
    pass_over(top, path, edit skipped)
  } else {
    add_or_skip(top, path, output, edit later, edit skipped)
  })

  first.survey.compare(top, later)
  for message in skipped.difference(first.skipped) { warn(message) }
}

// Returns the paths in the entry, if it's a folder.
fn add_or_skip(
  top: io.Folder,
  path: Str,
  output: unix.Metadata?,
  edit survey: Survey,
  edit skipped: Set<Text>,
) -> List<Text> {
  details = survey.add(top, path, output) else {
    skipped.add(about(top, path, skipped_as_special))
    return []
  }

  if details.kind is :folder { paths_in(top, path) } else { [] }
}

// Names one entry as skipped, and returns the paths in it if it's a folder that can be listed. It
// doesn't matter if it can't be looked at, or is gone again.
fn pass_over(top: io.Folder, path: Str, edit skipped: Set<Text>) -> List<Text> {
  kind = file_details.metadata_in(top, path)?.kind catch _ { none }
  is_special = kind is some(known) and known is not :file | :folder | :link
  skipped.add(about(top, path, if is_special { skipped_as_special } else { skipped_as_new }))
  if kind is not some(:folder) { return [] }
  paths_in(top, path) catch _ { [] }
}

// Reads a survey's files as one stream. It's `offset` bytes into item number `item`.
type Contents { item: Size = 0, offset: Size = 0, opened: (io.File, Watch)? = none }

// Returns the next `count` bytes, or fewer after the last file. `is_untouched` is given a file's
// path and details after each read, for a run that has to be stricter than this is.
fn Contents.read(
  edit self,
  top: io.Folder,
  survey: Survey,
  count: Size,
  is_untouched: fn(Str, unix.Metadata) -> Bool,
) -> List<u8> {
  var bytes = List<u8>()
  while bytes.size < count and survey.catalog.items.get(@item) is some(item) {
    stop_if_canceled(top.name)
    if item.entry.kind is :file(size) {
      path = system.decode_file_name(item.entry.path)
      (file, watch) = @opened.take() else open_watched_in(top, path)
      wanted = min(count - bytes.size, size - @offset)

      // The catalog has given its size already, so it can't have shrunk, even before its watch.
      bytes.append(file.read_exact(@offset, wanted) else fail file.error(:changed))

      details = file_details.metadata_of(file)
      watch.check(file.name, details)
      if not is_untouched(path, details) { fail file.error(:changed) }

      // The archive's mode is settled too, so what's now too private for it can't go in.
      if not survey.covers(limit_of(details)) { fail file.error(:changed) }

      @offset += wanted
      if @offset < size {
        @opened = (file, watch)
        break
      }

      // Nor can it hold more than the catalog says, since the rest would be left out.
      if file.read_exact(size, 1) is not none { fail file.error(:changed) }
    }

    @item += 1
    @offset = 0
  }

  bytes
}

fn open_watched_in(top: io.Folder, path: Str) -> (io.File, Watch) {
  file = top.open(path)
  watch = Watch.of(file_details.metadata_of(file))
  (file, watch)
}
