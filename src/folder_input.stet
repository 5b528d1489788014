// Compresses a folder. Its catalog comes first in the archive, so the folder is surveyed before any
// file is read, and again afterward, to see what has changed.
part of main

// These are all reported, so that one run finds everything that's in the way.
data BadInput { problems: List<Text> }

// Refuses an output whose name is inside the folder. It may also be in there by a hard link, or by
// the shell's `>`, so this returns what has that name now, for a survey to look out for.
fn check_outside(folder: Path, output: Path?, force: Bool) -> unix.Metadata? {
  if output is some(named) and not is_descriptor(named) {
    destination = if force { file_details.resolve_link(named) } else { named }
    if io.is_within(destination, folder) { fail BadOutput.inside }
  }

  file_details.metadata(output else "/dev/stdout", follow: true)
}

// What's in a folder.
type Survey {
  catalog: Catalog,
  removes: Bool,
  stamps: Map<Text, Stamp> = Map(),        // For --remove, each entry's, in the catalog's order.
  first_names: Map<Stamp, Text> = Map(),   // For --remove, the first path of each hard-linked file.
  limits: Map<Permissions, Text> = Map(),  // What the archive is narrowed by, and a path for each.
  skipped: Set<Text> = Set(),              // A message for each entry that's left out.
  problems: List<Text> = [],
}

// Without --remove, a later survey only names what isn't `archived`, so nothing new can fail it.
fn Survey.of(
  top: io.Folder,
  output: unix.Metadata?,
  removes: Bool,
  archived: read Catalog? = none,
) -> Survey {
  details = file_details.metadata_of(top)
  attributes = attributes_of(details) else fail BadInput { problems: [about(top, "", bad_time)] }
  var survey = Survey { catalog: Catalog(attributes), removes }
  survey.limits[limit_of(details)] = ""

  var waiting = paths_in(top, "").reversed()
  while waiting.pop() is some(path) {
    stop_if_canceled(top.name)
    if not removes and archived is some(held) and held.find(system.raw_name_bytes(path)) is none {
      waiting.append(survey.pass_over(top, path).reversed())
      continue
    }

    waiting.append(survey.visit(top, path, output).reversed()) catch io.Error(failure) {
      survey.problems.push("{failure}")
    }
  }

  if not survey.problems.is_empty() { fail BadInput { problems: survey.problems } }
  survey
}

// Records one entry, and returns the paths in it if it's a folder.
fn Survey.visit(edit self, top: io.Folder, path: Str, output: unix.Metadata?) -> List<Text> {
  details = file_details.metadata_in(top, path) else fail top.error(path, :missing)
  kind: Kind = match details.kind {
    :file => :file(details.size)
    :folder => :folder
    :link => :link(file_details.link_target_in(top, path))
    _ if @removes => {
      @problems.push(about(top, path, "it isn't a file, a folder or a link, and {skips_nothing}"))
      return []
    }
    else => {
      @skipped.add(about(top, path, skipped_as_special))
      return []
    }
  }

  if output is some(other) and details.is_same_file(other) { fail BadOutput.inside }

  // It's better to find an unreadable file now than minutes from now.
  if kind is :file(_) { _ = top.open(path) }
  if kind is not :link(_) { @limits[limit_of(details)] = path }

  attributes = attributes_of(details) else {
    @problems.push(about(top, path, bad_time))
    return []
  }

  @catalog.add(Entry { path: system.raw_name_bytes(path), kind, attributes }) catch flaw {
    @problems.push(about(top, path, flaw.message))
    return []
  }

  if @removes {
    stamp = Stamp.of(details)
    @stamps[path] = stamp
    if kind is not :folder and details.links > 1 { _ = @first_names.get_or_insert(stamp, path) }
    obstacle = top.with_parent(path, (folder, name) => {
      obstacle_to_removing(folder.handle, system.raw_name_bytes(name), details)
    })

    if obstacle is some(why) {
      @problems.push(about(top, path, why))
      return []
    }
  }

  if details.kind is :folder { paths_in(top, path) } else { [] }
}

// Names one entry as skipped, and returns the paths in it if it's a folder that can be listed. It
// doesn't matter if it can't be looked at, or is gone again.
fn Survey.pass_over(edit self, top: io.Folder, path: Str) -> List<Text> {
  kind = file_details.metadata_in(top, path)?.kind catch _ { none }
  is_special = kind is some(known) and known is not :file | :folder | :link
  @skipped.add(about(top, path, if is_special { skipped_as_special } else { skipped_as_new }))
  if kind is not some(:folder) { return [] }
  paths_in(top, path) catch _ { [] }
}

// They're sorted by their bytes. Their text sorts differently if it isn't UTF-8.
fn paths_in(top: io.Folder, path: Str) -> List<Text> {
  names = top.list_names(path).map(name => system.raw_name_bytes(name)).sorted()
  prefix: Text = if path.is_empty() { "" } else { "{path}/" }
  names.map(name => prefix + system.decode_file_name(name))
}

const skipped_as_special = "skipped, since it isn't a file, a folder or a link"
const skipped_as_new = "skipped, since it appeared during the run"
const skips_nothing = "--remove skips nothing"
const bad_time = "its time is before 1685 or after 2254, so it couldn't be restored"

// Returns none if the time is out of range. A link's isn't kept.
fn attributes_of(details: unix.Metadata) -> Attributes? {
  seconds = if details.kind is :link { 0 } else { details.modified.seconds }
  Attributes { mode: details.mode & 0o777, modified: try entries.Seconds.of(seconds) }
}

fn limit_of(details: unix.Metadata) -> Permissions {
  own = Permissions.of(details)
  if details.kind is :folder { privacy.limit_of_folder(own) } else { own }
}

fn about(top: io.Folder, path: Str, remark: Str) -> Text { "\"{top.name_of(path)}\": {remark}" }

fn Survey.access(self) -> Access { :folder(@limits.keys()) }

// Whether an archive that's been narrowed by this survey is private enough for `limit` too.
fn Survey.covers(self, limit: Permissions) -> Bool {
  @limits.any((known, _) => privacy.is_within(known, limit))
}

// Fails if an entry has another size, kind or target in the later survey, or is too private for the
// archive now. Names each one that's new. With --remove, that fails too, as does a new stamp.
fn Survey.compare(self, top: io.Folder, later: Survey) {
  var problems = List<Text>()
  for path, stamp in later.stamps {
    if @stamps.get(path) is some(earlier) {
      if stamp != earlier { problems.push("{top.error(path, :changed)}") }
    } else {
      problems.push(about(top, path, "it appeared during the run, and {skips_nothing}"))
    }
  }

  if not problems.is_empty() { fail BadInput { problems } }

  for limit, path in later.limits {
    if not @covers(limit) { fail top.error(path, :changed) }
  }

  for item in later.catalog.items {
    if @catalog.find(item.entry.path) is some(earlier) and earlier.entry.kind != item.entry.kind {
      fail top.error(system.decode_file_name(item.entry.path), :changed)
    }
  }

  for message in later.skipped.difference(@skipped) { warn(message) }
}

// Reads a survey's files as one stream. It's `offset` bytes into item number `item`.
type Contents { item: Size = 0, offset: Size = 0, opened: (io.File, Watch)? = none }

// Returns the next `count` bytes, or fewer after the last file.
fn Contents.read(edit self, top: io.Folder, survey: Survey, count: Size) -> List<u8> {
  var bytes = List<u8>()
  while bytes.size < count and survey.catalog.items.get(@item) is some(item) {
    stop_if_canceled(top.name)
    if item.entry.kind is :file(size) {
      path = system.decode_file_name(item.entry.path)
      (file, watch) = @opened.take() else open_watched_in(top, path)
      wanted = min(count - bytes.size, size - @offset)

      // The catalog has given its size already, so it can't have shrunk, even before its watch.
      bytes.append(file.read_exact(@offset, wanted) else fail file.error(:changed))

      details = file_details.metadata_of(file)
      watch.check(file.name, details)

      // The archive's mode is settled too, so what's now too private for it can't go in.
      if not survey.covers(limit_of(details)) { fail file.error(:changed) }

      // With --remove, it has to be the very file that's going to be removed.
      if survey.stamps.get(path) is some(stamp) and not stamp.matches(details) {
        fail file.error(:changed)
      }

      @offset += wanted
      if @offset < size {
        @opened = (file, watch)
        break
      }

      // Nor can it hold more than the catalog says, since the rest would be left out.
      if file.read_exact(size, 1) is not none { fail file.error(:changed) }
    }

    @item += 1
    @offset = 0
  }

  bytes
}

fn open_watched_in(top: io.Folder, path: Str) -> (io.File, Watch) {
  file = top.open(path)
  watch = Watch.of(file_details.metadata_of(file))
  (file, watch)
}
