// Finds what's in a folder. folder_input.stet and inventory.stet each look at one with these.
part of main

// These are all reported, so that one run finds everything that's in the way.
data BadInput { problems: List<Text> }

// One of those problems, which doesn't stop a walk.
data BadEntry { remark: Text }

// Calls `visit` with each path below `top`, in the catalog's order. It returns the paths in that
// entry, to have them visited next.
fn walk(top: io.Folder, visit: fn(Str) -> List<Text> fails BadEntry | BadOutput | io.Error) {
  var waiting = paths_in(top, "").reversed(), problems = List<Text>()
  while waiting.pop() is some(path) {
    stop_if_canceled(top.name)
    waiting.append(visit(path).reversed()) catch failure {
      match failure {
        BadEntry(entry) => problems.push(about(top, path, entry.remark))
        io.Error(problem) => problems.push("{problem}")
        BadOutput(problem) => fail problem
      }
    }
  }

  if not problems.is_empty() { fail BadInput { problems } }
}

// They're sorted by their bytes. Their text sorts differently if it isn't UTF-8.
fn paths_in(top: io.Folder, path: Str) -> List<Text> {
  names = top.list_names(path).map(name => system.raw_name_bytes(name)).sorted()
  prefix: Text = if path.is_empty() { "" } else { "{path}/" }
  names.map(name => prefix + system.decode_file_name(name))
}

fn about(top: io.Folder, path: Str, remark: Str) -> Text { "\"{top.name_of(path)}\": {remark}" }

// What a folder's archive holds, and how private it has to be.
type Survey {
  catalog: Catalog,
  limits: Map<Permissions, Text>,  // What the archive is narrowed by, and a path for each.
}

// It has none of the folder's entries yet.
fn Survey.new(top: io.Folder) -> Survey {
  details = file_details.metadata_of(top)
  attributes = attributes_of(details) else fail BadInput { problems: [about(top, "", bad_time)] }
  Survey { catalog: Catalog(attributes), limits: Map.of_pairs([(limit_of(details), "")]) }
}

// Records one entry, and returns its details. Returns none for a pipe, a socket or a device, which
// an archive can't hold. `output` is the file that the archive is going to replace or go into.
fn Survey.add(edit self, top: io.Folder, path: Str, output: unix.Metadata?) -> unix.Metadata? {
  details = file_details.metadata_in(top, path) else fail top.error(path, :missing)
  kind: Kind = match details.kind {
    :file => :file(details.size)
    :folder => :folder
    :link => :link(file_details.link_target_in(top, path))
    else => return none
  }

  if output is some(other) and details.is_same_file(other) { fail BadOutput.inside }

  // It's better to find an unreadable file now than minutes from now.
  if kind is :file(_) { _ = top.open(path) }

  attributes = attributes_of(details) else fail BadEntry { remark: bad_time }
  @catalog.add(Entry { path: system.raw_name_bytes(path), kind, attributes }) catch flaw {
    fail BadEntry { remark: flaw.message }
  }

  if details.kind is not :link { @limits[limit_of(details)] = path }
  details
}

const bad_time = "its time is before 1685 or after 2254, so it couldn't be restored"

// Returns none if the time is out of range. A link's isn't kept.
fn attributes_of(details: unix.Metadata) -> Attributes? {
  seconds = if details.kind is :link { 0 } else { details.modified.seconds }
  Attributes { mode: details.mode & 0o777, modified: try entries.Seconds.of(seconds) }
}

fn limit_of(details: unix.Metadata) -> Permissions {
  own = Permissions.of(details)
  if details.kind is :folder { privacy.limit_of_folder(own) } else { own }
}

fn Survey.source(self, path: Path) -> Source { Source { path, access: :folder(@limits.keys()) } }

// Whether an archive that's been narrowed by this survey is private enough for `limit` too.
fn Survey.covers(self, limit: Permissions) -> Bool {
  @limits.any((known, _) => privacy.is_within(known, limit))
}

// Fails if the later survey has something that's too private for the archive, or has another size,
// kind or target for an entry.
fn Survey.compare(self, top: io.Folder, later: Survey) {
  for limit, path in later.limits {
    if not @covers(limit) { fail top.error(path, :changed) }
  }

  for item in later.catalog.items {
    if @catalog.find(item.entry.path) is some(earlier) and earlier.entry.kind != item.entry.kind {
      fail top.error(system.decode_file_name(item.entry.path), :changed)
    }
  }
}
