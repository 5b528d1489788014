// Removes the input once its archive is saved, for --remove.
part of main

table BadRemoval | message: Str {
  input          | "--remove needs INPUT to be a regular file or a folder, and not - or a link"
  unnamed        | "--remove needs INPUT to end in a name, and not in . or .."
  output         | "--remove needs OUTPUT to be a regular file, and not a stream such as /dev/fd/3"
}

// The archive is saved, but the input isn't gone.
data NotRemoved { problems: List<Text> }

// INPUT as it was when the run began, and the folder that it's in.
type Original { path: Path, parent: system.OpenFile, name: List<u8>, stamp: Stamp }

// Refuses an INPUT or an OUTPUT that --remove doesn't take.
fn Original.of(input: Path?, output: Path?) -> Original {
  path = input else fail BadRemoval.input
  details = file_details.metadata(path, follow: false) else fail io.error(path, :missing)
  if details.kind is not :file | :folder { fail BadRemoval.input }
  name = path.name() else fail BadRemoval.unnamed

  saved = output else fail BadRemoval.output
  if is_never_saved(saved) { fail BadRemoval.output }

  original = Original {
    path,
    parent: open_folder_of(path),
    name: name.bytes,
    stamp: Stamp.of(details),
  }

  original.check_no_obstacle(details)
  original
}

// A removal that stops halfway can't be undone, so this looks for whatever would stop it.
fn obstacle_to_removing(folder: system.OpenFile, name: [u8], details: unix.Metadata) -> Text? {
  // It only asks. The one call that could remove anything is for folders, and is never given one.
  claim never uses files except [
    files.read,
    Disk.open,
    FileControl.check_write_access_in,
    FileControl.remove_folder_in,
  ]
  claim before FileControl.remove_folder_in(_, _) { details.kind is not :folder }

  check_removable(folder, name, details) catch failure {
    return match failure {
      system.FsError(:cross_device) => "--remove can't remove it: it's a mount point"
      system.FsError(reason) => "--remove can't remove it: {reason}"
      io.Error(problem) => "--remove can't remove it: {problem.reason}"
    }
  }

  none
}

const sticky_bit = 0o1000

fn check_removable(folder: system.OpenFile, name: [u8], details: unix.Metadata) {
  if FileControl.check_write_access_in(folder, name, false) is :failed(reason) { fail reason }

  around = file_details.metadata_of(folder)
  if around.mode & sticky_bit != 0 and not [0, around.user, details.user].has(Process.user()) {
    fail system.FsError.denied
  }

  // What's mounted there is outside INPUT, even if it's from the same disk.
  if details.kind is not :link and is_mounted_in(folder, name) { fail system.FsError.cross_device }
  if details.kind is :folder {
    if details.device != around.device { fail system.FsError.cross_device }
    return
  }

  // This call only removes folders. But Linux first tests all that a removal needs, so it tells of
  // a file that's immutable or append-only.
  if FileControl.remove_folder_in(folder, name) is :failed(reason) and reason is not :not_folder {
    fail reason
  }
}

// It's false if the system doesn't say.
fn is_mounted_in(folder: system.OpenFile, name: [u8]) -> Bool fails system.FsError {
  entry = match Disk.open(:below(folder.id(), name), :read, :default) {
    :ok(handle) => handle
    :failed(reason) => fail reason
  }

  FileInfo.id_of(folder) is :ok(outer)
    and FileInfo.id_of(entry) is :ok(inner)
    and outer.mount != inner.mount
}

// Fails unless what's being read is the original, unchanged, under its name and removable.
fn Original.check(self, opened: any file_details.Opened) {
  details = file_details.metadata_of(opened)
  if not @stamp.matches(details) { fail io.error(@path, :changed) }
  @check_name(@name, @stamp)
  @check_no_obstacle(details)
}

fn Original.check_no_obstacle(self, details: unix.Metadata) {
  why = obstacle_to_removing(@parent, @name, details) else return
  fail BadInput { problems: ["\"{@path.display()}\": {why}"] }
}

fn Original.check_name(self, name: [u8], stamp: Stamp) {
  if not stamp.matches(@details_at(name)) { fail io.error(@path, :changed) }
}

fn Original.details_at(self, name: [u8]) -> unix.Metadata {
  details_in(@parent, name) catch reason { fail io.error(@path, reason) }
}

// A folder, and all that its archive holds.
type Tree { top: io.Folder, inventory: Inventory }

// `tree` is none for a file.
fn Original.remove(self, tree: Tree?) {
  claim never uses files except [
    files.read,
    obstacle_to_removing,
    remove_unchanged,
    FileControl.rename_new_in,
    Disk.sync,
  ]

  // A removal that has begun can't be undone, so a signal doesn't stop it.
  sockets.ignore_signals(stop_signals, () => {
    var name = copy @name, is_whole = true
    {
      stop_if_canceled(@path.display())
      @check_name(name, @stamp)
      name = @set_aside()
      stamp = if name == @name { @stamp } else { @stamp.renewed(@details_at(name)) }
      @check_name(name, stamp)
      @sync_parent()
      if tree is some(Tree { top, inventory }) {
        inventory.check(top, output: none)
        remove_entries(top, inventory, edit is_whole)
      }

      remove_unchanged(@parent, name, stamp) catch reason { fail io.error(@path, reason) }
    } catch failure {
      var problems: List<Text> = match failure {
        BadInput(input) => input.problems
        BadOutput(problem) => [problem.message]
        io.Error(problem) => ["{problem}"]
      }

      if not (is_whole and @put_back(name)) {
        problems.push("what's left of the input is named \"{system.decode_file_name(name)}\"")
      }

      fail NotRemoved { problems }
    }

    // It's gone by now, so the run has succeeded, whatever the disk says.
    @sync_parent() catch failure {
      warn("{failure}, so a power cut could undo some of its removal")
    }
  })
}

// Hides the input in one step that can be undone. So half of a folder isn't left under its name,
// where a second run would compress it over the whole archive. Returns the name that it has now,
// which is its own if it can't be moved.
//
// This is the name of an unfinished restore, since package.stet allows only such names beside an
// argument.
fn Original.set_aside(self) -> List<u8> {
  aside = concat([".partial-tree-of-", @name])
  if aside.size > entries.max_name_size { return @name }
  match FileControl.rename_new_in(@parent, @name, @parent, aside) {
    :done => aside
    :failed(:exists | :full | :cross_device | :unsupported | :invalid) => @name
    :failed(reason) => fail io.error(@path, reason)
  }
}

fn Original.put_back(self, name: [u8]) -> Bool {
  name == @name or FileControl.rename_new_in(@parent, name, @parent, @name) is :done
}

// It goes backward, so a folder follows its contents, and a file's first name is its last to go.
fn remove_entries(top: io.Folder, inventory: Inventory, edit is_whole: Bool) {
  var renewals = Map<Stamp, Stamp>()
  for path in inventory.stamps.keys().reversed() {
    surveyed = inventory.stamps[path]
    was_there = remove_entry(top, path, renewals.get(surveyed) else surveyed)
    is_whole = false
    if was_there
        and inventory.first_names.get(surveyed) is some(first_name)
        and file_details.metadata_in(top, first_name) is some(details) {
      renewals[surveyed] = surveyed.renewed(details)
    }
  }
}

// A folder is only removed if it's empty, so whatever has appeared in it stays. Returns false if
// the entry was gone already.
fn remove_entry(top: io.Folder, path: Str, stamp: Stamp) -> Bool {
  top.with_parent(path, (folder, name) => {
    remove_unchanged(folder.handle, system.raw_name_bytes(name), stamp)
  }) catch failure {
    if failure.reason is not :missing { fail failure }
    return false
  }

  true
}

// The system can't look and remove in one step, so these two calls are as close as they can be.
fn remove_unchanged(folder: system.OpenFile, name: [u8], stamp: Stamp) fails system.FsError {
  claim before FileControl.remove_in(_, removed) {
    last details_in(name: removed) returned details and stamp.matches(details)
  }

  if not stamp.matches(details_in(folder, name)) { fail :changed }
  if FileControl.remove_in(folder, name) is :failed(reason) { fail reason }
}

fn details_in(folder: system.OpenFile, name: [u8]) -> unix.Metadata fails system.FsError {
  match FileInfo.stat(:below(folder.id(), name), false) {
    :ok(details) => details
    :failed(reason) => fail reason
  }
}

// Some folders can't be synced, such as one that this user can't list.
fn Original.sync_parent(self) {
  if Disk.sync(@parent, true) is :failed(reason) and reason is not :unsupported | :invalid {
    fail io.error(@path, reason)
  }
}
