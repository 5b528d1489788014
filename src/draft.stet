// Saves a file whole or not at all, and no more open than its input. Until then it's a draft: a
// hidden temporary file beside the output.
part of main

// A file from a folder's archive has `restored` attributes, which take the place of the usual ones.
//
// Without `force`, it fails with `exists` if anything has the name. The rename itself finds that
// out, so there's no moment at which another program's new file could be replaced.
fn save_with<E>(
  output: Path,
  force: Bool,
  access: Access,
  fill: fn(fn([u8]) fails io.Error) fails E | io.Error,
  restored: Attributes?,
) {
  claim before Disk.draft(_, _, overwrite, _) { force or overwrite is :nothing }
  claim before Disk.publish(_, _, _) { io.File.sync returned _ }

  // A draft that may have taken the old file's owner is only saved if that owner has passed.
  claim before Disk.publish(_, _, _) {
    last create_draft(_, _, overwrite, _) returned _
      and (overwrite is :nothing | :any_file or last wrong_owner returned none)
  }

  claim if succeeds { Disk.publish returned :done and io.sync_parent returned _ }

  path = if force { file_details.resolve_link(output) } else { output }
  if path.name() is none or path.display().ends_with("/") { fail io.error(path, :invalid) }

  folder = open_folder_of(path)  // It has to stay open for as long as the draft does.
  draft = Draft.open(folder, path, force, access, is_restored: restored is not none)
  discard_on_failure(draft.file, () => {
    draft.settle_mode(restored)
    fill(bytes => draft.file.add(bytes))
    if restored is some(kept) { draft.restore(kept) }
    draft.publish()
  })

  as_cleanup(() => io.sync_parent(path))
}

// Whatever mode the file is given is narrowed by `limits`.
type Draft { file: io.File, limits: List<Permissions> }

// Returns an empty draft, whose owner may have the output.
fn Draft.open(
  folder: system.OpenFile,
  path: Path,
  force: Bool,
  access: Access,
  is_restored: Bool,
) -> Draft {
  limits = access.usual_limits()
  overwrite: system.Overwrite = if force { :writable } else { :nothing }
  mode = first_mode(limits, is_restored)
  file = create_draft(folder, path, overwrite, mode) catch io.Error { reason: :exists, .. } {
    fail BadOutput.exists
  }

  if force and discard_on_failure(file, () => wrong_owner(file, access)) is some(inherited) {
    // It's no use changing the owner, who may have opened it already.
    discard_on_failure(file, () => unlink_draft(file))
    return Draft.take_over(folder, path, inherited, access)
  }

  Draft { file, limits }
}

// A new file is narrow from the start, since whoever opens it now can read it later. With none, it
// gets the usual mode.
fn first_mode(limits: [Permissions], is_restored: Bool) -> privacy.Mode? {
  var mode: privacy.Mode? = if is_restored { 0o600 } else { none }
  for input in limits {
    mode = privacy.narrowed_mode(Permissions { ..input, mode: mode else 0o666 }, input)
  }

  mode
}

// If a draft belongs to someone else who may not have the output, returns its mode and group.
fn wrong_owner(draft: io.File, access: Access) -> Permissions? {
  details = file_details.metadata_of(draft)
  if details.user == Process.user() or access.may_go_to(details.user) { return none }
  Permissions.of(details)
}

// Returns a draft that's this user's from the start. Only the mode and the group carry over from
// the file that it replaces, and no access list.
fn Draft.take_over(
  folder: system.OpenFile,
  path: Path,
  inherited: Permissions,
  access: Access,
) -> Draft {
  draft = Draft {
    file: create_draft(folder, path, :any_file, 0o600),
    limits: access.takeover_limits(),
  }

  discard_on_failure(draft.file, () => {
    if file_details.metadata_of(draft.file).group != inherited.group {
      file_details.set_metadata(draft.file, group: inherited.group)
    }

    draft.set_mode(inherited.mode & 0o777)
  })

  draft
}

// This comes before the draft has any data.
fn Draft.settle_mode(self, restored: Attributes?) {
  // Until it's whole its owner keeps their rights, which the next run needs to clear it away.
  if restored is some(kept) { @set_mode(kept.mode | 0o600) }
  if not @limits.is_empty() { keep_within(@file, @limits) }
}

// A draft may have taken the old file's mode, and its group isn't known until it exists.
fn keep_within(draft: io.File, limits: [Permissions]) {
  // It never has an extra reader, and has an extra writer only if the disk wouldn't change that.
  claim if succeeds {
    last file_details.metadata_of returned details
      and limits.all(input => privacy.keeps_readers_out(Permissions.of(details), input))
      and (limits.all(input => privacy.is_within(Permissions.of(details), input))
        or file_details.set_metadata called)
  }

  usual = Permissions.of(file_details.metadata_of(draft))
  mode = privacy.narrowed_to_all(usual, limits)
  if mode == usual.mode { return }

  ask_for_mode(draft, mode)
  changed = Permissions.of(file_details.metadata_of(draft))
  if not limits.all(input => privacy.keeps_readers_out(changed, input)) { fail BadOutput.too_open }
}

fn Draft.restore(self, kept: Attributes) {
  @set_mode(kept.mode)
  ask_for_time(@file, kept.modified)
}

fn Draft.set_mode(self, mode: privacy.Mode) {
  group = file_details.metadata_of(@file).group
  ask_for_mode(@file, privacy.narrowed_to_all(Permissions { mode, group }, @limits))
}

// Syncs the draft, and gives it the output's name.
fn Draft.publish(self) {
  @file.sync()
  match Disk.publish(@file.handle, even_if_canceled: false, stays_open: true) {
    :done => {}
    :failed(:exists) => fail BadOutput.exists
    :failed(reason) => fail @file.error(reason)
    :canceled => fail @file.error(:canceled)
    else => fail @file.error(:other)
  }
}

// Unlike an `io.Folder`, this needs no right to the rest of the folder.
fn open_folder_of(path: Path) -> system.OpenFile {
  match Disk.open_to_change(:path(path)) {
    :ok(handle) => handle
    :failed(reason) => fail io.error(path, reason)
  }
}

fn create_draft(
  folder: system.OpenFile,
  path: Path,
  overwrite: system.Overwrite,
  mode: Int?,
) -> io.File {
  name = path.name() else fail io.error(path, :invalid)
  match Disk.draft(folder, name.bytes, overwrite, mode) {
    :ok(handle) => io.File.of(handle, path.display())
    :failed(reason) => fail io.error(path, reason)
  }
}

fn unlink_draft(draft: io.File) {
  if Disk.unlink(draft.handle) is :failed(reason) { fail draft.error(reason) }
}

fn discard_on_failure<T, E>(draft: io.File, work: fn() -> T fails E) -> T {
  work() catch failure {
    _ = Disk.unlink(draft.handle)  // If this fails too, the next run removes the draft.
    fail failure
  }
}

// Some disks, such as FAT, refuse a change of mode, and others ignore it.
fn ask_for_mode(draft: io.File, mode: privacy.Mode) {
  file_details.set_metadata(draft, mode: mode) catch failure {
    if failure.reason is not :denied | :unsupported { fail failure }
  }
}

fn ask_for_time(draft: io.File, modified: Int) {
  file_details.set_metadata(draft, modified: system.FileTime.from_seconds(modified)) catch failure {
    if failure.reason is not :denied | :unsupported { fail failure }
    warn_of_time(draft.name)
  }
}

fn warn_of_time(name: Str) { warn("\"{name}\": its time couldn't be set") }
