// Decides whether the output may be written, and writes it.
part of main

table BadOutput    | message: Str {
  is_input         | "the output is the same file as the input"
  inside           | "the output is inside the folder"
  exists           | "the output already exists, and --force would replace it"
  folder_exists    | "the output already exists, and a folder never replaces anything"
  folder_to_stream | "a folder can't go to standard output"
  too_open         | "the output can't be made as private as the input"
}

// What has the output's name. A stream is standard output, or anything but a regular file.
type Target = missing | file | stream

fn check_output(input: Path?, output: Path?, force: Bool) -> Target {
  claim if succeeds and result is :file { force }

  // Either standard stream may be redirected to the other side's file.
  source: Path = input else "/dev/stdin"
  target: Path = output else "/dev/stdout"
  kind = io.stat(target)?.kind
  if kind is some(:file) and io.is_same_file(source, target) { fail BadOutput.is_input }

  if output is none { return :stream }
  match kind {
    none => :missing
    some(:file) => if force { :file } else { fail BadOutput.exists }
    else => :stream
  }
}

// Whether the name is a link that a save doesn't follow, such as /dev/stdout or /dev/fd/3. What
// that leads to is never created or replaced, but written where it is, or refused.
fn is_descriptor(path: Path) -> Bool {
  io.stat_no_follow(path)?.kind is some(:link) and Disk.save_target(path) is :same
}

// A file gets all that `fill` writes, or is left as it was. A stream gets all that comes before an
// archive's damage. A file from a folder's archive has `restored` attributes, which take the place
// of the usual ones. With `needs_file`, a stream is refused.
fn write_output<E>(
  input: Path?,
  access: Access,
  output: Path?,
  force: Bool,
  fill: fn(fn([u8]) fails io.Error) fails E | BadArchive | io.Error,
  restored: Attributes? = none,
  needs_file: Bool = false,
) {
  // There are two ways to write, and neither starts until the output is checked.
  claim never uses files except [files.read, io.save_or_print, save_with, obstacle_to_removing]
  claim before save_with(saved, replaces, kept_to, _, _) {
    last check_output(output: saved) returned _ and replaces == force and kept_to == access
  }

  claim if succeeds and needs_file { save_with returned _ }

  // This one takes no notice of the source, so it's not for a file that has to be created or
  // replaced.
  claim before io.save_or_print(saved, _) {
    last check_output(output: saved) returned target
      and (target is :stream or (force and last is_descriptor returned true))
  }

  target = check_output(input, output, force)
  if output is some(path) and target is not :stream and not (force and is_descriptor(path)) {
    save_with(path, force, access, fill, restored) catch io.Error { reason: :exists, .. } {
      fail BadOutput.exists
    }

    return
  }

  if needs_file { fail BadRemoval.output }

  var damage: BadArchive? = none
  io.save_or_print(output, write => {
    fill(write) catch BadArchive(problem) {
      if target is not :stream { fail problem }

      // Failing here would drop the good blocks that are still in a pipe's buffer.
      damage = problem
    }
  })

  if damage is some(problem) { fail problem }
}

// Like `io.save_with`, but the file is no more open than its source.
//
// Without `force`, it fails with `exists` if anything has the name. The rename itself finds that
// out, so there's no moment at which another program's new file could be replaced.
fn save_with<E>(
  output: Path,
  force: Bool,
  access: Access,
  fill: fn(fn([u8]) fails io.Error) fails E | io.Error,
  restored: Attributes?,
) {
  claim before Disk.draft(_, _, overwrite, _) { force or overwrite is :nothing }
  claim before Disk.publish(_, _, _) { io.File.sync returned _ }

  // A draft that may have taken the old file's owner is only saved if that owner has passed.
  claim before Disk.publish(_, _, _) {
    last create_draft(_, _, overwrite, _) returned _
      and (overwrite is :nothing | :any_file or last wrong_owner returned none)
  }

  claim if succeeds { Disk.publish returned :done and io.sync_parent returned _ }

  path = if force { file_details.resolve_link(output) } else { output }
  if path.name() is none or path.display().ends_with("/") { fail io.error(path, :invalid) }

  folder = open_folder_of(path)

  // A new file is narrow from the start, since whoever opens it now can read it later.
  var limits = access.usual_limits()
  var mode: privacy.Mode? = if restored is none { none } else { 0o600 }
  for input in limits {
    mode = privacy.narrowed_mode(Permissions { ..input, mode: mode else 0o666 }, input)
  }

  overwrite: system.Overwrite = if force { :writable } else { :nothing }
  var draft = create_draft(folder, path, overwrite, mode)

  {
    if force and wrong_owner(draft, access) is some(inherited) {
      limits = access.takeover_limits()
      start_over(edit draft, folder, path, inherited, limits)
    }

    // Until it's whole its owner keeps their rights, which the next run needs to clear it away.
    if restored is some(kept) { restore_mode(draft, kept.mode | 0o600, limits) }
    if not limits.is_empty() { keep_within(draft, limits) }
    fill(bytes => draft.add(bytes))
    if restored is some(kept) {
      restore_mode(draft, kept.mode, limits)
      ask_for_time(draft, kept.modified)
    }

    draft.sync()
    match Disk.publish(draft.handle, even_if_canceled: false, stays_open: true) {
      :done => {}
      :failed(reason) => fail draft.error(reason)
      :canceled => fail draft.error(:canceled)
      else => fail draft.error(:other)
    }
  } catch failure {
    _ = Disk.unlink(draft.handle)  // If this fails too, the next run removes the draft.
    fail failure
  }

  as_cleanup(() => io.sync_parent(path))
}

// Unlike an `io.Folder`, this needs no right to the rest of the folder.
fn open_folder_of(path: Path) -> system.OpenFile {
  match Disk.open_to_change(:path(path)) {
    :ok(handle) => handle
    :failed(reason) => fail io.error(path, reason)
  }
}

fn create_draft(
  folder: system.OpenFile,
  path: Path,
  overwrite: system.Overwrite,
  mode: Int?,
) -> io.File {
  name = path.name() else fail io.error(path, :invalid)
  match Disk.draft(folder, name.bytes, overwrite, mode) {
    :ok(handle) => io.File.of(handle, path.display())
    :failed(reason) => fail io.error(path, reason)
  }
}

// If a draft belongs to someone else who may not have the output, returns its mode and group.
fn wrong_owner(draft: io.File, access: Access) -> Permissions? {
  details = file_details.metadata_of(draft)
  if details.user == Process.user() or access.may_go_to(details.user) { return none }
  Permissions.of(details)
}

// Swaps a draft for one that's this user's from the start. It's no use changing the owner, who may
// have opened it already. Only the mode and the group carry over, and no access list of theirs.
fn start_over(
  edit draft: io.File,
  folder: system.OpenFile,
  path: Path,
  inherited: Permissions,
  limits: [Permissions],
) {
  if Disk.unlink(draft.handle) is :failed(reason) { fail draft.error(reason) }
  draft = create_draft(folder, path, :any_file, 0o600)
  if file_details.metadata_of(draft).group != inherited.group {
    file_details.set_metadata(draft, group: inherited.group)
  }

  restore_mode(draft, inherited.mode & 0o777, limits)
}

// A draft may have taken the old file's mode, and its group isn't known until it exists.
fn keep_within(draft: io.File, limits: [Permissions]) {
  // It never has an extra reader, and has an extra writer only if the disk wouldn't change that.
  claim if succeeds {
    last file_details.metadata_of returned details
      and limits.all(input => privacy.keeps_readers_out(Permissions.of(details), input))
      and (limits.all(input => privacy.is_within(Permissions.of(details), input))
        or file_details.set_metadata called)
  }

  usual = Permissions.of(file_details.metadata_of(draft))
  mode = privacy.narrowed_to_all(usual, limits)
  if mode == usual.mode { return }

  ask_for_mode(draft, mode)
  changed = Permissions.of(file_details.metadata_of(draft))
  if not limits.all(input => privacy.keeps_readers_out(changed, input)) { fail BadOutput.too_open }
}

fn restore_mode(draft: io.File, mode: privacy.Mode, limits: [Permissions]) {
  group = file_details.metadata_of(draft).group
  ask_for_mode(draft, privacy.narrowed_to_all(Permissions { mode, group }, limits))
}

// Some disks, such as FAT, refuse a change of mode, and others ignore it.
fn ask_for_mode(draft: io.File, mode: privacy.Mode) {
  file_details.set_metadata(draft, mode: mode) catch failure {
    if failure.reason is not :denied | :unsupported { fail failure }
  }
}

fn ask_for_time(draft: io.File, modified: Int) {
  file_details.set_metadata(draft, modified: system.FileTime.from_seconds(modified)) catch failure {
    if failure.reason is not :denied | :unsupported { fail failure }
    warn_of_time(draft.name)
  }
}

fn warn_of_time(name: Str) { warn("\"{name}\": its time couldn't be set") }
