// Decides whether the output may be written, and writes it.
part of main

table BadOutput | message: Str {
  is_input      | "the output is the same file as the input"
  exists        | "the output already exists, and --force would replace it"
}

// What has the output's name. A stream is standard output, or anything but a regular file.
type Target = missing | file | stream

fn check_output(input: Path?, output: Path?, force: Bool) -> Target {
  claim if succeeds and result is :file { force }

  // Either standard stream may be redirected to the other side's file.
  source: Path = input else "/dev/stdin"
  target: Path = output else "/dev/stdout"
  kind = io.stat(target)?.kind
  if kind is some(:file) and io.is_same_file(source, target) { fail BadOutput.is_input }

  if output is none { return :stream }
  match kind {
    none => :missing
    some(:file) => if force { :file } else { fail BadOutput.exists }
    else => :stream
  }
}

// A file gets all that `fill` writes, or is left as it was. A stream gets all that comes before an
// archive's damage.
fn write_output<E>(
  input: Path?,
  output: Path?,
  force: Bool,
  fill: fn(fn([u8]) fails io.Error) fails E | BadArchive | io.Error,
) {
  // Both saves write a file whole or not at all, and neither starts until the output is checked.
  claim never uses files except [files.read, io.save_or_print, save_new_with]
  claim before save_new_with(_, _) { check_output returned _ }

  // Only this one can replace a file.
  claim before io.save_or_print(saved, _) {
    last check_output(output: saved) returned target and (force or target is :stream)
  }

  target = check_output(input, output, force)
  if output is some(path) and target is :missing and not force {
    save_new_with(path, fill) catch io.Error { reason: :exists, .. } { fail BadOutput.exists }
    return
  }

  var damage: BadArchive? = none
  io.save_or_print(output, write => {
    fill(write) catch BadArchive(problem) {
      if target is not :stream { fail problem }

      // Failing here would drop the good blocks that are still in a pipe's buffer.
      damage = problem
    }
  })

  if damage is some(problem) { fail problem }
}

// Like `io.save_with`, but fails with `exists` if anything has the name. The rename itself finds
// that out, so there's no moment at which another program's new file could be replaced.
fn save_new_with<E>(path: Path, fill: fn(fn([u8]) fails io.Error) fails E | io.Error) {
  claim before Disk.draft(_, _, overwrite, _) { overwrite is :nothing }
  claim before Disk.publish(_, _, _) { io.File.sync returned _ }

  name = path.name() else fail io.error(path, :invalid)
  if path.display().ends_with("/") { fail io.error(path, :invalid) }

  // Unlike an `io.Folder`, this needs no right to the rest of the folder.
  folder = match Disk.open_to_change(:path(path)) {
    :ok(handle) => handle
    :failed(reason) => fail io.error(path, reason)
  }

  draft = match Disk.draft(folder, name.bytes, overwrite: :nothing, mode: none) {
    :ok(handle) => io.File.of(handle, path.display())
    :failed(reason) => fail io.error(path, reason)
  }

  {
    fill(bytes => draft.add(bytes))
    draft.sync()
    match Disk.publish(draft.handle, even_if_canceled: false, stays_open: true) {
      :done => {}
      :failed(reason) => fail draft.error(reason)
      :canceled => fail draft.error(:canceled)
      else => fail draft.error(:other)
    }
  } catch failure {
    _ = Disk.unlink(draft.handle)  // If this fails too, the next run removes the draft.
    fail failure
  }

  as_cleanup(() => io.sync_parent(path))
}
