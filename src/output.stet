// Decides whether the output may be written, and writes it.
part of main

table BadOutput | message: Str {
  is_input      | "the output is the same file as the input"
  exists        | "the output already exists, and --force would replace it"
}

// What has the output's name. A stream is standard output, or anything but a regular file.
type Target = missing | file | stream

fn check_output(input: Path?, output: Path?, force: Bool) -> Target {
  claim if succeeds and result is :file { force }

  // Either standard stream may be redirected to the other side's file.
  source: Path = input else "/dev/stdin"
  target: Path = output else "/dev/stdout"
  kind = io.stat(target)?.kind
  if kind is some(:file) and io.is_same_file(source, target) { fail BadOutput.is_input }

  if output is none { return :stream }
  match kind {
    none => :missing
    some(:file) => if force { :file } else { fail BadOutput.exists }
    else => :stream
  }
}

// A file gets all that `fill` writes, or is left as it was. A stream gets all that comes before an
// archive's damage.
fn write_output<E>(
  input: Path?,
  output: Path?,
  force: Bool,
  fill: fn(fn([u8]) fails io.Error) fails E | BadArchive | io.Error,
) {
  // Both saves write a file whole or not at all, and neither starts until the output is checked.
  claim never uses files except [files.read, io.save_or_print, save_new_with]
  claim before save_new_with(_, _) { check_output returned _ }

  // Only this one can replace a file.
  claim before io.save_or_print(saved, _) {
    last check_output(output: saved) returned target and (force or target is :stream)
  }

  target = check_output(input, output, force)
  if output is some(path) and target is :missing and not force {
    save_new_with(path, fill) catch io.Error { reason: :exists, .. } { fail BadOutput.exists }
    return
  }

  var damage: BadArchive? = none
  io.save_or_print(output, write => {
    fill(write) catch BadArchive(problem) {
      if target is not :stream { fail problem }

      // Failing here would drop the good blocks that are still in a pipe's buffer.
      damage = problem
    }
  })

  if damage is some(problem) { fail problem }
}

// Like `io.save_with`, but fails with `exists` if anything has the name. The rename itself finds
// that out, so there's no moment at which another program's new file could be replaced.
fn save_new_with<E>(path: Path, fill: fn(fn([u8]) fails io.Error) fails E | io.Error) {
  (folder, name) = open_parent(path)
  options = file_changes.SaveOptions { mode: 0o666, overwrite: :nothing }
  file_changes.with_uncommitted_file_in(folder, name, options, draft => {
    var size: Size = 0
    fill(bytes => {
      draft.file.write_at(size, bytes) catch reason { fail io.error(path, reason) }
      size = Size.of(size + bytes.size) else fail io.error(path, :too_large)
    })

    draft.commit()
  })
}

// Returns a file's folder, and its name there. The folder is good for only that name, so the
// program's limits needn't allow the rest of it.
fn open_parent(path: Path) -> (io.Folder, Text) {
  name = path.name() else fail io.error(path, :invalid)
  text = path.display()
  (above, last) = text.cut_last('/')
  if last == "" { fail io.error(path, :invalid) }

  shown = if last is none { "." } else { above }  // This is only for messages.
  folder = match Disk.open_to_change(:path(path)) {
    :ok(handle) => file_details.folder_of(io.File.of(handle, shown))
    :failed(reason) => fail io.error(path, reason)
  }

  (folder, system.decode_file_name(name.bytes))
}
