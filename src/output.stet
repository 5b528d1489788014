// Decides whether the output may be written, and writes it.
part of main

table BadOutput    | message: Str {
  is_input         | "the output is the same file as the input"
  inside           | "the output is inside the folder"
  exists           | "the output already exists, and --force would replace it"
  folder_exists    | "the output already exists, and a folder never replaces anything"
  folder_to_stream | "a folder can't go to standard output"
  too_open         | "the output can't be made as private as the input"
}

// What has the output's name. A stream is standard output, or anything but a regular file.
type Target = missing | file | stream

fn check_output(input: Path?, output: Path?, force: Bool) -> Target {
  claim if succeeds and result is :file { force }

  // Either standard stream may be redirected to the other side's file.
  source: Path = input else "/dev/stdin"
  target: Path = output else "/dev/stdout"
  kind = io.stat(target)?.kind
  if kind is some(:file) and io.is_same_file(source, target) { fail BadOutput.is_input }

  if output is none { return :stream }
  match kind {
    none => :missing
    some(:file) => if force { :file } else { fail BadOutput.exists }
    else => :stream
  }
}

// Whether the name is a link that a save doesn't follow, such as /dev/stdout or /dev/fd/3. What
// that leads to is never created or replaced, but written where it is, or refused.
fn is_descriptor(path: Path) -> Bool {
  io.stat_no_follow(path)?.kind is some(:link) and Disk.save_target(path) is :same
}

// A file gets all that `fill` writes, or is left as it was. A stream gets all that comes before an
// archive's damage. With `needs_file`, a stream is refused.
fn write_output<E>(
  input: Path?,
  access: Access,
  output: Path?,
  force: Bool,
  fill: fn(fn([u8]) fails io.Error) fails E | BadArchive | io.Error,
  restored: Attributes? = none,
  needs_file: Bool = false,
) {
  // There are two ways to write, and neither starts until the output is checked.
  claim never uses files except [files.read, io.save_or_print, save_with, obstacle_to_removing]
  claim before save_with(saved, replaces, kept_to, _, _) {
    last check_output(output: saved) returned _ and replaces == force and kept_to == access
  }

  claim if succeeds and needs_file { save_with returned _ }

  // This one takes no notice of the source, so it's not for a file that has to be created or
  // replaced.
  claim before io.save_or_print(saved, _) {
    last check_output(output: saved) returned target
      and (target is :stream or (force and last is_descriptor returned true))
  }

  target = check_output(input, output, force)
  if output is some(path) and target is not :stream and not (force and is_descriptor(path)) {
    save_with(path, force, access, fill, restored) catch io.Error { reason: :exists, .. } {
      fail BadOutput.exists
    }

    return
  }

  if needs_file { fail BadRemoval.output }

  var damage: BadArchive? = none
  io.save_or_print(output, write => {
    fill(write) catch BadArchive(problem) {
      if target is not :stream { fail problem }

      // Failing here would drop the good blocks that are still in a pipe's buffer.
      damage = problem
    }
  })

  if damage is some(problem) { fail problem }
}
