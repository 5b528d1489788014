// Decides whether the output may be written, and writes it.
part of main

table BadOutput    | message: Str {
  is_input         | "the output is the same file as the input"
  inside           | "the output is inside the folder"
  exists           | "the output already exists, and --force would replace it"
  folder_exists    | "the output already exists, and a folder never replaces anything"
  folder_to_stream | "a folder can't go to standard output"
  too_open         | "the output can't be made as private as the input"
}

// What an output is made from. With no `path`, it's standard input.
type Source { path: Path?, access: Access }

// With no `path`, it's standard output.
type Output { path: Path?, force: Bool }

fn Output.standard() -> Output { Output { path: none, force: false } }

// A file gets all that `fill` writes, or is left as it was. A stream gets all that comes before an
// archive's damage. `restored` is for a file from a folder's archive.
fn write_output<E>(
  source: Source,
  output: Output,
  fill: fn(fn([u8]) fails io.Error) fails E | BadArchive | io.Error,
  restored: Attributes? = none,
) {
  // There are two ways to write, and neither starts until the output is checked.
  claim never uses files except [files.read, io.save_or_print, save_with]
  claim before save_with(saved, replaces, kept_to, _, _) {
    last check_output(output: saved) returned _
      and replaces == output.force
      and kept_to == source.access
  }

  // This one takes no notice of the source, so it's not for a file that has to be created or
  // replaced.
  claim before io.save_or_print(saved, _) {
    last check_output(output: saved) returned target
      and (target is :stream or (output.force and last is_descriptor returned true))
  }

  target = check_output(source.path, output.path, output.force)
  if output.path is some(path) and target.is_saved {
    return save_with(path, output.force, source.access, fill, restored)
  }

  var damage: BadArchive? = none
  io.save_or_print(output.path, write => {
    fill(write) catch BadArchive(problem) {
      if target is not :stream { fail problem }

      // Failing here would drop the good blocks that are still in a pipe's buffer.
      damage = problem
    }
  })

  if damage is some(problem) { fail problem }
}

// Like `write_output`, but it refuses an output that can't be saved. It's for --remove.
fn save_output<E>(
  source: Source,
  output: Output,
  fill: fn(fn([u8]) fails io.Error) fails E | io.Error,
) {
  claim never uses files except [files.read, save_with, obstacle_to_removing]
  claim before save_with(saved, replaces, kept_to, _, _) {
    last check_output(output: saved) returned _
      and replaces == output.force
      and kept_to == source.access
  }

  claim if succeeds { save_with returned _ }

  target = check_output(source.path, output.path, output.force)
  path = output.path else fail BadRemoval.output
  if not target.is_saved { fail BadRemoval.output }
  save_with(path, output.force, source.access, fill, restored: none)
}

// What has the output's name. What isn't saved, whole or not at all, is written where it is.
table Target | is_saved: Bool {
  missing    | true
  file       | true
  descriptor | false  // A name such as /dev/fd/3, unless it leads to a stream.
  stream     | false  // Standard output, or anything but a regular file.
}

// Goes by what the name leads to, so it doesn't tell a descriptor from its file.
fn Target.behind(path: Path) -> Target {
  match io.stat(path)?.kind {
    none => :missing
    some(:file) => :file
    else => :stream
  }
}

fn check_output(input: Path?, output: Path?, force: Bool) -> Target {
  claim if succeeds and result is :file | :descriptor { force }

  // Either standard stream may be redirected to the other side's file.
  (from, to): (Path, Path) = (input else "/dev/stdin", output else "/dev/stdout")
  target = Target.behind(to)
  if target is :file and io.is_same_file(from, to) { fail BadOutput.is_input }

  if output is none or target is :stream { return :stream }

  // Without --force, a descriptor's file is refused like any other that exists.
  if target is :file and not force { fail BadOutput.exists }
  if force and is_descriptor(to) { :descriptor } else { target }
}

// Whether the output is one that `save_output` could never take, even with --force. --remove asks
// this first, so as to give its own reason. `check_output` would suggest --force for a descriptor's
// file, and would take a descriptor that isn't open for a free name.
fn is_never_saved(output: Path) -> Bool {
  match Target.behind(output) {
    // There's only its spelling to go by.
    :missing => output.display().cut_last('/').0 == "/dev/fd"
    :file => is_descriptor(output)
    :descriptor | :stream => true
  }
}

// Whether the name is a link that a save doesn't follow, such as /dev/stdout or /dev/fd/3. What
// that leads to is never created or replaced, but written where it is, or refused.
fn is_descriptor(path: Path) -> Bool {
  io.stat_no_follow(path)?.kind is some(:link) and Disk.save_target(path) is :same
}
