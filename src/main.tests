// These tests run the real main on a simulated machine.
import codec
import sim
import tasks
import server/scenarios {
  CommandResult, check_all_or_nothing, check_concurrent, main_host, read_file, read_file_bytes,
  run_command, start_command, write_file,
}
import ./models { Model }
import ./samples { file_entry, folder_entry, forged_catalog, link_entry }

// This is long enough to repay the 56 bytes of headers.
const poem = "The rain in Spain\nstays mainly in the plain.\n".repeat(4)

// Runs a test's commands on a machine that has the files poem and poem.cmc.
fn with_tool(scene: fn()) {
  scenarios.run(main, autostart: false, files: [("poem", poem)], () => {
    expect run_command("compress poem poem.cmc -m 256K") == CommandResult {}
    scene()
  })
}

// Runs a test's commands on a machine that has the folder site, and site.cmc.
fn with_site(scene: fn()) {
  files: List<(Str, [u8])> = [
    ("site/a.txt", "beside the folder\n"),
    ("site/a/z.txt", "inside the folder\ninside the folder\n"),
    ("site/a/deep/empty", ""),
    ("site/.hidden", "x\n"),
    ("site/B é.txt", "café\n"),
    ("site/back\\slash", "odd"),
  ]
  scenarios.run(main, autostart: false, files: files, () => {
    expect run_command("compress site site.cmc -m 1M") == CommandResult {}
    scene()
  })
}

fn bytes_of(name: Str) -> List<u8> { read_file_bytes(name) else panic("{name} is missing") }

fn refused(exit_code: Int, message: Str) -> CommandResult {
  CommandResult { exit_code, stderr: "cmc: {message}\n" }
}

test "a file comes back, with no need to give the memory size again" with scenarios {
  with_tool(() => {
    expect bytes_of("poem.cmc").size < poem.size
    expect run_command("decompress poem.cmc back") == CommandResult {}
    expect read_file("back") == poem and read_file("poem") == poem
  })
}

test "a dash is standard input or output" with scenarios {
  with_tool(() => {
    expect run_command("compress - piped.cmc -m 256K", input: poem) == CommandResult {}
    expect bytes_of("piped.cmc") == bytes_of("poem.cmc")
    expect run_command("decompress - -", input: bytes_of("poem.cmc"))
      == CommandResult { stdout: poem }
  })
}

test "a file that repeats itself comes back on standard output" with scenarios {
  with_tool(() => {
    note = "The key is under the third pot.\n".repeat(3)
    write_file("note.txt", note)
    expect run_command("compress note.txt note.cmc -m 1M") == CommandResult {}
    expect run_command("decompress note.cmc -") == CommandResult { stdout: note }
  })
}

fn hex(parts: [Str]) -> List<u8> { codec.from_hex(parts.join("")) else panic("it's hex") }

// Version 1 of the format wrote these.
const old_header = "434d430100100500000000001a521174"

test "a version 1 archive with a stored block opens, unless it has lost its end" with scenarios {
  block = "1000000010000000097361524b657074206f6e206461792033362e0a"
  text = "Kept on day 36.\n"
  with_tool(() => {
    write_file("old.cmc", hex([old_header, block, "000000000000000009736152"]))
    expect run_command("decompress old.cmc -") == CommandResult { stdout: text }

    write_file("old.cmc", hex([old_header, block]))
    expect run_command("decompress old.cmc -")
      == CommandResult { ..refused(1, "the archive is incomplete"), stdout: text }
  })
}

test "a version 1 archive with a coded block opens, unless that's repeated" with scenarios {
  (block, end) = ("23000000090000000f4f753edb81772522c6bd5026", "00000000000000000f4f753e")
  text = "0x".repeat(17) + "\n"
  with_tool(() => {
    expect run_command("decompress - -", input: hex([old_header, block, end]))
      == CommandResult { stdout: text }

    write_file("old.cmc", hex([old_header, block, block, end]))
    expect run_command("decompress old.cmc -")
      == CommandResult { ..refused(1, "the archive is damaged"), stdout: text }
  })
}

test "an archive of a later version is refused as that" with scenarios {
  with_tool(() => {
    write_file("later.cmc", hex(["434d437f000c040000000000426f5227", "000000000000000000000000"]))
    expect run_command("decompress later.cmc -")
      == refused(1, "the archive is in a format that this version can't read")
  })
}

test "a bad archive leaves the output as it was" with scenarios {
  with_tool(() => {
    write_file("short.cmc", bytes_of("poem.cmc")[..bytes_of("poem.cmc").size - 1])
    write_file("old", "keep me")
    expect run_command("decompress short.cmc old -f") == refused(1, "the archive is incomplete")
    expect run_command("decompress poem new") == refused(1, "not a cmc archive")
    expect read_file("old") == "keep me" and read_file("new") is none
  })
}

test "a new output isn't left with just the blocks before the damage" with scenarios {
  option = each("", " --force")
  with_tool(() => {
    write_file("short.cmc", bytes_of("poem.cmc")[..bytes_of("poem.cmc").size - 1])
    expect run_command("decompress short.cmc new{option}")
      == refused(1, "the archive is incomplete")
    expect read_file_bytes("new") is none
  })
}

test "a file is replaced only by force, and never by its own output" with scenarios {
  with_tool(() => {
    exists = refused(2, "the output already exists, and --force would replace it")
    is_input = refused(2, "the output is the same file as the input")
    expect run_command("compress poem.cmc poem") == exists
    expect run_command("decompress poem.cmc poem") == exists
    expect run_command("compress poem ./poem --force") == is_input
    expect run_command("decompress poem.cmc poem.cmc --force") == is_input

    write_file("old", "replace me")
    expect run_command("decompress poem.cmc old --force") == CommandResult {}
    expect read_file("old") == poem and read_file("poem") == poem
  })
}

test "memory sizes are checked" with scenarios {
  with_tool(() => {
    for size in ["255K", "65G", "256", "lots"] {
      result = run_command("compress poem out -m {size}")
      expect result.exit_code == 2 and result.stderr.contains("must be a size from 256K to 64G")
    }

    expect run_command("compress poem out -m 1.5M") == CommandResult {}
    expect run_command("decompress out - --max-memory 1M")
      == refused(1, "the archive needs 1536K, which is over --max-memory")
  })
}

test "a missing input is reported" with scenarios {
  with_tool(() => {
    expect run_command("compress x out") == refused(2, "\"x\": no such file or folder")
    expect read_file("out") is none
  })
}

test "whatever fails, the output is the old one or the whole new one" with scenarios {
  command = each(
    "compress poem old -f -m 256K",
    "decompress poem.cmc old -f",
    "compress poem new -m 256K",
    "decompress poem.cmc new",
  )
  mode: Mode = each(0o644, 0o600)
  with_tool(() => {
    write_file("old", "replace me")
    for name in ["poem", "poem.cmc"] { give(name, mode, 0) }
    check_all_or_nothing(command)
  })
}

test "the report names every model, and doesn't change the archive" with scenarios {
  with_tool(() => {
    result = run_command("compress poem reported.cmc -m 256K --report")
    expect result.exit_code == 0 and result.stdout == ""
    expect Model.all.all(model => result.stderr.contains("\n{model.title} "))
    expect result.stderr.ends_with("\n180 bytes became {bytes_of("poem.cmc").size}.\n")
    expect bytes_of("reported.cmc") == bytes_of("poem.cmc")
  })
}

test "an empty file has a report too" with scenarios {
  with_tool(() => {
    report = run_command("compress - empty.cmc -m 256K -r").stderr
    expect report.ends_with("\n0 bytes became 36.\n") and not report.contains("NaN")
  })
}

test "a file that appears during a run isn't replaced" with scenarios {
  with_tool(() => {
    slow = start_command("compress - out -m 256K")
    _ = tasks.sleep(1s)
    write_file("out", bytes_of("poem.cmc"))
    slow.close_input()
    expect slow.wait_for_exit(1m) == 2
    expect bytes_of("out") == bytes_of("poem.cmc")
  })
}

test "a run that's writing a new output keeps its name from a later run" with scenarios {
  with_tool(() => {
    slow = start_command("compress - out -m 256K")
    _ = tasks.sleep(1s)
    expect run_command("compress poem out -m 256K") == refused(2, "\"out\": it's busy")
    slow.close_input()
    expect slow.wait_for_exit(1m) == 0
    expect run_command("decompress out -") == CommandResult {}
  })
}

test "of two runs with the same new output, only one succeeds" with scenarios {
  with_tool(() => check_concurrent("compress poem out -m 256K", "decompress poem.cmc out"))
}

// Plays another program, which takes the name if it's free. Returns whether it did.
fn take_name(name: Str) -> Bool {
  if read_file_bytes(name) is not none { return false }
  write_file(name, "theirs")
  true
}

test "whenever another program takes the output's name, its file is kept" with scenarios {
  (command, source) =
    each(("compress poem out -m 256K", "poem.cmc"), ("decompress poem.cmc out", "poem"))
  operation = each(1..=25)
  with_tool(() => {
    (result, was_taken) =
      sim.pause_at_file_operation(operation, 1m, () => run_command(command), _ => take_name("out"))
    if operation == 25 { expect was_taken is none }  // So no operation was left out.

    if was_taken == true {
      expect read_file_bytes("out") == "theirs".bytes
      expect result == refused(2, "the output already exists, and --force would replace it")
    } else {
      expect result == CommandResult {} and bytes_of("out") == bytes_of(source)
    }
  })
}

// Writes over a file in place, a second after whatever came before.
fn overwrite(path: Path, contents: [u8]) {
  _ = tasks.sleep(1s)
  file = io.open_to_write(path)
  file.write_at(0, contents)
  file.resize(contents.size)
}

// How much has been written to the temporary file for `out`.
fn draft_size() -> Int {
  io.list_names(".").filter(name => name.starts_with(".out")).sum(name => details_of(name).size)
}

test "whenever a file is rewritten, the archive holds one version, or the run fails"
    with scenarios {
  (input, only) = each(("top/file", ""), ("top", " --only file"))

  // A file of this size takes more than one read.
  (first, second) = ("a".repeat(4200), "b".repeat(each(4150, 4200, 4250)))
  with_tool(() => {
    var operation = 0, failed_at = Set<Int>()
    loop {
      operation += 1
      io.remove("out")
      write_file("top/file", first)

      // So that the catalog takes the same bytes each time.
      time = system.FileTime.from_seconds(0)
      for path in ["top", "top/file"] { file_details.set_times(system.any_path(path), time, time) }
      (result, written) = sim.pause_at_file_operation(
        operation,
        1m,
        () => run_command("compress {input} out -m 256K"),
        _ => {
          overwrite("top/file", second)
          draft_size()
        },
      )
      size = written else break

      if result == CommandResult {} {
        expect [first[..], second[..]].has(run_command("decompress out -{only}").stdout)
      } else {
        expect result == refused(2, "{io.error("top/file", :changed)}") and not io.exists("out")
        failed_at.add(size)
      }
    }

    // The file is read between two writes of the archive, and only a change then fails the run. But
    // a folder's file has to keep its size throughout.
    if input == "top/file" or second.size == first.size {
      expect failed_at.size == 1 and not failed_at.has(0)
    }
  })
}

type Mode = Int where 0 <= it <= 0o777

fn details_of(name: Str) -> unix.Metadata {
  file_details.metadata("./{name}", follow: false) else panic("{name} is missing")
}

fn give(name: Str, mode: Mode, group: Int) {
  file_details.chown("./{name}", none, group)
  file_details.chmod("./{name}", mode)
}

// The plain version goes through the rights to read and write one at a time.
fn plain_mode(usual: Mode, input: Mode, is_same_group: Bool) -> Int {
  var mode: Int = usual
  for (right, its_pair) in [(0o040, 0o004), (0o020, 0o002), (0o004, 0o040), (0o002, 0o020)] {
    needed = if is_same_group { right } else { right + its_pair }
    if usual & right != 0 and input & needed != needed { mode -= right }
  }

  mode
}

type Output = new | new_by_force | replaced(Mode)

test "an output loses just the rights that its input withholds" (
  input: Mode,
  output: Output,
  umask: u8,
  is_same_group: Bool,
  compresses: Bool,
) with scenarios {
  (command, source) = if compresses {
    ("compress -m 256K poem", "poem")
  } else {
    ("decompress poem.cmc", "poem.cmc")
  }

  with_tool(() => {
    // The owner can always read the input and write the output.
    mask = Int(umask) & 0o077
    main_host().edit_disk(disk => { disk.default_umask = mask })
    var usual: Mode = 0o666 & ~mask, group = 0
    if output is :replaced(mode) {
      (usual, group) = (mode | 0o600, 7)
      write_file("out", "replace me")
      give("out", usual, group)
    }

    give(source, input | 0o400, if is_same_group { group } else { group + 1 })
    option = if output is :new { "" } else { " --force" }
    expect run_command("{command} out{option}") == CommandResult {}
    expect details_of("out").mode == plain_mode(usual, input, is_same_group)
    expect details_of("out").group == group and details_of(source).mode == input | 0o400
  })
}

type Job = compress_file | compress_folder | compress_pipe | decompress_file | decompress_part
type User = Int where 0 <= it <= 2

// With none it's public, which a drawn mode would seldom be.
fn mode_without(withheld: Mode?) -> Mode { 0o755 & ~(withheld else 0) }

test "a replaced file keeps its owner only if the input is public, a pipe, or a file of theirs" (
  job: Job,
  withheld: [Mode?; 2],
  input_owner: User,
  old_owner: User,
  old_mode: Mode,
  is_same_group: Bool,
) with scenarios {
  (file_mode, folder_mode) = (mode_without(withheld[0]), mode_without(withheld[1]))
  with_tool(() => {
    main_host().edit_disk(disk => { disk.ignores_modes = true })
    write_file("top/file", "text")
    expect run_command("compress top top.cmc -m 256K") == CommandResult {}
    for name in ["poem", "poem.cmc", "top.cmc", "top/file", "top"] {
      file_details.chown(system.any_path(name), input_owner, 0)
      file_details.chmod(system.any_path(name), if name == "top" { folder_mode } else { file_mode })
    }

    write_file("out", "replace me")
    give("out", old_mode, if is_same_group { 0 } else { 7 })
    file_details.chown("out", old_owner, none)

    is_public = file_mode & 0o444 == 0o444
    is_let_in = is_public or input_owner == old_owner
    (command, is_kept) = match job {
      :compress_file => ("compress -m 256K poem", is_let_in)
      :compress_folder => ("compress -m 256K top", is_public and folder_mode & 0o555 == 0o555)
      :compress_pipe => ("compress -m 256K -", true)
      :decompress_file => ("decompress poem.cmc", is_let_in)
      :decompress_part => ("decompress top.cmc --only file", is_let_in)
    }

    expect run_command("{command} out --force") == CommandResult {}
    expect details_of("out").user == if is_kept { old_owner } else { 0 }
    expect details_of("out").group == if is_same_group { 0 } else { 7 }
    if job is :compress_file | :decompress_file {
      expect details_of("out").mode == plain_mode(old_mode, file_mode, is_same_group)
    }
  })
}

test "a device's output loses its owner and its readers, unless the device is public"
    with scenarios {
  (mode, owner, expected) = each((0o600, 0, 0o600), (0o660, 0, 0o600), (0o644, 5, 0o666))
  with_tool(() => {
    write_file("/dev/disk", poem)
    file_details.chmod("/dev/disk", mode)
    write_file("out", "replace me")
    give("out", 0o666, 5)
    file_details.chown("out", 5, none)
    expect run_command("compress /dev/disk out -m 256K --force") == CommandResult {}
    expect details_of("out").user == owner and details_of("out").mode == expected
  })
}

// Plays a user who opens each hidden file that they own or may read.
fn open_drafts(user: Int) -> List<io.File> {
  io.list_names(".")
    .filter(name => name.starts_with("."))
    .filter(name => details_of(name).user == user or details_of(name).mode & 0o044 != 0)
    .map(name => io.open("./{name}"))
}

test "whenever a replaced file's owner opens the temporary file, they get nothing" with scenarios {
  command = each("compress poem old -m 256K -f", "decompress poem.cmc old -f")
  with_tool(() => {
    for name in ["poem", "poem.cmc"] { give(name, 0o600, 0) }

    var operation = 0
    loop {
      operation += 1
      write_file("old", "replace me")
      give("old", 0o666, 5)
      file_details.chown("old", 5, none)
      (result, opened) =
        sim.pause_at_file_operation(operation, 1m, () => run_command(command), _ => open_drafts(5))
      expect result == CommandResult {} and details_of("old").user == 0
      expect (opened else break).all(file => file.size() == 0)
    }

    expect io.list_names(".").all(name => not name.starts_with("."))
  })
}

test "whatever fails, someone else's file is as it was, or is wholly replaced" with scenarios {
  with_tool(() => {
    give("poem", 0o600, 0)
    write_file("old", "replace me")
    file_details.chown("old", 5, 5)
    check_all_or_nothing("compress poem old -f -m 256K")
  })
}

// The modes of the hidden files that hold any data.
fn temporary_modes() -> List<Int> {
  hidden = io.list_names(".").filter(name => name.starts_with("."))
  hidden.map(name => details_of(name)).filter(file => file.size > 0).map(file => file.mode)
}

test "a temporary file is private whenever it holds data" with scenarios {
  command = each("compress poem new -m 256K", "decompress poem.cmc old --force")
  with_tool(() => {
    // They're only for their own group, which isn't the output's.
    for name in ["poem", "poem.cmc"] { give(name, 0o640, 7) }

    var modes = List<Int>(), operation = 0
    loop {
      operation += 1
      io.remove("new")
      write_file("old", "replace me")
      give("old", 0o666, 0)
      (result, seen) = sim.pause_at_file_operation(
        operation,
        1m,
        () => run_command(command),
        _ => temporary_modes(),
      )
      expect result == CommandResult {}
      modes.append(seen else break)
    }

    expect not modes.is_empty() and modes.all(mode => mode == 0o600)
  })
}

test "a disk whose modes are fixed only gets what may be that open" with scenarios {
  with_tool(() => {
    give("poem.cmc", 0o600, 0)
    write_file("old", "keep me")
    main_host().edit_disk(disk => { disk.fixed_mode = 0o644 })
    expect run_command("compress poem out -m 256K") == CommandResult {}

    names = io.list_names(".")
    too_open = refused(2, "the output can't be made as private as the input")
    expect run_command("decompress poem.cmc new") == too_open
    expect run_command("decompress poem.cmc old --force") == too_open
    expect io.list_names(".") == names and read_file("old") == "keep me"
  })
}

test "a disk whose modes are fixed is refused for an extra reader, and not for a writer"
    with scenarios {
  (input, group, fixed, exit_code) = each(
    (0o644, 0, 0o777, 0),
    (0o444, 7, 0o777, 0),
    (0o640, 0, 0o773, 0),
    (0o640, 7, 0o770, 2),
    (0o662, 0, 0o777, 2),
  )
  with_tool(() => {
    give("poem", input, group)
    main_host().edit_disk(disk => { disk.fixed_mode = fixed })
    expect run_command("compress poem out -m 256K").exit_code == exit_code
    expect io.exists("out") == (exit_code == 0)
  })
}

// A folder's archive whose checksums are right, whatever its entries are.
fn forged(listed: [Entry], contents: [u8] = []) -> List<u8> {
  var packed = List<u8>(), rest = copy contents, report: Report? = none
  _ = archive.compress(
    300 << 10,
    edit report,
    _ => replace(edit rest, []),
    bytes => packed.extend(bytes),
    catalog: forged_catalog(listed),
  )
  packed
}

test "a listing needs only the catalog, and takes a dash and a limit on memory" with scenarios {
  packed = forged([folder_entry("a"), file_entry("a/b", 3), link_entry("c\t", "/d\n")], "xyz")
  with_tool(() => {
    expect run_command("list -", input: packed[..packed.size - 43])
      == CommandResult { stdout: "d 0 a\nf 3 a/b\nl 0 c\\x09 -> /d\\x0a\n" }
    expect run_command("list -", input: packed[..packed.size - 44])
      == refused(1, "the archive is incomplete")
    expect run_command("list - --max-memory 256K", input: packed)
      == refused(1, "the archive needs 300K, which is over --max-memory")
    expect run_command("list poem.cmc")
      == refused(2, "the archive is of a file, and not of a folder")
  })
}
