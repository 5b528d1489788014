// These run the whole program, to see who can read its output.
import file_details
import io
import system
import server/scenarios {
  CommandResult, check_all_or_nothing, main_host, read_file, run_command, write_file,
}
import ./entries { PermissionBits }
import ./machine { details_of, drafts, give, poem, refused, with_site, with_tool }
import ./main { with_files }
import ./meddling { at_each_operation }

// The plain version goes through the rights to read and write one at a time.
fn plain_mode(usual: PermissionBits, input: PermissionBits, is_same_group: Bool) -> Int {
  var mode: Int = usual
  for (right, its_pair) in [(0o040, 0o004), (0o020, 0o002), (0o004, 0o040), (0o002, 0o020)] {
    needed = if is_same_group { right } else { right + its_pair }
    if usual & right != 0 and input & needed != needed { mode -= right }
  }

  mode
}

type Output = new | new_by_force | replaced(PermissionBits)

test "an output loses just the rights that its input withholds" (
  input: PermissionBits,
  output: Output,
  umask: u8,
  is_same_group: Bool,
  compresses: Bool,
) with scenarios {
  (command, source) = if compresses {
    ("compress -m 256K poem", "poem")
  } else {
    ("decompress poem.cmc", "poem.cmc")
  }

  with_tool(() => {
    // The owner can always read the input and write the output.
    mask = Int(umask) & 0o077
    main_host().edit_disk(disk => { disk.default_umask = mask })
    var usual: PermissionBits = 0o666 & ~mask, group = 0
    if output is :replaced(mode) {
      (usual, group) = (mode | 0o600, 7)
      write_file("out", "replace me")
      give("out", usual, group)
    }

    give(source, input | 0o400, if is_same_group { group } else { group + 1 })
    option = if output is :new { "" } else { " --force" }
    expect run_command("{command} out{option}") == CommandResult {}
    expect details_of("out").mode == plain_mode(usual, input, is_same_group)
    expect details_of("out").group == group and details_of(source).mode == input | 0o400
  })
}

test "an archive loses the rights that any file or folder withholds" (
  withheld: [PermissionBits; 3],
  is_same_group: [Bool; 3],
) with scenarios {
  with_site(() => {
    main_host().edit_disk(disk => { disk.default_umask = 0 })
    write_file("top/folder/file", "")
    var expected: PermissionBits = 0o666
    for at, path in ["top", "top/folder", "top/folder/file"] {
      var mode: PermissionBits = 0o777 & ~(withheld[at] & 0o077)
      file_details.chown(system.any_path(path), none, if is_same_group[at] { 0 } else { 7 })
      file_details.chmod(system.any_path(path), mode)
      if at < 2 and mode / 8 % 2 == 0 { mode &= 0o707 }
      if at < 2 and mode % 2 == 0 { mode &= 0o770 }
      expected = plain_mode(expected, mode, is_same_group[at])
    }

    expect run_command("compress top out -m 256K") == CommandResult {}
    expect details_of("out").mode == expected
  })
}

test "one private file makes a public folder's archive private" with scenarios {
  with_files([("in/.env", "secret"), ("in/a", "public"), ("in/z", "public")], () => {
    file_details.chmod("in/.env", 0o600)
    expect run_command("compress in in.cmc -m 256K") == CommandResult {}
    expect details_of("in.cmc").mode == 0o600
  })
}

type Job = compress_file | compress_folder | compress_pipe | decompress_file | decompress_part
type User = Int where 0 <= it <= 2

// With none it's public, which a drawn mode would seldom be.
fn mode_without(withheld: PermissionBits?) -> PermissionBits { 0o755 & ~(withheld else 0) }

test "a replaced file keeps its owner only if the input is public, a pipe, or a file of theirs" (
  job: Job,
  withheld: [PermissionBits?; 2],
  input_owner: User,
  old_owner: User,
  old_mode: PermissionBits,
  is_same_group: Bool,
) with scenarios {
  (file_mode, folder_mode) = (mode_without(withheld[0]), mode_without(withheld[1]))
  with_tool(() => {
    main_host().edit_disk(disk => { disk.ignores_modes = true })
    write_file("top/file", "text")
    expect run_command("compress top top.cmc -m 256K") == CommandResult {}
    for name in ["poem", "poem.cmc", "top.cmc", "top/file", "top"] {
      file_details.chown(system.any_path(name), input_owner, 0)
      file_details.chmod(system.any_path(name), if name == "top" { folder_mode } else { file_mode })
    }

    write_file("out", "replace me")
    give("out", old_mode, if is_same_group { 0 } else { 7 })
    file_details.chown("out", old_owner, none)

    is_public = file_mode & 0o444 == 0o444
    is_let_in = is_public or input_owner == old_owner
    (command, is_kept) = match job {
      :compress_file => ("compress -m 256K poem", is_let_in)
      :compress_folder => ("compress -m 256K top", is_public and folder_mode & 0o555 == 0o555)
      :compress_pipe => ("compress -m 256K -", true)
      :decompress_file => ("decompress poem.cmc", is_let_in)
      :decompress_part => ("decompress top.cmc --only file", is_let_in)
    }

    expect run_command("{command} out --force") == CommandResult {}
    expect details_of("out").user == if is_kept { old_owner } else { 0 }
    expect details_of("out").group == if is_same_group { 0 } else { 7 }
    if job is :compress_file | :decompress_file {
      expect details_of("out").mode == plain_mode(old_mode, file_mode, is_same_group)
    }
  })
}

test "a device's output loses its owner and its readers, unless the device is public"
    with scenarios {
  (mode, owner, expected) = each((0o600, 0, 0o600), (0o660, 0, 0o600), (0o644, 5, 0o666))
  with_tool(() => {
    write_file("/dev/disk", poem)
    file_details.chmod("/dev/disk", mode)
    write_file("out", "replace me")
    give("out", 0o666, 5)
    file_details.chown("out", 5, none)
    expect run_command("compress /dev/disk out -m 256K --force") == CommandResult {}
    expect details_of("out").user == owner and details_of("out").mode == expected
  })
}

// Plays a user who opens each temporary file that they own or may read.
fn open_drafts(user: Int) -> List<io.File> {
  drafts()
    .filter(name => details_of(name).user == user or details_of(name).mode & 0o044 != 0)
    .map(name => io.open("./{name}"))
}

test "whenever a replaced file's owner opens the temporary file, they get nothing" with scenarios {
  command = each("compress poem old -m 256K -f", "decompress poem.cmc old -f")
  with_tool(() => {
    for name in ["poem", "poem.cmc"] { give(name, 0o600, 0) }

    last = at_each_operation(
      command,
      prepare: () => {
        write_file("old", "replace me")
        give("old", 0o666, 5)
        file_details.chown("old", 5, none)
      },
      meddle: () => some(open_drafts(5)),
      check: (result, opened) => {
        expect result == CommandResult {} and details_of("old").user == 0
        expect opened.all(file => file.size() == 0)
      },
    )
    expect last == CommandResult {} and details_of("old").user == 0 and drafts().is_empty()
  })
}

test "whatever fails, someone else's file is as it was, or is wholly replaced" with scenarios {
  with_tool(() => {
    give("poem", 0o600, 0)
    write_file("old", "replace me")
    file_details.chown("old", 5, 5)
    check_all_or_nothing("compress poem old -f -m 256K")
  })
}

test "a temporary file is private whenever it holds data" with scenarios {
  command = each("compress poem new -m 256K", "decompress poem.cmc old --force")
  with_tool(() => {
    // They're only for their own group, which isn't the output's.
    for name in ["poem", "poem.cmc"] { give(name, 0o640, 7) }

    var modes = List<Int>()
    last = at_each_operation(
      command,
      prepare: () => {
        io.remove("new")
        write_file("old", "replace me")
        give("old", 0o666, 0)
      },
      meddle: () => some(drafts().map(name => details_of(name))),
      check: (result, seen) => {
        expect result == CommandResult {}
        modes.append(seen.filter(file => file.size > 0).map(file => file.mode))
      },
    )
    expect last == CommandResult {} and not modes.is_empty() and modes.all(mode => mode == 0o600)
  })
}

test "a disk whose modes are fixed only gets what may be that open" with scenarios {
  with_tool(() => {
    give("poem.cmc", 0o600, 0)
    write_file("old", "keep me")
    main_host().edit_disk(disk => { disk.fixed_mode = 0o644 })
    expect run_command("compress poem out -m 256K") == CommandResult {}

    names = io.list_names(".")
    too_open = refused(2, "the output can't be made as private as the input")
    expect run_command("decompress poem.cmc new") == too_open
    expect run_command("decompress poem.cmc old --force") == too_open
    expect io.list_names(".") == names and read_file("old") == "keep me"
  })
}

test "a disk whose modes are fixed is refused for an extra reader, and not for a writer"
    with scenarios {
  (input, group, fixed, exit_code) = each(
    (0o644, 0, 0o777, 0),
    (0o444, 7, 0o777, 0),
    (0o640, 0, 0o773, 0),
    (0o640, 7, 0o770, 2),
    (0o662, 0, 0o777, 2),
  )
  with_tool(() => {
    give("poem", input, group)
    main_host().edit_disk(disk => { disk.fixed_mode = fixed })
    expect run_command("compress poem out -m 256K").exit_code == exit_code
    expect io.exists("out") == (exit_code == 0)
  })
}
