import codec
import shlex
import tasks
import server/scenarios {
  CommandResult, check_all_or_nothing, main_host, run_command, start_command, write_file,
}
import ./entries { PermissionBits }
import ./machine { bytes_of, details_of, drafts, forged, give, refused, with_site, with_tool }
import ./samples { file_entry, folder_entry, link_entry }

// Describes all that an archive keeps of a folder.
fn tree_of(name: Str) -> List<Text> {
  top = io.Folder.open_to_read(system.any_path(name))
  own = file_details.metadata_of(top)
  var lines: List<Text> = ["{own.mode} {own.modified.seconds}"]
  for entry in top.walk(enter: _ => true) {
    details = file_details.metadata_in(top, entry.name) else panic("it's listed")
    lines.push(match details.kind {
      :link => "{entry.name} -> {codec.hex(file_details.link_target_in(top, entry.name))}"
      :folder => "{entry.name}/ {details.mode} {details.modified.seconds}"
      else =>
        "{entry.name} {details.mode} {details.modified.seconds} {codec.hex(top.read(entry.name))}"
    })
  }

  lines
}

type Growth = file(List<u8>) | link(List<u8>) | folder | leave
data Shoot { name: List<u8>, growth: Growth, mode: PermissionBits, modified: i32 }

fn grow_tree(shoots: [Shoot]) {
  top = io.Folder.open_or_create("tree")
  var names = List<Text>()
  for number, shoot in shoots {
    name = system.decode_file_name(concat([
      shoot.name.first_items(9).filter(byte => byte is not 0 | '/'),
      "{number}",
    ]))
    path = (names + [copy name]).join("/")
    match shoot.growth {
      :file(bytes) => top.save(path, bytes)
      :folder => {
        top.make_folders(path)
        names.push(name)
      }
      :link(target) => {
        top.with_parent(path, (parent, last) => {
          var written = concat(["/./", target.filter(byte => byte != 0)])
          written.truncate(4095)  // No disk holds a longer one.
          expect FileControl.any_link_in(written, parent.handle, system.raw_name_bytes(last))
            is :done
        })

        continue
      }
      :leave => {
        _ = names.pop()
        continue
      }
    }

    for_owner = if shoot.growth is :folder { 0o700 } else { 0o400 }
    time = system.FileTime.from_seconds(shoot.modified)
    file_details.set_metadata(top, path, mode: shoot.mode | for_owner, modified: time)
    file_details.set_metadata(top, mode: shoot.mode | 0o700, modified: time)
  }
}

fn check_listed(entry: io.WalkEntry, lines: [Text]) {
  spelling = listing.spelled(system.raw_name_bytes(entry.name))
  result = run_command(
    shlex.join(["decompress", "-", "part", "--only={spelling}"]),
    input: bytes_of("tree.cmc"),
  )
  match entry.stat.kind {
    :link => {
      expect lines.has("l 0 {spelling} -> {listing.spelled(file_details.link_target(entry.path))}")
      expect result == refused(2, "--only names a link, and not a file or a folder")
    }
    :folder =>
      expect lines.has("d 0 {spelling}") and tree_of("part") == tree_of("back/{entry.name}")
    else => {
      whole = file_details.metadata(entry.path, follow: false) else panic("it's listed")
      expect lines.has("f {whole.size} {spelling}") and bytes_of("part") == io.read(entry.path)
      expect details_of("part").mode == whole.mode and details_of("part").modified == whole.modified
    }
  }

  io.remove_tree("part")
}

test "any folder comes back, whatever the umask" (shoots: List<Shoot>, umask: u8) with scenarios {
  with_files([], () => {
    grow_tree(shoots.first_items(8))
    main_host().edit_disk(disk => { disk.default_umask = Int(umask) & 0o077 })
    expect run_command("compress tree tree.cmc -m 256K") == CommandResult {}
    expect run_command("decompress - back", input: bytes_of("tree.cmc")) == CommandResult {}
    expect tree_of("back") == tree_of("tree")

    // The listing has a line for each entry and no more, and --only gives the same as the whole.
    lines = run_command("list tree.cmc").stdout.split('\n').map(line => Text(line))
    restored = io.walk("back", _ => true)
    expect lines.size == restored.size + 1
    for entry in restored { check_listed(entry, lines) }
  })
}

test "a folder replaces nothing, and can't go to a stream" with scenarios {
  with_site(() => {
    io.make_folders("empty")
    file_details.make_symlink("nowhere", "link")
    before = tree_of(".")
    for output in ["site", "site/a.txt", "empty", "link", "site.cmc"] {
      expect run_command("decompress site.cmc {output} --force")
        == refused(2, "the output already exists, and a folder never replaces anything")
    }

    expect run_command("decompress site.cmc -")
      == refused(2, "a folder can't go to standard output")
    expect tree_of(".") == before
  })
}

test "a damaged archive leaves nothing behind" with scenarios {
  with_site(() => {
    (packed, names) = (bytes_of("site.cmc"), io.list_names("."))
    expect run_command("decompress - out", input: packed[..packed.size - 1])
      == refused(1, "the archive is incomplete")
    expect run_command("decompress - out", input: packed + [0])
      == refused(1, "there's more data after the end of the archive")
    expect io.list_names(".") == names
  })
}

test "whatever fails, a folder's output is whole or isn't there" with scenarios {
  command =
    each("compress top out -m 256K", "decompress top.cmc out", "decompress top.cmc out --only a/b")
  with_files([("top/a/b", "text")], () => {
    file_details.chmod("top/a/b", 0o444)
    expect run_command("compress top top.cmc -m 256K") == CommandResult {}
    check_all_or_nothing(command)
  })
}

test "only the top is narrowed, and whoever can't read the archive can't enter it" with scenarios {
  (mode, group, expected) = each(
    (0o666, 0, 0o777),
    (0o644, 7, 0o755),
    (0o640, 0, 0o750),
    (0o640, 7, 0o700),
    (0o604, 0, 0o705),
    (0o611, 0, 0o700),
  )
  with_site(() => {
    give("site", 0o777, 0)
    expect run_command("compress site open.cmc -m 256K") == CommandResult {}
    give("open.cmc", mode, group)
    expect run_command("decompress open.cmc out") == CommandResult {}
    expect details_of("out").mode == expected and tree_of("out")[1..] == tree_of("site")[1..]
  })
}

test "a disk whose modes are fixed gets a folder unless it lets in a reader" with scenarios {
  (mode, for_folders, for_files, is_allowed) = each(
    (0o644, 0o777, 0o777, true),
    (0o600, 0o700, 0o700, true),
    (0o600, 0o777, 0o777, false),
    (0o600, 0o711, 0o600, false),
  )
  with_site(() => {
    give("site.cmc", mode, 0)
    file_details.make_folder("stick", for_folders)
    main_host().edit_disk(disk => { disk.fixed_mode = for_files })
    expect run_command("decompress site.cmc stick/out")
      == if is_allowed {
        CommandResult {}
      } else {
        refused(2, "the output can't be made as private as the input")
      }

    expect io.list_names("stick").size == Int(is_allowed)
  })
}

test "one file or one folder can be restored" with scenarios {
  with_site(() => {
    expect run_command("decompress site.cmc - --only a/z.txt")
      == CommandResult { stdout: "inside the folder\ninside the folder\n" }
    expect run_command("decompress site.cmc part --only a") == CommandResult {}
    expect run_command("decompress site.cmc part --force")
      == refused(2, "the output already exists, and a folder never replaces anything")
    expect run_command("compress part part/deep/part.cmc -m 1M")
      == refused(2, "the output is inside the folder")
    expect run_command("compress part part.cmc -m 1M") == CommandResult {}
    expect run_command("list part.cmc")
      == CommandResult { stdout: "d 0 deep\nf 0 deep/empty\nf 36 z.txt\n" }
  })
}

test "--only takes just a listed spelling, in a folder's archive" with scenarios {
  with_site(() => {
    expect run_command(`decompress site.cmc - --only 'back\x5cslash'`).stdout == "odd"
    for path in ["", ".", "a/", "./a", "z.txt", `back\slash`, `back\x5Cslash`, `\x61`] {
      expect run_command("decompress site.cmc out --only '{path}'")
        == refused(2, "--only names a path that the archive doesn't list")
    }

    expect run_command("compress site/a.txt a.cmc -m 256K") == CommandResult {}
    expect run_command("decompress a.cmc out --only a.txt")
      == refused(2, "the archive is of a file, and not of a folder")
    expect not io.exists("out")
  })
}

test "a name with a tab is picked as it's listed, and an unfinished restore isn't archived"
    with scenarios {
  files: List<(Str, [u8])> = [
    ("docs/a\tb", "tabbed\n"),
    ("docs/c", "plain\n"),
    ("half/.Partial-Tree-x", "left over\n"),
  ]
  with_files(files, () => {
    expect run_command("compress docs docs.cmc -m 1M") == CommandResult {}
    expect run_command(`decompress docs.cmc - --only 'a\x09b'`)
      == CommandResult { stdout: "tabbed\n" }
    expect run_command("decompress docs.cmc -")
      == refused(2, "a folder can't go to standard output")
    expect run_command("compress half half.cmc -m 1M")
      == refused(2, "\"half/.Partial-Tree-x\": {catalog.Flaw.reserved.message}")
  })
}

test "a second --only is refused, and a single one still works" with scenarios {
  files: List<(Str, [u8])> = [("in/a", "first\n"), ("in/sub/b", "second\n")]
  with_files(files, () => {
    expect run_command("compress in in.cmc -m 1M") == CommandResult {}
    for rest in ["out --only a --only sub", "- --only=a --only a"] {
      result = run_command("decompress in.cmc {rest}")
      expect result.exit_code == 2 and result.stderr.contains("--only")
      expect result.stdout == "" and not io.exists("out")
    }

    expect run_command("decompress in.cmc out --only sub") == CommandResult {}
    expect run_command("list in.cmc --max-memory 256K --max-memory 1M")
      == CommandResult { stdout: "f 6 a\nd 0 sub\nf 7 sub/b\n" }
    expect run_command("compress out in.cmc -m 1M --force --remove") == CommandResult {}
    expect run_command("decompress in.cmc - --only=b") == CommandResult { stdout: "second\n" }
  })
}

type Picked = file | folder | unlisted
data OnlyOption { path: Picked, is_joined: Bool, comes_first: Bool }

test "however --only is repeated, it's refused and nothing is written" (
  first: OnlyOption,
  second: OnlyOption,
  more: List<OnlyOption>,
  is_stream: Bool,
) with scenarios {
  var line: Text = if is_stream { "site.cmc -" } else { "site.cmc out" }
  for option in [first, second] + more.first_items(2) {
    path = match option.path {
      :file => "a.txt"
      :folder => "a"
      :unlisted => "absent"
    }

    words = if option.is_joined { "--only={path}" } else { "--only {path}" }
    line = if option.comes_first { "{words} {line}" } else { "{line} {words}" }
  }

  with_site(() => {
    names = io.list_names(".")
    result = run_command("decompress {line}")
    expect result.exit_code == 2 and result.stderr.contains("--only")
    expect result.stdout == "" and io.list_names(".") == names
  })
}

test "a path that's spelled like --only isn't a second one" with scenarios {
  with_site(() => {
    write_file("site/--only", "odd")
    expect run_command("compress -m 256K -- site --only=packed") == CommandResult {}
    expect run_command("decompress --only=--only -- --only=packed --only") == CommandResult {}
    expect bytes_of("--only") == "odd".bytes
  })
}

test "of any other repeated option, the last counts" with scenarios {
  with_site(() => {
    expect run_command("compress site site.cmc -m 1M -f --memory=300K --force").exit_code == 0
    for command in ["list site.cmc", "decompress site.cmc out"] {
      expect run_command("{command} --max-memory 1M --max-memory 256K")
        == refused(1, "the archive needs 300K, which is over --max-memory")
      expect run_command("{command} --max-memory 256K --max-memory 1M").exit_code == 0
    }
  })
}

test "one file replaces another only by force, and is narrowed by its archive" with scenarios {
  with_site(() => {
    io.save("old", "replace me")
    give("old", 0o777, 0)
    give("site.cmc", 0o640, 0)
    expect run_command("decompress site.cmc old --only a.txt").exit_code == 2
    expect run_command("decompress site.cmc site/a --only a.txt -f").exit_code == 2
    expect run_command("decompress site.cmc site.cmc --only a.txt -f").exit_code == 2
    expect run_command("decompress site.cmc old --only a.txt -f") == CommandResult {}
    expect bytes_of("old") == bytes_of("site/a.txt") and details_of("old").mode == 0o640
  })
}

test "--only is stopped by damage in its own blocks, and not in later ones" with scenarios {
  packed =
    forged([folder_entry("a"), file_entry("a/b", 3), folder_entry("c"), file_entry("c/d")], "xyz")
  (path, spare) = each(("a", 20), ("a/b", 20), ("c", 43), ("c/d", 43))
  with_tool(() => {
    command = "decompress - out --only {path}"
    expect run_command(command, input: packed[..packed.size - spare - 1]).exit_code == 1
    expect not io.exists("out")
    expect run_command(command, input: packed[..packed.size - spare]) == CommandResult {}
  })
}

test "every command refuses an unsafe path, even one that it wasn't asked for" with scenarios {
  path = each("/tmp/x", "../x", "d/../../x", "d//x", "d/.", "f", "f/x", "l", "l/x")
  packed = forged([folder_entry("d"), file_entry("f"), link_entry("l", ".."), file_entry(path)])
  with_tool(() => {
    before = tree_of(".")
    for command in ["list -", "decompress - out", "decompress - out --only f"] {
      expect run_command(command, input: packed) == refused(1, "the archive is damaged")
    }

    expect tree_of(".") == before
  })
}

test "a file that its owner can't read doesn't block the run after a kill" with scenarios {
  locked = Entry { ..file_entry("a", 3), attributes: Attributes { mode: 0, modified: 5 } }
  packed = forged([locked], "xyz")
  with_tool(() => {
    stalled = start_command("decompress - out --only a")
    stalled.type_bytes(packed[..packed.size - 30])
    _ = tasks.sleep(1s)
    stalled.signal(:kill)
    _ = stalled.wait_for_exit(1m)
    expect drafts().any(name => name.starts_with(".out"))
    expect run_command("decompress - out --only a", input: packed) == CommandResult {}
    expect details_of("out").mode == 0
  })
}

test "a time comes back, or else is refused when it's compressed" with scenarios {
  (path, sign) = (each("site", "site/a", "site/a.txt"), each(1, -1))
  with_site(() => {
    for (seconds, exit_code) in [(9_000_000_000, 2), (8_999_999_999, 0)] {
      time = system.FileTime.from_seconds(sign * seconds)
      file_details.set_times(system.any_path(path), time, time)
      result = run_command("compress site packed -m 256K")
      expect result.exit_code == exit_code
      expect result.stderr.starts_with("cmc: \"{path}\": its time") == (exit_code == 2)
    }

    expect run_command("decompress packed out") == CommandResult {}
    expect tree_of("out") == tree_of("site")
  })
}

test "of two restores to one name, only one succeeds" with scenarios {
  with_files([("top/a/b", "text")], () => {
    expect run_command("compress top top.cmc -m 256K") == CommandResult {}
    scenarios.check_concurrent("decompress top.cmc out", "decompress top.cmc out --only a")
  })
}
