import codec
import server/scenarios { CommandResult, check_all_or_nothing, main_host, run_command }

// Describes all that an archive keeps of a folder.
fn tree_of(name: Str) -> List<Text> {
  top = io.Folder.open_to_read(system.any_path(name))
  own = file_details.metadata_of(top)
  var lines: List<Text> = ["{own.mode} {own.modified.seconds}"]
  for entry in top.walk(enter: _ => true) {
    details = file_details.metadata_in(top, entry.name) else panic("it's listed")
    lines.push(match details.kind {
      :link => "{entry.name} -> {codec.hex(file_details.link_target_in(top, entry.name))}"
      :folder => "{entry.name}/ {details.mode} {details.modified.seconds}"
      else =>
        "{entry.name} {details.mode} {details.modified.seconds} {codec.hex(top.read(entry.name))}"
    })
  }

  lines
}

type Growth = file(List<u8>) | link(List<u8>) | folder | leave
data Shoot { name: List<u8>, growth: Growth, mode: Mode, modified: i32 }

fn grow_tree(shoots: [Shoot]) {
  top = io.Folder.open_or_create("tree")
  var names = List<Text>()
  for number, shoot in shoots {
    name = system.decode_file_name(concat([
      shoot.name.first_items(9).filter(byte => byte is not 0 | '/'),
      "{number}",
    ]))
    path = (names + [copy name]).join("/")
    match shoot.growth {
      :file(bytes) => top.save(path, bytes)
      :folder => {
        top.make_folders(path)
        names.push(name)
      }
      :link(target) => {
        top.with_parent(path, (parent, last) => {
          written = concat(["/./", target.filter(byte => byte != 0)])
          expect FileControl.any_link_in(written, parent.handle, system.raw_name_bytes(last))
            is :done
        })

        continue
      }
      :leave => {
        _ = names.pop()
        continue
      }
    }

    for_owner = if shoot.growth is :folder { 0o700 } else { 0o400 }
    time = system.FileTime.from_seconds(shoot.modified)
    file_details.set_metadata(top, path, mode: shoot.mode | for_owner, modified: time)
    file_details.set_metadata(top, mode: shoot.mode | 0o700, modified: time)
  }
}

test "any folder comes back, whatever the umask" (shoots: List<Shoot>, umask: u8) with scenarios {
  scenarios.run(main, autostart: false, () => {
    grow_tree(shoots.first_items(8))
    main_host().edit_disk(disk => { disk.default_umask = Int(umask) & 0o077 })
    expect run_command("compress tree tree.cmc -m 256K") == CommandResult {}
    expect run_command("decompress - back", input: bytes_of("tree.cmc")) == CommandResult {}
    expect tree_of("back") == tree_of("tree")
  })
}

test "a folder replaces nothing, and can't go to a stream" with scenarios {
  with_site(() => {
    io.make_folders("empty")
    file_details.make_symlink("nowhere", "link")
    before = tree_of(".")
    for output in ["site", "site/a.txt", "empty", "link", "site.cmc"] {
      expect run_command("decompress site.cmc {output} --force")
        == refused(2, "the output already exists, and a folder never replaces anything")
    }

    expect run_command("decompress site.cmc -")
      == refused(2, "a folder can't go to standard output")
    expect tree_of(".") == before
  })
}

test "a damaged archive leaves nothing behind" with scenarios {
  with_site(() => {
    (packed, names) = (bytes_of("site.cmc"), io.list_names("."))
    expect run_command("decompress - out", input: packed[..packed.size - 1])
      == refused(1, "the archive is incomplete")
    expect run_command("decompress - out", input: packed + [0])
      == refused(1, "there's more data after the end of the archive")
    expect io.list_names(".") == names
  })
}

test "whatever fails, a folder's output is whole or isn't there" with scenarios {
  command = each("compress top out -m 256K", "decompress top.cmc out")
  scenarios.run(main, autostart: false, files: [("top/a/b", "text")], () => {
    expect run_command("compress top top.cmc -m 256K") == CommandResult {}
    check_all_or_nothing(command)
  })
}

test "only the top is narrowed, and whoever can't read the archive can't enter it" with scenarios {
  (mode, group, expected) = each(
    (0o666, 0, 0o777),
    (0o644, 7, 0o755),
    (0o640, 0, 0o750),
    (0o640, 7, 0o700),
    (0o604, 0, 0o705),
    (0o611, 0, 0o700),
  )
  with_site(() => {
    give("site", 0o777, 0)
    expect run_command("compress site open.cmc -m 256K") == CommandResult {}
    give("open.cmc", mode, group)
    expect run_command("decompress open.cmc out") == CommandResult {}
    expect details_of("out").mode == expected and tree_of("out")[1..] == tree_of("site")[1..]
  })
}

test "a disk whose modes are fixed gets a folder unless it lets in a reader" with scenarios {
  (mode, for_folders, for_files, is_allowed) = each(
    (0o644, 0o777, 0o777, true),
    (0o600, 0o700, 0o700, true),
    (0o600, 0o777, 0o777, false),
    (0o600, 0o711, 0o600, false),
  )
  with_site(() => {
    give("site.cmc", mode, 0)
    file_details.make_folder("stick", for_folders)
    main_host().edit_disk(disk => { disk.fixed_mode = for_files })
    expect run_command("decompress site.cmc stick/out")
      == if is_allowed {
        CommandResult {}
      } else {
        refused(2, "the output can't be made as private as the input")
      }

    expect io.list_names("stick").size == Int(is_allowed)
  })
}
