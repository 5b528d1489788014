import server/scenarios { CommandResult, main_host, read_file, run_command, write_file }
import ./machine { bytes_of, draft_size, drafts, poem, refused, with_site, with_tool }
import ./meddling { Edit, at_each_operation, make_edit, run_paused, when_due }

const saved_but_kept = "cmc: the archive is saved, but --remove couldn't remove the input\n"

test "a file is removed, and comes back from the same archive as without --remove" with scenarios {
  note = "The key is under the third pot.\n".repeat(2)
  with_tool(() => {
    write_file("note.txt", note)
    file_details.make_hard_link("note.txt", "hard")
    expect run_command("compress note.txt plain.cmc -m 1M") == CommandResult {}
    expect run_command("compress note.txt note.cmc -m 1M --remove") == CommandResult {}
    expect not io.exists("note.txt") and read_file("hard") == note
    expect bytes_of("note.cmc") == bytes_of("plain.cmc")
    expect run_command("decompress note.cmc note.txt") == CommandResult {}
    expect read_file("note.txt") == note
  })
}

test "--remove works with the other options" with scenarios {
  with_tool(() => {
    write_file("old", "replace me")
    reported = run_command("compress poem new -m 256K -r")
    expect run_command("compress poem old -m 256K -r -f --remove") == reported
    expect not io.exists("poem") and bytes_of("old") == bytes_of("poem.cmc")
  })
}

test "a refused run with --remove changes nothing" with scenarios {
  (operands, message) = each(
    ("- out", BadRemoval.input.message),
    ("link out", BadRemoval.input.message),
    ("pipe out", BadRemoval.input.message),
    ("/dev/null out", BadRemoval.input.message),
    (". ../out", BadRemoval.unnamed.message),
    ("poem -", BadRemoval.output.message),
    ("poem pipe", BadRemoval.output.message),
    ("poem /dev/null --force", BadRemoval.output.message),
    ("poem poem.cmc", BadOutput.exists.message),
    ("poem link --force", BadOutput.is_input.message),
    ("absent out", "\"absent\": no such file or folder"),
  )
  with_tool(() => {
    file_details.make_symlink("poem", "link")
    file_details.make_pipe("pipe", 0o600)
    names = io.list_names(".")
    expect run_command("compress {operands} -m 1M --remove", input: poem) == refused(2, message)
    expect io.list_names(".") == names and read_file("poem") == poem
  })
}

expect BadRemoval.all.all(refusal => refusal.message.contains("--remove"))

test "only compress takes --remove" with scenarios {
  command = each("decompress site.cmc out", "list site.cmc")
  with_site(() => {
    result = run_command("{command} --remove")
    expect result.exit_code == 2 and result.stderr.contains("--remove") and io.exists("site.cmc")
  })
}

// For a file that holds "one". Each differs in at most one of the size, the time and the identity.
const slight_edits: List<Edit> = [
  :backdate("onetwo"),
  :nudge("two"),
  :replace("two"),
  :backdate("two"),
]

// Edits a file wherever a program that has it open would still reach it. Returns none if it's gone.
fn edit_if_there(how: Edit, path: Str) -> Edit? {
  name =
    try [copy path, ".partial-tree-of-{path}"].first_where(name => io.exists(system.any_path(name)))
  make_edit(how, system.any_path(name))
  how
}

test "a file that's edited before its last check is kept, and fails the run" with scenarios {
  how = each(slight_edits)
  with_tool(() => {
    var missed = 0, early = 0
    _ = at_each_operation(
      "compress file out -m 256K -f --remove",
      prepare: () => {
        write_file("file", "one")
        write_file("out", "old")
      },
      meddle: () => edit_if_there(how, "file"),
      check: (result, _) => {
        changed = refused(2, "{io.error("file", :changed)}")
        if result == CommandResult {} {
          expect not io.exists("file")
          if not run_command("decompress out -").stdout.ends_with("two") { missed += 1 }
        } else if read_file("out") == "old" {
          early += 1
          expect result == changed and bytes_of("file").ends_with("two")
        } else {
          expect result == CommandResult { ..changed, stderr: changed.stderr + saved_but_kept }
          expect bytes_of("file").ends_with("two")
        }
      },
    )

    // One that's missed comes between the last check and the removal itself. One that keeps the
    // size and the time can also pass for the run's own renaming of the file, just before or after.
    expect missed == (if how == :backdate("two") { 3 } else { 1 }) and early > 0
  })
}

test "an output that turns into a device after the first check is still refused" with scenarios {
  operation = each(1..=12)
  with_tool(() => {
    (result, _) = run_paused(
      "compress poem out -m 256K --remove",
      operation,
      () => file_details.make_symlink("/dev/null", "out"),
    )
    expect result.exit_code == 2 and read_file("poem") == poem
  })
}

test "a folder is removed and comes back, and so does one inside it" with scenarios {
  with_tool(() => {
    write_file("logs/.index", "2\n")
    write_file("logs/2026/may.log", "started\nstopped\n")
    write_file("logs/2026/empty", "")
    write_file("logs.cmc", "an older archive\n")
    expect run_command("compress logs plain.cmc -m 1M") == CommandResult {}
    expect run_command("compress logs logs.cmc -m 1M --remove --force") == CommandResult {}
    expect not io.exists("logs") and bytes_of("logs.cmc") == bytes_of("plain.cmc")
    expect run_command("decompress logs.cmc logs") == CommandResult {}
    expect run_command("compress logs/2026 year.cmc -m 1M --remove") == CommandResult {}
    expect io.list_names("logs") == [".index"]
    expect run_command("decompress year.cmc logs/2026") == CommandResult {}
    expect read_file("logs/2026/may.log") == "started\nstopped\n"
  })
}

test "a pipe in the folder is named, and fails a run with --remove" with scenarios {
  with_site(() => {
    file_details.make_pipe("site/a/pipe", 0o600)
    expect run_command("compress site out -m 256K --remove") == refused(
      2,
      "\"site/a/pipe\": it isn't a file, a folder or a link, and --remove skips nothing",
    )
    expect not io.exists("out") and io.exists("site/back\\slash")
  })
}

// Whether any file below the working folder has these bytes.
fn is_on_disk(text: Str) -> Bool {
  main_host().edit_disk(disk => disk.files.any((_, bytes) => bytes.contains(text)))
}

fn clear_disk() {
  for name in io.list_names(".") { io.remove_tree("./{name}") }
}

test "whenever a folder's file is edited or added, that's archived or kept" with scenarios {
  how = each(slight_edits + [Edit.add_beside("two")])
  with_tool(() => {
    var missed = 0, early = 0
    _ = at_each_operation(
      "compress top out -m 256K -f --remove",
      prepare: () => {
        clear_disk()
        write_file("top/a/file", "one")
        write_file("top/z", "")
        write_file("out", "old")
      },
      meddle: () => edit_if_there(how, "top/a/file"),
      check: (result, _) => {
        if result == CommandResult {} {
          expect io.list_names(".") == ["out"] and run_command("decompress out top").exit_code == 0
          if not is_on_disk("two") { missed += 1 }
          return
        }

        expect result.exit_code == 2 and result.stderr.contains("top/a") and is_on_disk("two")
        if read_file("out") == "old" {
          early += 1
          expect io.exists("top/z") and result.stderr.lines().size == 1
        } else {
          // It's either back under its name and whole, or the message says where the rest is.
          expect result.stderr.ends_with(saved_but_kept) and io.exists("top") == io.exists("top/z")
          expect io.exists("top") != result.stderr.contains("is named \".partial-tree-of-top\"")
        }
      },
    )
    expect missed == (if how is :add_beside(_) { 0 } else { 1 }) and early > 0
  })
}

test "a file with several names is removed, unless it's edited while it has one" with scenarios {
  names = ["top/a", "top/b/c", "top/d"]
  with_tool(() => {
    var missed = 0
    last = at_each_operation(
      "compress top out -m 256K --remove",
      prepare: () => {
        clear_disk()
        write_file("top/b/c", "one")
        for name in ["top/a", "top/d"] {
          file_details.make_hard_link("top/b/c", system.any_path(name))
        }
      },
      meddle: () => edit_if_there(:backdate("two"), names[0]),
      check: (result, _) => {
        if result == CommandResult {} {
          expect run_command("decompress out top").exit_code == 0
          if not names.all(name => read_file(name) == "two") { missed += 1 }
        } else {
          expect result.exit_code == 2 and result.stderr.contains("has changed")
          expect is_on_disk("two")
        }
      },
    )
    expect last == CommandResult {} and io.list_names(".") == ["out"]

    // It's only missed just before each of the three names goes, and just after the first two.
    expect missed == 5
  })
}

fn all_paths() -> List<Text> { io.walk(".", _ => true).map(entry => entry.name) }

// Expects a refusal that names `path`, before anything has changed.
fn expect_obstacle(input: Str, path: Str, why: Str) {
  (paths, archived) = (all_paths(), bytes_of("site.cmc"))
  expect run_command("compress {input} site.cmc -m 256K --force --remove")
    == refused(2, "\"{path}\": --remove can't remove it: {why}")
  expect all_paths() == paths and bytes_of("site.cmc") == archived
}

test "--remove is refused for what's in a read-only folder" with scenarios {
  input = each("site", "site/a/deep", "site/a/deep/empty")
  with_site(() => {
    file_details.chmod("site/a/deep", 0o555)
    expect_obstacle(input, "site/a/deep/empty", "access is denied")
  })
}

test "--remove is refused for a mount point" with scenarios {
  input = each("site", "site/a")
  with_site(() => {
    main_host().edit_disk(disk => {
      disk.folders["site/a"] = true
      disk.mount("site/a")
    })

    expect_obstacle(input, "site/a", "it's a mount point")
  })
}

// A scenario's commands always run as root, so this one asks directly.
test "in a sticky folder, only root and the two owners may remove an entry"
    with Fs, Disk, FileInfo, FileControl = system.FakeDisk.new(), Process = unix.FakeProcess.new() {
  Process.own_user = each(0, 5, 6, 7)
  io.make_folders("shared/entry")
  file_details.chmod("shared", 0o1777)
  file_details.chown("shared", 5, none)
  file_details.chown("shared/entry", 6, none)
  folder = io.Folder.open_to_edit("shared")
  details = file_details.metadata_in(folder, "entry") else panic("it's missing")
  obstacle = obstacle_to_removing(folder.handle, "entry", details)
  expect (obstacle is not none) == (Process.own_user == 7)
}

test "an obstacle that comes during the run fails it before the archive is saved" with scenarios {
  input = each("site", "site/a/z.txt")
  with_site(() => {
    (result, _) = when_due(
      "compress {input} out -m 256K --remove",
      prepare: () => {
        io.remove("out")
        write_file("site/a/z.txt", "one")
      },
      is_due: () => not drafts().is_empty(),
      meddle: () => file_details.chmod("site/a", 0o555),
    )
    expect result.exit_code == 2 and result.stderr.contains("--remove can't remove it")
    expect not io.exists("out") and read_file("site/a/z.txt") == "one"
  })
}

test "a folder that's moved during the run fails it before the archive is saved" with scenarios {
  with_files([], () => {
    (result, _) = when_due(
      "compress in old -m 256K --force --remove",
      prepare: () => {
        write_file("in/z", "one")
        write_file("old", "keep me")
      },
      is_due: () => draft_size() > 0,
      meddle: () => io.rename("in", "moved"),
    )
    expect result == refused(2, "{io.error("in", :missing)}")
    expect io.list_names("moved") == ["z"] and drafts().is_empty()
    expect read_file("old") == "keep me" and read_file("moved/z") == "one"
  })
}

// Runs a test's commands on a machine that has the folder top, and top.cmc.
fn with_top(scene: fn()) {
  with_files([("top/a/file", "one"), ("top/z", "two")], () => {
    expect run_command("compress top top.cmc -m 256K") == CommandResult {}
    expect run_command("compress top/z z.cmc -m 256K") == CommandResult {}
    scene()
  })
}

fn is_whole(input: Str) -> Bool {
  read_file("top/z") == "two" and (input == "top/z" or read_file("top/a/file") == "one")
}

test "whatever fails, even twice, the input is whole, or it's gone and its archive is whole"
    with scenarios {
  (input, archived) = each(("top", "top.cmc"), ("top/z", "z.cmc"))
  with_top(() => {
    for _ in 0..2 {
      result = simulate(() => run_command("compress {input} out -m 256K -f --remove"))
      is_gone = not io.exists(system.any_path(input))
      expect if is_gone { bytes_of("out") == bytes_of(archived) } else { is_whole(input) }
      expect is_gone or result.exit_code != 0
    }
  })
}

test "of two runs that remove one input, one succeeds, and no archive holds less" with scenarios {
  (input, archived) = each(("top", "top.cmc"), ("top/z", "z.cmc"))
  with_top(() => {
    command = "compress {input} out -m 256K -f --remove"
    _ = at_each_operation(
      command,
      prepare: () => {},
      meddle: () => some(run_command(command)),
      check: (first, second) => {
        expect [first.exit_code, second.exit_code].sorted() == [0, 2]
        expect bytes_of("out") == bytes_of(archived)
        expect run_command("decompress out {input}") == CommandResult {} and is_whole(input)
        expect drafts().is_empty()
      },
    )
  })
}
