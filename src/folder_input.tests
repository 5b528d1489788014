import server/scenarios { CommandResult, run_command, write_file }
import ./entries { PermissionBits }
import ./machine { bytes_of, details_of, draft_size, drafts, refused, with_site }
import ./meddling { Edit, make_edit, when_due }

const site_listing = """
  f 2 .hidden
  f 6 B é.txt
  d 0 a
  d 0 a/deep
  f 0 a/deep/empty
  f 36 a/z.txt
  f 18 a.txt
  f 3 back\\x5cslash

  """

test "a folder's names are listed in byte order, each folder's contents after it" with scenarios {
  with_site(() => {
    expect run_command("list site.cmc") == CommandResult { stdout: site_listing }
  })
}

test "a pipe is skipped and named" with scenarios {
  with_site(() => {
    file_details.make_pipe("site/a/pipe", 0o600)
    expect run_command("compress site out -m 256K")
      == refused(0, "\"site/a/pipe\": skipped, since it isn't a file, a folder or a link")
    expect run_command("list out").stdout == site_listing and details_of("out").mode == 0o644
  })
}

test "all that's unreadable or couldn't be restored is named, and fails the run" with scenarios {
  with_site(() => {
    for path in ["site/a/deep/empty", "site/a.txt"] { file_details.chmod(system.any_path(path), 0) }
    file_details.make_folder("site/shut", 0o300)
    write_file("site/.partial-tree-of-x/y", "")
    result = run_command("compress site out -m 256K")
    expect result.exit_code == 2 and not io.exists("out")
    expect result.stderr.lines().map(line => copy (line.split('"').get(1) else ""))
      == ["site/.partial-tree-of-x", "site/a/deep/empty", "site/a.txt", "site/shut"]
  })
}

test "an archive inside its folder is refused" with scenarios {
  output = each("site/a/deep/new", "site/a.txt --force", "site/a/../new", "hard --force")
  with_site(() => {
    file_details.make_hard_link("site/a.txt", "hard")
    expect run_command("compress site {output} -m 256K")
      == refused(2, "the output is inside the folder")
  })
}

test "a folder's report counts the files' bytes, and doesn't change the archive" with scenarios {
  with_site(() => {
    report = run_command("compress site out -m 1M --report").stderr
    expect report.ends_with("\n65 bytes became {bytes_of("site.cmc").size}.\n")
    expect bytes_of("out") == bytes_of("site.cmc")

    // With only names, the models have nothing to their credit.
    rows = run_command("compress site/a/deep names -m 1M -r").stderr
      .lines()
      .map(line => line.words().list().join(" "))
    expect rows.has("format -{bytes_of("names").size} -") and rows.has("order 0 - 0 -")
  })
}

test "a change is noticed, whether it's before the file is read or after" with scenarios {
  how: Edit = each(:backdate("four"), :backdate("to"), :make_private, :add_beside(""))
  written = each("CMC", "one")
  with_site(() => {
    (result, _) = when_due(
      "compress top out -m 256K",
      prepare: () => {
        io.remove("out")
        write_file("top/file", "one")
      },
      is_due: () => drafts().any(name => bytes_of(name).contains(written)),
      meddle: () => make_edit(how, "top/file"),
    )
    expect io.exists("out") == (how is :add_beside(_))
    expect result
      == if how is :add_beside(_) {
        refused(0, "\"top/file2\": skipped, since it appeared during the run")
      } else {
        refused(2, "{io.error("top/file", :changed)}")
      }
  })
}

test "a link that gets another target during the run fails it" with scenarios {
  with_files([("in/z", "one")], () => {
    file_details.make_symlink("x", "in/l")
    (result, _) = when_due(
      "compress in in.cmc -m 256K",
      prepare: () => io.remove("in.cmc"),
      is_due: () => draft_size() > 0,
      meddle: () => {
        io.remove("in/l")
        file_details.make_symlink("y", "in/l")
      },
    )
    expect result == refused(2, "{io.error("in/l", :changed)}")
    expect not io.exists("in.cmc") and drafts().is_empty()
  })
}

test "a folder that appears during the run is named, and so is what's in it" with scenarios {
  with_files([("in/z", "one")], () => {
    (result, _) = when_due(
      "compress in in.cmc -m 256K",
      prepare: () => io.remove("in.cmc"),
      is_due: () => draft_size() > 0,
      meddle: () => write_file("in/new/a", "two"),
    )
    warnings = ["in/new", "in/new/a"].map(
      path => "cmc: \"{path}\": skipped, since it appeared during the run\n"
    )
    expect result == CommandResult { stderr: warnings.join("") }
    expect run_command("list in.cmc").stdout == "f 3 z\n"
  })
}

type NewKind = file | folder | link | pipe | name_of_old_output

data Newcomer {
  kind: NewKind,
  name: List<u8>,
  is_reserved: Bool,
  mode: PermissionBits,
  is_too_late: Bool,
}

// Adds it to the folder top, and returns the warning that it should get.
fn arrive(number: Int, newcomer: Newcomer) -> Text {
  name = system.decode_file_name(concat([
    if newcomer.is_reserved { ".partial-tree-" } else { "" },
    newcomer.name.first_items(9).filter(byte => byte is not 0 | '/'),
    "{number}",
  ]))
  path: Path = "top/{name}"
  match newcomer.kind {
    :file => io.save(path, "new")
    :folder => io.make_folders("{path}/inner")
    :link => file_details.make_symlink("nowhere", path)
    :pipe => file_details.make_pipe(path, newcomer.mode)
    :name_of_old_output => file_details.make_hard_link("out", path)
  }

  if newcomer.kind is :file | :folder {
    time = system.FileTime.from_seconds(if newcomer.is_too_late { 9_000_000_000 } else { 0 })
    file_details.set_times(path, time, time)
    file_details.chmod(path, newcomer.mode)
  }

  "cmc: {system.unquoted_line("\"top/{name}\": skipped")}"
}

test "whatever appears during the run is named, and makes no other difference" (
  newcomers: List<Newcomer>,
) with scenarios {
  with_files([("top/file", "one"), ("out", "old")], () => {
    expect run_command("compress top quiet -m 256K") == CommandResult {}
    (result, warnings) = when_due(
      "compress top out -m 256K --force",
      prepare: () => {},
      is_due: () => draft_size() > 0,
      meddle: () => {
        var expected = List<Text>()
        for number, newcomer in newcomers.first_items(4) { expected.push(arrive(number, newcomer)) }
        expected
      },
    )

    lines = result.stderr.lines()
    expect result.exit_code == 0 and lines.all(line => line.contains(": skipped, since"))
    expect warnings.all(warning => lines.any(line => line.starts_with(warning)))
    expect bytes_of("out") == bytes_of("quiet") and details_of("out").mode == 0o644
  })
}

type Count = Int where 1 <= it <= 8

test "a folder's file is refused if it's rewritten partway through, and not before or after" (
  sizes: [Count; 3],
  count: Count,
  reads_before: Count,
) with Fs, Disk, FileInfo, FileControl = system.FakeDisk.new() {
  top = io.Folder.open_or_create("top")
  for number, size in sizes { top.save("{number}", "a".repeat(size)) }
  survey = first_look(top, none).survey
  var contents = Contents {}, done = 0
  for _ in 1..reads_before {
    done += contents.read(top, survey, count, (_, _) => true).size
  }

  make_edit(:overwrite("b".repeat(sizes[1])), "top/1")
  if sizes[0] < done < sizes[0] + sizes[1] {
    expect contents.read(top, survey, 24, (_, _) => true) fails io.Error { reason: :changed, .. }
  } else {
    whole = concat(["a".repeat(sizes[0]), "b".repeat(sizes[1]), "a".repeat(sizes[2])])
    expect contents.read(top, survey, 24, (_, _) => true) == whole[done..]
  }
}
