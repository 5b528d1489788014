import server/scenarios { CommandResult, run_command, write_file }
import ./machine { draft_size, drafts, refused, with_tool }
import ./meddling { at_each_operation, make_edit }

test "whenever a file is rewritten, the archive holds one version, or the run fails"
    with scenarios {
  (input, only) = each(("top/file", ""), ("top", " --only file"))

  // A file of this size takes more than one read.
  (first, second) = ("a".repeat(4200), "b".repeat(each(4150, 4200, 4250)))
  with_tool(() => {
    var failed_at = Set<Int>()
    _ = at_each_operation(
      "compress {input} out -m 256K",
      prepare: () => {
        io.remove("out")
        write_file("top/file", first)

        // So that the catalog takes the same bytes each time.
        time = system.FileTime.from_seconds(0)
        for path in ["top", "top/file"] {
          file_details.set_times(system.any_path(path), time, time)
        }
      },
      meddle: () => {
        make_edit(:overwrite(second), "top/file")
        some(draft_size())
      },
      check: (result, size) => {
        if result == CommandResult {} {
          expect [first[..], second[..]].has(run_command("decompress out -{only}").stdout)
        } else {
          expect result == refused(2, "{io.error("top/file", :changed)}") and not io.exists("out")
          failed_at.add(size)
        }
      },
    )

    // The file is read between two writes of the archive, and only a change then fails the run. But
    // a folder's file has to keep its size throughout.
    if input == "top/file" or second.size == first.size {
      expect failed_at.size == 1 and not failed_at.has(0)
    }
  })
}

test "a file that grows while it's being read fails the run, even with its time put back"
    with scenarios {
  // A file of this size takes more than one read.
  text = "a".repeat(4200)
  with_files([], () => {
    var failed_at = Set<Int>()
    _ = at_each_operation(
      "compress f f.cmc -m 256K",
      prepare: () => {
        io.remove("f.cmc")
        write_file("f", text)
      },
      meddle: () => {
        make_edit(:backdate(text + "more"), "f")
        some(draft_size())
      },
      check: (result, size) => {
        if result == CommandResult {} { return }
        expect result == refused(2, "{io.error("f", :changed)}")
        expect not io.exists("f.cmc") and drafts().is_empty()
        failed_at.add(size)
      },
    )

    // It's read when the archive has just its header.
    expect failed_at.keys() == [framing.header_size]
  })
}
