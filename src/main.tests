// Tests the commands and their options.
import codec
import server/scenarios { CommandResult, read_file, run_command, write_file }
import ./machine { bytes_of, forged, poem, refused, with_tool }
import ./models { Model }
import ./samples { file_entry, folder_entry, link_entry }

// Runs a test's commands on a machine that has these files. It's here since `main` is private, and
// machine.tests has the other helpers.
pub fn with_files(files: [(Str, [u8])], scene: fn()) {
  scenarios.run(main, autostart: false, files: files, scene)
}

test "a file comes back, with no need to give the memory size again" with scenarios {
  with_tool(() => {
    expect bytes_of("poem.cmc").size < poem.size
    expect run_command("decompress poem.cmc back") == CommandResult {}
    expect read_file("back") == poem and read_file("poem") == poem
  })
}

test "a dash is standard input or output" with scenarios {
  with_tool(() => {
    expect run_command("compress - piped.cmc -m 256K", input: poem) == CommandResult {}
    expect bytes_of("piped.cmc") == bytes_of("poem.cmc")
    expect run_command("decompress - -", input: bytes_of("poem.cmc"))
      == CommandResult { stdout: poem }
  })
}

test "a file that repeats itself comes back on standard output" with scenarios {
  with_tool(() => {
    note = "The key is under the third pot.\n".repeat(3)
    write_file("note.txt", note)
    expect run_command("compress note.txt note.cmc -m 1M") == CommandResult {}
    expect run_command("decompress note.cmc -") == CommandResult { stdout: note }
  })
}

fn hex(parts: [Str]) -> List<u8> { codec.from_hex(parts.join("")) else panic("it's hex") }

// Version 1 of the format wrote these.
const old_header = "434d430100100500000000001a521174"

test "a version 1 archive with a stored block opens, unless it has lost its end" with scenarios {
  block = "1000000010000000097361524b657074206f6e206461792033362e0a"
  text = "Kept on day 36.\n"
  with_tool(() => {
    write_file("old.cmc", hex([old_header, block, "000000000000000009736152"]))
    expect run_command("decompress old.cmc -") == CommandResult { stdout: text }

    write_file("old.cmc", hex([old_header, block]))
    expect run_command("decompress old.cmc -")
      == CommandResult { ..refused(1, "the archive is incomplete"), stdout: text }
  })
}

test "a version 1 archive with a coded block opens, unless that's repeated" with scenarios {
  (block, end) = ("23000000090000000f4f753edb81772522c6bd5026", "00000000000000000f4f753e")
  text = "0x".repeat(17) + "\n"
  with_tool(() => {
    expect run_command("decompress - -", input: hex([old_header, block, end]))
      == CommandResult { stdout: text }

    write_file("old.cmc", hex([old_header, block, block, end]))
    expect run_command("decompress old.cmc -")
      == CommandResult { ..refused(1, "the archive is damaged"), stdout: text }
  })
}

test "an archive of a later version is refused as that" with scenarios {
  with_tool(() => {
    write_file("later.cmc", hex(["434d437f000c040000000000426f5227", "000000000000000000000000"]))
    expect run_command("decompress later.cmc -")
      == refused(1, "the archive is in a format that this version can't read")
  })
}

test "memory sizes are checked" with scenarios {
  with_tool(() => {
    for size in ["255K", "65G", "256", "lots"] {
      result = run_command("compress poem out -m {size}")
      expect result.exit_code == 2 and result.stderr.contains("must be a size from 256K to 64G")
    }

    expect run_command("compress poem out -m 1.5M") == CommandResult {}
    expect run_command("decompress out - --max-memory 1M")
      == refused(1, "the archive needs 1536K, which is over --max-memory")
  })
}

test "an archive needs the memory that it was made with, and a file's has no listing"
    with scenarios {
  with_files([("abc.txt", "abc")], () => {
    result = run_command("compress abc.txt abc.cmc -m 300K --report")
    expect result.exit_code == 0 and result.stdout == "" and result.stderr.contains("became")
    expect run_command("decompress abc.cmc - --max-memory 256K")
      == refused(1, "the archive needs 300K, which is over --max-memory")
    expect run_command("list abc.cmc")
      == refused(2, "the archive is of a file, and not of a folder")
    expect run_command("compress abc.txt ./abc.txt -m 1M --force")
      == refused(2, "the output is the same file as the input")
  })
}

test "a missing input is reported" with scenarios {
  with_tool(() => {
    expect run_command("compress x out") == refused(2, "\"x\": no such file or folder")
    expect read_file("out") is none
  })
}

test "the report names every model, and doesn't change the archive" with scenarios {
  with_tool(() => {
    result = run_command("compress poem reported.cmc -m 256K --report")
    expect result.exit_code == 0 and result.stdout == ""
    expect Model.all.all(model => result.stderr.contains("\n{model.title} "))
    expect result.stderr.ends_with("\n180 bytes became {bytes_of("poem.cmc").size}.\n")
    expect bytes_of("reported.cmc") == bytes_of("poem.cmc")
  })
}

test "an empty file has a report too" with scenarios {
  with_tool(() => {
    report = run_command("compress - empty.cmc -m 256K -r").stderr
    expect report.ends_with("\n0 bytes became 36.\n") and not report.contains("NaN")
  })
}

test "a listing needs only the catalog, and takes a dash and a limit on memory" with scenarios {
  packed = forged([folder_entry("a"), file_entry("a/b", 3), link_entry("c\t", "/d\n")], "xyz")
  with_tool(() => {
    expect run_command("list -", input: packed[..packed.size - 43])
      == CommandResult { stdout: "d 0 a\nf 3 a/b\nl 0 c\\x09 -> /d\\x0a\n" }
    expect run_command("list -", input: packed[..packed.size - 44])
      == refused(1, "the archive is incomplete")
    expect run_command("list - --max-memory 256K", input: packed)
      == refused(1, "the archive needs 300K, which is over --max-memory")
    expect run_command("list poem.cmc")
      == refused(2, "the archive is of a file, and not of a folder")
  })
}
