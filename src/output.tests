import tasks
import server/scenarios {
  CommandResult, check_all_or_nothing, check_concurrent, read_file, read_file_bytes, run_command,
  start_command, write_file,
}
import ./entries { PermissionBits }
import ./machine { bytes_of, give, poem, refused, with_tool }
import ./meddling { run_paused }

test "a bad archive leaves the output as it was" with scenarios {
  with_tool(() => {
    write_file("short.cmc", bytes_of("poem.cmc")[..bytes_of("poem.cmc").size - 1])
    write_file("old", "keep me")
    expect run_command("decompress short.cmc old -f") == refused(1, "the archive is incomplete")
    expect run_command("decompress poem new") == refused(1, "not a cmc archive")
    expect read_file("old") == "keep me" and read_file("new") is none
  })
}

test "a new output isn't left with just the blocks before the damage" with scenarios {
  option = each("", " --force")
  with_tool(() => {
    write_file("short.cmc", bytes_of("poem.cmc")[..bytes_of("poem.cmc").size - 1])
    expect run_command("decompress short.cmc new{option}")
      == refused(1, "the archive is incomplete")
    expect read_file_bytes("new") is none
  })
}

test "a file is replaced only by force, and never by its own output" with scenarios {
  with_tool(() => {
    exists = refused(2, "the output already exists, and --force would replace it")
    is_input = refused(2, "the output is the same file as the input")
    expect run_command("compress poem.cmc poem") == exists
    expect run_command("decompress poem.cmc poem") == exists
    expect run_command("compress poem ./poem --force") == is_input
    expect run_command("decompress poem.cmc poem.cmc --force") == is_input

    write_file("old", "replace me")
    expect run_command("decompress poem.cmc old --force") == CommandResult {}
    expect read_file("old") == poem and read_file("poem") == poem
  })
}

test "whatever fails, the output is the old one or the whole new one" with scenarios {
  command = each(
    "compress poem old -f -m 256K",
    "decompress poem.cmc old -f",
    "compress poem new -m 256K",
    "decompress poem.cmc new",
  )
  mode: PermissionBits = each(0o644, 0o600)
  with_tool(() => {
    write_file("old", "replace me")
    for name in ["poem", "poem.cmc"] { give(name, mode, 0) }
    check_all_or_nothing(command)
  })
}

test "a file that appears during a run isn't replaced" with scenarios {
  with_tool(() => {
    slow = start_command("compress - out -m 256K")
    _ = tasks.sleep(1s)
    write_file("out", bytes_of("poem.cmc"))
    slow.close_input()
    expect slow.wait_for_exit(1m) == 2
    expect bytes_of("out") == bytes_of("poem.cmc")
  })
}

test "a run that's writing a new output keeps its name from a later run" with scenarios {
  with_tool(() => {
    slow = start_command("compress - out -m 256K")
    _ = tasks.sleep(1s)
    expect run_command("compress poem out -m 256K") == refused(2, "\"out\": it's busy")
    slow.close_input()
    expect slow.wait_for_exit(1m) == 0
    expect run_command("decompress out -") == CommandResult {}
  })
}

test "of two runs with the same new output, only one succeeds" with scenarios {
  with_tool(() => check_concurrent("compress poem out -m 256K", "decompress poem.cmc out"))
}

// Plays another program, which takes the name if it's free. Returns whether it did.
fn take_name(name: Str) -> Bool {
  if read_file_bytes(name) is not none { return false }
  write_file(name, "theirs")
  true
}

test "whenever another program takes the output's name, its file is kept" with scenarios {
  (command, source) =
    each(("compress poem out -m 256K", "poem.cmc"), ("decompress poem.cmc out", "poem"))
  operation = each(1..=25)
  with_tool(() => {
    (result, was_taken) = run_paused(command, operation, () => take_name("out"))
    if operation == 25 { expect was_taken is none }  // So no operation was left out.

    if was_taken == true {
      expect read_file_bytes("out") == "theirs".bytes
      expect result == refused(2, "the output already exists, and --force would replace it")
    } else {
      expect result == CommandResult {} and bytes_of("out") == bytes_of(source)
    }
  })
}
