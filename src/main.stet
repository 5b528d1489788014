// The cmc command. This is the only module that touches files.
part output

import cli
import file_details
import io
import settings
import sockets
import system
import tasks
import unix
import ./archive
import ./framing { BadArchive }
import ./memory { Memory, max_memory }
import ./privacy { Permissions }
import ./report { Report }

// Files are only changed by `write_output`, whose own claims say when.
claim never uses files except [files.read, write_output]

// A slow, strong compressor. INPUT and OUTPUT can be - for standard input and output.
type Command =
  | compress(Compress)      // compress a file
  | decompress(Decompress)  // restore a file from its archive

data Compress {
  input: cli.FileOrDash,
  output: cli.FileOrDash,
  memory: MemoryOption = MemoryOption { size: 256 << 20 },  // the size of the tables, 256K to 64G
  report: Bool,  // show each model's contribution, on standard error
  force: Bool,  // replace OUTPUT if it exists
}

data Decompress {
  input: cli.FileOrDash,
  output: cli.FileOrDash,
  // refuse an archive that needs more
  max_memory: MemoryOption = MemoryOption { size: max_memory },
  force: Bool,  // replace OUTPUT if it exists
}

Command is cli.Cli

Compress is cli.Cli {
  input as "INPUT",
  output as "OUTPUT",
  memory as "-m --memory SIZE",
  report as "-r --report",
  force as "-f --force"
}

Decompress is cli.Cli {
  input as "INPUT", output as "OUTPUT", max_memory as "--max-memory SIZE", force as "-f --force"
}

type MemoryOption { size: Memory }

MemoryOption is Shown {
  fn text(self) -> Text { memory.describe(@size) }
}

MemoryOption is FromText {
  misfit = "must be a size from 256K to 64G"

  fn read(text: Str) -> MemoryOption? {
    MemoryOption { size: try Memory.of(try settings.SizeBase.binary.parse_size(text)) }
  }
}

// Returns the next `count` bytes, or fewer at the end of the input.
fn read_up_to(edit reader: io.Reader, count: Size) -> List<u8> {
  // This is where a long run notices a signal.
  if not tasks.yield_now() { fail io.Error { path: reader.name, reason: :canceled } }

  _ = reader.fill(count)
  bytes = copy reader.buffered().first_items(count)
  reader.skip(bytes.size)
  bytes
}

// Returns none unless the input is a regular file. With no `file`, it's standard input.
fn input_permissions(file: read io.File?) -> Permissions? {
  details = if file is some(opened) {
    file_details.metadata_of(opened)
  } else {
    try file_details.metadata("/dev/stdin", follow: true)
  }

  if details.kind is :file { permissions_of(details) } else { none }
}

fn permissions_of(details: unix.Metadata) -> Permissions {
  Permissions { mode: details.mode, group: details.group }
}

// Runs `fill` on the input. An output file gets all that it writes, or is left as it was.
fn convert<E>(
  input: Path?,
  output: Path?,
  force: Bool,
  fill: fn(
    fn(Size) -> List<u8> fails io.Error,
    fn([u8]) fails io.Error,
  ) fails E | BadArchive | io.Error,
) {
  file = if input is some(path) { io.open(path) } else { none }
  var reader = if file is some(opened) { opened.reader() } else { io.stdin() }
  write_output(
    input,
    input_permissions(file),
    output,
    force,
    write => fill(count => read_up_to(edit reader, count), write),
  )
}

fn compress(options: Compress) {
  var accounts: Report? = if options.report { Report() } else { none }
  var sizes = archive.Sizes { file: 0, archive: 0 }
  convert(options.input.path(), options.output.path(), options.force, (read, write) => {
    sizes = archive.compress(options.memory.size, edit accounts, read, write)
  })

  if accounts is some(finished) { io.print_error(finished.text(sizes.file, sizes.archive)) }
}

fn decompress(options: Decompress) {
  convert(options.input.path(), options.output.path(), options.force, (read, write) => {
    archive.decompress(options.max_memory.size, read, write)
  })
}

fn complain(exit_code: u8, message: Str) -> u8 {
  io.report(exit_code, "cmc: {system.unquoted_line(message)}")
}

fn run(command: Command) -> u8 {
  {
    match command {
      :compress(options) => compress(options)
      :decompress(options) => decompress(options)
    }
  } catch failure {
    return match failure {
      BadArchive(problem) => complain(1, problem.message)
      archive.NeedsMemory(needed) => {
        complain(1, "the archive needs {memory.describe(needed.size)}, which is over --max-memory")
      }
      archive.WrongSubject(wrong) => {
        complain(2, "the archive is of a {wrong.found.name}, and not of a {wrong.wanted.name}")
      }
      BadOutput(problem) => complain(2, problem.message)
      io.Error(problem) => complain(2, "{problem}")
    }
  }

  0
}

fn main() -> u8 {
  command = cli.read<Command>("cmc") catch e { return cli.report(e) }

  // A run can take minutes, so Ctrl-C is common, and shouldn't leave a half-written file behind.
  (exit_code, received) = sockets.until_signal([:int, :term, :hup], 5s, () => run(command))
  if received is some(signal) { Signals.exit_with_signal(signal) }
  exit_code
}
