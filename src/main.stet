// The cmc command. This is the only module that touches files.
part folder_input, folder_output, output, removal

import cli
import error
import file_details
import file_trees
import io
import settings
import sockets
import system { EntryMetadata }
import tasks
import unix
import ./archive
import ./catalog { Catalog, Item }
import ./entries { Attributes, Entry, Kind }
import ./framing { BadArchive }
import ./listing
import ./memory { Memory, max_memory }
import ./privacy { Permissions, Source }
import ./report { Report }
import ./stamps { Stamp }

// Files are only changed by these, whose own claims say when.
claim never uses files except [
  files.read,
  write_output,
  write_folder,
  open_folder_of,
  obstacle_to_removing,
  io.Folder.open_to_edit,
  Original.remove,
]

// The input isn't touched until the archive is in a file, and that's been synced under its name.
claim before Original.remove(_, _) { save_with returned _ }

// A slow, strong compressor. INPUT and OUTPUT can be - for standard input and output.
type Command =
  | compress(Compress)      // compress a file or a folder
  | decompress(Decompress)  // restore a file or a folder from its archive
  | list(Listing)           // show what's in a folder's archive

data Compress {
  input: cli.FileOrDash,
  output: cli.FileOrDash,
  memory: MemoryOption = MemoryOption { size: 256 << 20 },  // the size of the tables, 256K to 64G
  report: Bool,  // show each model's contribution, on standard error
  force: Bool,  // replace OUTPUT if it exists
  remove: Bool,  // remove INPUT once the archive is saved
}

data Decompress {
  input: cli.FileOrDash,
  output: cli.FileOrDash,
  // refuse an archive that needs more
  max_memory: MemoryOption = MemoryOption { size: max_memory },
  only: cli.Setting?,  // restore just this file or folder, spelled as it's listed
  force: Bool,         // replace OUTPUT if it exists, unless either is a folder
}

data Listing {
  input: cli.FileOrDash,
  // refuse an archive that needs more
  max_memory: MemoryOption = MemoryOption { size: max_memory },
}

Command is cli.Cli

Compress is cli.Cli {
  input as "INPUT",
  output as "OUTPUT",
  memory as "-m --memory SIZE",
  report as "-r --report",
  force as "-f --force",
  remove as "--remove"
}

Decompress is cli.Cli {
  input as "INPUT",
  output as "OUTPUT",
  max_memory as "--max-memory SIZE",
  only as "--only PATH",
  force as "-f --force"
}

Listing is cli.Cli { input as "ARCHIVE", max_memory as "--max-memory SIZE" }

type MemoryOption { size: Memory }

MemoryOption is Shown {
  fn text(self) -> Text { memory.describe(@size) }
}

MemoryOption is FromText {
  misfit = "must be a size from 256K to 64G"

  fn read(text: Str) -> MemoryOption? {
    MemoryOption { size: try Memory.of(try settings.SizeBase.binary.parse_size(text)) }
  }
}

// An open file or stream. With no `file`, it's standard input.
type Input { file: io.File?, reader: io.Reader }

fn Input.open(path: Path?) -> Input {
  file = if path is some(named) { io.open(named) } else { none }
  reader = reader_of(file)
  Input { file, reader }
}

fn reader_of(file: io.File?) -> io.Reader {
  if file is some(opened) { opened.reader() } else { io.stdin() }
}

// Returns the next `count` bytes, or fewer at the end of the input.
fn Input.read(edit self, count: Size) -> List<u8> {
  stop_if_canceled(@reader.name)
  _ = @reader.fill(count)
  @take_buffered(count)
}

fn Input.take_buffered(edit self, count: Size) -> List<u8> {
  bytes = copy @reader.buffered().first_items(count)
  @reader.skip(bytes.size)
  bytes
}

// How far an input has been read. A regular file was as `first` has it before the first read.
type Reading = unbegun | stream | regular(first: unix.Metadata) | ended

// Like `read`, but fails if a regular file changes between its first read and its last.
fn Input.read_one_version(edit self, edit reading: Reading, count: Size) -> List<u8> {
  stop_if_canceled(@reader.name)
  if reading is :unbegun {
    reading = if @details() is some(first) and first.kind is :file {
      :regular(first)
    } else {
      :stream
    }

    // A reader stops at the size that its file had when the reader was made.
    @reader = reader_of(@file)
  }

  if reading is :stream { return @read(count) }
  if reading is :regular(first) {
    // One more byte shows whether this is the last read.
    found = @reader.fill(count + 1) catch failure {
      @check_version(first)
      fail failure
    }

    @check_version(first)
    if found <= count { reading = :ended }
  }

  @take_buffered(count)
}

fn Input.check_version(self, first: unix.Metadata) {
  if @details() is some(now) and stamps.is_same_version(first, now) { return }
  fail io.Error { path: @reader.name, reason: :changed }
}

// Looks at the header, and leaves it to be read. Whoever reads it reports any damage.
fn Input.holds_folder(edit self) -> Bool {
  _ = @reader.fill(framing.header_size)
  header = framing.Header.decode(@reader.buffered()) catch _ { return false }
  header.version.subject is :folder
}

const stop_signals: List<unix.SignalKind> = [:int, :term, :hup]

// This is where a long run notices a signal.
fn stop_if_canceled(name: Str) {
  if not tasks.yield_now() { fail io.Error { path: name, reason: :canceled } }
}

// Returns none if the system doesn't say what standard input is.
fn Input.details(self) -> unix.Metadata? {
  if @file is some(opened) { return file_details.metadata_of(opened) }
  file_details.metadata("/dev/stdin", follow: true)
}

fn Input.source(self) -> Source {
  details = @details() else return :pipe
  match details.kind {
    :pipe => :pipe
    :file => :file(details.user, permissions_of(details))
    else => :device(details.user, permissions_of(details))
  }
}

fn permissions_of(details: unix.Metadata) -> Permissions {
  Permissions { mode: details.mode, group: details.group }
}

fn compress(options: Compress) {
  claim if not options.remove { Original.remove never called }
  claim if succeeds and options.remove { Original.remove returned _ }

  original = if options.remove {
    Original.of(options.input.path(), options.output.path())
  } else {
    none
  }

  var accounts: Report? = if options.report { Report() } else { none }
  sizes = if options.input.path() is some(path) and io.stat(path)?.kind is some(:folder) {
    compress_folder(path, options, original, edit accounts)
  } else {
    compress_file(options, original, edit accounts)
  }

  if accounts is some(finished) { io.print_error(finished.text(sizes.file, sizes.archive)) }
}

fn compress_file(options: Compress, original: Original?, edit accounts: Report?) -> archive.Sizes {
  var input = Input.open(options.input.path()), sizes = archive.Sizes { file: 0, archive: 0 }
  var reading = Reading.unbegun
  source = input.source()
  write_output(options.input.path(), source, options.output.path(), options.force, write => {
    sizes = archive.compress(options.memory.size, edit accounts, count => {
      block = input.read_one_version(edit reading, count)
      if original is some(first) and input.file is some(opened) { first.check(opened) }
      block
    }, write)
  }, needs_file: options.remove)

  if original is some(first) { first.remove(none) }
  sizes
}

fn decompress(options: Decompress) {
  var input = Input.open(options.input.path())

  // A stream may keep it waiting for the header, so a mistake in the output is reported first.
  if input.reader.size() is none {
    _ = check_output(options.input.path(), options.output.path(), options.force)
  }

  if options.only is not none or input.holds_folder() { return decompress_folder(input, options) }

  source = input.source()
  write_output(options.input.path(), source, options.output.path(), options.force, write => {
    archive.decompress(options.max_memory.size, count => input.read(count), write)
  })
}

fn list(options: Listing) {
  var input = Input.open(options.input.path())
  write_output(options.input.path(), input.source(), none, force: false, write => {
    (catalog, _) = archive.open_folder(options.max_memory.size, count => input.read(count))
    for item in catalog.items { write(listing.line(item.entry)) }
  })
}

fn warn(message: Str) { Log.line("cmc: {system.unquoted_line(message)}") }

fn complain(exit_code: u8, message: Str) -> u8 {
  warn(message)
  exit_code
}

fn run(command: Command) -> u8 {
  // Standard output may be redirected to the input, so it's only written by what checks for that.
  claim never uses Stdout except [write_output]

  {
    match command {
      :compress(options) => compress(options)
      :decompress(options) => decompress(options)
      :list(options) => list(options)
    }
  } catch failure {
    return match failure {
      BadArchive(problem) => complain(1, problem.message)
      archive.NeedsMemory(needed) => {
        complain(1, "the archive needs {memory.describe(needed.size)}, which is over --max-memory")
      }
      archive.WrongSubject(wrong) => {
        complain(2, "the archive is of a {wrong.found.name}, and not of a {wrong.wanted.name}")
      }
      BadChoice(problem) => complain(2, problem.message)
      BadOutput(problem) => complain(2, problem.message)
      BadRemoval(problem) => complain(2, problem.message)
      NotRemoved(left) => {
        for problem in left.problems { warn(problem) }
        complain(2, "the archive is saved, but --remove couldn't remove the input")
      }
      BadFolder(folder) => {
        for problem in folder.problems { warn(problem) }
        2
      }
      error.Error(problem) => complain(2, problem.operator_message())
      io.Error(problem) => complain(2, "{problem}")
    }
  }

  0
}

// std/cli keeps the last of a repeated option, and its help would say that a List can be repeated.
// Once it has accepted the arguments, one that looks like this before `--` can only be the option.
fn repeats_only(arguments: [Text]) -> Bool {
  options = arguments[..(arguments.find("--") else arguments.size)]
  options.count(word => word.cut('=').0 == "--only") > 1
}

fn main() -> u8 {
  command = cli.read<Command>("cmc") catch e { return cli.report(e) }
  if repeats_only(Env.args().map(argument => "{argument}")) {
    return complain(2, "--only can't be given more than once")
  }

  // A run can take minutes, so Ctrl-C is common, and shouldn't leave a half-written file behind.
  (exit_code, received) = sockets.until_signal(stop_signals, 5s, () => run(command))
  if received is some(signal) { Signals.exit_with_signal(signal) }
  exit_code
}
