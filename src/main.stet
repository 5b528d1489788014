// The cmc command. This is the only module that touches files.
part compressing, draft, folder_input, folder_output, input, inventory, output, removal, survey

import cli
import error
import file_details
import file_trees
import io
import sockets
import system { EntryMetadata }
import unix
import ./archive
import ./catalog { Catalog, Item }
import ./changes { Stamp, Watch }
import ./command_line { Command, Compress, Decompress, Listing }
import ./entries { Attributes, Entry, Kind }
import ./framing { BadArchive }
import ./listing
import ./memory { Memory }
import ./privacy { Access, Permissions }
import ./report { Report }
import ./stopping { stop_if_canceled, stop_signals }

// Files are only changed by these, whose own claims say when.
claim never uses files except [
  files.read,
  write_output,
  save_output,
  write_folder,
  open_folder_of,
  obstacle_to_removing,
  io.Folder.open_to_edit,
  Original.remove,
]

// The input isn't touched until the archive is in a file, and that's been synced under its name.
claim before Original.remove(_, _) { save_with returned _ }

fn decompress(options: Decompress) {
  var input = Input.open(options.input.path())
  output = Output { path: options.output.path(), force: options.force }

  // A stream may keep it waiting for the header, so a mistake in the output is reported first.
  if input.reader.size() is none { _ = check_output(input.path, output.path, output.force) }

  if options.only is not none or input.holds_folder() {
    return decompress_folder(input, output, options)
  }

  write_output(input.source(), output, write => {
    archive.decompress(options.max_memory.size, count => input.read(count), write)
  })
}

fn list(options: Listing) {
  var input = Input.open(options.input.path())
  write_output(input.source(), Output.standard(), write => {
    (catalog, _) = archive.open_folder(options.max_memory.size, count => input.read(count))
    for item in catalog.items { write(listing.line(item.entry)) }
  })
}

fn warn(message: Str) { Log.line("cmc: {system.unquoted_line(message)}") }

fn complain(exit_code: u8, message: Str) -> u8 {
  warn(message)
  exit_code
}

fn run(command: Command) -> u8 {
  // Standard output may be redirected to the input, so it's only written by what checks for that.
  claim never uses Stdout except [write_output]

  {
    match command {
      :compress(options) => compress(options)
      :decompress(options) => decompress(options)
      :list(options) => list(options)
    }
  } catch failure {
    return match failure {
      BadArchive(problem) => complain(1, problem.message)
      archive.NeedsMemory(needed) => {
        complain(1, "the archive needs {memory.describe(needed.size)}, which is over --max-memory")
      }
      archive.WrongSubject(wrong) => {
        complain(2, "the archive is of a {wrong.found.name}, and not of a {wrong.wanted.name}")
      }
      BadChoice(problem) => complain(2, problem.message)
      BadOutput(problem) => complain(2, problem.message)
      BadRemoval(problem) => complain(2, problem.message)
      NotRemoved(left) => {
        for problem in left.problems { warn(problem) }
        complain(2, "the archive is saved, but --remove couldn't remove the input")
      }
      BadInput(input) => {
        for problem in input.problems { warn(problem) }
        2
      }
      error.Error(problem) => complain(2, problem.operator_message())
      io.Error(problem) => complain(2, "{problem}")
    }
  }

  0
}

fn main() -> u8 {
  command = cli.read<Command>("cmc") catch e { return cli.report(e) }
  if command_line.repeats_only(Env.args().map(argument => "{argument}")) {
    return complain(2, "--only can't be given more than once")
  }

  // A run can take minutes, so Ctrl-C is common, and shouldn't leave a half-written file behind.
  (exit_code, received) = sockets.until_signal(stop_signals, 5s, () => run(command))
  if received is some(signal) { Signals.exit_with_signal(signal) }
  exit_code
}
