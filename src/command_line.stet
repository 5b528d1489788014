// The commands and their options. The comments on them are the text of --help.
import cli
import settings
import ./memory { Memory, max_memory }

// A slow, strong compressor. INPUT and OUTPUT can be - for standard input and output.
pub type Command =
  | compress(Compress)      // compress a file or a folder
  | decompress(Decompress)  // restore a file or a folder from its archive
  | list(Listing)           // show what's in a folder's archive

pub data Compress {
  input: cli.FileOrDash,
  output: cli.FileOrDash,
  memory: MemoryOption = MemoryOption { size: 256 << 20 },  // the size of the tables, 256K to 64G
  report: Bool,  // show each model's contribution, on standard error
  force: Bool,  // replace OUTPUT if it exists
  remove: Bool,  // remove INPUT once the archive is saved
}

pub data Decompress {
  input: cli.FileOrDash,
  output: cli.FileOrDash,
  // refuse an archive that needs more
  max_memory: MemoryOption = MemoryOption { size: max_memory },
  only: cli.Setting?,  // restore just this file or folder, spelled as it's listed
  force: Bool,         // replace OUTPUT if it exists, unless either is a folder
}

pub data Listing {
  input: cli.FileOrDash,
  // refuse an archive that needs more
  max_memory: MemoryOption = MemoryOption { size: max_memory },
}

pub Command is cli.Cli

pub Compress is cli.Cli {
  input as "INPUT",
  output as "OUTPUT",
  memory as "-m --memory SIZE",
  report as "-r --report",
  force as "-f --force",
  remove as "--remove"
}

pub Decompress is cli.Cli {
  input as "INPUT",
  output as "OUTPUT",
  max_memory as "--max-memory SIZE",
  only as "--only PATH",
  force as "-f --force"
}

pub Listing is cli.Cli { input as "ARCHIVE", max_memory as "--max-memory SIZE" }

pub data MemoryOption { size: Memory }

pub MemoryOption is Shown {
  fn text(self) -> Text { memory.describe(@size) }
}

pub MemoryOption is FromText {
  misfit = "must be a size from 256K to 64G"

  fn read(text: Str) -> MemoryOption? {
    MemoryOption { size: try Memory.of(try settings.SizeBase.binary.parse_size(text)) }
  }
}

// std/cli keeps the last of a repeated option, and its help would say that a List can be repeated.
// Once it has accepted the arguments, one that looks like this before `--` can only be the option.
pub fn repeats_only(arguments: [Text]) -> Bool {
  options = arguments[..(arguments.find("--") else arguments.size)]
  options.count(word => word.cut('=').0 == "--only") > 1
}
