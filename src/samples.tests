// Inputs that several modules' tests share.
import random
import ./entries { Attributes, Entry }

pub fn noise(size: Size, seed: u64 = 1) -> List<u8> {
  var rng = random.new(seed)
  List.filled_by(size, _ => u8(rng.below(256)))
}

// Lines of words, which are drawn at random from a few.
pub fn prose(size: Size) -> List<u8> {
  words = ["the ", "mixer ", "weighs ", "each ", "model ", "and ", "learns, ", "quickly.\n"]
  var rng = random.new(1), text = List<u8>()
  while text.size < size { text.extend(words[rng.below(words.size)]) }
  text.truncate(size)
  text
}

pub const usual = Attributes { mode: 0o755, modified: 1_700_000_000 }

pub fn file_entry(path: [u8], size: Size = 0) -> Entry {
  Entry { path, kind: :file(size), attributes: usual }
}

pub fn folder_entry(path: [u8]) -> Entry { Entry { path, kind: :folder, attributes: usual } }

pub fn link_entry(path: [u8], target: [u8]) -> Entry {
  Entry { path, kind: :link(target), attributes: usual }
}

// A catalog's bytes, with no check of the entries.
pub fn forged_catalog(listed: [Entry]) -> List<u8> {
  var bytes = usual.encode()
  bytes.put_le64(u64(listed.size))
  for entry in listed { bytes.append(entry.encode()) }
  bytes
}
