// How `list` shows an entry.
import ./entries { Entry }

pub fn line(entry: Entry) -> Text {
  match entry.kind {
    :file(size) => "f {size} {spelled(entry.path)}\n"
    :folder => "d 0 {spelled(entry.path)}\n"
    :link(target) => "l 0 {spelled(entry.path)} -> {spelled(target)}\n"
  }
}

// Shows each byte of a control character, a backslash or invalid UTF-8 as \xhh.
pub fn spelled(path: [u8]) -> Text {
  var text = "", at = 0
  while at < path.size {
    if path.decode_char(at) is some((character, size)) and is_plain(character) {
      text.push_char(character)
      at += size
    } else {
      // A character's later bytes are invalid without this one, so they're escaped in their turn.
      text.add("\\x{path[at].hex(2)}")
      at += 1
    }
  }

  text
}

fn is_plain(character: Char) -> Bool {
  character != '\\' and Int(character) is not 0..=0x1f | 0x7f..=0x9f
}
