// Tells whether a file, folder or link is still the one that was compressed.
import system { FileKind, FileTime }
import unix

// A folder's size and time are left out, since removing its entries changes them.
pub type Stamp { kind: FileKind, device: Int, inode: Int, size_and_time: (Int, FileTime)? }

pub fn Stamp.of(details: unix.Metadata) -> Stamp {
  Stamp {
    kind: details.kind,
    device: details.device,
    inode: details.inode,
    size_and_time: if details.kind is :folder { none } else { (details.size, details.modified) },
  }
}

pub fn Stamp.matches(self, now: unix.Metadata) -> Bool { self == Stamp.of(now) }

// Nothing passes for the original but the same file, untouched. The system sets `changed` at every
// edit, and no program can put it back.
claim every first: unix.Metadata, now: unix.Metadata {
  if Stamp.of(first).matches(now) {
    now.kind == first.kind
      and now.device == first.device
      and now.inode == first.inode
      and (now.kind is :folder
        or (now.size == first.size
          and now.modified == first.modified
          and now.changed == first.changed))
  }
}
