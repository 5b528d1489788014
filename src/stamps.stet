// Tells whether a file, folder or link is still the one that was compressed.
import system { FileKind, FileTime }
import unix

// A folder's size and time are left out, since removing its entries changes them.
pub type Stamp { kind: FileKind, device: Int, inode: Int, size_and_time: (Int, FileTime)? }

pub fn Stamp.of(details: unix.Metadata) -> Stamp {
  Stamp {
    kind: details.kind,
    device: details.device,
    inode: details.inode,
    size_and_time: if details.kind is :folder { none } else { (details.size, details.modified) },
  }
}

pub fn Stamp.matches(self, now: unix.Metadata) -> Bool { self == Stamp.of(now) }
