// Tells whether a file, folder or link is still the one that was compressed.
import system { FileKind, FileTime }
import unix

pub type Stamp { kind: FileKind, device: Int, inode: Int, size: Int, modified: FileTime }

pub fn Stamp.of(details: unix.Metadata) -> Stamp {
  Stamp {
    kind: details.kind,
    device: details.device,
    inode: details.inode,
    size: details.size,
    modified: details.modified,
  }
}

// A folder's size and time don't count, since removing its entries changes them.
pub fn Stamp.matches(self, now: unix.Metadata) -> Bool {
  now.kind == @kind
    and (now.device, now.inode) == (@device, @inode)
    and (@kind is :folder or (now.size == @size and now.modified == @modified))
}
