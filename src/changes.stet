// Tells whether a file, folder or link has changed during the run.
//
// Every run of `compress` checks
//   a regular file, after each read   by its Watch, in `Input.read` or `Contents.read`
//   a folder's file, at those times   against the survey's size and limits, in `Contents.read`
//   a folder, after its last file     against the whole survey, in `Survey.compare`
//
// Only --remove also checks, by a Stamp
//   a folder's file, after each read  in `compress_and_remove_folder`
//   INPUT, before the archive's end   in `Original.check`, and a single file after each block too
//   a folder's entries, at that time  in `Inventory.check`, which also refuses a new one
//   all of it, once that's saved      in `Original.remove`, before anything goes
//   each entry, just before it goes   in `remove_unchanged`
import io
import system { FileKind, FileTime }
import unix

// An open regular file's size and time, from before its first read. Every run keeps one on each
// file while it reads it, so that an archive never holds parts of two versions.
pub type Watch { size: Int, modified: FileTime }

pub fn Watch.of(first: unix.Metadata) -> Watch {
  Watch { size: first.size, modified: first.modified }
}

// Call this after each read. The file may have got another name or mode.
pub fn Watch.check(self, name: Str, now: unix.Metadata?) {
  if now is some(details) and self == Watch.of(details) { return }
  fail io.Error { path: name, reason: :changed }
}

// Only --remove keeps these, since it has to be surer, and for the whole run. A folder's size and
// times are left out, since removing its entries changes them.
pub type Stamp {
  kind: FileKind,
  device: Int,
  inode: Int,
  size_and_time: (Int, FileTime)?,
  changed: FileTime?,
}

pub fn Stamp.of(details: unix.Metadata) -> Stamp {
  Stamp {
    kind: details.kind,
    device: details.device,
    inode: details.inode,
    size_and_time: if details.kind is :folder { none } else { (details.size, details.modified) },
    changed: if details.kind is :folder { none } else { details.changed },
  }
}

pub fn Stamp.matches(self, now: unix.Metadata) -> Bool { self == Stamp.of(now) }

// Renaming a file, or removing one of its names, sets `changed` too. This lets that pass, so it's
// only for the moment after this run has checked the file and done so itself.
pub fn Stamp.renewed(self, now: unix.Metadata) -> Stamp {
  Stamp { ..self, changed: Stamp.of(now).changed }
}

// Nothing passes for the original but the same file, untouched. The system sets `changed` at every
// edit, and no program can put it back.
claim every first: unix.Metadata, now: unix.Metadata {
  if Stamp.of(first).matches(now) {
    now.kind == first.kind
      and now.device == first.device
      and now.inode == first.inode
      and (now.kind is :folder
        or (now.size == first.size
          and now.modified == first.modified
          and now.changed == first.changed))
  }
}

// A renewal excuses no other difference, and no later change.
claim every first: unix.Metadata, renamed: unix.Metadata, now: unix.Metadata {
  if Stamp.of(first).renewed(renamed).matches(now) {
    Stamp.of(first).matches(unix.Metadata { ..now, changed: first.changed })
      and (now.kind is :folder or now.changed == renamed.changed)
  }
}
