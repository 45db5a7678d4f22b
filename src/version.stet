// Tells whether a file has changed between two looks at it.
import system { FileTime }
import unix { Metadata }

// What the system knows of a file, apart from what reading or flushing it can alter.
pub type Version {
  device: Int,
  inode: Int,
  links: Int,
  size: Int,
  modified: FileTime,
  // The system sets this at every write, and every change of date, permissions or name. Unlike the
  // date, it can't be put back.
  changed: FileTime,
  // These show a change even within one tick of the disk's clock.
  mode: Int,
  user: Int,
  group: Int,
}

pub fn Version.of(file: Metadata) -> Version {
  Metadata { device, inode, links, size, modified, changed, mode, user, group, .. } = file
  Version { device, inode, links, size, modified, changed, mode, user, group }
}

// Whether this is the file that was seen `earlier`, and not another or one that's being replaced.
// For an instant during a rename, a name can still lead to a file that has lost it.
pub fn Version.is_still(self, earlier: Version) -> Bool {
  @device == earlier.device and @inode == earlier.inode and not @was_removed(earlier)
}

// Whether an open file can be taken to have the bytes that it had `earlier`. One that has been
// removed meanwhile is judged by its size and date alone, since giving up would lose it.
pub fn Version.has_bytes_of(self, earlier: Version) -> Bool {
  claim if @links > 0 { result == (self == earlier) }
  claim if result { @size == earlier.size and @modified == earlier.modified }

  self == earlier
    or (@was_removed(earlier) and @size == earlier.size and @modified == earlier.modified)
}

fn Version.was_removed(self, earlier: Version) -> Bool { @links == 0 and earlier.links > 0 }
