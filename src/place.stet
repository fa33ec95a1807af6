// Says where a file is, so that it can be opened, and looked at again later.

import io
import system

// A path that's named may lead to anything. Below a folder, only a plain file is opened, and no
// link is followed.
pub type Place = named(Path) | below(folder: Path, path: Text)

pub fn Place.error(self, reason: system.FsError) -> io.Error {
  match self {
    :named(path) => io.error(path, reason)
    :below(folder, path) => io.error(folder.inside(path) else folder, reason)
  }
}

// Returns none if nothing is there now.
pub fn Place.stat(self) -> io.Stat? {
  match self {
    :named(path) => io.stat(path)
    :below(folder, path) => io.Folder.open_to_read(folder).stat(path)
  }
}
