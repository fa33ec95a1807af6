// Packs, unpacks and checks one file on the disk.

import io
import system
import ./packed

const extension = ".rpk"

// Another file already has the name that a result needs.
pub data NameTaken { name: Text }

NameTaken is Shown {
  fn text(self) -> Text {
    "the folder already has a different {@name}, which was left alone"
  }
}

// The sizes of a frame's two forms, in bytes.
pub data Sizes { raw: Size, packed: Size }

pub fn pack(frame: Path, folder: Path) -> Sizes {
  raw = io.read(frame)
  bytes = packed.pack(raw)
  name = "{name_of(frame)}{extension}"

  // An earlier release packed the same frame into other bytes, and that backup is just as good.
  size = save_unless(folder, name, bytes, had => (packed.unpack(had) == raw) catch _ { false })
  Sizes { raw: raw.size, packed: size }
}

pub fn unpack(backup: Path, folder: Path) -> Sizes {
  bytes = io.read(backup)
  raw = packed.unpack(bytes)
  save(folder, unpacked_name(name_of(backup)), raw)
  Sizes { raw: raw.size, packed: bytes.size }
}

pub fn check(backup: Path) -> Sizes {
  bytes = io.read(backup)
  Sizes { raw: packed.unpack(bytes).size, packed: bytes.size }
}

fn name_of(file: Path) -> Text {
  name = file.name() else panic("a file that was read has a name")
  system.decode_file_name(name.bytes)
}

fn unpacked_name(name: Str) -> Text {
  match name.strip_suffix(extension) {
    none | some("" | "." | "..") => "{name}.pgm"
    some(stem) => stem
  }
}

// Never replaces a file. One that already has these bytes counts as saved, so that a run that was
// interrupted can just be started again.
pub fn save(folder: Path, name: Str, bytes: [u8]) {
  _ = save_unless(folder, name, bytes, _ => false)
}

// Like `save`, but a file that `is_as_good` counts as saved too. Returns the saved file's size.
fn save_unless(folder: Path, name: Str, bytes: [u8], is_as_good: fn([u8]) -> Bool) -> Size {
  io.make_folders(folder)
  path: Path = "{folder}/{name}"
  io.save_new(path, bytes) catch io.Error { reason: :exists, .. } {
    had = io.read(path)
    if had != bytes and not is_as_good(had) { fail NameTaken { name } }

    // The run that saved it may have been killed before it reached the disk.
    io.sync(path)
    io.sync_parent(path)
    return had.size
  }

  bytes.size
}
