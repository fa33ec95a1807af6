// Packs, unpacks and checks one file on the disk.

import io
import system
import ./damage { Damage }
import ./levels
import ./packed
import ./saving
import ./source { Source }
import ./survey

const extension = ".rpk"

// The sizes of a frame's two forms, in bytes.
pub data Sizes { raw: Size, packed: Size }

pub fn pack(frame: Path, folder: Path) -> Sizes {
  source.with_open(frame, file => {
    outline = survey.read_outline(file)
    size = saving.save_new(
      folder,
      "{name_of(frame)}{extension}",
      output => {
        packed_size = packed.pack(
          file,
          outline,
          (at, piece) => output.put(at, piece),
        ) catch levels.Uncounted(_) {
          fail io.error(frame, :changed)
        }

        file.check_unchanged()
        packed_size
      },
      had => is_backup_of(had, file),
    )

    Sizes { raw: file.size, packed: size }
  })
}

// An earlier release packed the same frame into other bytes, and that backup is just as good.
fn is_backup_of(backup: Source, frame: Source) -> Bool {
  packed.unpacks_to(backup, packed.read_contents(backup), frame) catch Damage(_) { false }
}

pub fn unpack(backup: Path, folder: Path) -> Sizes {
  source.with_open(backup, file => {
    contents = packed.read_contents(file)
    size = saving.save_new(
      folder,
      unpacked_name(name_of(backup)),
      output => {
        packed.unpack(file, contents, (at, piece) => output.put(at, piece))
        contents.raw_size
      },
      had => packed.unpacks_to(file, contents, had),
    )

    Sizes { raw: size, packed: file.size }
  })
}

pub fn check(backup: Path) -> Sizes {
  source.with_open(backup, file => {
    contents = packed.read_contents(file)
    packed.unpack(file, contents, (_, _) => {})
    Sizes { raw: contents.raw_size, packed: file.size }
  })
}

fn name_of(file: Path) -> Text {
  name = file.name() else panic("a file that was read has a name")
  system.decode_file_name(name.bytes)
}

fn unpacked_name(name: Str) -> Text {
  match name.strip_suffix(extension) {
    none | some("" | "." | "..") => "{name}.pgm"
    some(stem) => stem
  }
}
