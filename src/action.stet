// Packs, unpacks, checks or verifies one file on the disk.

import io
import ./backup
import ./contents { Contents, Sizes }
import ./levels
import ./listing { File, Identity }
import ./repair
import ./report { Report }
import ./saving { backup_extension }
import ./source { Source }
import ./target { Target }
import ./turn { in_turn }
import ./verifying

// What to do with each file, and the folder to save in or to look in.
pub type Action = pack(Path, repairs: Bool) | unpack(Path) | check | verify(Path)

// `inputs` are all the files and folders that the command was given.
pub fn Action.apply(self, file: File, inputs: Set<Identity>) -> Report {
  claim if self is :verify(_) | :check { saving.save_in_turn never called }
  claim if self is not :pack(_, true) { io.Folder.rename_new never called }

  source.with_open(file.place, opened => {
    name = @saved_name(file.name)
    match self {
      :pack(to, repairs) => {
        target = Target(saving.path_of(to, file.subfolder), name)
        policy = repair.Policy { is_asked: repairs, inputs }
        backup.pack(opened, file.place, target, policy) catch levels.Uncounted(_) {
          fail file.place.error(:changed)
        }
      }
      :unpack(to) => :unpacked(unpack(opened, saving.path_of(to, file.subfolder), name))
      :check => :unpacked(check(opened))
      :verify(folder) => {
        path = listing.join(file.subfolder, name)
        :compared(in_turn(() => verifying.compare(opened, folder, path)))
      }
    }
  })
}

// What the name of a file in a folder has to end in, for it to be taken.
pub fn Action.suffix(self) -> Str {
  match self {
    :pack(_, _) | :verify(_) => ""
    :unpack(_) | :check => backup_extension
  }
}

// A check saves nothing, so it has the file's own name.
pub fn Action.saved_name(self, name: Str) -> Text {
  match self {
    :pack(_, _) | :verify(_) => "{name}{backup_extension}"
    :unpack(_) => match name.strip_suffix(backup_extension) {
      some(stem) if stem is not "" | "." | ".." and not saving.is_reserved(stem) => stem
      else => "{name}.pgm"
    }
    :check => name
  }
}

fn unpack(backup: Source, folder: Path, name: Str) -> Sizes {
  proved require not saving.is_reserved(name)

  contents = in_turn(() => Contents.read(backup))
  saving.save_new(
    folder,
    name,
    output => {
      in_turn(() => contents.unpack(backup, (at, piece) => output.put(at, piece)))
      contents.raw_size()
    },
    had => in_turn(() => contents.unpacks_to(backup, had)),
  )

  contents.sizes(backup.size)
}

fn check(backup: Source) -> Sizes {
  // A card may be erased on the strength of this, so the file's own checksum isn't enough.
  claim if succeeds { Contents.unpack returned _ }

  in_turn(() => {
    contents = Contents.read(backup)
    contents.unpack(backup, (_, _) => {})
    contents.sizes(backup.size)
  })
}
