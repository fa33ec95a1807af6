// A file that's being backed up, as a packed frame or else as it is.

import ./contents { Sizes }
import ./packed
import ./pgm { Outline }
import ./saving
import ./source { Source }
import ./stored
import ./turn { in_turn }

// It has no outline if it isn't a frame.
pub data Original { file: read Source, outline: Outline? }
  where if outline is some(frame) { frame.pixels_end <= file.size }

// Returns the backup's size.
pub fn Original.write_backup(self, output: saving.Output) -> Size {
  size = in_turn(() => match @outline {
    some(frame) => packed.pack(@file, frame, (at, piece) => output.put(at, piece))
    none => stored.pack(@file, (at, piece) => output.put(at, piece))
  })

  // The sync can take longer than the writing, and a backup that has its name is there to stay.
  output.sync()
  @file.check_still_at_path()
  size
}

pub fn Original.sizes(self, backup_size: Size) -> Sizes {
  if @outline is none { :stored(@file.size) } else { :frame(@file.size, backup_size) }
}
