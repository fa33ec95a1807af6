// Compares a file with its backup, and says whether a card may be erased.

import io
import ./contents { Contents }
import ./damage { Damage }
import ./source { Source }

pub type Finding = matches | missing | damaged | differs

// The backup is at `path` below `folder`. No link is followed to it, since one could lead to the
// card, and `unpack` wouldn't take it.
pub fn compare(file: Source, folder: Path, path: Str) -> Finding uses files.read, tasks {
  claim if succeeds and result is :matches { Contents.unpacks_to returned true }

  found = io.Folder.open_to_read(folder).stat(path) catch io.Error {
    reason: :missing | :not_folder,
    ..,
  } {
    none
  }

  stat = found else return :missing
  if stat.kind is not :file { return :damaged }
  finding = source.with_open(:below(folder, path), backup => compare_with(backup, file)) catch e {
    match e {
      Damage(_) => Finding.damaged
      io.Error { reason: :missing, .. } => Finding.missing  // A repair has just set it aside.
      else => fail e
    }
  }

  file.check_reads_agree()
  finding
}

fn compare_with(backup: Source, file: Source) -> Finding {
  // It only differs if it's sound.
  claim if succeeds { Contents.unpack returned _ }
  claim if succeeds and result is :matches { Contents.unpacks_to returned true }

  contents = Contents.read(backup)
  is_same = contents.unpacks_to(backup, file)
  if not is_same {
    contents.unpack(backup, (_, _) => {})
  }

  backup.check_reads_agree()
  if is_same { :matches } else { :differs }
}

// How many files a command found, and how many of them matched their backups.
pub data Tally { found: Size, matched: Size, has_failed: Bool }

// Returns the exit code and the last line.
pub fn Tally.verdict(self) -> (u8, Text) {
  claim (result.0 == 0) == (@matched == @found and not @has_failed)

  count = "{@matched} of {@found} files are backed up"
  if @matched == @found and not @has_failed {
    (0, "{count}: safe to erase")
  } else {
    (1, "{count}: do not erase")
  }
}
