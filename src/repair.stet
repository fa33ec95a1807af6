// Says whether a damaged backup may be moved aside for a new one, and why a file wasn't repaired.

import io
import ./listing { Identity }
import ./saving

pub table Reason | message: Str {
  not_asked      | "pack it again with --repair to make a new one"
  is_input       | "it can't be repaired, since that would move what's being packed"
  holds_backups  | "it can't be repaired, since it's a folder that holds other backups"
  still_wrong    | "a new one was made, but that doesn't match either"
}

// A file isn't backed up, because its backup of this name is damaged.
pub data Refusal { name: Text, reason: Reason }

Refusal is Shown {
  fn text(self) -> Text { "its backup {@name} is damaged: {@reason.message}" }
}

// `seen` is what has the backup's name. It may be anything, even a card or one of the `inputs`.
pub fn obstacle_to_moving(folder: Path, name: Str, seen: io.Stat, inputs: Set<Identity>) -> Reason?
    uses files.read {
  if inputs.has(listing.id_of(seen)) { return :is_input }
  if seen.kind is not :folder { return none }
  for entry in io.Folder.open_to_read(folder).walk(name, _ => true) {
    if inputs.has(listing.id_of(entry.stat)) { return :is_input }
    if entry.name.ends_with(saving.backup_extension) or saving.is_reserved(entry.name) {
      return :holds_backups
    }
  }

  none
}
