// Makes a new backup in a damaged one's place, or says why it can't.

import io
import ./listing { Identity }
import ./original { Original }
import ./report { Report }
import ./saving
import ./target { Target }
import ./verifying

// Whether the command has --repair, and all the files and folders that it was given.
pub data Policy { is_asked: Bool, inputs: read Set<Identity> }

pub table Reason | message: Str {
  not_asked      | "pack it again with --repair to make a new one"
  is_input       | "it can't be repaired, since that would move what's being packed"
  holds_backups  | "it can't be repaired, since it's a folder that holds other backups"
  still_wrong    | "a new one was made, but that doesn't match either"
}

// A file isn't backed up, because its backup of this name is damaged.
pub data Refusal { name: Text, reason: Reason }

Refusal is Shown {
  fn text(self) -> Text { "its backup {@name} is damaged: {@reason.message}" }
}

// `seen` is the damaged backup. Returns none if that's no longer what has the name.
pub fn attempt(original: Original, target: Target, seen: io.Stat, policy: Policy) -> Report? {
  name = target.name
  obstacle = obstacle_to_moving(target, seen, policy.inputs) catch e {
    // It was a folder, and another repair has set it aside.
    if e.reason is :missing | :not_folder { return none }
    fail e
  }

  // This comes first, so that nobody is told to try a repair that would be refused.
  if obstacle is some(reason) { fail Refusal { name, reason } }
  if not policy.is_asked { fail Refusal { name, reason: :not_asked } }
  make_afresh(original, target, seen)
}

fn make_afresh(original: Original, target: Target, seen: io.Stat) -> Report? {
  claim if succeeds and result is some(:repaired(_, _)) { last verifying.compare returned :matches }

  (folder, name) = (target.folder, target.name)
  size = try saving.save_instead(folder, name, seen, output => original.write_backup(output))

  // The backup has its name now, so it's too late to read the file again.
  finding = target.compare(original.file) catch io.Error { reason: :changed, .. } {
    return :outdated
  }

  if finding is not :matches { fail Refusal { name, reason: :still_wrong } }
  :repaired(original.sizes(size), original.file.stamp)
}

// `seen` is what has the backup's name. It may be anything, even a card or one of the `inputs`.
fn obstacle_to_moving(target: Target, seen: io.Stat, inputs: Set<Identity>) -> Reason?
    uses files.read {
  if inputs.has(listing.id_of(seen)) { return :is_input }
  if seen.kind is not :folder { return none }
  for entry in io.Folder.open_to_read(target.folder).walk(target.name, _ => true) {
    if inputs.has(listing.id_of(entry.stat)) { return :is_input }
    if entry.name.ends_with(saving.backup_extension) or saving.is_reserved(entry.name) {
      return :holds_backups
    }
  }

  none
}
