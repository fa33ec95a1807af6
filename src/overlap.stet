// Finds the given paths whose backups would lie inside a given folder, and be erased with it.

import io
import ./listing { Identity, Listing }

// The backups would lie inside the folder that they're of, or inside another one, or it can't be
// told.
pub type Overlap = own | other(label: Text) | unknown(io.Error)

pub fn Overlap.message(self) -> Text {
  match self {
    :own => "its backups would lie inside it"
    :other(label) => "it would be backed up inside {label}"
    :unknown(error) =>
      "can't tell if its backups would lie inside a given folder: {error.unquoted()}"
  }
}

// Returns an answer for each of `given`.
pub fn find(given: [Listing], to: Path) -> List<Overlap?> uses files.read {
  claim result.size == given.size

  cards = List.filled_by(given.size, index => index).filter(index => given[index].is_folder())
  if cards.is_empty() { return List.filled(given.size, none) }
  holds_all = given.map(one => holds(one, to)) catch e {
    return given.map(one => if one.has_files() { some(Overlap.unknown(e)) } else { none })
  }

  List.filled_by(given.size, index => {
    if not given[index].has_files() { return none }
    passed = folders_passed(to, listing.subfolders_for(given[index].entries)) catch e {
      return some(Overlap.unknown(e))
    }

    var found: Overlap? = none
    for position in cards {
      one = given[position]
      if not holds_all[position] and not one.folders.has_any(passed) { continue }
      if position == index { return some(Overlap.own) }
      found = :other(one.label)
    }

    found
  })
}

// Whether it's a folder that `to` is in, or would be in once it's made.
fn holds(given: Listing, to: Path) -> Bool {
  if not given.is_folder() { return false }
  io.is_within(to, given.path) catch e {
    // No backup can lie below a dead end, but `..` could lead back from there. And a given folder
    // that can't be read mustn't hold up the others.
    is_outside = is_dead_end(e) and not turns_back(to.display())
    if is_outside or not given.has_files() { false } else { fail e }
  }
}

// Whether a `..` follows a name.
fn turns_back(path: Str) -> Bool {
  var has_name = false
  for name in path.split('/') {
    if name == ".." and has_name { return true }
    if name is not "" | "." | ".." { has_name = true }
  }

  false
}

// Returns those of the subfolders that are there already. They're told by what they are and not by
// their names, so case and mounts don't matter. A link could lead anywhere, so that fails.
fn folders_passed(to: Path, subfolders: Set<Text>) -> Set<Identity> {
  var passed = Set<Identity>()
  folder = io.Folder.open_to_read(to) catch e {
    if is_dead_end(e) { return passed }
    fail e
  }

  for subfolder in subfolders {
    found = folder.stat(subfolder) catch e {
      if is_dead_end(e) { none } else { fail e }
    }

    stat = found else continue
    if stat.kind is :link { fail folder.error(subfolder, :link) }
    passed.add(listing.id_of(stat))
  }

  passed
}

// Whether nothing is at the path that a backup could be saved in or read from.
fn is_dead_end(error: io.Error) -> Bool {
  error.reason is :missing | :not_folder | :denied | :invalid
}
