// Finds the files that a path on the command line stands for.

import cli
import io
import system { FileKind }
import tasks
import ./place { Place }
import ./saving

// It's reported as `label`, and its result goes in `subfolder` of the folder that's saved in.
// That's "" for the folder itself. A file that's named by itself has no `stat` if it can't be
// found.
pub data File { label: Text, place: Place, subfolder: Text, name: Text, stat: io.Stat? }

pub fn File.change_message(self) -> Text { "{@label}: it changed during the run" }

pub fn File.failure_message(self, error: io.Error) -> Text {
  if @place is :named(_) or error.path == @label {
    error.unquoted()
  } else {
    "{@label}: {error.unquoted()}"
  }
}

// A failure is a line for standard error.
pub type Entry = file(File) | failure(Text)

// A file's or a folder's device and inode.
pub type Identity = (Int, Int)

pub fn id_of(stat: io.Stat) -> Identity { (stat.device, stat.inode) }

// What one path stands for. If it's a folder, `folders` has that one and those below it.
pub data Listing { label: Text, path: Path, entries: List<Entry>, folders: Set<Identity> }

pub fn Listing.is_folder(self) -> Bool { not @folders.is_empty() }
pub fn Listing.has_files(self) -> Bool { @entries.any(entry => entry is :file(_)) }

// The files and folders that these paths stand for.
pub fn identities_in(given: [Listing]) -> Set<Identity> {
  var all = Set<Identity>()
  for one in given {
    all.add_all(one.folders)
    for entry in one.entries {
      if entry is :file(file) and file.stat is some(stat) { all.add(id_of(stat)) }
    }
  }

  all
}

// The subfolders that these files' results go in or below, including "".
pub fn subfolders_for(entries: [Entry]) -> Set<Text> {
  var all = Set<Text>()
  for entry in entries {
    :file(file) = entry else continue
    all.add("")
    all.extend(paths_down_to(file.subfolder))
  }

  all
}

// Something that's at the path `below` a given folder, or the reason that it can't be read.
data Found { below: Text, seen: Seen }
type Seen = stat(io.Stat) | unreadable(system.FsError)

// Of a folder, this takes the names that end in `suffix`, in byte order of their whole paths.
pub fn list(given: cli.File, suffix: Str) -> Listing uses files.read, tasks {
  // Even a card that isn't mounted gets a word.
  claim not result.entries.is_empty()

  (label, path) = (given.text(), given.path())

  // If it can't be looked at, it can't be opened either, and is reported then.
  stat = io.stat(path) catch _ { none }
  if stat is some(top) and top.kind is :folder {
    all = walk(io.Folder.open_to_read(path)) catch e {
      [Found { below: "", seen: :unreadable(e.reason) }]
    }

    var taken = all.filter(found => found.is_taken(suffix))
    taken.sort_by(found => system.raw_name_bytes(found.below))
    var entries = taken.map(found => found.entry(path, without_final_slashes(label)))
    if entries.is_empty() { entries.push(:failure("{label}: it has no files to take")) }
    folders = Set.of([id_of(top)] + all.filter_map(found => found.folder_id()))
    return Listing { label, path, entries, folders }
  }

  name = if path.name() is some(last) { system.decode_file_name(last.bytes) } else { "" }
  file = File { label, place: :named(path), subfolder: "", name, stat }
  Listing { label, path, entries: [:file(file)], folders: Set() }
}

// Returns all that's in the folder at any depth, and the folder itself.
//
// `io.walk` won't do, since it leaves out a name that a damaged card lists and then can't find.
fn walk(folder: io.Folder) -> List<Found> {
  var all = List<Found>(), waiting: List<Text> = [""]
  while not tasks.is_canceled() and waiting.pop() is some(below) {
    seen = look_into(folder, below, edit waiting) catch e { :unreadable(e.reason) }
    all.push(Found { below, seen })
  }

  all
}

// If it's a folder, adds the paths of what's in it to `waiting`.
fn look_into(folder: io.Folder, below: Str, edit waiting: List<Text>) -> Seen {
  stat = folder.stat(below) else return :unreadable(:missing)
  if stat.kind is :folder {
    for name in folder.list_names(below) { waiting.push(join(below, name)) }
  }

  :stat(stat)
}

fn Found.folder_id(self) -> Identity? {
  if @seen is :stat(stat) and stat.kind is :folder { id_of(stat) } else { none }
}

fn Found.is_taken(self, suffix: Str) -> Bool {
  // With no suffix, nothing is passed over but a folder that could be read.
  claim if suffix == "" and not result { @seen is :stat(stat) and stat.kind is :folder }

  match @seen {
    :stat(stat) => stat.kind is not :folder and @below.ends_with(suffix)
    // A save has ended.
    :unreadable(:missing) if saving.is_reserved(@below) => @below.ends_with(suffix)
    :unreadable(_) => true  // It may be a folder, whatever its name is.
  }
}

fn Found.entry(self, folder: Path, folder_label: Str) -> Entry {
  // Nothing but a plain file is ever opened.
  claim (result is :file(_)) == (@seen is :stat(stat) and stat.kind is :file)

  label = if @below.is_empty() { folder.display() } else { "{folder_label}/{@below}" }
  match @seen {
    :unreadable(reason) => :failure(io.Error { path: label, reason }.unquoted())
    :stat(stat) if stat.kind is not :file =>
      :failure("{label}: it's {noun_for(stat.kind)}, not a plain file")
    :stat(stat) => {
      (parent, name) = split_last(@below)
      subfolder = join(own_name(folder_label), parent)
      :file(File { label, place: :below(folder, @below), subfolder, name, stat })
    }
  }
}

table noun_for(kind: FileKind) -> Str {
  :link                         => "a link"
  :pipe                         => "a pipe"
  :socket                       => "a socket"
  :char_device or :block_device => "a device"
  else                          => "something else"
}

fn without_final_slashes(path: Str) -> Str {
  var rest = path
  while rest.strip_suffix("/") is some(shorter) { rest = shorter }
  rest
}

// The name that a folder adds to its results' paths.
fn own_name(label: Str) -> Str {
  name = split_last(label).1
  if name is "." | ".." { "" } else { name }
}

// Returns the folder and the last name. The folder is "" if there's no slash.
pub fn split_last(path: Str) -> (Str, Str) {
  (before, after) = path.cut_last('/')
  if after is some(name) { (before, name) } else { ("", path) }
}

// For a/b/c, that's a, a/b and a/b/c.
pub fn paths_down_to(path: Str) -> List<Text> {
  var paths = List<Text>()
  for name in path.split('/') { paths.push(join(paths.last() else "", name)) }
  paths
}

// Either may be "".
pub fn join(above: Str, below: Str) -> Text {
  if above.is_empty() or below.is_empty() { "{above}{below}" } else { "{above}/{below}" }
}

test own_name {
  "shoot/card" => "card"
  "card"       => "card"
  "card/."     => ""
  "card/.."    => ""
  ".."         => ""
  "..."        => "..."
  ""           => ""
}
