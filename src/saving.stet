// Saves a file that's written a piece at a time, and never replaces one. A damaged backup that's in
// the way is renamed.

import file_changes { PendingFile, SaveOptions }
import io
import system { FileId }
import tasks
import ./source { Source }

pub const backup_extension = ".rpk"

const options = SaveOptions { mode: 0o666, overwrite: :nothing }

// Most disks allow no more bytes in a name.
const max_name_size = 255

// Another file already has the name that a result needs.
pub data NameTaken { name: Text }

NameTaken is Shown {
  fn text(self) -> Text {
    "the folder already has a different {@name}, which was left alone"
  }
}

// A file that's being written, under a hidden name that ends in ".saving~". Any core may write to
// it. It's removed if the save fails or is canceled, and after a kill, by the next save of its
// name.
pub type Output { file: FileId, path: Path }

pub fn Output.put(self, at: Size, bytes: [u8]) {
  @file.write_at(at, bytes) catch reason { fail io.error(@path, reason) }
}

// Waits until what has been written is on the disk.
pub fn Output.sync(self) {
  sync(@file) catch reason { fail io.error(@path, reason) }
}

fn sync(file: FileId) fails system.FsError {
  claim if succeeds { Disk.sync_yielding returned :done }

  match Disk.sync_yielding(file, true) {
    :done => {}
    :failed(reason) => fail reason
    :canceled => fail :canceled
    :timed_out | :malformed => fail :other
  }
}

// Whether a later save could take a file of this name for its own leftover, and remove it.
pub fn is_reserved(name: Str) -> Bool { name.ends_with(".saving~") }

// Like `save_if_free`. If the name is taken, a file that `is_as_good` counts as saved, so that a
// run that was interrupted can just be started again.
pub fn save_new<E>(
  folder: Path,
  name: Str,
  fill: fn(Output) -> Size fails E | io.Error,
  is_as_good: fn(Source) -> Bool fails E | io.Error,
) {
  proved require not is_reserved(name)

  if save_if_free(folder, name, fill) is not none { return }
  if not is_as_good(Source.open(:named("{folder}/{name}"))) { fail NameTaken { name } }
  _ = keep(folder, name)
}

// `fill` writes the file and returns its size. It gets its name only once it's whole and on the
// disk. Returns that size, or none if the name is taken.
pub fn save_if_free<E>(
  folder: Path,
  name: Str,
  fill: fn(Output) -> Size fails E | io.Error,
) -> Size? {
  proved require not is_reserved(name)

  opened = io.Folder.open_or_create(folder)
  path: Path = "{folder}/{name}"
  if not io.exists(path)
      and save_in_turn(opened, name, none, file => fill(Output { file, path })) is some(size) {
    return size
  }

  remove_leftover(opened, name)
  none
}

// Like `save_if_free`, but what has the name is set aside, once the new file is on the disk.
// Returns none if that's no longer as it was `seen`.
pub fn save_instead<E>(
  folder: Path,
  name: Str,
  seen: io.Stat,
  fill: fn(Output) -> Size fails E | io.Error,
) -> Size? {
  proved require not is_reserved(name)

  path: Path = "{folder}/{name}"
  save_in_turn(io.Folder.open_or_create(folder), name, seen, file => fill(Output { file, path }))
}

// Counts the file that has this name as saved, and returns its size.
pub fn keep(folder: Path, name: Str) -> Size {
  path: Path = "{folder}/{name}"

  // The run that saved it may have been killed before it reached the disk.
  io.sync(path)
  io.sync_parent(path)
  stat = io.stat(path) else fail io.error(path, :missing)
  Size.of(stat.size) else fail io.error(path, :too_large)
}

// If another run is saving a file of this name, waits until it has finished. Returns none if the
// name turns out to be taken, other than by the `damaged` file.
fn save_in_turn<E>(
  folder: io.Folder,
  name: Str,
  damaged: io.Stat?,
  fill: fn(FileId) -> Size fails E | io.Error,
) -> Size? {
  loop {
    // A save that's begun after a signal would be refused too, but with a stack trace in the log.
    if tasks.is_canceled() { fail folder.error(name, :canceled) }
    var has_begun = false
    return file_changes.with_uncommitted_file_in(folder, name, options, pending => {
      has_begun = true
      size = fill(pending.file)
      match damaged {
        none => pending.commit()
        some(seen) => commit_instead(pending, folder, name, seen)
      }

      some(size)
    }) catch io.Error(error) {
      if error.reason is :exists { return none }
      if has_begun or error.reason is not :busy or tasks.sleep(10ms) is not :woke { fail error }
      continue
    }
  }
}

// No other run can save this name while `pending` has its turn, but one may have repaired it
// before.
fn commit_instead(pending: PendingFile, folder: io.Folder, name: Str, seen: io.Stat) {
  // The name is free between the two renames, so the slow part comes first.
  claim before io.Folder.rename_new(_, _, _) { Disk.sync_yielding returned :done }

  sync(pending.file) catch reason { fail folder.error(name, reason) }
  if folder.stat(name) != seen { fail folder.error(name, :exists) }
  aside = set_aside(folder, name)
  pending.commit() catch e {
    // If this fails too, the old file is safe where it is, and the next run finishes the work.
    folder.rename_new(aside, name) catch _ {}
    fail e
  }
}

// Returns the new name.
fn set_aside(folder: io.Folder, name: Str) -> Text {
  var count = 0
  loop {
    count += 1
    aside = aside_name(name, count)
    folder.rename_new(name, aside) catch io.Error { reason: :exists, .. } { continue }
    return aside
  }
}

fn aside_name(name: Str, count: Int) -> Text {
  // `check` and `unpack` pass over it in a folder, and no later save removes it.
  claim not result.ends_with(".rpk"), not is_reserved(result)

  ending = if count == 1 { ".damaged" } else { ".{count}.damaged" }
  "{name.first_bytes(max_name_size - ending.size)}{ending}"
}

// A run that lost the race for a name may have been killed as it wrote. A save that's begun and
// dropped removes its hidden file.
fn remove_leftover(folder: io.Folder, name: Str) {
  if tasks.is_canceled() { return }

  // The folder may be full or read-only, or that run may still be going. The file that has the name
  // is no worse for that.
  file_changes.with_uncommitted_file_in(folder, name, options, _ => {}) catch _ {}
}

// Like `save_new`, for bytes that are all at hand.
pub fn save_bytes(folder: Path, name: Str, bytes: [u8]) {
  proved require not is_reserved(name)
  claim io.Folder.rename_new never called

  save_new(
    folder,
    name,
    output => {
      output.put(0, bytes)
      bytes.size
    },
    had => had.size == bytes.size and had.bytes(0, had.size) == bytes,
  )
}

// A subfolder of "" is the folder itself.
pub fn path_of(folder: Path, subfolder: Str) -> Path {
  if subfolder.is_empty() { return folder }
  folder.inside(subfolder) else fail io.error(folder, :invalid)
}

// A save only syncs the deepest folder that it finds already made. The name of one above that may
// never have reached the disk, if its sync failed at the time.
pub fn sync_names(folder: Path, subfolders: Set<Text>) {
  if subfolders.all(subfolder => subfolder.is_empty()) { return }
  for subfolder in subfolders {
    path = path_of(folder, subfolder)
    if io.exists(path) { io.sync_parent(path) }
  }
}
