// A file that's read a piece at a time, in any order and from any core.

import crc
import io
import tasks
import ./changes { Stamp, stamp_of }
import ./memory { Room }
import ./place { Place }

// A file that changes while it's read is read again, this many times in all.
const attempts = 3

// Its writer gets this long to finish first. `cp` leaves a frame empty for longer than it takes to
// back up an empty file.
const settling_time = 250ms

// Files in /proc and /sys say that they have up to this many bytes, whatever they hold.
const max_doubtful_size = 4096

// What can't be read twice, such as a pipe, is held in memory.
type Backing = held(List<u8>) | open(io.File, io.Stat)

// `stamp` is what `place` had before anything was read.
pub type Source {
  backing: Backing,
  pub readonly size: Size,
  pub readonly room: Room,
  place: Place? = none,
  pub readonly stamp: Stamp? = none,
}
  claim if @backing is :held(bytes) { bytes.size == @size }

pub fn Source.of(take bytes: List<u8>, room: Room = memory.unlimited) -> Source {
  Source { size: bytes.size, backing: :held(bytes), room }
}

pub fn Source.open(place: Place) -> Source {
  room = Room.on_this_machine()
  (stamp, bytes) = match place {
    :named(path) => {
      // A pipe mustn't be opened just for a look, since its writer would see it close.
      seen = place.stat()
      if seen is some(stat) and stat.kind is :file and stat.size > max_doubtful_size {
        return Source.of_open(io.open(path), place, room)
      }

      (stamp_of(seen), io.read(path, room.for_file))
    }
    :below(folder, path) => {
      file = io.Folder.open_to_read(folder).open(path)
      stat = file.stat()
      if stat.size > max_doubtful_size { return Source.of_open(file, place, room) }
      (stamp_of(stat), file.read_all(room.for_file))
    }
  } catch io.Error { reason: :too_large, .. } {
    fail memory.TooLarge {}
  }

  Source { size: bytes.size, backing: :held(bytes), room, place, stamp }
}

fn Source.of_open(take file: io.File, place: Place, room: Room) -> Source {
  stat = file.stat()
  size = Size.of(stat.size) else fail file.error(:too_large)
  Source { size, backing: :open(file, stat), room, place, stamp: stamp_of(stat) }
}

// Whether it was read from a plain file, and not a pipe or a device.
pub fn Source.is_plain(self) -> Bool { @stamp is not none }

// Calls `f` with the open file, and again if it fails with `changed`, or if the file has changed
// by the time that it fails.
pub fn with_open<T: Owned, E>(
  place: Place,
  f: fn(Source) -> T fails E | io.Error | memory.TooLarge,
) -> T fails E | io.Error | memory.TooLarge {
  for earlier in 0..attempts {
    if earlier > 0 and tasks.sleep(settling_time) is not :woke { fail place.error(:canceled) }
    return attempt(Source.open(place), f) catch io.Error { reason: :changed, .. } { continue }
  }

  fail place.error(:changed)
}

fn attempt<T: Owned, E>(source: Source, f: fn(Source) -> T fails E | io.Error) -> T {
  f(source) catch e {
    source.check_still_at_path()
    fail e
  }
}

// Fails if the bytes that were read may not belong together.
pub fn Source.check_reads_agree(self) {
  if @backing is :open(file, stat) and changes.has_changed_since_opened(file, stat) {
    fail file.error(:changed)
  }
}

// Also fails if they're no longer what's at the file's path, whether they're held or not.
pub fn Source.check_still_at_path(self) {
  @check_reads_agree()
  if @place is some(place) and changes.has_changed_since_read(place, @stamp) {
    fail place.error(:changed)
  }
}

// Whether these are its bytes. For an open file, that's whether every read has agreed with them.
pub spec fn Source.holds(self, bytes: [u8]) -> Bool {
  bytes.size == @size and match @backing {
    :held(held) => held == bytes
    :open(file, _) => io.holds(file.name, bytes)
  }
}

// Whether this is the CRC-32 of its bytes at `from..to`.
pub spec fn Source.has_checksum(self, from: Int, to: Int, checksum: u32) -> Bool {
  0 <= from <= to <= @size and every bytes: List<u8> {
    if @holds(bytes) { checksum == crc.crc32_of(0, bytes[from..to]) }
  }
}

// Fills `into`.
pub fn Source.read(self, at: Size, edit into: [u8]) {
  require at + into.size <= @size
  claim every bytes: List<u8> {
    if succeeds and @holds(bytes) { into == bytes[at..at + into.size] }
  }

  match @backing {
    :held(bytes) => into.copy_from(bytes[at..at + into.size])
    :open(file, _) => if file.read_at(at, edit into) < into.size { fail file.error(:changed) }
  }
}

pub fn Source.bytes(self, from: Size, to: Size) -> List<u8> {
  require from <= to <= @size
  claim if succeeds { result.size == to - from }
  claim every bytes: List<u8> {
    if succeeds and @holds(bytes) { result == bytes[from..to] }
  }

  @room.check_held(to - from)
  match @backing {
    :held(bytes) => bytes[from..to]
    :open(file, _) => file.read_exact(from, to - from) else fail file.error(:changed)
  }
}

// A piece of this size stays in a core's own cache.
pub const piece_size = 128 * 1024

// Passes these bytes to `f` in order, in pieces of `piece_size` and then the rest.
pub fn Source.each_piece<E>(self, from: Size, to: Size, f: fn([u8]) fails E | io.Error) {
  require from <= to <= @size

  var buffer = List.filled(min(piece_size, to - from), u8(0))
  for at in from..to by piece_size {
    edit piece = buffer[..min(piece_size, to - at)]
    @read(at, edit piece)
    f(piece)
  }
}
