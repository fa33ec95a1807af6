// Keeps a file that isn't a frame just as it is, a piece at a time. Its backup has:
//
//   4 bytes   "RPK" and 0, where a packed frame has its version
//   8 bytes   the file's size, little-endian
//             the file's bytes
//   4 bytes   their CRC-32, little-endian

import crc
import ./damage { Damage }
import ./source { Source, piece_size }
import ./written { Written }

const magic: [u8; 4] = ['R', 'P', 'K', 0]
const header_size = 12
const checksum_size = 4

// Passes `put` each piece of the backup in order, with its offset, and returns the backup's size.
pub fn pack<E>(raw: Source, put: fn(Size, [u8]) fails E) -> Size {
  claim if succeeds { raw.size < result <= raw.size + 100 }

  put(0, concat([magic, u64(raw.size).le_bytes()]))
  body = copy_to(header_size, raw, 0, raw.size, put)
  var end = Written(body.end)
  end.add(body.checksum.le_bytes(), put)
  end.end
}

// Writes the source's bytes at `from..to` as a stretch that begins at `start`.
fn copy_to<E>(
  start: Size,
  file: Source,
  from: Size,
  to: Size,
  put: fn(Size, [u8]) fails E,
) -> Written {
  require from <= to <= file.size
  claim if succeeds { result.start == start and result.end == start + to - from }
  claim every bytes: List<u8> {
    if succeeds and file.holds(bytes) { result.bytes == bytes[from..to] }
  } except [put]

  var written = Written(start), at = from
  var buffer = List.filled(min(piece_size, to - from), u8(0))
  while at < to {
    // What's been written is the file's bytes before `at`.
    invariant every bytes: List<u8> {
      if file.holds(bytes) { written.bytes == bytes[from..at] }
    }

    end = min(at + piece_size, to)
    file.read(at, edit buffer[..end - at])
    written.add(buffer[..end - at], put)
    at = end
  }

  written
}

// What a backup says of the file in it. Only `unpack` finds out whether that's so.
pub type StoredFile { pub readonly raw_size: Size, checksum: u32 }

// Returns none if the backup isn't of this kind.
pub fn StoredFile.read(backup: Source) -> StoredFile? {
  if backup.size < magic.size or backup.bytes(0, magic.size) != magic[..] { return none }
  raw_size = Size.of(backup.size - header_size - checksum_size) else fail Damage.bad_checksum
  if backup.bytes(magic.size, header_size).load_le64(0) != raw_size { fail Damage.bad_checksum }
  checksum = backup.bytes(header_size + raw_size, backup.size).load_le32(0)
  StoredFile { raw_size, checksum }
}

// Passes `put` each piece of the file in order, with its offset. The pieces can't be trusted until
// this has succeeded. Returns the stretch that they made.
pub fn unpack<E>(backup: Source, file: StoredFile, put: fn(Size, [u8]) fails E) -> Written {
  // The whole file is written, and it has the checksum that was saved for it.
  claim if succeeds {
    result.start == 0
      and result.end == file.raw_size
      and crc.crc32_of(0, result.bytes) == file.checksum
  }

  if file.raw_size > backup.size - header_size { panic("the size was read from this backup") }

  written = copy_to(0, backup, header_size, header_size + file.raw_size, put)
  if written.checksum != file.checksum { fail Damage.bad_checksum }
  written
}
