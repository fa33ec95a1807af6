// Reads a backup of either kind.

import ./packed { PackedFrame }
import ./source { Source }
import ./stored { StoredFile }

pub type Contents = frame(PackedFrame) | other(StoredFile)

pub fn Contents.read(backup: Source) -> Contents {
  if StoredFile.read(backup) is some(file) { return :other(file) }
  :frame(PackedFrame.read(backup))
}

pub fn Contents.raw_size(self) -> Size {
  match self {
    :frame(frame) => frame.raw_size
    :other(file) => file.raw_size
  }
}

// The sizes in bytes of a frame's two forms, or of another file.
pub type Sizes = frame(raw: Size, packed: Size) | stored(Size)

pub fn Contents.sizes(self, backup_size: Size) -> Sizes {
  match self {
    :frame(frame) => :frame(frame.raw_size, backup_size)
    :other(file) => :stored(file.raw_size)
  }
}

// Passes `put` each piece of the original, with its offset, from any core and in any order. The
// pieces can't be trusted until this has succeeded.
pub fn Contents.unpack<E: Copy>(self, backup: Source, put: concurrent fn(Size, [u8]) fails E) {
  claim if succeeds { packed.unpack returned _ or stored.unpack returned _ }

  match self {
    :frame(frame) => _ = packed.unpack(backup, frame, put)
    :other(file) => _ = stored.unpack(backup, file, put)
  }
}

data Differs {}

// Whether `raw` is the original. It stops at the first difference, so it can miss damage then.
pub fn Contents.unpacks_to(self, backup: Source, raw: Source) -> Bool {
  claim if succeeds and result { @raw_size() == raw.size and Contents.unpack returned _ }

  if @raw_size() != raw.size { return false }
  @unpack(backup, (at, piece) => check_piece(raw, at, piece)) catch Differs(_) { return false }

  true
}

fn check_piece(raw: Source, at: Size, piece: [u8]) {
  claim every bytes: List<u8> {
    if succeeds and raw.holds(bytes) {
      at + piece.size <= bytes.size and bytes[at..at + piece.size] == piece
    }
  }

  if piece.size > raw.size - at or raw.bytes(at, at + piece.size) != piece { fail Differs {} }
}
