// Packs and unpacks files that are in memory.
import ./contents { Contents }
import ./packed
import ./source { Source }
import ./stored
import ./survey

// Collects a file's pieces from any core, and panics if they overlap or leave a hole.
pub data Pieces { bytes: List<u8> = [], is_written: List<Bool> = [] }

pub locked port Output = Pieces { put, all }

pub fn Pieces.put(edit self, at: Size, piece: [u8]) {
  @is_written.grow_to(at + piece.size, false)
  if @is_written[at..at + piece.size].has(true) { panic("a byte was written twice") }
  @is_written[at..at + piece.size].fill(true)
  @bytes.grow_to(at + piece.size, 0)
  @bytes[at..at + piece.size].copy_from(piece)
}

pub fn Pieces.all(self) -> List<u8> {
  if @is_written.has(false) { panic("a byte was never written") }
  @bytes
}

pub fn pack(file: [u8]) -> List<u8> {
  raw = Source.of(file)
  with Output = Pieces {} {
    _ = packed.pack(raw, survey.read_outline(raw), (at, piece) => Output.put(at, piece))
    Output.all()
  }
}

pub fn store(file: [u8]) -> List<u8> {
  var output = Pieces {}
  _ = stored.pack(Source.of(file), (at, piece) => output.put(at, piece))
  output.all()
}

pub fn unpack(bytes: [u8]) -> List<u8> {
  file = Source.of(bytes)
  with Output = Pieces {} {
    Contents.read(file).unpack(file, (at, piece) => Output.put(at, piece))
    Output.all()
  }
}
