import ./contents
import ./in_memory

test "the layout never changes, since people have backups in it" {
  expect in_memory.store("abc")
    == concat(["RPK", [u8(0), 3, 0, 0, 0, 0, 0, 0, 0], "abc", [u8(0xc2), 0x41, 0x24, 0x35]])
}

test "any file comes back" (file: List<u8>) {
  expect in_memory.unpack(in_memory.store(file)) == file
}

test "a file that ends at or beside the edge of a piece comes back" {
  file = List.filled_by(each(1, 2) * piece_size + each(-1, 0, 1), i => u8(i % 251))
  expect in_memory.unpack(in_memory.store(file)) == file
}

test "any changed bit is noticed" {
  backup = in_memory.store(each("", "a note"))
  for position in 3..backup.size {
    for bit in 0..8 {
      var damaged = copy backup
      damaged[position] ^= u8(1) << bit
      expect in_memory.unpack(damaged) fails Damage.bad_checksum
    }
  }
}

test "a backup that's cut short, or has more after it, is refused" {
  // Zeros look like an empty file's checksum.
  backup = in_memory.store([0; 9])
  for size in 3..backup.size {
    expect in_memory.unpack(backup[..size]) fails Damage.bad_checksum
  }

  expect in_memory.unpack(backup + [0]) fails Damage.bad_checksum
}

test "a backup stands for its own file, and not for one that differs in any byte" {
  file: [u8] = "a note"
  backup = Source.of(in_memory.store(file))
  found = contents.Contents.read(backup)
  expect found.unpacks_to(backup, Source.of(file))
  expect not found.unpacks_to(backup, Source.of(file + [0]))
  for position in 0..file.size {
    var other = copy file
    other[position] ^= 1
    expect not found.unpacks_to(backup, Source.of(other))
    expect not found.unpacks_to(backup, Source.of(file[..position]))
  }
}
