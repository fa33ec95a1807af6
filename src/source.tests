import file_details
import system { FakeDisk }

with Fs, Disk, FileInfo, FileControl = FakeDisk.new()

fn pattern(size: Size) -> List<u8> { List.filled_by(size, i => u8(i % 251)) }

fn the_file() -> Place {
  if each(true, false) { :named("file") } else { :below(".", "file") }
}

test "a file's pieces are its bytes, whether it's held or read as they're needed" {
  bytes = pattern(each(10, 5000, 2 * piece_size + 10))
  io.save("file", bytes)
  file = Source.open(the_file())
  expect (file.backing is :held(_)) == (bytes.size == 10)
  expect file.size == bytes.size and file.bytes(3, 7) == bytes[3..7]

  var pieces = List<u8>()
  file.each_piece(1, file.size, piece => pieces.extend(piece))
  expect pieces == bytes[1..]
}

fn cut(size: Size) { io.open_to_write("file").resize(size) }

test "a file that's cut while it's read is read again" {
  io.save("file", pattern(9000))
  bytes = with_open(the_file(), file => {
    if file.size == 9000 { cut(8000) }
    file.bytes(0, file.size)
  })

  expect bytes == pattern(8000)
}

data Unusable {}

test "a file isn't blamed for what it held before it changed" {
  io.save("file", pattern(9000))
  var sizes = List<Size>()
  expect with_open(the_file(), file => {
    sizes.push(file.size)
    if file.size == 9000 { cut(9500) }
    if file.size > 0 { fail Unusable {} }
  }) fails Unusable {}

  expect sizes == [9000, 9500]
}

test "a file that keeps changing is given up on" {
  io.save("file", pattern(9000))
  expect with_open(the_file(), file => {
    cut(file.size + 1)
    file.check_reads_agree()
  }) fails io.Error { reason: :changed, .. }
}

test "a link that has taken a listed file's place isn't followed" {
  io.save("other", pattern(10))
  file_details.make_symlink("other", "file")
  expect Source.open(:below(".", "file")) fails io.Error { reason: :link, .. }
  expect Source.open(:named("file")).size == 10
}
