// Packs a frame in the format's version 1, even if `pack` would choose version 2 for it. People
// have such backups from before version 2 was added.
import ./version1/plain
import ./frames

// Takes a frame from the invented camera that fits in one strip.
pub fn pack(file: [u8]) -> List<u8> {
  frame = frames.read(file)
  levels = frame.pixels.chunks(2).map(pair => Int(pair.load_be16(0)))
  picture = plain.Picture { width: frame.shape.width, height: frame.shape.height, levels }
  plain.pack(frame.header, picture, 2, (1 << 20).ceil_div(picture.width), [1])
}
