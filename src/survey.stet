// The first pass over a frame's file, which finds what has to be known before any strip is packed.

import cores
import ./bayer { Parity, Votes }
import ./levels { Census, Levels, level_count, occurs_in }
import ./pgm { Depth, Outline }
import ./source { Source, piece_size }

// Reads little more than the header, which comments can make as long as they like.
pub fn read_outline(file: Source) -> Outline {
  claim if succeeds { result.pixels_end <= file.size }

  var size = min(4096, file.size)
  loop {
    start = file.bytes(0, size)
    return pgm.read_outline(start, file.size) catch pgm.Problem(problem) {
      if problem is not :bad_header or size == file.size or not pgm.may_go_on(start) {
        fail problem
      }

      size = min(16 * size, file.size)
      continue
    }
  }
}

// Pixels are counted in parts, each on a thread. A huge frame gets larger parts and not more of
// them, since all their counts are held at once.
const min_part_size = 4 << 20
const max_parts = 64

pub fn find_levels(file: Source, outline: Outline) -> Levels {
  require outline.pixels_end <= file.size

  // A level is left out if it never occurs in the frame, and only then.
  claim never uses files except [files.read]
  claim every bytes: List<u8> {
    if succeeds and file.holds(bytes) {
      pixels = bytes[outline.pixels_start..outline.pixels_end]
      every level in 0..level_count {
        result.keeps(level) == occurs_in(pixels, outline.shape.depth, level)
      }
    }
  }

  (from, to, depth) = (outline.pixels_start, outline.pixels_end, outline.shape.depth)
  part_size = max(2 * (to - from).ceil_div(2 * max_parts), min_part_size)
  spans = cut(from, to, part_size)
  parts = cores.map(spans, span => count_part(file, span.from, span.to, depth))
  prove every bytes: List<u8> {
    if file.holds(bytes) {
      every index, part in parts {
        is_census_of(part, bytes, spans[index].from, spans[index].to, depth)
      }
    }
  }

  var occurs: Census = levels.empty_census()
  for index, part in parts {
    invariant is_census(
      occurs,
      file,
      from,
      if index == 0 { from } else { spans[index - 1].to },
      depth,
    )

    levels.merge(edit occurs, part)
    prove every bytes: List<u8> {
      if file.holds(bytes) { is_census_of(occurs, bytes, from, spans[index].to, depth) }
    } by {
      levels.occurs_in_either(bytes, depth, from, spans[index].from, spans[index].to)
    }
  }

  Levels(occurs)
}

data Span { from: Size, to: Size } where from <= to

// The size is even, so that no pixel is cut in two.
fn cut(from: Size, to: Size, size: Size) -> List<Span> {
  require from <= to, size > 0, size % 2 == 0
  claim if result.last() is some(last) { last.to == to } else { from == to }
  claim every index, span in result {
    span.from == (if index == 0 { from } else { result[index - 1].to })
      and from <= span.from
      and (span.from - from) % 2 == 0
      and span.to <= to
  }

  var spans = List<Span>(), at = from
  while at < to {
    end = min(at + size, to)
    spans.push(Span { from: at, to: end })
    at = end
  }

  spans
}

// Whether the census has just the levels of the pixels at `from..to`.
spec fn is_census_of(occurs: Census, bytes: [u8], from: Int, to: Int, depth: Depth) -> Bool {
  0 <= from <= to <= bytes.size
    and every level in 0..level_count { occurs[level] == occurs_in(bytes[from..to], depth, level) }
}

spec fn is_census(occurs: Census, file: Source, from: Int, to: Int, depth: Depth) -> Bool {
  every bytes: List<u8> {
    if file.holds(bytes) { is_census_of(occurs, bytes, from, to, depth) }
  }
}

fn count_part(file: Source, from: Size, to: Size, depth: Depth) -> Census {
  require from <= to <= file.size
  claim if succeeds { is_census(result, file, from, to, depth) }

  var occurs: Census = levels.empty_census()
  var buffer = List.filled(min(piece_size, to - from), u8(0)), at = from
  while at < to {
    // The pixels before `at` have been counted, and it's never in the middle of one.
    invariant from <= at <= to and (at == to or (at - from) % 2 == 0)
    invariant is_census(occurs, file, from, at, depth)

    end = min(at + piece_size, to)
    file.read(at, edit buffer[..end - at])
    levels.count(edit occurs, buffer[..end - at], depth)
    prove every bytes: List<u8> {
      if file.holds(bytes) { is_census_of(occurs, bytes, from, end, depth) }
    } by {
      levels.occurs_in_either(bytes, depth, from, at, end)
    }

    at = end
  }

  occurs
}

// Returns the column of the first green, from up to 16 pairs of rows from all over the frame.
pub fn find_green_corner(file: Source, outline: Outline) -> Parity uses files.read {
  require outline.pixels_end <= file.size

  shape = outline.shape
  var votes = Votes()
  for y in 0..shape.height - 1 by 2 * shape.height.ceil_div(32) {
    start = outline.pixels_start + y * shape.row_bytes()
    votes.add(file.bytes(start, start + 2 * shape.row_bytes()), shape)
  }

  votes.green_corner()
}
