import random

type Row = List<(Context, u16)>

fn write_rows(rows: [Row]) -> List<u8> {
  var writer = Writer(), bytes = List<u8>()
  for row in rows {
    writer.put_row(row.map(cell => cell.0), row.map(cell => cell.1))
  }

  writer.finish(edit bytes)
  bytes
}

fn reads_back(bytes: [u8], rows: [Row]) -> Bool {
  var reader = Reader(bytes)
  for row in rows {
    var codes = List.filled(row.size, u16(0))
    reader.read_row(row.map(cell => cell.0), edit codes)
    if codes != row.map(cell => cell.1) { return false }
  }

  reader.is_at_end()
}

test "rows of codes read back" (rows: List<Row>) { expect reads_back(write_rows(rows), rows) }

test "every code reads back, across many runs" {
  rows: List<Row> = [List.filled_by(65_536, code => (u8(code % 32), u16(code)))]
  expect reads_back(write_rows(rows), rows)
}

test "noise takes little more than its entropy" {
  var rng = random.new(1)
  rows: List<Row> = [List.filled_by(20_000, _ => (u8(14), u16(rng.below(64))))]
  expect 15_000 <= write_rows(rows).size < 15_150  // Each code holds 6 bits.
}

test "perfect predictions take almost nothing, but keep to the limit that readers count on" {
  count = 400_000
  rows: List<Row> = [List.filled(count, (u8(0), u16(0)))]
  expect count / max_pixels_per_byte < write_rows(rows).size < count / 2000
}

test "bytes that are cut short or have more after them are refused" {
  rows: List<Row> = [[(9, 700), (9, 3), (2, 65_535)]]
  bytes = write_rows(rows)
  expect reads_back(bytes[..each(0..bytes.size)], rows) fails Damage.malformed
  expect reads_back(bytes + [0], rows) fails Damage.malformed
}
