// No strip has more pixels than this for each of its bytes. A backup that says otherwise is
// refused, so that a small file can't ask for a huge amount of memory.
pub const max_pixels_per_byte = 3080

// The ways that a packed file can be unusable.
pub table Damage | message: Str {
  not_packed     | "it isn't a packed frame"
  newer_version  | "it's in a version of the format that this program doesn't know"
  bad_checksum   | "it's damaged or cut short: its checksum is wrong"
  malformed      | "it's damaged: its contents are impossible"
  wrong_pixels   | "it's damaged: its pixels don't match the original's checksum"
}
