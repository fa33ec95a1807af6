// The ways that a packed file can be unusable.
pub table Damage | message: Str {
  not_packed     | "it isn't a packed frame"
  newer_version  | "it's in a version of the format that this program doesn't know"
  bad_checksum   | "it's damaged or cut short: its checksum is wrong"
  malformed      | "it's damaged: its contents are impossible"
  wrong_pixels   | "it's damaged: its pixels don't match the original's checksum"
}
