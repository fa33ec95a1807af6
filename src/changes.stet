// Says what counts as a change to a file, and since when.
//
// A change is told by a file's size and time, so one that keeps both is missed. There are three
// moments to compare with, and they differ in what they make of a file that's removed or replaced.

import io
import system
import ./place { Place }

// A plain file's size and time. Its inode is left out, since on a FAT card that can change by
// itself.
pub type Stamp { size: Int, modified: system.FileTime }

fn Stamp.new(stat: io.Stat) -> Stamp { Stamp { size: stat.size, modified: stat.modified } }

// Returns none unless it's a plain file.
pub fn stamp_of(stat: io.Stat?) -> Stamp? {
  if stat is some(seen) and seen.kind is :file { Stamp(seen) } else { none }
}

// Whether an open file has been written to, so that its pieces may not belong together. What has
// become of its path doesn't matter. `verify` asks this after each comparison.
pub fn has_changed_since_opened(file: io.File, opened: io.Stat) -> Bool { file.stat() != opened }

// Whether the path no longer has the file that was read, so a file that's removed has changed too.
// `pack` asks this before a backup gets its name or is counted as done, and again as the run ends.
// Every command asks it of a file that has failed.
pub fn has_changed_since_read(place: Place, stamp: Stamp?) -> Bool {
  stamp_of(place.stat()) != stamp
}

// Whether a path has a plain file now, with another size or time than when the run listed it.
// `verify` asks this as the run ends. A file that's removed doesn't count, since erasing the card
// can't lose it.
pub fn has_changed_since_listed(listed: io.Stat?, now: io.Stat?) -> Bool {
  stamp_of(now) is some(stamp) and listed.map(stat => Stamp(stat)) != stamp
}
