// What a command has made of one file, if that didn't fail.

import ./changes { Stamp }
import ./contents { Sizes }
import ./verifying { Finding }

// A new backup is `outdated` if its file changed before the two could be compared.
pub type Report =
  | packed(Sizes, Stamp?)
  | repaired(Sizes, Stamp?)
  | outdated
  | unpacked(Sizes)
  | compared(Finding)

// The stamp that a plain file had when it was read, if it's now backed up.
pub fn Report.stamp(self) -> Stamp? {
  match self {
    :packed(_, stamp) | :repaired(_, stamp) => stamp
    :outdated | :unpacked(_) | :compared(_) => none
  }
}
