// What a command has made of one file, if that didn't fail.

import ./contents { Sizes }
import ./verifying { Finding }

// A new backup is `outdated` if its file changed before the two could be compared.
pub type Report = done(Sizes) | repaired(Sizes) | outdated | compared(Finding)
