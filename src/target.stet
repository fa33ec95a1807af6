// The name that a file's backup needs, and the folder that it goes in.

import ./saving
import ./source { Source }
import ./turn { in_turn }
import ./verifying { Finding }

pub type Target { pub readonly folder: Path, pub readonly name: Text }
  claim not saving.is_reserved(@name)

pub fn Target.new(folder: Path, name: Str) -> Target {
  proved require not saving.is_reserved(name)

  Target { folder, name }
}

// Compares a file with what has the name, just as `verify` would.
pub fn Target.compare(self, file: Source) -> Finding {
  in_turn(() => verifying.compare(file, @folder, @name))
}
