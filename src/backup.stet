// Makes one file's backup, or decides what to do about the one that's already there.

import io
import ./memory
import ./original { Original }
import ./pgm
import ./place { Place }
import ./repair
import ./report { Report }
import ./saving
import ./source { Source }
import ./survey
import ./target { Target }
import ./verifying

// If a backup's name changes hands while `pack` looks at it, it looks again, this many times in
// all.
const max_looks = 3

pub fn pack(file: Source, place: Place, target: Target, policy: repair.Policy) -> Report {
  // Nothing is moved but a damaged backup, only when that's asked for, and after a sync.
  claim before io.Folder.rename_new(_, _, _) {
    policy.is_asked
      and last verifying.compare returned :damaged
      and last repair.obstacle_to_moving returned none
      and Disk.sync_yielding returned :done
  }

  // A card may be erased on the strength of this, so the new backup is unpacked first.
  claim if succeeds and result is :repaired(_, _) { last verifying.compare returned :matches }

  original = admit(file, place, target, policy.is_asked)
  for _ in 0..max_looks {
    saved = saving.save_if_free(target.folder, target.name, output => original.write_backup(output))
    if saved is some(size) { return :packed(original.sizes(size), original.file.stamp) }
    if resolve_taken_name(original, target, policy) is some(report) { return report }
  }

  fail io.error("{target.folder}/{target.name}", :busy)
}

// Takes a file as a frame or as one to store, or else refuses it for not being a frame.
fn admit(file: Source, place: Place, target: Target, repairs: Bool) -> Original {
  claim if succeeds and result.outline is some(outline) { outline.pixels_end <= file.size }
  claim if succeeds and place is :named(_) and not repairs and result.outline is none {
    verifying.compare returned :damaged
  }

  claim if succeeds and result.outline is none { file.is_plain() }

  outline = some(survey.read_outline(file)) catch e {
    if e is not pgm.Problem(_) | memory.TooLarge(_) { fail e }
    if has_to_be_a_frame(file, place, target, repairs) { fail e }
    none
  }

  Original { file, outline }
}

fn has_to_be_a_frame(file: Source, place: Place, target: Target, repairs: Bool) -> Bool {
  // A pipe looks finished even if its writer failed, so only a whole frame is trusted.
  if not file.is_plain() { return true }

  // A named file whose backup is damaged is left to be refused for that, which tells of --repair.
  place is :named(_) and not repairs and target.compare(file) is not :damaged
}

// Keeps a backup that matches, refuses the file if it differs, and passes a damaged one on to be
// repaired. Returns none if the name has changed hands meanwhile.
fn resolve_taken_name(original: Original, target: Target, policy: repair.Policy) -> Report? {
  seen = try io.Folder.open_to_read(target.folder).stat(target.name)

  // A backup in the format's other version has other bytes, and may match too.
  match target.compare(original.file) {
    :matches => {
      size = saving.keep(target.folder, target.name)
      original.file.check_still_at_path()
      :packed(original.sizes(size), original.file.stamp)
    }
    :differs => fail saving.NameTaken { name: target.name }
    :damaged => repair.attempt(original, target, seen, policy)
    :missing => none
  }
}
