// Makes one file's backup, or decides what to do about the one that's already there.

import io
import ./contents { Sizes }
import ./listing { Identity }
import ./memory
import ./packed
import ./pgm { Outline }
import ./place { Place }
import ./repair
import ./report { Report }
import ./saving
import ./source { Source }
import ./stored
import ./survey
import ./turn { in_turn }
import ./verifying { Finding }

// If a backup's name changes hands while `pack` looks at it, it looks again, this many times in
// all.
const max_looks = 3

// Returns none for a plain file that isn't a frame. Unless the run `repairs`, one that's named by
// itself fails here, or else is left to be refused for its damaged backup, `name` in `folder`.
fn outline_of(file: Source, place: Place, folder: Path, name: Str, repairs: Bool) -> Outline? {
  claim if succeeds and result is some(outline) { outline.pixels_end <= file.size }
  claim if succeeds and place is :named(_) and not repairs and result is none {
    verifying.compare returned :damaged
  }

  // A pipe looks finished even if its writer failed, so only a whole frame is trusted.
  claim if succeeds and result is none { file.is_plain() }

  some(survey.read_outline(file)) catch e {
    if e is not pgm.Problem(_) | memory.TooLarge(_) or not file.is_plain() { fail e }
    if place is :named(_) and not repairs and compare(file, folder, name) is not :damaged { fail e }
    none
  }
}

fn compare(file: Source, folder: Path, path: Str) -> Finding {
  in_turn(() => verifying.compare(file, folder, path))
}

pub fn pack(
  file: Source,
  place: Place,
  folder: Path,
  name: Str,
  repairs: Bool,
  inputs: Set<Identity>,
) -> Report {
  proved require not saving.is_reserved(name)

  // Nothing is moved but a damaged backup, only when that's asked for, and after a sync.
  claim before io.Folder.rename_new(_, _, _) {
    repairs
      and last verifying.compare returned :damaged
      and last repair.obstacle_to_moving returned none
      and Disk.sync_yielding returned :done
  }

  // A card may be erased on the strength of this, so the new backup is unpacked first.
  claim if succeeds and result is :repaired(_) { last verifying.compare returned :matches }

  outline = outline_of(file, place, folder, name, repairs)
  for _ in 0..max_looks {
    if saving.save_if_free(folder, name, output => write(file, outline, output)) is some(size) {
      return :done(sizes_for(file, outline, size))
    }

    seen = io.Folder.open_to_read(folder).stat(name) else continue

    // A backup in the format's other version has other bytes, and may match too.
    match compare(file, folder, name) {
      :matches => {
        size = saving.keep(folder, name)
        file.check_still_at_path()
        return :done(sizes_for(file, outline, size))
      }
      :differs => fail saving.NameTaken { name }
      :damaged => {
        obstacle = repair.obstacle_to_moving(folder, name, seen, inputs) catch e {
          // It was a folder, and another repair has set it aside.
          if e.reason is :missing | :not_folder { continue }
          fail e
        }

        if obstacle is some(reason) { fail repair.Refusal { name, reason } }
        if not repairs { fail repair.Refusal { name, reason: :not_asked } }
        if mend(file, outline, folder, name, seen) is some(report) { return report }
      }
      :missing => {}
    }
  }

  fail io.error("{folder}/{name}", :busy)
}

// Returns none if the damaged backup is no longer as it was `seen`.
fn mend(file: Source, outline: Outline?, folder: Path, name: Str, seen: io.Stat) -> Report? {
  require if outline is some(frame) { frame.pixels_end <= file.size }
  proved require not saving.is_reserved(name)
  claim if succeeds and result is some(:repaired(_)) { last verifying.compare returned :matches }

  size = try saving.save_instead(folder, name, seen, output => write(file, outline, output))

  // The backup has its name now, so it's too late to read the file again.
  finding = compare(file, folder, name) catch io.Error { reason: :changed, .. } { return :outdated }
  if finding is not :matches { fail repair.Refusal { name, reason: :still_wrong } }
  :repaired(sizes_for(file, outline, size))
}

// Returns the backup's size.
fn write(file: Source, outline: Outline?, output: saving.Output) -> Size {
  require if outline is some(frame) { frame.pixels_end <= file.size }

  size = in_turn(() => match outline {
    some(frame) => packed.pack(file, frame, (at, piece) => output.put(at, piece))
    none => stored.pack(file, (at, piece) => output.put(at, piece))
  })

  // The sync can take longer than the writing, and a backup that has its name is there to stay.
  output.sync()
  file.check_still_at_path()
  size
}

fn sizes_for(file: Source, outline: Outline?, backup_size: Size) -> Sizes {
  if outline is none { :stored(file.size) } else { :frame(file.size, backup_size) }
}
