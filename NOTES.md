# Notes

## Rules that must always hold
1. Every sensor value comes back exactly, including blown highlights and the masked border.
2. A level is left out only if it never occurs in that frame.
3. The packed file is the same for any number of threads.
4. A backup in the format's version 1 or 2, or of a stored file, unpacks in every later release.
5. A damaged backup is refused. It's never unpacked into a wrong picture, and never crashes the run.
6. No photo or backup that's already there is overwritten or destroyed, even a damaged one under
   `--repair`, and none is left half written.
7. Packing and verifying a card never change anything on it.
8. A card is called "safe to erase" only if every file on it can be restored from the backup, byte
   for byte, and a file is called repaired only if it can.
9. `pack` backs up each file that it's given, or that's in a given folder, or else reports a
   failure. If it exits with 0, each plain file's backup holds what's at its path when the run ends,
   apart from a change that keeps both size and time, or comes after the last look.
10. A repair that's run again, or beside any number of others, finishes the work: one run repairs
    each file, and the rest count it as done. Once every damaged backup in a folder is repaired,
    `check` and `unpack` of that folder find no damage.
11. A pipe or a device that isn't a frame never gets a backup.

## Other rules
**Frames**
- A PGM file's comments, any bytes after its pixels, and values above the highest that its header
  gives are all kept. A file with too few pixels, or a side of 0, isn't a frame. One whose header
  doesn't end within the memory that a file may take is treated as if it weren't.
- There's one set of levels for a frame, shared by its three colors.
- `sample` takes sides of up to 65,535 pixels.

**Folders and names**
- Files are reported in the order that they were given, and a folder's in byte order of their whole
  paths, hidden ones too. That order also decides which of two files gets a name.
- A file or subfolder that can't be read is a failure, and so is a folder with "no files".
- A folder that's given as `.` or `..` adds no name to its results.
- The folder that `--to` names is made if it's missing, and may be a link.
- `pack` and `verify` refuse a folder whole if any of its backups would lie inside it, if they can't
  find out, or if the way to a backup goes through a link inside the backups' folder. `pack` also
  refuses a folder or a named file whose backups would lie inside another given folder. `verify`
  still compares those, and reports a failure.
- A backup whose name isn't NAME.rpk, or whose NAME ends in `.saving~`, is restored under its whole
  name, with .pgm added.
- A backup that's already there counts as done if it unpacks to the file, in any version. A restored
  file that's already there does if it has the same bytes.
- The total in `verify`'s last line counts a pipe that's named on the command line too.

**Damage and repairs**
- A backup also counts as damaged if it's a link, a folder or anything else but a plain file, or if
  it says that it has more than 3,080 pixels for each of its bytes.
- Only `pack` takes `--repair`. Without it, a file whose backup is damaged is refused as "damaged",
  even if it's a named plain file that isn't a frame. The message mentions `--repair` unless the
  repair would be refused anyway.
- If NAME.rpk.damaged is taken, the damaged backup becomes NAME.rpk.2.damaged, and so on. NAME.rpk
  is cut short if the whole would have over 255 bytes. A link is moved, and not what it leads to.
  Until it's deleted, it stands in the way of a card's folder that has that very name.

**Changes and signals**
- `pack` also reads a file again if it has changed by the time that its old backup is found to
  match, and any command does if a file fails and turns out to have changed. Its writer gets 250 ms
  to finish before each new try.
- `pack` and `verify` list each folder again when they've finished, and a file that has appeared is
  a failure. For `verify`, so is one whose size or time has changed since it was first listed.
- A file that's removed while `pack` runs is a failure. If its backup is already made, that stays,
  and the message is "it changed during the run".
- `pack` still prints the line of a file that changed or was removed after its turn, unless that
  kept it from reading a repair back.
- At Ctrl-C, SIGTERM or SIGHUP, the run ends by that signal, and `verify` gives no verdict. The
  files that aren't finished get no report, apart from README.md's "it's busy". If the run can't
  clean up in 5 seconds, or gets a second Ctrl-C, it ends as if killed.

**Memory**
- The memory that a file may take half of is the machine's or the container's, or `STET_MEMORY`
  (such as 2G) if that's less. A backup's list of strips counts toward it too.
- A file is also refused if one strip would take more than a core's share of that half, and more
  than 64 MB. No strip of a frame that's up to 65,536 wide does.
