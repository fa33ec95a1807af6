# Notes

## Rules that must always hold
1. Every sensor value comes back exactly, including blown highlights and the masked border.
2. A level is left out only if it never occurs in that frame.
3. The packed file is the same for any number of threads.
4. A damaged backup is refused. It's never unpacked into a wrong picture, and never crashes the run.
5. No photo or backup that's already there is overwritten, and none is left half written.
6. "Safe to erase" is said only if every file on the card can be restored from the backup, byte for
   byte.
7. No file in a folder that's packed is left out without a word: it's backed up, or a failure is
   reported.
8. Packing and verifying a card never change anything on it.
9. A file that's reported as repaired can be restored from its backup, byte for byte.
10. Once every damaged backup in a folder has been repaired, `check` and `unpack` of that folder
    find no damage.
11. If `pack` exits with 0, each plain file's backup holds what's at its path when the run ends,
    apart from a change that keeps both size and time, or comes after the last look.
12. `--repair` never destroys a damaged backup. A repair that's run again, or beside any number of
    others, finishes the work: one run repairs each file, and the rest count it as done.
13. A pipe or a device that isn't a frame never gets a backup.

## Other rules
- A frame is a binary PGM (P5) file. Makers' own formats count as other files.
- There's one set of levels for a frame, shared by its three colors.
- A PGM file's comments, any bytes after its pixels, and values above the highest that its header
  gives are all kept. A file with too few pixels, or a side of 0, isn't a frame.
- A folder stands for its files at any depth, hidden ones too, in byte order of their whole paths.
  `unpack` and `check` take only the names that end in `.rpk`. A link, pipe or device that would be
  taken is a failure, as are a file or subfolder that can't be read and a folder with "no files".
- A file in a folder that isn't a frame is stored as it is, whatever its size, with at most 100
  bytes plus 0.1% added. So is one whose PGM header doesn't end within the memory that a file may
  take.
- A file's bytes and name are kept, and not its dates or permissions. One from a folder also keeps
  that folder's name, unless it's given as `.` or `..`, and its path below it. If two different
  files still need one name, the second is refused, and has to go to another folder.
- `pack` and `verify` refuse a folder whole if any of its backups would lie inside it, or if they
  can't find out. So they do if the way to a backup goes through a link inside FOLDER. FOLDER itself
  may be a link, and so may a given folder.
- `pack` also refuses a folder or a named file whose backups would lie inside another given folder.
  `verify` still compares those, and reports a failure.
- `verify` and `pack` call a backup damaged if it's a link, a folder or anything else but a plain
  file, or is in a version that they don't know. One that can't be read is a failure, and isn't
  repaired. `verify`'s M counts a named pipe too.
- `pack --repair` backs a file up afresh if its backup is damaged, and ends its line with
  `, repaired`. Without `--repair` the file is refused as "damaged", and the message mentions
  `--repair` unless the next rule would refuse it anyway. No other command takes the option.
- A backup can't be repaired if it's a folder that holds other backups, or if it is or holds a file
  or folder that the command was given. Moving those would break rule 7, 8 or 9.
- Without `--repair`, a named plain file that isn't a frame is refused for that, unless its backup
  is damaged. Then it's refused as "damaged".
- If NAME.rpk.damaged is taken, the damaged backup becomes NAME.rpk.2.damaged, and so on. NAME.rpk
  is cut short if the whole would have over 255 bytes. A link is moved, and not what it leads to.
  Until it's deleted, it stands in the way of a card's folder that has that very name.
- `pack` and `verify` list each folder again when they've finished. A file that has appeared is a
  failure. So is one whose size or time has changed: for `verify` since it was first listed, and for
  `pack` since it was last read. `pack` still prints that file's line, unless the change kept it
  from reading a repair back.
- A file that's removed while `pack` runs is a failure. If its backup is already made, that stays,
  and the message is "it changed during the run".
- A backup whose name isn't NAME.rpk is restored under its whole name, with .pgm added. So is one
  whose NAME ends in `.saving~`, which is kept for files that are being written. `verify` still
  counts a card's file of such a name as backed up.
- The folder that `--to` names is made if it's missing.
- Files are reported in the order that they were given, and of two that need one name the first
  gets it.
- A backup that's already there counts as done if it unpacks to the frame, in any version.
- A plain file of any size is read again if the one at its path has another size or time when its
  backup is on the disk and about to get its name, or has been found to match. So is any file that
  fails and turns out to have changed. Its writer gets 250 ms to finish first. It's refused if that
  happens three times.
- Only a few strips are in memory at once. A pipe's contents, a header, the bytes after the pixels
  and the list of strips are held whole, and a file is refused if that would take over half of the
  memory. That's the machine's or the container's, or `STET_MEMORY` (such as 2G) if it's less.
- A file is also refused if one strip would take more than a core's share of that half, and more
  than 64 MB. No strip of a frame that's up to 65,536 wide does.
- A backup can stand for at most 3,080 pixels for each of its bytes, and one that says it has more
  is refused as damaged.
- A backup in the format's version 1 or 2, or of a stored file, has to unpack in every later
  release.
- At Ctrl-C, SIGTERM or SIGHUP, the files that aren't finished get no report, and the run ends by
  that signal. If it can't clean up in 5 seconds, or gets a second Ctrl-C, it ends as if killed.
  `verify` then gives no verdict.
- `sample` takes sides of up to 65,535 pixels.
