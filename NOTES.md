# Notes

## Open questions
- **Does a hidden file that's left by `kill -9` or a power cut break rule 5?** It's taken not to,
  since it never has a photo's or a backup's name, and the same command removes it when it's run
  again. Stet can't give a name to a file that was written without one, so this can't be avoided.
- **May a file be refused for the memory that it would take?** SPEC.md gives no limits, and running
  out would end the run, against rule 4. So there are some that follow the machine's memory (below).
  They can refuse a sound frame or backup that's far wider than any camera's, which then needs
  `STET_CORES=1` or a larger machine. A fixed limit on the width would be the same everywhere, but
  would lock such a backup away for good.
- **Should pipes and trailers go through the disk?** They're held in memory, and the limit is for
  each file. So several in one command that each come near half of the memory can still exhaust it.
- **May tuning change the packed bytes?** It's taken that the answers to keep are the restored
  files, and that old backups must still open. So cameras' frames now get a faster version 2 of the
  format, which is 0.3% larger on the invented camera and which the first release refuses. To write
  only version 1 again, change `version_for` in src/packed.stet.
- **Must one frame's strips always be on separate threads?** They are unless a command has two files
  or more for each core. Then the threads code the strips of different frames, which is quicker.
- **What file is a raw frame?** SPEC.md names no format. A frame is taken to be a binary PGM (P5)
  that holds a Bayer mosaic, at one or two bytes a pixel, which is what raw converters write when
  they're told not to develop the picture. Makers' own formats aren't read.
- **Are levels left out for each color, or for the whole frame?** "Only if it never occurs in that
  frame" is taken at its word: there's one set of levels, shared by the three colors.

## Rules that must always hold
1. Every sensor value comes back exactly, including blown highlights and the masked border.
2. A level is left out only if it never occurs in that frame.
3. The packed file is the same for any number of threads.
4. A damaged backup is refused. It's never unpacked into a wrong picture, and never crashes the run.
5. No photo or backup that's already there is overwritten, and none is left half written.

## Other rules
- A PGM file's comments, any bytes after its pixels, and values above the highest that its header
  gives are all kept. A file with too few pixels, or a side of 0, is refused.
- Only the file's bytes and name are kept, and not its dates, permissions or folder. So if two cards
  have different frames of one name, the second is refused, and has to go to another folder.
- A backup whose name isn't NAME.rpk is restored under its whole name, with .pgm added. So is one
  whose NAME ends in `.saving~`, which is kept for files that are being written.
- The folder that `--to` names is made if it's missing.
- Files are reported in the order that they were given, and of two that need one name the first
  gets it.
- A backup that's already there counts as done if it unpacks to the frame, in any version.
- A frame that changes while it's packed is read again, and so is any file that fails and turns out
  to have changed. It's refused if that happens three times. A change that keeps both the file's
  size and its time can be missed.
- Only a few strips are in memory at once. A pipe's contents, a header, the bytes after the pixels
  and the list of strips are held whole, and a file is refused if that would take over half of the
  memory. That's the machine's or the container's, or `STET_MEMORY` (such as 2G) if it's less.
- A file is also refused if one strip would take more than a core's share of that half, and more
  than 64 MB. No strip of a frame that's up to 65,536 wide does.
- A backup can stand for at most 3,080 pixels for each of its bytes, and one that says it has more
  is refused as damaged.
- A backup in the format's version 1 or 2 has to unpack in every later release.
- At Ctrl-C, SIGTERM or SIGHUP, the files that aren't finished get no report, and the run ends by
  that signal. If it can't clean up in 5 seconds, or gets a second Ctrl-C, it ends as if killed.
- `sample` takes sides of up to 65,535 pixels.
