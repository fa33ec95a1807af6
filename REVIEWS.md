# Reviews

## 2027-01-09, of f742666
Two bugs were found. Each reports a failure where there should be none, and neither loses data.

### Bugs
**1. A path that's given through a link is refused if that link is inside the `--to` folder.** So a
card can't be restored to a home folder that has a link to the backup disk.

    mkdir -p home/card disk && cd home && ln -s ../disk backup
    printf 'P5 4 2 255\nABCDEFGH' > card/a.pgm
    rawpack pack card --to backup && rm -r card
    rawpack unpack backup/card --to .

- Right: it restores card/a.pgm and exits with 0, as it does with `--to restored`, or when it's
  given `../disk/card`. NOTES.md says that a given folder may be a link.
- Seen: `rawpack: backup/card: access is denied` and exit code 1, after a line that tells the user
  to edit package.stet. Nothing is restored.
- It's the same for `unpack backup`, for a named backup and for absolute paths. `pack` does it too:
  if in/card is a link to a card outside the working folder, `pack in/card --to .` is denied, though
  no backup would lie on the card and `verify in/card --in .` reads it.

**2. When repairs run at once, one sometimes fails a file whose backup is fine.**

    mkdir -p card backup/card
    for n in $(seq 200); do echo $n > card/$n.xmp; echo x > backup/card/$n.xmp.rpk; done
    rawpack pack card --to backup --repair & rawpack pack card --to backup --repair; wait $!

- Right: both exit with 0. One repairs each file, and the other counts it as done. The ticket only
  makes a failure of a file that can't be repaired, and test/repair.sh asks for just this.
- Seen, in 16 of 100 tries on four cores, and 29 of 100 with three runs: one exits with 1, after
  `rawpack: card/N.xmp: backup/card/N.xmp.rpk: no such file or folder`. Every file had been repaired
  just once, and `verify` passed. Two plain `pack` runs never failed in 100 tries.
- **test/repair.sh failed with this message in 8 of 60 runs, so the gate can fail by chance.**

### For the owner to decide
These follow README.md or NOTES.md, but could hurt a user. Each was seen.
- **A backup on a bad sector can't be repaired.** If reading it fails with EIO, `verify` and `pack
  --repair` only say "the system reported an error". It has to be cleared away by hand, which is
  what the ticket wanted to avoid.
- **"Safe to erase" can miss a change.** A sidecar that had been compared was replaced during
  `verify`, by other bytes of the same size and time. The verdict was "safe to erase". So it was
  when a backup that had been compared was deleted.
- **`--repair` takes a broken input that `pack` would refuse.** With a damaged stdin.rpk, `false |
  rawpack pack /dev/stdin --to b --repair` says `0 bytes stored, repaired` and exits with 0. The
  real frame is then refused as "different". A named frame that's cut short does the same.
- **`--repair` takes a later release's sound backup for damaged.** It's renamed to `.damaged`, which
  README.md says that you can delete. `check` does tell the two apart.
- **Some cards are "safe to erase", but don't come back by one `unpack`.** A card's x.saving~ is
  restored as x.saving~.rpk.pgm, and a file that really has that name is then refused. If two cards
  of one name have a file `a` and a folder `a`, the folder's files are refused. Each can still be
  unpacked to another folder.
- **A frame with too much after its pixels can't be backed up at all,** though any other file of its
  size is stored. Two sample frames in one file are refused with `STET_MEMORY=128M`. Packed with
  more memory, they can't be unpacked with 64M.
- **More cores can refuse what fewer accept.** With `STET_MEMORY=1G`, a frame of 1,000,000 by 16 is
  packed on one core, and neither packed nor unpacked on four. With 128 cores and a hard limit of
  1,024 open files, 360 of 601 frames failed with "too many files are open".
- **`check backup/*` still fails after a repair,** since the shell hands it the `.damaged` files.

### Tried, with nothing wrong
- 6,000 generated frames at the edges of both versions' widths and strip heights: flat, noisy,
  checkered, with all 65,536 levels, with values above the header's, and with comments and trailers.
  All came back exactly, and were packed to the same bytes on one core and on four.
- 6,000 damaged backups, many with their last checksum forged. None caused a panic, and none whose
  checksum was left alone was missed. Each that `verify` called damaged was repaired to a fresh
  pack's bytes. So were links, pipes and empty folders in a backup's place.
- Names that aren't UTF-8 or look like options, a backup inside a card, `--to` reaching the card by
  links and `..`, and pipes as input. A name of over 251 bytes, or a path of over about 4,000, can't
  be backed up, and is reported.
- Kills and signals among three repairs, `nohup`, `| head`, a full standard output, a frame that's
  cut short while it's packed, read errors on the card, and a disk without exclusive renames or
  links.
- 8,000 files or folders on one command line, which took under two seconds.

Not tried: a card that's mounted twice, real FAT or network disks, and a user other than root.

## 2027-01-09, a second review, of 2c8bd29
The code is as it was for the review above, whose bugs still stand. Five more were found. In the
first two, `pack` exits with 0 though it hasn't backed the photo up. `verify` catches both.

### Bugs
**1. A frame that's copied over while it's packed gets an empty backup, and counts as done.**

    for n in 1 2 3 4 5 6; do rawpack sample --to card --seed $n; done
    rawpack sample --to new --seed 9
    rawpack pack card --to backup &
    until ls -A backup/card 2> /dev/null | grep -q 'sample-1.*saving'; do :; done
    cp new/sample-9.pgm card/sample-1.pgm; wait $!

- Right: the new frame is backed up, or a failure is reported. NOTES.md says that a frame that
  changes while it's packed is read again, and that only a change that keeps its size and time can
  be missed.
- Seen, in 19 of 20 tries: `card/sample-1.pgm: 0 bytes stored` and exit code 0, though `cp` ended
  before the run did. The backup holds neither the old photo nor the new one. `verify` says
  `differs`, and `pack --repair` refuses the frame as "different" until that's cleared away by hand.
- With its first write held up by `strace`, a frame of 111 bytes that grew meanwhile wasn't read
  again either, where one of 5,011 bytes was.

**2. A frame that's replaced while it's packed isn't read again.** Take the steps above, with `mv`
in place of `cp`. That's how `rsync` and many editors save a file.

- Right: as above. The file at that path has another time, and may have another size.
- Seen, in 20 of 20 tries: the old frame's line and exit code 0. The frame that's now on the card is
  left out without a word, and is then refused as "different".

**3. A killed repair of a named file that isn't a frame can't be finished by running it again.** The
`strace` line kills it between its two renames.

    mkdir card backup && echo hi > card/a.xmp && echo x > backup/a.xmp.rpk
    strace -f -o /dev/null -e inject=renameat2:error=EIO:signal=KILL:when=2 \
      rawpack pack card/a.xmp --to backup --repair
    rawpack pack card/a.xmp --to backup --repair

- Right: the second run makes the backup and removes the hidden file, as it does for a named frame.
  README.md says that an interrupted run can just be started again, and names this very state.
- Seen: `rawpack: card/a.xmp: it isn't a binary PGM (P5) file` and exit code 1. There's no
  a.xmp.rpk, and the `.saving~` file stays. Packing the file's folder does finish the work.

**4. One flipped bit can leave a large video's backup beyond repair.** It's rare, since it depends
on the video's size and first bytes.

    mkdir card && truncate -s 277905536 card/clip.mov && export STET_MEMORY=64M
    rawpack pack card --to backup
    printf '\1' | dd of=backup/card/clip.mov.rpk bs=1 seek=3 conv=notrunc
    rawpack verify card --in backup; rawpack pack card --to backup --repair

- Right: `card/clip.mov: damaged`, and then a repair. A stored file needs little memory whatever its
  size, and with more memory `verify` does say `damaged`.
- Seen: both fail with `it would take too much memory on this machine`, and never mention damage. So
  they did with 24 GB and no `STET_MEMORY`, for a file of 14,000,000,000 bytes that began with
  `abcdef\200\200\200\200\062`.

**5. Ctrl-C reports a failure for a file that's waiting for another run.**

    mkdir card && truncate -s 2G card/v
    rawpack pack card --to b & sleep 0.3; kill -STOP $!
    timeout -s INT 2 rawpack pack card --to b; kill -CONT $!

- Right: no line. NOTES.md says that the files that aren't finished get no report.
- Seen, every time: `rawpack: card/v: b/card/v.rpk: it's busy`. It does no other harm.

### For the owner to decide
Each was seen.
- **The memory limit is for each file, and not for the run.** With `STET_MEMORY=128M`, eight sample
  frames from pipes took 282 MB, and unpacking ten files of two frames each took 283 MB. None was
  refused. A container of that size would probably kill the run, but that wasn't tried.
- **A named sidecar's repair fails if it's run twice,** with "it isn't a binary PGM (P5) file".
  NOTES.md has this as an open question, but the ticket says that a matching backup counts as done.
- **`pack` says nothing of a file that's edited after its turn,** though it lists the card again at
  the end, and does report a new file.
- **A run waits without a word for one that's suspended,** as by Ctrl-Z, if both need one name.
- **`unpack` won't restore into a subfolder that's a link to another disk.** It says "access is
  denied", and tells the user to edit package.stet. NOTES.md only has such a rule for `pack` and
  `verify`.

### Tried, with nothing wrong
- 4,700 runs of `pack`, `--repair`, `unpack` and `verify`, with each call of 13 system calls failed
  in turn. None gave a false "safe to erase", a false success or a half-written file, or lost a
  damaged backup. A pipe and a sync that stalled for 130 seconds were waited for.
- 4,000 generated cards with odd, long and clashing names, in the given folder and `--to` too. Those
  without a clash were damaged and repaired twice, and came back exactly.
- Read-only, write-only and unreadable files and folders, as root without its right to ignore
  permissions. Closed standard streams, a limit on file size, and dates far from today.
- A frame of 65,535 by 65,535, frames of 48 million pixels in one row or one column, and a folder of
  100,000 files, which took 11 seconds. All four color orders pack to within 0.1% of one size.
- Ctrl-C while reading a pipe, storing a video or printing to a pipe that nobody reads.

Still not tried: a card that's mounted twice, real FAT or network disks, and a disk that ignores
case.
