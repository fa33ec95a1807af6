# Reviews

## 2027-01-09, of f742666
Two bugs were found. Each reports a failure where there should be none, and neither loses data.

### Bugs
**1. A path that's given through a link is refused if that link is inside the `--to` folder.** So a
card can't be restored to a home folder that has a link to the backup disk.

    mkdir -p home/card disk && cd home && ln -s ../disk backup
    printf 'P5 4 2 255\nABCDEFGH' > card/a.pgm
    rawpack pack card --to backup && rm -r card
    rawpack unpack backup/card --to .

- Right: it restores card/a.pgm and exits with 0, as it does with `--to restored`, or when it's
  given `../disk/card`. NOTES.md says that a given folder may be a link.
- Seen: `rawpack: backup/card: access is denied` and exit code 1, after a line that tells the user
  to edit package.stet. Nothing is restored.
- It's the same for `unpack backup`, for a named backup and for absolute paths. `pack` does it too:
  if in/card is a link to a card outside the working folder, `pack in/card --to .` is denied, though
  no backup would lie on the card and `verify in/card --in .` reads it.

**2. When repairs run at once, one sometimes fails a file whose backup is fine.**

    mkdir -p card backup/card
    for n in $(seq 200); do echo $n > card/$n.xmp; echo x > backup/card/$n.xmp.rpk; done
    rawpack pack card --to backup --repair & rawpack pack card --to backup --repair; wait $!

- Right: both exit with 0. One repairs each file, and the other counts it as done. The ticket only
  makes a failure of a file that can't be repaired, and test/repair.sh asks for just this.
- Seen, in 16 of 100 tries on four cores, and 29 of 100 with three runs: one exits with 1, after
  `rawpack: card/N.xmp: backup/card/N.xmp.rpk: no such file or folder`. Every file had been repaired
  just once, and `verify` passed. Two plain `pack` runs never failed in 100 tries.
- **test/repair.sh failed with this message in 8 of 60 runs, so the gate can fail by chance.**

### For the owner to decide
These follow README.md or NOTES.md, but could hurt a user. Each was seen.
- **A backup on a bad sector can't be repaired.** If reading it fails with EIO, `verify` and `pack
  --repair` only say "the system reported an error". It has to be cleared away by hand, which is
  what the ticket wanted to avoid.
- **"Safe to erase" can miss a change.** A sidecar that had been compared was replaced during
  `verify`, by other bytes of the same size and time. The verdict was "safe to erase". So it was
  when a backup that had been compared was deleted.
- **`--repair` takes a broken input that `pack` would refuse.** With a damaged stdin.rpk, `false |
  rawpack pack /dev/stdin --to b --repair` says `0 bytes stored, repaired` and exits with 0. The
  real frame is then refused as "different". A named frame that's cut short does the same.
- **`--repair` takes a later release's sound backup for damaged.** It's renamed to `.damaged`, which
  README.md says that you can delete. `check` does tell the two apart.
- **Some cards are "safe to erase", but don't come back by one `unpack`.** A card's x.saving~ is
  restored as x.saving~.rpk.pgm, and a file that really has that name is then refused. If two cards
  of one name have a file `a` and a folder `a`, the folder's files are refused. Each can still be
  unpacked to another folder.
- **A frame with too much after its pixels can't be backed up at all,** though any other file of its
  size is stored. Two sample frames in one file are refused with `STET_MEMORY=128M`. Packed with
  more memory, they can't be unpacked with 64M.
- **More cores can refuse what fewer accept.** With `STET_MEMORY=1G`, a frame of 1,000,000 by 16 is
  packed on one core, and neither packed nor unpacked on four. With 128 cores and a hard limit of
  1,024 open files, 360 of 601 frames failed with "too many files are open".
- **`check backup/*` still fails after a repair,** since the shell hands it the `.damaged` files.

### Tried, with nothing wrong
- 6,000 generated frames at the edges of both versions' widths and strip heights: flat, noisy,
  checkered, with all 65,536 levels, with values above the header's, and with comments and trailers.
  All came back exactly, and were packed to the same bytes on one core and on four.
- 6,000 damaged backups, many with their last checksum forged. None caused a panic, and none whose
  checksum was left alone was missed. Each that `verify` called damaged was repaired to a fresh
  pack's bytes. So were links, pipes and empty folders in a backup's place.
- Names that aren't UTF-8 or look like options, a backup inside a card, `--to` reaching the card by
  links and `..`, and pipes as input. A name of over 251 bytes, or a path of over about 4,000, can't
  be backed up, and is reported.
- Kills and signals among three repairs, `nohup`, `| head`, a full standard output, a frame that's
  cut short while it's packed, read errors on the card, and a disk without exclusive renames or
  links.
- 8,000 files or folders on one command line, which took under two seconds.

Not tried: a card that's mounted twice, real FAT or network disks, and a user other than root.
