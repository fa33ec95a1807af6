# rawpack

rawpack backs up a photographer's camera cards, tells you when a card is safe to erase, and gives
every file back byte for byte. It shrinks raw frames without loss, and stores the other files on a
card, such as videos and sidecars, as they are. A *frame* is a binary PGM file (P5) that holds a
camera's Bayer mosaic, in any of the four color orders and at up to 16 bits.

## Back up, verify and restore a card
Build the program first. If you have no card at hand, `sample` makes a folder called card, with a
frame of 24 megapixels from an invented camera.

    stet build -o rawpack
    ./rawpack sample --to card

**Back the card up** with `pack`. This saves backup/card/sample-1.pgm.rpk. It never replaces a file,
and one that's already backed up counts as done, so you can just start an interrupted run again.

    ./rawpack pack card --to backup

**Verify the backup** before you erase the card, since `pack` doesn't read back what it wrote.
`verify` unpacks each file's backup and compares every byte.

    ./rawpack verify card --in backup

Here it prints `1 of 1 files are backed up: safe to erase`. If anything is wrong, that line ends in
`do not erase`, and each file that doesn't match has a line of its own:

| It says | That means | What to do |
|-|-|-|
| `PATH: missing` | The file has no backup. | Run `pack` again. |
| `PATH: damaged` | Its backup can't be unpacked. | Repair it, as below. |
| `PATH: differs` | The backup is sound, but holds other bytes. | Pack the card to another folder. |

**Restore the card** with `unpack`. This saves restored/card/sample-1.pgm, and `diff` finds no
difference.

    ./rawpack unpack backup/card --to restored
    diff -r card restored/card

**Check a backup** whose card is gone with `check`, which unpacks it in memory and saves nothing.

    ./rawpack check backup/card

**Repair a damaged backup** with `--repair`, while you still have the card.

    ./rawpack pack card --to backup --repair

This backs a file up afresh wherever `verify` would say `damaged`, reads the new backup back, and
ends the file's line with `, repaired`. A backup that differs is still refused. The damaged one is
kept as NAME.rpk.damaged, in case it's all that's left of another photo, so a repair needs room for
both. You can delete it once you're sure that you don't need it.

## How far you can trust it
Some rules are *proved*, which means that Stet's prover has shown them to hold for every input.
Others are only tested, on examples and on generated inputs.

- It's proved that no file that's already there is written to or replaced.
- It's proved that a frame's pixels, or a stored file, are only accepted from a backup if they have
  the checksum that was saved for them.
- It's proved that the search for a frame's brightness levels leaves out only those that never occur
  in it, and that the main steps of the packing can each be undone.
- That a whole frame comes back exactly is tested, not proved. `verify` tries it on your own frames.
- That every file on a card is found, that `verify` compares all of it, and that the packed file is
  the same for any number of threads, are only tested too.

[What's proved](#whats-proved) and [What's only checked or tested](#whats-only-checked-or-tested)
have the details.

## Limits
**What's kept**
- Only PGM frames shrink. A camera maker's own raw format is stored like any other file, and grows
  by 16 bytes.
- A file's bytes and name are kept, but its dates and permissions aren't, and nor are empty folders.
- It hasn't been tried on a real camera's frames, on real FAT or network disks, or on a card that's
  mounted in two places.

**Changes during a run**
- `pack` and `verify` can miss a change that keeps both a file's size and its time, or that comes
  after their last look at the file as the run ends.
- `verify` misses a backup that's deleted after it was compared, and can still say "safe to erase".
- A file that's still being written can get a backup of just its first part. `verify` then says
  `differs`.

**Repairs**
- `--repair` can't mend a backup that can't be read, such as one on a bad sector. That's reported
  as a failure, and you have to move it away by hand.
- `--repair` takes a sound backup in a version of the format that it doesn't know for a damaged one,
  and so does `verify`. `check` tells the two apart, so try it before you delete a `.damaged` file.
- `check` and `unpack` pass over `.damaged` files in a folder, but fail on one that's named, as by
  `backup/card/*`.

**Memory**
- A file is refused if it would take more than half of the memory. That limit is for each file and
  not for the run, so several files at once can take more. Ordinary frames and videos take little,
  but a pipe is held whole, and so are a frame's header and any bytes after its pixels.
- A large video's damaged backup can be reported as taking "too much memory", and not as damaged.
  `--repair` doesn't mend it then, so move it away by hand.
- The cores share the memory, so a frame that's over 65,536 pixels wide can be refused on many cores
  and accepted on few. Very many cores can also run into the system's limit on open files.

**Runs that overlap**
- If two runs need to save one name and the first is suspended, as by Ctrl-Z, the second waits for
  it without a word. Ctrl-C then prints "it's busy" for that file, which does no harm.

**Names and links**
- A name of over 251 bytes, or a path of over about 4,000, is too long to back up, and is reported.
- If two different files need one name, the second is refused, and has to go to another folder.
- Names can also clash as they're restored, even from a card that was safe to erase. A file called
  x.saving~ comes back as x.saving~.rpk.pgm, which another file may need. And two cards of one name
  may have a file and a folder that are both called `a`. Unpack the second to another folder.
- `unpack` won't write through a link that leaves the `--to` folder, and says "access is denied".
  `pack` follows no link inside that folder. Give the place that the link leads to as `--to`.

## More about the commands
**Paths.** `pack`, `verify`, `check` and `unpack` each take any number of files and folders, and
`verify` takes what `pack` was given. A folder stands for its files at any depth, and for `unpack`
and `check`, just those that end in `.rpk`. Their results keep the folder's name and the path below
it. Links, pipes and devices in a folder are failures, and a folder whose backups would lie inside
it is refused. A path that you give may go through links, wherever they lead, so the program may
read anywhere. It can only write in the `--to` folder.

**Named files.** A file that's named by itself is saved straight in the `--to` folder, and `pack`
refuses it unless it's a frame. With `--repair`, a named plain file is taken just like one in a
folder, but a pipe or a device still has to be a frame. A repair is refused if it would move what's
being packed, or a folder of other backups.

**Exit codes.** A file that fails is reported and the others go ahead. The exit code is then 1, as
it is for "do not erase", and it's 2 for a wrong command line. A closed pipe, as with `| head`,
stops the work with 141. If the report can't be written for any other reason, the work is done and
the code is 101.

**Files that change.** If a file has another size or time when its backup is ready, `pack` reads it
again, and refuses it after three tries. It looks at each file once more as the run ends. One that
has changed by then is a failure, with "it changed during the run", and its backup is left alone.

**Stopping a run.** A file is written under a hidden name that ends in `.saving~`, and gets its own
once it's whole and on the disk. Ctrl-C, SIGTERM and SIGHUP remove the hidden files. `kill -9` or a
power cut can leave up to three for each core, which are removed when the same command is run again.
One in the midst of a repair can also leave the damaged backup renamed, and the new one still to be
made.

**Speed.** The program uses every core, or as many as `STET_CORES` says. These times and peaks of
memory are from four cores of a 2.1 GHz Xeon with AVX-512, with the frames in the page cache:

| | pack | check | unpack |
|-|-|-|-|
| 60 frames of 48 MB | 1.7 s, 21 MB | 1.1 s, 12 MB | 2.3 s, 15 MB |
| The same with only AVX2 | 3.4 s | 3.4 s | 3.5 s |
| One frame | 0.04 s, 14 MB | 0.03 s, 9 MB | 0.06 s, 9 MB |

A frame shrinks to 40% of its size, where xz reaches 54%. Those figures are for the invented camera:
it hasn't been tried on a real one's frames.

## How it works
A frame is packed in four steps.
1. The levels that occur in it are found (src/survey.stet) and numbered in order, which closes the
   gaps (src/levels.stet).
2. It's cut into strips of about a million pixels, and each is a job for a thread (src/packed.stet,
   which also describes the file).
3. A strip's greens are predicted along local edges (greens.stet), and then its reds and blues from
   their difference to nearby green (colors.stet).
4. The errors are range-coded.

Steps 3 and 4 come in two versions of the format, and the frame's shape decides which it gets:
- **Version 2** (src/version2) is for frames of two bytes a pixel that are 1,024 to 65,536 wide and
  at least 16 tall. It works on 64 parts of a row at once, its *lanes*, in 16-bit integers, with a
  range coder for each. Start with lanes.stet and encoder.stet. Its files are 0.3% larger than
  version 1's on the invented camera, up to 1.3% on other made-up scenes, and 6% on one with almost
  no noise.
- **Version 1** (src/version1) is for any other frame, and an old backup may have it for a frame of
  any shape. It takes several times as long. Its predictors use IEEE floats in a fixed order.

Both are written to give the same answers on every processor. Their arithmetic and tables are part
of the format, so changing them needs a new version number. A file that isn't a frame is copied a
piece at a time, with its size and its checksum (src/stored.stet), and a video of 32 GB took 13 MB
of memory. A backup's fourth byte is its version, or 0 for a stored file. A build of rawpack that's
older than a kind of backup can't read that kind.

The commands are built from these modules in src/:

| Job | Where it's done |
|-|-|
| Running one command | batch.stet, which calls the next three rows in turn |
| Deciding on the files | plan.stet, with listing.stet to find them and overlap.stet to keep backups off the card |
| Sharing them among the cores | workers.stet, with outcome.stet to word each result and board.stet to print it |
| Looking again as the run ends | last_look.stet |
| Working on one file | action.stet, and from there backup.stet, repair.stet and verifying.stet |
| Reading and writing files | source.stet and saving.stet |
| Saying what counts as a change | changes.stet |

Each module's tests are beside it. Those that run whole commands on a simulated machine are in
src/commands, by subject, and the scripts in test/ run the built program. `stet prove` proves the
claims, and `stet test --scripts` runs all the tests.

## What's proved
Each proof is about one step, such as finding the levels or comparing two files. That the commands
run those steps on the right files, and write and print their results, is only tested. The proofs
assume that a file doesn't change while it's read, and that Stet's libraries keep their own claims.

**Levels.** A level is left out if it occurs nowhere in the frame, and only then. Each that's kept
comes back from its number, and the saved bitmap gives back the same levels with the same numbers.
That `pack` hands those levels on to the strips is only tested.

**The parts of a file.**
- `pack` saves every byte before and after the pixels. Its strips cover the pixels once each, in
  order, and the checksum that it finds for a strip is that of its pixels as they lie in the file.
- `unpack` and `check` only accept a strip whose pixels have the checksum that was saved for it. The
  header, the strips and the trailer fill the restored file, with no hole or overlap.
- `check` only passes a backup that it has unpacked.
- In both versions, `pack` never makes a strip that would be refused as too small.
- That each part of a packed file is read back from where it was put is only tested.

**Cards.**
- Every path that's given leads to at least one file or failure. `pack` and `verify` take each plain
  file that they find in a folder, and anything else there but a readable folder is a failure. That
  the search finds everything is only tested.
- The loop that copies a stored file keeps its bytes exact and in order, and the backup is at most
  100 bytes larger. `unpack` and `check` only accept that backup if its checksum is right.
- `verify` only finds a match if the backup unpacks whole, to the file's size. Each piece that it
  compares has to equal the file's bytes at that place. That it compares every piece is only tested.
- `verify`'s verdict has the exit code 0 if every file matched and nothing failed, and only then.
  Counting the files is only tested, and so is that "safe to erase" goes with that code.
- Listing a folder and comparing a file can change nothing. That the rest of `pack` and `verify`
  leaves a card alone is only tested.

**Repairs.**
- A file that was already there is only renamed by `pack --repair`, after `verify`'s comparison has
  found damage. That the new backup is on the disk by then is only tested. So is that it never moves
  what's being packed, or a folder of other backups.
- A file is only reported as repaired after that comparison has found a match. So the round trip
  is checked on every repair.
- A damaged backup's new name never ends in `.rpk` or `.saving~`. That `check` and `unpack` then
  find no damage in the folder is only tested.

**The stages of the round trip.** Each is proved by itself, for any values:

| | Proved | Only tested |
|-|-|-|
| Version 2's lanes | Each pixel comes back to its own column. | That both sides take the same columns for green. |
| Version 2's predictors | A row of greens, reds or blues comes back from its codes, and the two sides end it in step. | Moving on to the next row, and the order of the rows. |
| Version 2's range coder | One lane's decoder undoes its encoder for one code, at any scale and in any range. A vector's words go back to the lanes that stored them. | The loops that chain those steps into blocks, and the list of excesses. |
| Version 1's predictors | A row comes back from its codes, whatever its forecast is. | Splitting the pixels into planes, and that both sides make the same forecast. |
| Version 1's range coder | Any list of symbols is decoded, however far a carry runs. A slot leads to the token that has it, and a token and its extra bits give back the code. | Storing the extra bits, and that both sides learn the same odds. |

**So the whole round trip is tested, not proved.** `check` tries it on your own frames.

**Threads.** The frame alone decides its levels, its version and its strips, and those are written
in order. The code that packs a strip can't tell which thread it's on. That the packed file is the
same for any number of threads is only tested.

**Forged input.** No frame or backup can make an index, a shift, a division or a contract fail in
this program's code, or make a number overflow, apart from six counts of rows, votes, jobs, files
and names. Six `panic` calls state assumptions that no file's bytes affect (`stet check -v` lists
them). This doesn't cover running out of memory, which is only tested, a run that never ends, or the
code of Stet's libraries.

**Files that are already there.** None is written to or replaced: a new or renamed file only gets a
name that's free. None is removed, except the hidden `.saving~` file that an earlier save of the
same name left behind. No backup or restored file is given a name with that ending.

## What's only checked or tested
- **Checked on every pack:** that each pixel's level is among those that were found, in case the
  file has changed.
- **Checked on every unpack:** a CRC-32 of the packed file, and one of each strip's original pixels.
  The header and the trailer only have the first. A stored file has its size and one CRC-32.
- Generated cards are tested to have each file restored or reported, and to be called safe to erase
  just if all of them are restored. test/cards.sh has videos that are larger than the memory.
- That `pack` notices a file that's changed or replaced is tested, with the change made before each
  of its file operations in turn, and with `cp` and `mv` on a real disk (test/changing.sh).
- Repairs are tested on each kind of damage and on generated cards, with kills, power cuts, failing
  disks and Ctrl-C, and from several runs at once, on a real disk too (test/repair.sh). One is also
  killed, or overtaken by another, before each of its file operations in turn.
- A pipe or a device that isn't a frame is tested to be refused, even with `--repair`.
- Each command is tested to do the same by a path through links (test/links.sh).
- Backups are tested to be kept off the card through `..`, links and names in another case. `pack`
  wouldn't notice a card that's mounted in two places if the `--to` folder is new, though `verify`
  should.
- The round trip's tests have generated frames, masked borders, blown highlights, noise and frames
  one pixel wide. Version 2's drawn strips are up to 65,536 wide or 1,024 tall. Each version's bytes
  are also compared with those of a plain packer (plain.tests in its folder), and with a saved
  backup (src/golden).
- The packed file is tested to be the same on 1, 2, 3 and 8 threads, and a batch on 1, 3 and 16.
- Builds with AVX-512, without it and with no vector code are tested to write and read the same
  bytes, which have to match a recorded checksum (test/processors.sh). That only tries the code that
  the testing machine can run, and nothing but x86-64 has been tried.
- Damaged and forged backups are tested to be refused, unless their pixels are still right.
- A file that would take too much memory is tested to be refused first, whichever part of it is
  large (src/packed.tests, test/memory.sh). NOTES.md has the exact limits.
- That a file only counts as done if it holds the same bytes is tested.
- That a file only gets its name once it's whole is tested. Kills, power cuts and failing disks are
  simulated while packing and unpacking, as are kills of overlapping runs, and Ctrl-C while packing.
  The built program is also stopped and killed while it writes (test/stopped.sh).
