# rawpack

Packs raw photos for backup, and gives them back byte for byte. A frame is a binary PGM file (P5)
that holds a camera's Bayer mosaic, in any of the four color orders and at up to 16 bits.

Build it with `stet build -o rawpack`, and try it on a frame from its invented camera:

    ./rawpack sample --to card                         # saves card/sample-1.pgm, 24 megapixels
    ./rawpack pack card/*.pgm --to backup              # saves backup/sample-1.pgm.rpk
    ./rawpack check backup/*.rpk                       # unpacks in memory, and saves nothing
    ./rawpack unpack backup/*.rpk --to restored        # saves restored/sample-1.pgm
    cmp card/sample-1.pgm restored/sample-1.pgm

A file that fails is reported and the others go ahead. The exit code is then 1, and it's 2 for a
wrong command line. No file is ever replaced, and one that already has the right bytes counts as
done, so an interrupted run can just be started again. `pack` doesn't unpack what it wrote, so run
`check` before you erase the card. It uses every core, or as many as `STET_CORES` says.

On four cores of a 2.1 GHz Xeon, that 48 MB frame packs in about 0.15 s and 95 MB of memory, and
unpacks in about 0.23 s. It shrinks to 40% of its size, where xz reaches 54%. Those figures are for
the invented camera: it hasn't been tried on a real one's frames.

## How it works
1. The levels that occur in the frame are numbered in order, which closes the gaps (src/levels.stet).
2. The frame is cut into strips of about a million pixels, and each is a job for a thread
   (src/packed.stet, which also describes the file).
3. A strip's greens are predicted along local edges (src/version1/greens.stet), and then its reds and blues
   from their difference to nearby green (src/version1/colors.stet).
4. The errors are range-coded, with odds that are learned along the way (src/version1/residuals.stet).

The predictors use IEEE floats in a fixed order, so every processor gets the same answers. Their
arithmetic is part of the format: changing it needs a new version number.

## What's proved
- Splitting a PGM file into its header, pixels and trailer drops no byte, and never crashes.
- The search for levels misses none that occurs in the pixels that it's given. Each level that it
  finds comes back from its number.
- However wrong a prediction is, the value can be recovered from the prediction and its error, and
  the error from its token and extra bits.
- The only call that writes a file is one that needs the name to be free, and none removes one.

## What's only checked or tested
- **Checked on every unpack:** a CRC-32 of the packed file, and one of each strip's original pixels.
- **The whole round trip is tested, not proved.** That includes the predictors, the range coder and
  the saved list of levels. The tests have generated frames, masked borders, blown highlights, noise
  and frames one pixel wide. The packed bytes are also compared with those of a plain packer
  (src/version1/plain.tests), and with a backup from the first release.
- The packed file is tested to be the same on 1, 2, 3 and 8 threads.
- Damaged and forged backups are tested to be refused without a crash, unless their pixels are still
  right. Kills, power cuts, failing disks and two runs at once are simulated while packing.
