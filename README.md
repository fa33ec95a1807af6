# rawpack

Packs raw photos for backup, and gives them back byte for byte. A frame is a binary PGM file (P5)
that holds a camera's Bayer mosaic, in any of the four color orders and at up to 16 bits.

Build it with `stet build -o rawpack`, and try it on a frame from its invented camera:

    ./rawpack sample --to card                         # saves card/sample-1.pgm, 24 megapixels
    ./rawpack pack card/*.pgm --to backup              # saves backup/sample-1.pgm.rpk
    ./rawpack check backup/*.rpk                       # unpacks in memory, and saves nothing
    ./rawpack unpack backup/*.rpk --to restored        # saves restored/sample-1.pgm
    cmp card/sample-1.pgm restored/sample-1.pgm

A file that fails is reported and the others go ahead. The exit code is then 1, and it's 2 for a
wrong command line. No file is ever replaced, and one that already holds the same frame counts as
done, so an interrupted run can just be started again. `pack` doesn't unpack what it wrote, so run
`check` before you erase the card. It uses every core, or as many as `STET_CORES` says.

On four cores of a 2.1 GHz Xeon with AVX-512, with the frames in the page cache:

| | pack | check | unpack |
|-|-|-|-|
| 60 frames of 48 MB | 1.7 s, 21 MB | 1.1 s, 12 MB | 2.3 s, 15 MB |
| The same with only AVX2 | 3.4 s | 3.4 s | 3.5 s |
| One frame | 0.04 s, 14 MB | 0.03 s, 9 MB | 0.06 s, 9 MB |

A frame shrinks to 40% of its size, where xz reaches 54%. Those figures are for the invented camera:
it hasn't been tried on a real one's frames.

## How it works
1. The levels that occur in the frame are found (src/survey.stet) and numbered in order, which
   closes the gaps (src/levels.stet).
2. The frame is cut into strips of about a million pixels, and each is a job for a thread
   (src/packed.stet, which also describes the file). In a large batch, each core takes the strips of
   a frame of its own, and codes the next while that one is synced (src/batch.stet).
3. A strip's greens are predicted along local edges (greens.stet), and then its reds and blues from
   their difference to nearby green (colors.stet).
4. The errors are range-coded.

Steps 3 and 4 come in two versions of the format, and the frame's shape decides which it gets:
- **Version 2** (src/version2) is for frames of two bytes a pixel that are 1,024 to 65,536 wide and
  at least 16 tall. It works on 64 parts of a row at once, in 16-bit integers, with a range coder
  for each part. Start with lanes.stet and encoder.stet. Its files are 0.3% larger than version 1's
  on the invented camera, up to 1.3% on other made-up scenes, and 6% on one with almost no noise.
  The first release can't read it.
- **Version 1** (src/version1) is for any other frame, and is what the first release wrote for all
  of them. It takes several times as long. Its predictors use IEEE floats in a fixed order.

Every processor gets the same answers from both. Their arithmetic and tables are part of the format:
changing them needs a new version number.

## What's proved
- Reading a PGM header never crashes. The pixels that it finds lie inside the file, and are as many
  as the header says.
- The search for levels misses none in any piece of a frame that it's given, and loses none when it
  joins what the threads found. Each level that it finds comes back from its number. Cutting the
  frame into those pieces is only tested.
- However wrong a prediction is, the value can be recovered from the prediction and its error. In
  version 1, the error can be recovered from its token and extra bits.
- The only file that's opened for writing is a new one, which only gets a name that's free, and no
  call removes one.

## What's only checked or tested
- **Checked on every pack:** that each pixel's level is among those that were found.
- **Checked on every unpack:** a CRC-32 of the packed file, and one of each strip's original pixels.
- **The whole round trip is tested, not proved.** That includes the predictors, the range coders,
  the header, the trailer and the saved list of levels. The tests have generated frames, masked
  borders, blown highlights, noise and frames one pixel wide. Each version's bytes are also compared
  with those of a plain packer (plain.tests in its folder), and with a saved backup (src/golden).
- The packed file is tested to be the same on 1, 2, 3 and 8 threads, and a batch on 1, 3 and 16.
- Damaged and forged backups are tested to be refused without a crash, unless their pixels are still
  right. Kills, power cuts and failing disks are simulated while packing and unpacking, and two runs
  at once while packing.
