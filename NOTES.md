# Notes

## Open questions
- **What file is a raw frame?** SPEC.md names no format. A frame is taken to be a binary PGM (P5)
  that holds a Bayer mosaic, at one or two bytes a pixel, which is what raw converters write when
  they're told not to develop the picture. Makers' own formats aren't read.
- **Are levels left out for each color, or for the whole frame?** "Only if it never occurs in that
  frame" is taken at its word: there's one set of levels, shared by the three colors.

## Rules that must always hold
1. Every sensor value comes back exactly, including blown highlights and the masked border.
2. A level is left out only if it never occurs in that frame.
3. The packed file is the same for any number of threads.
4. A damaged backup is refused. It's never unpacked into a wrong picture, and never crashes the run.
5. No photo or backup that's already there is overwritten, and none is left half written.
