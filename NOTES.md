# Notes

## Open questions
- **What is a "raw pixel grid"?** Taken to be a binary PPM file (P6) with one byte for each of red,
  green and blue. Files with 16-bit samples are refused, and never rounded.
- **Can a finished picture be resized, turned or given a border?** The spec names only a crop, so
  only a crop is looked for. Any other picture is still stored exactly, but in a larger file.

## Rules that must always hold
1. My original plus the difference gives me back my finished picture, byte for byte.
2. An original with the wrong checksum is refused.
3. A damaged difference file is refused. It never gives me a wrong picture.
4. Each tile uses the predictor with the lower measured cost, so a new backdrop doesn't lean on the
   old one.
5. I pay for the retouching, and hardly at all for a crop or a color adjustment.
6. The map accounts for every byte of the difference file.
7. A command never overwrites its own inputs, and never leaves half a file.
