# Notes

## Open questions
None.

## Rules that must always hold
1. My original plus the difference gives me back my finished picture, byte for byte, including every
   difference that I've already stored.
2. An original with the wrong checksum is refused.
3. A damaged difference file or archive is refused. It never gives me a wrong picture.
4. Each tile uses the predictor with the lower measured cost, so a new backdrop doesn't lean on the
   old one.
5. I pay for the retouching, and hardly at all for a crop or a color adjustment, including a change
   of color profile or levels that clip.
6. The map accounts for every byte of the difference file.
7. A command never overwrites its own inputs, and never leaves half a file.
8. My original and the archive alone give me back every version, byte for byte, under its own name,
   including every archive that I've already stored.
9. An archive is never larger than its versions' differences from `pack`, plus their names and 64
   bytes for each version.
10. The list accounts for every byte of the archive.
11. When `restore` exits with 0, every version is in the folder under its own name, byte for byte.
12. A wrong original or a damaged archive changes nothing in the folder.
13. `archive` and `add` never replace a file that had anything in it when they began.

## Other rules
- The original's checksum covers its whole file, so even a changed header comment makes it wrong.
- The finished picture's header comes back as it was, with its comments.
- A PPM file holds one picture, with sides from 1 to 16,777,216. Bytes after its pixels are refused.
- A tile's measured cost is the sum of log2(2n + 1) over its errors, where n is an error's size. It's
  an estimate, and the map shows what was really spent. In a tie, the tile uses the original.
- The original's prediction also follows the errors just before it, so dodging and burning are cheap.
  With tone curves, they cost about what the two do apart, and the untouched tiles don't pay.
- A picture that's wider or taller than its original has no crop, and every tile uses its neighbors.
- The crop can be missed if a picture is under 20 pixels across, or if little of the original's grain
  is left, as after a blur, heavy JPEG compression, or posterizing or clipping along with a new
  backdrop.
- A mix can be missed if levels turn nearly all of the picture black.
- A tone curve that turns back may be learned wrongly near its turn, most of all among stripes.
- `pack`, `unpack`, `map` and `extract` replace a file that `-o` names, unless it's an input or the
  place where the map is printed.
- `archive` and `add` look at their output before they read anything, and again just before they
  save. If two runs save to one new name in the same instant, the later one still wins.
- They refuse `-o /dev/stdout` too if it leads to a file with anything in it, as after `>> old.rpa`.
- `-o` refuses a named pipe and `>(command)`. To pipe a picture, use `unpack -o /dev/stdout`.
- A run that's killed while it saves can leave a hidden temporary file, which the next save removes.
- `pack` saves before it prints, so if only the map is lost, the difference is still good.
- A blank picture packs very small, so a difference of a few hundred bytes can unpack to gigabytes.
- A difference file or an archive has to open in every later version. A change to a format needs a
  new signature in place of "RPD1" or "RPA1", and the old decoder has to stay.
- A version uses another as its base only if its difference is then smaller. In a tie, it uses the
  original.
- A base can be missed for a cut of under 1/256 of it that has none of the original's grain, or
  that shows something which the retoucher moved.
- An archive's bytes depend only on the original and the versions' names and files, so `add` chooses
  every base again.
- Names are compared byte by byte, so `A.ppm` and `a.ppm` are two names, and so are two spellings of
  an accent. The control characters are U+0000 to U+001F and U+007F to U+009F.
- `extract` takes a name and not a path. One that starts with a dash has to follow `--`.
- An archive's signature is its first four bytes. A file without all four "isn't an archive".
- A damaged archive is reported before a wrong original, and that before a NAME that it lacks.
- `restore` reports a bad original or archive before a bad FOLDER.
- On a disk that takes two versions' names for one, such as `A.ppm` and `a.ppm`, `restore` keeps the
  first, and stops at the second with exit code 3.
- `restore` can't write a version whose name is held by a folder, a pipe, a symbolic link or a file
  that you may not write. It never follows such a link, which would change another file.
- An input can't be read through a symbolic link that's inside FOLDER and leads out of it. `restore`
  then exits with 2, and its last line asks for the real path. Stet prints a line of its own before
  that, about package.stet, which you can ignore.
