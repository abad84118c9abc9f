# Notes

## Open questions
None.

## Rules that must always hold
1. My original plus a difference gives me back my finished picture, and my original plus an archive
   gives me back every version under its own name, byte for byte. That includes every file that I've
   already stored, so a change to a format needs a new signature in place of "RPD1" or "RPA1", and
   the old decoder has to stay.
2. An original with the wrong checksum is refused, and so is a damaged difference or archive. They
   never give me a wrong picture, and they change nothing in the folder that I restore to.
3. When `restore` exits with 0, every version is in the folder under its own name, byte for byte.
4. A command never overwrites its own inputs, and never leaves half a file. `archive` and `add`
   never replace any file that had anything in it when they began.
5. I pay for the retouching, and hardly at all for a crop or a color adjustment, including a change
   of color profile or levels that clip.
6. Each tile uses the predictor with the lower measured cost, so a new backdrop doesn't lean on the
   old one.
7. An archive is never larger than its versions' differences from `pack`, plus their names and 64
   bytes for each version.
8. The map accounts for every byte of a difference, and the list for every byte of an archive.

## Other rules
README.md has the limits and the exit codes.

**Differences**
- The finished picture's header comes back as it was, with its comments.
- A tile's measured cost is the sum of log2(2n + 1) over its errors, where n is an error's size.
  It's an estimate, and the map shows what was really spent. In a tie, the tile uses the original.
- The original's prediction also follows the errors just before it, so dodging and burning are
  cheap, and the untouched tiles don't pay for them.
- `pack` saves before it prints, so if only the map is lost, the difference is still good.

**Archives**
- An archive's bytes depend only on the original and the versions' names and files.
- Names are compared byte by byte, so `A.ppm` and `a.ppm` are two names, and so are two spellings of
  an accent. The control characters are U+0000 to U+001F and U+007F to U+009F.
- `extract` takes a name and not a path. One that starts with a dash has to follow `--`.
- An archive's signature is its first four bytes. A file without all four "isn't an archive".
- A damaged archive is reported before a wrong original, and that before a NAME that it lacks or a
  bad FOLDER.

**Outputs**
- `-o` refuses a named pipe and `>(command)`. To pipe a picture, use `unpack -o /dev/stdout`.
- `pack` and `map` refuse an `-o` that leads to where the map is printed.
- `archive` and `add` look at their output before they read anything, and again just before they
  save. If two runs save to one new name in the same instant, the later one still wins.
- They refuse `-o /dev/stdout` too if it leads to a file with anything in it, as after `>> old.rpa`.
- A run that's killed while it saves can leave a hidden temporary file, which the next save removes.

**Restoring**
- On a disk that takes two versions' names for one, such as `A.ppm` and `a.ppm`, `restore` keeps the
  first, and stops at the second with exit code 3.
- `restore` can't write a version whose name is held by a folder, a pipe, a symbolic link or a file
  that you may not write. It never follows such a link, which would change another file.
- An input can't be read through a symbolic link that's inside FOLDER and leads out of it. `restore`
  then exits with 2, and its last line asks for the real path. Stet prints a line of its own before
  that, about package.stet, which you can ignore.
