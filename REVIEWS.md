# Reviews

## 2027-01-08, at 0d797ef

Two bugs were found, and both waste bytes. No wrong pixel, panic or overwritten input was found.

### Tried
- 2,582 random families of odd sizes and contents, through `archive`, `restore`, `list`, `pack` and
  `map`, and some through `add`. Also sides of 16,777,216, a thousand versions and odd PPM headers.
- Every cut of a small archive and difference, and a changed bit in each of their bytes.
- `restore` with odd and 255-byte names, links of each kind, pipes, a failing write, too little
  memory, a kill while it saves, and three runs at once on twenty versions of 24 megapixels.
- About 40 color adjustments, 88 crops at 24 megapixels, and archives with copies, print sheets,
  borders and mirrored, blurred or JPEG masters. One crop was missed, at a cost of 19 KB. It was
  pure white but for a strip of the sitter at one edge.
- Not tried: a real photograph, a disk that ignores case, and a user who isn't root.

### Bugs
The original is the one that `studio .` draws, at 1000 x 1500, or at 24 megapixels with
`--height 6000`. Samples are clipped and rounded. Gray is 0.299 R + 0.587 G + 0.114 B, rounded.
"Alone" is the picture's size when it's packed against a 1 x 1 original.

**1. A duotone costs megabytes if one channel falls while another rises.**

Input: `pack` the original with each pixel's gray mapped along a straight line from one color to
another, with no crop or retouching.

| Black becomes | White becomes | 1000 x 1500 | 24 megapixels | Share of alone |
|-|-|-:|-:|-:|
| navy (0, 0, 128) | gold (255, 215, 0) | 292,877 | 4,518,495 | 18% |
| maroon (128, 0, 0) | cyan (100, 255, 255) | 416,641 | 7,784,239 | 37% to 44% |
| blue (0, 0, 255) | red (255, 0, 0) | 1,027,928 | 16,224,446 | 100% |

Right answer: a few kilobytes at the smaller size, and some tens at the larger. Rule 5 says that a
color adjustment costs hardly anything, and this one is just a mix and tone tables, as in SPEC.md. No
listed limit covers it, since these tables are straight and never turn back. With blue rising
instead, from (0, 0, 0) to (255, 215, 128), the first takes 2,026 and 23,122 bytes.

What it did: it stored the sizes above. Blue to red also loses the crop: 800 x 1000 cut at (90, 115)
is reported as "cropped at (0, 0)". Archives pay too. Navy to gold from the studio's 800 x 1000
master takes 335,162 bytes beside it, where its sepia takes 8,674.

**2. A plain crop of a master pays for the master's work again if the retoucher moved the head.**

Input: in the original, give each pixel with 200 <= x < 800 and 200 <= y < 900 the color that's 12
to its right. Sharpen that into master.ppm: each sample becomes 1.5 times itself, less half the mean
of its four neighbors. Cut head.ppm from the master, 500 x 600 at (250, 250). Then run
`archive original.ppm master.ppm head.ppm -o a.rpa`, and `list a.rpa`.

Right answer: head.ppm takes 137 bytes, from master.ppm. That's what `pack master.ppm head.ppm`
gives, and what the archive gives if nothing is moved. README.md says that an archive pays for its
retouching once. The head lies wholly inside the master and is a fifth of it, so no listed limit
covers it.

What it did: head.ppm takes 265,916 bytes, from the original. At 24 megapixels, with those positions
and lengths four times as large, it takes 4,160,775 bytes and not 206.

### For the owner to decide
1. `-o` replaces any file that isn't an input, without a word. `archive o.ppm new.ppm -o old.rpa`,
   typed in place of `add`, exits with 0 and loses every version in old.rpa. If the output's name is
   left out, as in `archive o.ppm -o done/*.ppm`, the first picture is replaced by an archive of the
   others. Should `archive` refuse to replace a file?
2. An original that's saved again with the same pixels and another header, even just other blanks,
   is refused for all of its differences and archives. The message doesn't say that the pixels are
   right, and the old header isn't stored. Should the checksum cover only the pixels?
3. Some everyday color work isn't one mix between tone tables, so it costs megabytes despite rule 5.
   README.md says only that "a difference has one adjustment". Is that enough? At 24 megapixels:
   - Saturating by 1.2 in 8 bits and then converting from Adobe RGB to sRGB takes 8.4 MB, or 24% of
     alone. Apart, they take 66 KB and 20 KB.
   - Vibrance takes 3.8 MB, saturation by HSL 2.2 MB, and a gray of (max + min) / 2 takes 2.0 MB.
4. `restore nas/o.ppm nas/s.rpa -o .` exits with 2 if `nas` is a link to another disk, though
   `verify` and `extract` read those paths. NOTES.md says so, but the ticket allows `.`, and the
   message tells the user to edit package.stet. Should it work?
5. `restore` stops with 3 at a symbolic link under a version's name, as NOTES.md says. If that link
   leads to an earlier version, the message is wrong: "this disk takes its name for another
   version's". Should the link be replaced, as a stale copy is?

## 2027-01-08, a second review, at 49c2a48

Three more bugs were found, and all of them waste bytes. No wrong pixel, panic or overwritten input
was found. The code hasn't changed since the review above, so its bugs and questions are still open.

### Tried
- 26 color adjustments on nine originals, among them JPEG and gray ones, and green, white, black and
  gray backdrops. Also ten kinds of local retouching, each in six looks on six originals.
- 336 crops of seven of those originals, with new backdrops, sharpening and vignettes. None was
  missed. Then 144 with curves, negatives or solarizing, which led to bug 3.
- 46 archives of 9 to 20 versions, such as every look in every crop, rounds of retouching, captions
  and several resized masters. None was 1 KB larger than with bases chosen by hand, or took three
  times as long as packing. One archive made on one to four cores had the same bytes each time.
- Piping the commands into each other, appended, closed and full outputs, inputs rewritten while
  they're read, odd spellings of FOLDER, every character that a name may have, and a 4.3 GB picture.
- Not tried: a disk that ignores case, a user who isn't root, and a real portrait. The only
  photograph at hand was 150 x 103, and its crops and colors were found.

### Bugs
The originals and "alone" are as above, and W and H are the original's width and height. Samples are
clipped and rounded after each step. The right answers to bugs 1 and 2 are the sizes of real files.
A scratch copy of the program made them with the true tone tables, and the committed program
unpacked them exactly.

**1. A tone curve costs megabytes if the corners are darkened too.**

Input: turn each of the original's samples v into 255 (v / 255)^0.8. Let r be the length of
(2x / W - 1, 2y / H - 1), and where r > 0.9, multiply the pixel by 1 - 0.6 (r - 0.9). That leaves
the sitter's face and nearly two thirds of the picture with only the curve. `pack` it.

| | 1000 x 1500 | 24 megapixels |
|-|-:|-:|
| The curve by itself | 277 | 761 |
| The corners by themselves | 166,938 | 2,411,162 |
| Right answer for both | 177,499 | 2,525,771 |
| What it did | 646,357 | 10,124,131 |

Rule 5 says that I pay for the retouching and hardly at all for the colors, but this curve adds
7.6 MB. Only 17,150 tiles are exact, where 60,393 could be. README.md's remark on vignettes is about
an edit that covers the whole picture, and this one doesn't. An S-curve takes 8.7 MB, and a contrast
of 1.2 takes 8.4 MB. If the sitter was shot on a gray backdrop, the smaller size takes 954,433 bytes
and not 167,242.

**2. Lightening the face can cost 65 times what it should, and untouched tiles pay too.**

Input: add 8 to each sample with 0.3 W <= x < 0.7 W and 0.24 H <= y < 0.6 H, and change nothing else.
`pack` it.

Right answer: 1,463 bytes, or 8,156 at 24 megapixels. The colors weren't adjusted, 86% of the pixels
are the original's own, and NOTES.md says that dodging and burning are cheap.

What it did: 46,075 bytes, or 528,695 at 24 megapixels. The map shows bytes spent on the shirt and
the backdrop, which nobody touched. A soft oval on the face in place of the box takes 1,113,902 bytes
at 24 megapixels, and not 19,847. Multiplying that oval by 1.1 takes 129,383 at the smaller size, and
not 60,820.

**3. The crop of a solarized portrait is missed if the sitter was shot on white.**

Input: as the original, take the studio's with everything but the sitter pure white, blended by
`sitter_cover`. Cut 800 x 1000 at (90, 115), and turn each sample v into 2v if it's under 128, and
otherwise 2 (255 - v). `pack` it.

Right answer: "cropped at (90, 115)", and a few hundred bytes, by rule 5. Uncropped, it takes 168
bytes. The limits in NOTES.md don't cover it, since the backdrop isn't new, none of the sitter's
grain is smoothed away, and the curve itself is learned.

What it did: "cropped at (96, 123)", and 569,878 bytes, which is more than alone. At 24 megapixels,
with those positions and lengths four times as large, it takes 8,772,891. Four of twelve random crops
on white were missed, and none on blue or gray.

### For the owner to decide
1. A picture that sticks out of its original by even one pixel costs as much as alone. README.md
   warns only of a "wide border". Should a crop be allowed to overhang? At 24 megapixels:
   - A 3200 x 4000 cut with a one-pixel black line added around it takes 54 KB if it's cut at
     (360, 1), and 16.8 MB at (360, 0).
   - The whole sitter on a new plain backdrop takes 250 KB, and 14.2 MB if moved one pixel sideways.
