# Reviews

## 2027-01-08, at 0d797ef

Two bugs were found, and both waste bytes. No wrong pixel, panic or overwritten input was found.

### Tried
- 2,582 random families of odd sizes and contents, through `archive`, `restore`, `list`, `pack` and
  `map`, and some through `add`. Also sides of 16,777,216, a thousand versions and odd PPM headers.
- Every cut of a small archive and difference, and a changed bit in each of their bytes.
- `restore` with odd and 255-byte names, links of each kind, pipes, a failing write, too little
  memory, a kill while it saves, and three runs at once on twenty versions of 24 megapixels.
- About 40 color adjustments, 88 crops at 24 megapixels, and archives with copies, print sheets,
  borders and mirrored, blurred or JPEG masters. One crop was missed, at a cost of 19 KB. It was
  pure white but for a strip of the sitter at one edge.
- Not tried: a real photograph, a disk that ignores case, and a user who isn't root.

### Bugs
The original is the one that `studio .` draws, at 1000 x 1500, or at 24 megapixels with
`--height 6000`. Samples are clipped and rounded. Gray is 0.299 R + 0.587 G + 0.114 B, rounded.
"Alone" is the picture's size when it's packed against a 1 x 1 original.

**1. A duotone costs megabytes if one channel falls while another rises.**

Input: `pack` the original with each pixel's gray mapped along a straight line from one color to
another, with no crop or retouching.

| Black becomes | White becomes | 1000 x 1500 | 24 megapixels | Share of alone |
|-|-|-:|-:|-:|
| navy (0, 0, 128) | gold (255, 215, 0) | 292,877 | 4,518,495 | 18% |
| maroon (128, 0, 0) | cyan (100, 255, 255) | 416,641 | 7,784,239 | 37% to 44% |
| blue (0, 0, 255) | red (255, 0, 0) | 1,027,928 | 16,224,446 | 100% |

Right answer: a few kilobytes at the smaller size, and some tens at the larger. Rule 5 says that a
color adjustment costs hardly anything, and this one is just a mix and tone tables, as in SPEC.md. No
listed limit covers it, since these tables are straight and never turn back. With blue rising
instead, from (0, 0, 0) to (255, 215, 128), the first takes 2,026 and 23,122 bytes.

What it did: it stored the sizes above. Blue to red also loses the crop: 800 x 1000 cut at (90, 115)
is reported as "cropped at (0, 0)". Archives pay too. Navy to gold from the studio's 800 x 1000
master takes 335,162 bytes beside it, where its sepia takes 8,674.

**2. A plain crop of a master pays for the master's work again if the retoucher moved the head.**

Input: in the original, give each pixel with 200 <= x < 800 and 200 <= y < 900 the color that's 12
to its right. Sharpen that into master.ppm: each sample becomes 1.5 times itself, less half the mean
of its four neighbors. Cut head.ppm from the master, 500 x 600 at (250, 250). Then run
`archive original.ppm master.ppm head.ppm -o a.rpa`, and `list a.rpa`.

Right answer: head.ppm takes 137 bytes, from master.ppm. That's what `pack master.ppm head.ppm`
gives, and what the archive gives if nothing is moved. README.md says that an archive pays for its
retouching once. The head lies wholly inside the master and is a fifth of it, so no listed limit
covers it.

What it did: head.ppm takes 265,916 bytes, from the original. At 24 megapixels, with those positions
and lengths four times as large, it takes 4,160,775 bytes and not 206.

### For the owner to decide
1. `-o` replaces any file that isn't an input, without a word. `archive o.ppm new.ppm -o old.rpa`,
   typed in place of `add`, exits with 0 and loses every version in old.rpa. If the output's name is
   left out, as in `archive o.ppm -o done/*.ppm`, the first picture is replaced by an archive of the
   others. Should `archive` refuse to replace a file?
2. An original that's saved again with the same pixels and another header, even just other blanks,
   is refused for all of its differences and archives. The message doesn't say that the pixels are
   right, and the old header isn't stored. Should the checksum cover only the pixels?
3. Some everyday color work isn't one mix between tone tables, so it costs megabytes despite rule 5.
   README.md says only that "a difference has one adjustment". Is that enough? At 24 megapixels:
   - Saturating by 1.2 in 8 bits and then converting from Adobe RGB to sRGB takes 8.4 MB, or 24% of
     alone. Apart, they take 66 KB and 20 KB.
   - Vibrance takes 3.8 MB, saturation by HSL 2.2 MB, and a gray of (max + min) / 2 takes 2.0 MB.
4. `restore nas/o.ppm nas/s.rpa -o .` exits with 2 if `nas` is a link to another disk, though
   `verify` and `extract` read those paths. NOTES.md says so, but the ticket allows `.`, and the
   message tells the user to edit package.stet. Should it work?
5. `restore` stops with 3 at a symbolic link under a version's name, as NOTES.md says. If that link
   leads to an earlier version, the message is wrong: "this disk takes its name for another
   version's". Should the link be replaced, as a stale copy is?
