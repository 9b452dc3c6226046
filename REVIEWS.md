# Reviews

## 2027-01-09, after `--keep`
I found one small bug, and none in merging. Sketches below have `;` for a new line, and start with
`page 8 1`. In a row of pixels, `x` is black.

### What I tried
- 38,000 random pages with masks, nested groups, tones, inversions and repeated names, with and without
  `--gather` and `--keep`, against a reader and renderer of my own. None crashed, grew, or changed a
  pixel, a name or a kept layer.
- Without `--keep`, 6,000 of them gave the same files and reports as the build before that option.
- 6,000 damaged pages with a correct checksum, and 600 ovals and polygons against exact arithmetic.
- Odd names for `--keep` (empty, Japanese, dashes, quotes, tabs), and the order of the refusals.
- Links, pipes, a file cut short, a full disk, closed output, and the input as the output.
- Nine kinds of B4 page at 1,200 dpi, with 500 to 10,000 layers. The slowest took 22 seconds.

### Bug
**An error message can damage the page that was read.** It's minor, since it takes a mistaken redirection.
- Input: any page, and `reduce page.mlp out.mlp >> page.mlp 2>&1`. So does
  `render page.mlp /dev/stderr 2>> page.mlp`.
- Right answer: exit code 2, with page.mlp unchanged. NOTES.md's rule 6 says that no command changes the
  file that it reads, and the first refusal is there to keep printing out of a page.
- What happened: exit code 2, but the refusal was appended to page.mlp. Reading it then gave "the
  checksum is wrong, so the file is damaged or cut short".

### For the owner to decide
I saw each of these, and each may be deliberate. The page looks the same in all of them. The first four
only show when kept words are replaced, and the report warns of none of them.

1. **Dissolving an isolated group cuts an inversion to the shape of the kept words.** No paint is
   merged, so README.md's warning and NOTES.md's open question don't cover it. Reduce
   `group Speech isolated; paint Words lettering; black cells 0 0 1 x.x.; invert Glow lettering;
   area rect 0 0 8 1; end` with `--keep Words`, and replace the words by `.x.x`. The artist's page gives
   `........`, and the reduced one `xxxx....`: the old words show, and the new ones aren't inverted.
   Keeping Glow too prevents it.
2. **An inversion that merges with paint holds a negative of the kept words** (NOTES.md asks about this).
   With `paint Balloon lettering; white rect 0 0 8 1`, those Words, `invert Glow lettering;
   area rect 0 0 6 1; paint Rim lettering; black rect 7 0 1 1`, the same replacement gives `.x.xxx.x`
   for `x.x.xx.x`. The reader sees only the old words.
3. **It also covers longer words, even if it never touched the old ones.** Reduce `paint Words lettering;
   black rect 0 0 2 1; invert Flash; area rect 3 0 3 1; paint Frame; black rect 7 0 1 1` with
   `--keep Words`. Words five pixels long give `xxxxxx.x` for `xxx..x.x`, as Flash is now solid black.
4. **`--gather` moves artwork from above kept words to beneath them,** so longer words cover a hand that
   was in front. README.md warns of this.
5. **A sound effect behind a balloon is lost.** `paint Boom lettering; black rect 0 0 8 1;
   paint Balloon lettering; white rect 2 0 4 1` becomes one layer, without Boom's middle. NOTES.md allows
   it, but SPEC.md keeps "drawing hidden behind a speech balloon", and README.md's "Two ways to lose
   drawing" leaves it out. Both of those two do lose drawing, as it says.
6. **A page doesn't remember what was kept.** A second `reduce` without `--keep` merges the words.
7. **The slow pages in README.md can be slower than it says.** At 600 dpi, 255 nested groups, each with a
   mask that hides the edge of a page-sized kept layer and half of them isolated, hadn't finished after
   200 seconds. 160 page-sized inversions took 53 seconds, or 117 with `--gather`. Four ran at a time.
8. **Small surprises.** In a sketch, `#` only starts a comment at the start of a word, so
   `black rect 0 0 2 2# note` is refused, and an unquoted `a\b` names a layer `ab`. FORMAT.md says neither.
   `render page.mlp >(wc -c)` exits with 3, though a pipe works as /dev/stdout.

## 2027-01-09, a second look
I looked where the review above didn't, and found two minor bugs. Neither changes a pixel. The code is
the same, so the bug above is still there.

### What I tried
- 10,000 random pages of several tiles, heavy with tones, with and without `--gather`, and some with
  `--keep`. Weight prevented a step in 4,573 of the 20,000 runs. By test/mlp.py, no pixel or kept layer
  changed. The totals were right, no step that was called too heavy would have fitted by its own
  figure, and reducing the result again never changed a byte.
- B4 pages with dot screens of 20 to 64 pixels, where the tests' weekly pages have up to 7. Also a mask
  on each of 500 layers, a 52 MB sketch, 200,000 shapes in one layer, and a page of 65,535 by 65,535.
- Numbers up to 2^64 in a page's counts, gaps and tile codes, and groups 255, 256 and 100,000 deep.
- Sketches with a byte order mark, Windows line ends, Japanese spaces, apostrophes and `#` in names.
- 300 races of eight runs to one output, some with `--replace`. Runs that were killed, the hidden file
  that a save uses, pages through /dev/stdin, and file names that are 253 bytes long or aren't UTF-8.

### Bugs
**1. `--gather` takes a minute on a page that README.md gives "up to 16 seconds".**
- Input: 250 different tones side by side, with cells of 20 to 34 pixels, which is 60 to 35 lines to the
  inch at 1,200 dpi. Pack what this prints, and run `reduce page.mlp out.mlp --gather`:

      print("page 12142 17197")
      for i in range(250):
          p, d = 20 + i % 15, 2 + i // 15
          cells = "/".join(("x" * d * (y < d)).ljust(p, ".") for y in range(p))
          print(f"tone T{i} black {cells}\narea rect {i % 14 * 860} {i // 14 * 950} 840 930")

- Right answer: 16 seconds at most, which README.md says of just such a page.
- What happened: 48 and 66 seconds in two runs on an idle machine, against 0.9 without `--gather`. With
  round dots it took 41 seconds, and 90 for 500 tones. With cells of 4 to 8 pixels it took 6, so the
  machine isn't just slow. The answers looked right, and few pages have so many different tones.

**2. Reducing the file that an interrupted save left behind deletes that file.** It's very unlikely to
hurt, since the file is hidden and the reduced page is saved.
- Input: kill `pack examples/moon.sketch out.mlp` at its first sync, which leaves the whole page in
  `.out.mlp.8cf76d3d18444946.saving~`. Copying a page to that name does as well. Then rescue it with
  `reduce .out.mlp.8cf76d3d18444946.saving~ out.mlp`.
- Right answer: the input is still there afterward, or the run is refused. NOTES.md's rule 6 says that no
  command changes the file that it reads.
- What happened: exit code 0 and the usual report, and the input was gone, without `--replace`.

### For the owner to decide
I saw each of these, and each may be deliberate. Sketches are written as in the review above.

1. **A sketch can lose the word `lettering` with no warning, and then the drawing behind the balloon.**
   In `paint Sky; black rect 0 0 8 1; paint 吹き出し　lettering; white rect 2 0 4 1`, the space before
   `lettering` is the wide one that Japanese input gives (U+3000). `pack` takes it all as the name of an
   artwork layer, and `reduce` merges that into Sky, leaving `xx....xx` with the lettering hidden. A
   no-break space is taken into the name too. `paint Balloon #2 lettering` loses the same drawing, since
   `#` starts a comment. FORMAT.md doesn't say which spaces part words.
2. **One merge of tones may spend nearly all that the other merges saved.** Take `page 256 256;
   tone Sky black x../.x./..x; area rect 0 0 256 64; tone Sea black xx.../.....; area rect 0 64 256 64;
   paint Words lettering`, and then `paint Ink; black rect 0 200 9 9` eight times. It goes from 4,284
   bytes to 4,210. With a blank lettering layer to hold the tones apart, it goes to 632. In the same way,
   `--gather` gave one random page 3,769 bytes where plain `reduce` gave 185. Rule 5 allows this, but
   SPEC.md asks for "a lighter file", and README.md doesn't say that fewer layers come before fewer bytes.
3. **Kept words lose their panel's mask if they happen to fit in it.** Reduce `group Panel;
   mask rect 0 0 4 1; paint Words lettering; black rect 0 0 2 1; end` with `--keep Words`, and make the
   words six pixels long. The artist's page gives `xxxx....`, and the reduced one `xxxxxx..`. The ticket
   asks for the group to be dissolved, but README.md's warnings about replaced words leave this out.
4. **`pack` is slow on page-sized shapes, and README.md gives no time for it.** 500 B4 layers, each with a
   page-sized `mask rect`, took 55 seconds and 1.1 GB. Reducing that page took 3 seconds and 2.2 GB.
