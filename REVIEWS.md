# Reviews

## 2027-01-09, after `--keep`
I found one small bug, and none in merging. Sketches below have `;` for a new line, and start with
`page 8 1`. In a row of pixels, `x` is black.

### What I tried
- 38,000 random pages with masks, nested groups, tones, inversions and repeated names, with and without
  `--gather` and `--keep`, against a reader and renderer of my own. None crashed, grew, or changed a
  pixel, a name or a kept layer.
- Without `--keep`, 6,000 of them gave the same files and reports as the build before that option.
- 6,000 damaged pages with a correct checksum, and 600 ovals and polygons against exact arithmetic.
- Odd names for `--keep` (empty, Japanese, dashes, quotes, tabs), and the order of the refusals.
- Links, pipes, a file cut short, a full disk, closed output, and the input as the output.
- Nine kinds of B4 page at 1,200 dpi, with 500 to 10,000 layers. The slowest took 22 seconds.

### Bug
**An error message can damage the page that was read.** It's minor, since it takes a mistaken redirection.
- Input: any page, and `reduce page.mlp out.mlp >> page.mlp 2>&1`. So does
  `render page.mlp /dev/stderr 2>> page.mlp`.
- Right answer: exit code 2, with page.mlp unchanged. NOTES.md's rule 6 says that no command changes the
  file that it reads, and the first refusal is there to keep printing out of a page.
- What happened: exit code 2, but the refusal was appended to page.mlp. Reading it then gave "the
  checksum is wrong, so the file is damaged or cut short".

### For the owner to decide
I saw each of these, and each may be deliberate. The page looks the same in all of them. The first four
only show when kept words are replaced, and the report warns of none of them.

1. **Dissolving an isolated group cuts an inversion to the shape of the kept words.** No paint is
   merged, so README.md's warning and NOTES.md's open question don't cover it. Reduce
   `group Speech isolated; paint Words lettering; black cells 0 0 1 x.x.; invert Glow lettering;
   area rect 0 0 8 1; end` with `--keep Words`, and replace the words by `.x.x`. The artist's page gives
   `........`, and the reduced one `xxxx....`: the old words show, and the new ones aren't inverted.
   Keeping Glow too prevents it.
2. **An inversion that merges with paint holds a negative of the kept words** (NOTES.md asks about this).
   With `paint Balloon lettering; white rect 0 0 8 1`, those Words, `invert Glow lettering;
   area rect 0 0 6 1; paint Rim lettering; black rect 7 0 1 1`, the same replacement gives `.x.xxx.x`
   for `x.x.xx.x`. The reader sees only the old words.
3. **It also covers longer words, even if it never touched the old ones.** Reduce `paint Words lettering;
   black rect 0 0 2 1; invert Flash; area rect 3 0 3 1; paint Frame; black rect 7 0 1 1` with
   `--keep Words`. Words five pixels long give `xxxxxx.x` for `xxx..x.x`, as Flash is now solid black.
4. **`--gather` moves artwork from above kept words to beneath them,** so longer words cover a hand that
   was in front. README.md warns of this.
5. **A sound effect behind a balloon is lost.** `paint Boom lettering; black rect 0 0 8 1;
   paint Balloon lettering; white rect 2 0 4 1` becomes one layer, without Boom's middle. NOTES.md allows
   it, but SPEC.md keeps "drawing hidden behind a speech balloon", and README.md's "Two ways to lose
   drawing" leaves it out. Both of those two do lose drawing, as it says.
6. **A page doesn't remember what was kept.** A second `reduce` without `--keep` merges the words.
7. **The slow pages in README.md can be slower than it says.** At 600 dpi, 255 nested groups, each with a
   mask that hides the edge of a page-sized kept layer and half of them isolated, hadn't finished after
   200 seconds. 160 page-sized inversions took 53 seconds, or 117 with `--gather`. Four ran at a time.
8. **Small surprises.** In a sketch, `#` only starts a comment at the start of a word, so
   `black rect 0 0 2 2# note` is refused, and an unquoted `a\b` names a layer `ab`. FORMAT.md says neither.
   `render page.mlp >(wc -c)` exits with 3, though a pipe works as /dev/stdout.
