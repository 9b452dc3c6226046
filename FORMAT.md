# The .mlp page format

## How a page looks
A page is white paper under a stack of layers. They're applied from the bottom up, and each pixel
is worked out by itself. x counts from the left and y from the top, both from 0.

| Layer | What it does to a pixel |
|-|-|
| paint | Makes it black or white, or leaves it alone where the layer is clear |
| tone | Inside its area, puts its ink wherever its pattern has a dot. The pattern repeats from the page's top left corner |
| invert | Inside its area, swaps black and white. A clear pixel stays clear |
| pass-through group | Applies its layers to it, as if there were no group |
| isolated group | Applies its layers to a clear pixel, and paints the result unless that's still clear |

Any layer may have a **mask**, and then does nothing outside it. A layer that isn't a group is
either **artwork** or **lettering** (balloons, words and sound effects). A hidden layer does nothing.

## Bytes
`u8`, `u16`, `u32` and `u64` are little-endian. `var` is an unsigned LEB128 number.

    page    = "MLP1", width u16, height u16, layers, CRC-32 of all the bytes before it u32
    layers  = layer ..., 0 u8                      from the bottom to the top
    layer   = kind u8, flags u8, names, the mask's bitmap if there is one, body
    names   = count var, (size var, UTF-8) ...     its own, then any that were merged into it
    bitmap  = count var, (gap var, tile) ...
    tile    = 0 var, row u64 × 64                  a new tile, from its top row down
            | 1 var                                every bit is set
            | n var                                2 repeats this layer's first new tile, and so on

| Kind | Body |
|-|-|
| 1, paint | A bitmap of the opaque pixels, and one of those among them that are black |
| 2, tone | Ink u8 (0 is white, 1 black), width u8, height u8, a var for each row, the area's bitmap |
| 3, invert | The area's bitmap |
| 4, group | layers |

- The page's width and height are at least 1, and a pattern's are from 1 to 64. Groups nest up to
  255 deep.
- Flag 1 says that there's a mask. Flag 2 marks lettering, or on a group that it's isolated.
- A tile is 64 pixels square, and its number is 1024 × its row + its column. A bitmap lists its
  tiles in order, and `gap` is how many numbers it skips before each. A missing tile is blank.
- In a tile's or a pattern's row, the lowest bit is at the left.
- No bit may be set outside the page or a pattern's width, and no other flag may be set.

## Sketches
`manga-layers pack` makes a page from a text file. Its first line is `page WIDTH HEIGHT`, and the
layers follow from the bottom up.

| Line | Meaning |
|-|-|
| `paint NAME [lettering]` | Starts a paint layer, which `black SHAPE`, `white SHAPE` and `clear SHAPE` draw on |
| `tone NAME INK CELLS [lettering]` | Starts a `black` or `white` tone, which `area SHAPE` adds to |
| `invert NAME [lettering]` | Starts an inverting layer, which `area SHAPE` adds to |
| `group NAME [isolated]` | Starts a group, which has the layers up to its `end` |
| `mask SHAPE` | Adds to the mask of the layer or group that was just started |

A SHAPE is `rect X Y W H`, `oval X Y W H`, `polygon X Y X Y X Y ...` or `cells X Y SIZE CELLS`, and
is cut off at the page's edges. CELLS are rows from the top, such as `x../.x./..x`. A shape has the
pixels whose centers are inside it. A center that's on an edge belongs to what's right of that edge.

### Words
- **Spaces.** A line ends with LF or CR LF. Outside quotes, any other Unicode white space parts words,
  or indents, which is ignored. That includes the Japanese wide space and the no-break space.
- **Quotes.** Between `"` and `"` or `'` and `'`, white space and `#` are part of the word, as in
  `paint "Balloon #2" lettering`. A quote may start inside a word, and has to end on its line, so write
  `"Ken's hat"` for a name with an apostrophe.
- **Backslashes.** Outside quotes, a backslash is dropped, and makes the next character an ordinary one,
  even a space. So `a\b` names a layer `ab`. It can't end a line. Between double quotes it only does
  that before `"`, `\`, `$` or a backtick, and between single quotes never. Between `$'` and `'` it
  starts an escape as in C, such as `\t`.
- **Comments.** Outside quotes, a `#` at the start of a word begins a comment, which runs to the line's
  end. Elsewhere it's part of the word, as in `Star#1`. On a line that starts a layer or a group, a
  comment's `#` must be followed by white space or the line's end, so `paint Balloon #2` is refused.
