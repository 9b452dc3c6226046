# Notes

## Open questions
- **Is a speech balloon lettering?** Taken as yes: balloons, words and sound effects are all marked
  as lettering, and neighboring ones merge with each other. A balloon that the artist left marked as
  artwork can't be told from any other white shape, and is merged like one.
- **What if merging makes the file heavier?** The spec asks both for every merge and for a lighter
  file, but a dot pattern can take far more bytes once it's turned into pixels. The lighter file
  wins: if making every merge would give a heavier file, merges are made from the bottom up for as
  long as the bytes saved so far pay for them, and the report names the rest. The limit is the size of
  the file that was read, so bytes that another program wasted count as saved.
- **May artwork be copied into lettering?** The spec only forbids the other direction. Taken as no,
  since a later edition replaces the lettering: it also has to look the same by itself.
- **May paint become an inversion?** Lines next to an inversion could sometimes be redrawn as
  inversions of what's under them, with the same picture. Taken as no, since they'd turn white over
  a later edition's lettering. Only the other direction is done.
- **Is drawing that's masked out behind a balloon "hidden behind" it?** Taken as no. If the artist
  made room for a balloon with a mask, merging drops what the mask hid, and a later edition with a
  smaller balloon can't get it back. The alternative is to keep such a layer apart, with its mask.
- **Should layers merge across an obstacle that can't be seen?** Taken as no. A blank lettering layer
  still separates the artwork on either side, and an inversion stays apart even where a higher layer
  covers the pixel in question, though the picture would be the same.

## Rules that must always hold
1. With all lettering shown, the page has exactly the pixels that it had.
2. With all lettering hidden, it has too, so drawing behind a speech balloon is kept.
3. Lettering is never merged into artwork, nor artwork into lettering. Each keeps its own black, white
   and clear pixels, except where it has an inversion and no paint. No layer of one kind takes on the
   other kind's outline.
4. Neighbors are left apart only if something prevents their merge, and the report says what.
5. The file that's written is never heavier than the one that was read.
6. No command changes the file that it reads, even with `--replace`. A damaged one is refused, not
   half read.
7. Without `--replace`, no command saves over a file that's already there, or that turns up while it
   works. Of two such runs that save to one new name at once, only one succeeds.

## Other rules
- Only neighbors merge, two at a time. Layers are never reordered, even if they don't overlap.
- A merged layer takes the lowest one's name, and the file keeps the others' names with it. A
  dissolved group's name is dropped.
- Merging applies masks and turns a tone into pixels, unless the other layer is blank or has the same
  tone. What was masked out, or covered by a layer of the same kind, is gone from the new file.
- An inversion that merges with paint becomes the pixels that it gave, so it won't invert lettering
  that's moved there later. On bare paper they're black, or white where two inversions cancel.
- When an isolated group is dissolved, each pixel where one kind's inversions would get out is cut
  from the lowest of them, if that has no paint beneath it in the group. Nothing else is cut, and no
  inversion is added, to get rid of a group.
- A merge is judged by the two layers, those beneath them and the masks of the groups around them. So
  what prevents it may be at a pixel that a higher layer covers, but never at one that's masked out.
- If nothing can be merged, the page is saved all the same.
- `reduce` refuses, with exit code 2, if standard output is its page or its output, since the report
  would damage that. So only `render` and `pack` can save to /dev/stdout.
- A name that's taken is the last thing to be refused: after an input that's invalid or can't be read,
  a report that would be printed into a page, and an output that is the input.
- /dev/stdout and /dev/stderr need no `--replace`, whatever file the shell has connected them to.
  Another descriptor, such as /dev/fd/3, needs it if its file isn't empty.
- A folder, a named pipe or a loop of links as the output gives 3, with or without `--replace`.
