# Notes

## Rules that must always hold
1. With all lettering shown, the page has exactly the pixels that it had.
2. With all lettering hidden, it has too, so drawing behind a speech balloon is kept. Balloons are
   lettering. One that's marked as artwork is artwork, and the drawing behind it may be lost. What a
   mask hides isn't "behind a balloon", and a merge may drop it.
3. Lettering is never merged or copied into artwork, nor artwork into lettering. Each keeps its own
   black, white and clear pixels, except where it has an inversion and no paint. No layer of one kind
   takes on the other kind's outline.
4. Neighbors are left apart only if something prevents their merge, and the report says what. With
   `--gather`, a layer also stays apart from any other that it can reach only if something prevents
   their merge.
5. The file that's written is never heavier than the one that was read, even if merges are left
   unmade. It needn't be strictly lighter.
6. No command changes or removes the file that it reads, even with `--replace` or by an error message.
   A damaged one is refused, not half read.
7. Without `--replace`, no command saves over a file that's already there, or that turns up while it
   works. Of two such runs that save to one new name at once, only one succeeds.
8. Paint never becomes an inversion.
9. No layer ever passes one that it overlaps, even where the picture wouldn't change.
10. With `--gather`, rules 1 to 8 hold too, every drawing's name is kept on a layer of its own kind,
    and the page never has more layers than it would without the option.
11. A kept layer is never merged with another, with or without `--gather`, even if either is blank.
    A layer is kept if it isn't a group, and its own name is exactly one that was given to `--keep`.
    Whenever `--keep` is given, so is every inverting layer, but not paint or a tone that shares its name.
12. A kept layer is saved just as it was drawn, with the same names, pixels, pattern and mask. That
    includes whatever its own mask or a group's mask hides.
13. Which kind of white space parts a sketch's words never changes the page.
14. With `--keep`, no inversion is merged or cut, so none takes on the shape of kept words.

## Other rules
- Layers merge two at a time. Without `--gather`, only neighbors do, and layers are never reordered,
  even if they don't overlap.
- An obstacle that can't be seen may still prevent a merge. Without `--gather`, a blank lettering
  layer separates the artwork on either side of it.
- `--gather` starts from the page that `reduce` would save without it, even if weight left merges
  unmade there. Each round goes up the whole page once, and enters a group when it comes to it. Then
  neighbors are merged and groups dissolved again, before the next round.
- Overlap is judged on the layers as earlier merges have left them, so two inversions that have
  canceled each other overlap nothing there. An inversion in an isolated group counts for the group
  even where it has nothing to invert.
- A layer that would be too heavy to merge into the lowest one that it can reach tries the next one up.
- If making every merge would give a heavier file, merges are made from the bottom up for as long as
  the bytes saved so far pay for them, and the report names the rest. Bytes that another program
  wasted count as saved.
- A merged layer takes the lowest one's name, and the file keeps the others' names with it. A
  dissolved group's name is dropped.
- Merging applies masks and turns a tone into pixels, unless the other layer is blank or has the same
  tone. What was masked out, or covered by a layer of the same kind, is gone from the new file.
- An inversion that merges with paint becomes the pixels that it gave, so it won't invert lettering
  that's moved there later. On bare paper they're black, or white where two inversions cancel.
- When an isolated group is dissolved without `--keep`, each pixel where one kind's inversions would get
  out is cut from the lowest of them, if that has no paint beneath it in the group. Nothing else is
  cut, and no inversion is added, to get rid of a group.
- A group stays if its mask is all that hides a pixel which one of its own kept layers paints or inverts.
  Those of an inner group that stays don't count, since that group takes on the mask. The report names
  the highest such layer, unless an inversion would get out too. What the layer's own mask or an outer
  group's hides doesn't count, nor does the space between a tone's dots.
- Between two layers of one kind, "is kept" comes before any reason of inversion or weight, and names
  the upper one if both are kept. A kept layer gets the same `can't pass` line as any other.
- A merge is judged by the two layers, those beneath them and the masks of the groups around them. So
  what prevents it may be at a pixel that a higher layer covers, but never at one that's masked out.
- If nothing can be merged, the page is saved all the same.
- `reduce` refuses, with exit code 2, if standard output is its page or its output, since the report
  would damage that. So only `render` and `pack` can save to /dev/stdout.
- No message goes into a file that the command would refuse as its output, even if it fails for another
  reason first. An output that it may replace, or a stream that it accepts, still gets the message.
- A name that's taken is the last thing to be refused: after an input that's an interrupted save's
  leftover, one that's invalid or can't be read, a `--keep` that matches no layer, a report that would
  be printed into a page, and an output that is the input, in that order.
- A leftover is known by its name, once symbolic links and streams such as /dev/stdin are followed. A
  hard link to it under another name is read as usual, since a save leaves that name and its bytes alone.
- /dev/stdout and /dev/stderr need no `--replace`, whatever file the shell has connected them to.
  Another descriptor, such as /dev/fd/3, needs it if its file isn't empty.
- A folder, a named pipe or a loop of links as the output gives 3, with or without `--replace`.
