# Notes

## Rules that must always hold
They hold with or without `--gather` and `--keep`.

1. The page has exactly the pixels that it had, both with all lettering shown and with all of it hidden,
   so drawing behind a speech balloon is kept. That goes for a balloon that's marked as lettering. What
   a mask hides isn't "behind a balloon".
2. Lettering is never merged or copied into artwork, nor artwork into lettering. Each keeps its own
   black, white and clear pixels, except where it has an inversion and no paint. No layer of one kind
   takes on the other kind's outline, and every drawing's name stays on a layer of its own kind.
3. Paint never becomes an inversion.
4. A layer is left apart from its neighbor, or with `--gather` from any other that it can reach, only if
   something prevents their merge. For neighbors, the report always says what.
5. No layer ever passes one that it overlaps, even where the picture wouldn't change.
6. The file that's written is never heavier than the one that was read, even if merges are left unmade.
   It needn't be strictly lighter. `--gather` never leaves more layers than there would be without it.
7. A kept layer is never merged with another, even if either is blank, and is never cut. It's saved with
   the same names, pixels, pattern and mask, including whatever its own mask or a group's mask hides. A
   layer is kept if it isn't a group, and its own name is exactly one that was given to `--keep`.
   Whenever `--keep` is given, so is every inverting layer, so that none takes on the shape of kept
   words. Paint or a tone isn't kept just because it shares its name with such an inversion.
8. No command changes or removes the file that it reads, even with `--replace` or by an error message.
   A damaged one is refused, not half read.
9. Without `--replace`, no command saves over a file that's already there, or that turns up while it
   works. Of two such runs that save to one new name at once, only one succeeds.
10. Which kind of white space parts a sketch's words never changes the page.

## Other rules

### Merging
- Layers merge two at a time. A merge is judged by the two layers, those beneath them and the masks of
  the groups around them. So what prevents it may be a blank layer of the other kind, or be at a pixel
  that a higher layer covers, but it's never at one that's masked out.
- A merged layer takes the lowest one's name, and the file keeps the others' names with it. A
  dissolved group's name is dropped.
- Merging applies masks and turns a tone into pixels, unless the other layer is blank or has the same
  tone. What was masked out, or covered by a layer of the same kind, is gone from the new file.
- An inversion that merges with paint becomes the pixels that it gave, so it won't invert lettering
  that's moved there later. On bare paper they're black, or white where two inversions cancel.
- When an isolated group is dissolved without `--keep`, each pixel where one kind's inversions would get
  out is cut from the lowest of them, if that has no paint beneath it in the group. Nothing else is
  cut, and no inversion is added, to get rid of a group.
- If making every merge would give a heavier file, merges are made from the bottom up for as long as
  the bytes saved so far pay for them, and the report names the rest. Bytes that another program
  wasted count as saved.
- If nothing can be merged, the page is saved all the same.

### Gathering
- `--gather` starts from the page that `reduce` would save without it, even if weight left merges
  unmade there. Each round goes up the whole page once, and enters a group when it comes to it. Then
  neighbors are merged and groups dissolved again, before the next round.
- Overlap is judged on the layers as earlier merges have left them, so two inversions that have
  canceled each other overlap nothing there. An inversion in an isolated group counts for the group
  even where it has nothing to invert.

### Kept layers
- A group's mask only counts as hiding a kept layer at a pixel which that layer paints or inverts, so
  not between a tone's dots, nor where the layer's own mask or an outer group's hides it too. The report
  names the highest such layer, unless an inversion would get out as well. An inner group that stays
  takes on the mask of one that's dissolved around it.
- Between two layers of one kind, "is kept" comes before any reason of inversion or weight, and names
  the upper one if both are kept.

### Files and streams
- Refusals come in this order: an input that's an interrupted save's leftover, one that's invalid or
  can't be read, a `--keep` that matches no layer, a report that would be printed into a page, an output
  that is the input, and last a name that's taken.
- `reduce` refuses, with exit code 2, if standard output is its page or its output, since the report
  would damage that. So only `render` and `pack` can save to /dev/stdout.
- /dev/stdout and /dev/stderr need no `--replace`, whatever file the shell has connected them to.
  Another descriptor, such as /dev/fd/3, needs it if its file isn't empty.
- A folder, a named pipe or a loop of links as the output gives 3, with or without `--replace`.
- No message goes into a file that the command would refuse as its output, even if it fails for another
  reason first. An output that it may replace, or a stream that it accepts, still gets the message.
- A leftover is known by its name, once symbolic links and streams such as /dev/stdin are followed. So a
  hard link to it under another name can be read, since a save leaves that name and its bytes alone.
