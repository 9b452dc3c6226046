# Notes

## Open questions
- **Is a speech balloon lettering?** Taken as yes: balloons, words and sound effects are all marked
  as lettering, and neighboring ones merge with each other. A balloon that the artist left marked as
  artwork can't be told from any other white shape, and is merged like one.
- **What if merging makes the file heavier?** The spec asks both for every merge and for a lighter
  file, but a dot pattern can take far more bytes once it's turned into pixels. The lighter file
  wins: if making every merge would give a heavier file, merges are made from the bottom up for as
  long as the bytes saved so far pay for them, and the report names the rest.
- **May artwork be copied into lettering?** The spec only forbids the other direction. Taken as no,
  since a later edition replaces the lettering: it also has to look the same by itself.

## Rules that must always hold
1. With all lettering shown, the page has exactly the pixels that it had.
2. With all lettering hidden, it has too, so drawing behind a speech balloon is kept.
3. Lettering is never merged into artwork, nor artwork into lettering.
4. Neighbors are left apart only if something prevents their merge, and the report says what.
5. The file that's written is never heavier than the one that was read.
6. The artist's file is never changed, and a damaged one is refused, not half read.
