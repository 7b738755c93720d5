# Notes

## Open questions
- **May a child kneel in the unfinished part of a region?** The spec doesn't say. Here they may
  not, so a region has to be laid from outside it. That is what makes a very wide region
  unreachable. Splitting it with a ring or an arc mends it.
- **What if two neighbors already have the same flower?** Touching petals often do. A substitute
  replaces the flower in both, so they stay as alike as the pupil made them. That isn't counted as
  giving them the same color. Any other match is, even if the two colors matched before.

## Rules that must always hold
1. Nobody is asked to kneel on petals, whether they were laid earlier or in the same round.
2. Nobody is asked to reach beyond the set distance.
3. Every filled region is either laid completely or marked as unreachable. Nothing is marked if
   some order can lay it all.
4. Nobody is walled in by petals, or shares a kneeling spot with another child.
5. Each filled cell counts toward exactly one flower, and a bare cell toward none.
6. A suggested substitute is cheaper and of a similar color, and never gives two neighboring
   regions the same color.
7. A design isn't lost: a file that can't be read, or that someone else changed, isn't overwritten.
