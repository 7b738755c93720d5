# Notes

## Open questions
There are none.

## Rules that must always hold
1. Nobody is asked to kneel on petals, whether they were laid earlier or in the same round. A region
   that's laid whole is laid from outside it, so nobody kneels or walks on any of it once it's begun.
   Of a region in parts, only the cells that are still bare at the end of the round may be used.
2. Nobody is asked to reach beyond the set distance.
3. Nobody is walled in by petals, or shares a kneeling spot with another child.
4. Every filled region is either laid completely, or marked as unreachable and left wholly bare. No
   region is marked that could be laid along with all the unmarked ones, in parts if the switch says
   so.
5. A wide region is one that "whole" marks at the same width and reach. The switch to "parts" only
   lets those be laid in parts. It never marks or splits any other region, and never changes the
   shopping list, the substitutes or a plan that has no marks.
6. A larger team never gets more rounds than a smaller one, whole or in parts.
7. Each filled cell counts toward exactly one flower, and a bare cell toward none.
8. A suggested substitute is in stock and of a similar color, and never gives two neighboring
   regions the same color, even if they had it before. But neighbors that share a flower get its
   substitute together. It's cheaper too, unless the flower that it replaces is sold out.
9. A swap changes the total by exactly what its line says.
10. Marking a flower as sold out changes no weight, cost or laying order.
11. When shapes are added, adjusted, reordered or deleted, a region that stays in view keeps its
    flower, unless it joins one that's at least as large. Pieces that join take the flower of the one
    that was larger just before that edit, even if it's bare, or differs from one repeat to the
    next. What showed of the other flower comes back only by undo or a fill.
12. `N` never deletes the shapes without a plain `y`, which is one step to undo. It asks "Delete all 7
    shapes? y/n", or "Delete 1 shape? y/n", and does nothing if there are none. Ctrl-C still ends
    the program, and any other key or a paste only closes the question.
13. A saved file opens with the flowers that it showed, whichever version wrote it.
14. Neither a save nor a rescue overwrites someone else's changes, an earlier rescue copy, or a file
    that can't be read.
15. When the program ends after an edit, however busy it is, the design is in the file or in a rescue
    copy, unless neither the file's folder nor the current one can be written. It has every edit that
    was on the screen. README.md says what a frozen terminal, a power cut or a forced kill can lose.

## Other rules
**Shapes and fills**
- A carpet is from 50 cm to 10 m wide. Changing the width scales the design.
- A later shape covers an earlier one. A region is a connected piece of what shows of one repeat.
  Cells that meet only at a corner count as touching, both within a region and between neighbors.
- A shape repeats up to 32 times. Its flowers follow it when it's moved or cut, and added repeats go
  on with the pattern of as many repeats as it had when it was last filled.
- When an edit splits a region, the part with the most of it counts at the region's full size. Any
  other part counts at its own, so a piece that takes a little of a larger neighbor keeps its flower.
- The covered part of a piece keeps its flower even if the rest of that piece joins a larger one. It
  shows that flower if it's later uncovered as a region of its own.
- A region with no cell that was in view takes the flower that most of its cells last had, or else
  the nearest. Cells that have been hidden ever since the last fill count last.
- Filling a whole shape, or every other repeat, fills the hidden parts too.

**Prices and substitutes**
- A price is from ₹1 to ₹99,999 a kilogram. `+` and `-` move it by ₹10, and `>` and `<` by ₹1. A
  step that would leave that range does nothing. A sold-out flower's price is hidden on the Fill
  page, but can still be changed there.
- Two flowers have the same color if it has the same name, such as yellow.
- A flower in stock prefers its substitutes in the same order as one that's sold out. Sold-out
  flowers choose first, and within each of those two groups the dearest does.
- A sold-out flower's substitute can't match a neighbor, even one that's sold out too, or a sold-out
  neighbor's substitute.
- An unreachable region stays on the shopping list.

**Laying**
- A kneeling spot is a circle 40 cm across, and a way out is a bare path as wide as that. The floor
  around the carpet is taken to be clear. A child may kneel on, or walk over, a region that isn't
  begun, has no flower or is unreachable.
- Reach is measured from the middle of the spot, and is from 30 to 200 cm.
- A team has 1 to 40 children. Some may sit a round out, or every round if fewer children get the
  work done in fewer rounds.
- A spot's place is shown to the nearest tenth of a degree, clockwise from the top, and centimeter.
- Each child's flowers are rounded up to a gram, so the shares can add up to more than the list.
- When regions block each other, the one with the most cells in reach is given up, until the rest
  can be laid. Those are then put back where they fit, from the last to the first.
- At "parts", a wide region that's laid counts as in parts, and gets "Part" lines, even if it takes
  just one round. Those lines measure to the middles of cells, to the nearest centimeter. Which
  regions are in parts doesn't depend on the team's size or on earlier edits.
- A part goes as deep as 85% of the reach allows. It waits if that would be a sliver, and takes the
  whole reach if only a sliver would be left, or if the cells are too coarse for less.

**Saving**
- A failed save is tried again each second, and makes no copy until the end.
- A save waits for another window's save of the same file, and no key is answered meanwhile. The
  last one waits up to 2.5 seconds, and then makes a rescue copy.
- An edit that was undone still counts as an edit. A file that holds the design at the end is left as
  it is, whoever wrote it and however it's laid out.
- If the design ends up rescued or printed, the exit code is 1. But a program that got a signal, as
  from a closed terminal, ends by that signal.
- If the file is a link, a save goes to the file that it leads to. A rescue copy goes beside the
  link, and is named after it.
- A rescue copy's name is cut to 255 bytes, by shortening the part before `-rescued`. If the file's
  path doesn't end in a name, as `nope/..` doesn't, that part is `pookkalam`.
