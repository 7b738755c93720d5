# Notes

## Open questions
- If a piece is partly under another shape when it joins a larger one, does the covered part lose its
  flower too? For now it counts as merely hidden. So it shows its old flower if it's later uncovered
  as a region of its own.

## Rules that must always hold
1. Nobody is asked to kneel on petals, whether they were laid earlier or in the same round. A region
   that's laid whole is laid from outside it, so nobody kneels or walks on any of it once it's begun.
   Of a region in parts, only the cells that are still bare at the end of the round may be used.
2. Nobody is asked to reach beyond the set distance.
3. Every filled region is either laid completely, or marked as unreachable and left wholly bare. No
   region is marked that could be laid along with all the unmarked ones, in parts if the switch says so.
4. Nobody is walled in by petals, or shares a kneeling spot with another child.
5. Each filled cell counts toward exactly one flower, and a bare cell toward none.
6. A suggested substitute is in stock and of a similar color, and never gives two neighboring
   regions the same color. Neighbors that already share a flower may get its substitute together.
   It's cheaper too, unless the flower that it replaces is sold out.
7. Neither a save nor a rescue overwrites someone else's changes, an earlier rescue copy, or a file
   that can't be read.
8. When the program ends after an edit, however busy it is, the design is in the file or in a rescue
   copy, unless neither the file's folder nor the current one can be written. It has every edit that
   was on the screen. README.md says what a frozen terminal, a power cut or a forced kill can lose.
9. `N` never deletes the shapes without a `y`.
10. A region that "whole" lays is never marked, or laid in parts, because of the switch. If "whole"
    marks nothing, the plan is the same either way.
11. The shopping list and the substitutes never depend on the switch.
12. A swap changes the total by exactly what its line says.
13. Marking a flower as sold out changes no weight, cost or laying order.
14. When shapes are added, adjusted, reordered or deleted, a region that stays in view keeps its
    flower, unless it joins one that's at least as large.
15. A larger team never gets more rounds than a smaller one, whole or in parts.

## Other rules
- A carpet is 100 cells across, and from 50 cm to 10 m wide. Changing the width scales the design.
- A later shape covers an earlier one. A region is a connected piece of what shows of one repeat.
- `N` asks "Delete all 7 shapes? y/n", or "Delete 1 shape? y/n", and does nothing if there are none.
  A plain `y` deletes them, as one step to undo. Ctrl-C ends the program, and any other key or a
  paste only closes the question.
- Cells that meet only at a corner count as touching, both within a region and between neighbors.
- A shape repeats up to 32 times. Its flowers follow it when it's moved, cut or given more repeats.
- Pieces that join take the flower of the one that was larger just before that edit, even if it's
  bare, or differs from one repeat to the next. The other flower comes back only by undo or a fill.
- When an edit splits a region, the part with the most of it counts at the region's full size. Any
  other part counts at its own, so a piece that takes a little of a larger neighbor keeps its flower.
- A region with no cell that was in view takes the flower that most of its cells last had, or else
  the nearest. Cells that have been hidden ever since the last fill count last.
- A file from an earlier version opens with the flowers that it showed there.
- What's hidden under another shape keeps its flower. Filling a whole shape, or every other repeat,
  fills the hidden parts too.
- Added repeats go on with the pattern of as many repeats as the shape had when it was last filled.
- Two flowers have the same color if it has the same name, such as yellow. The families are yellow
  with orange, red with pink, purple with blue, white, and green.
- A substitute replaces a flower everywhere. One of the very same color is preferred, and then the
  lowest total, and then the earlier letter. Sold-out flowers choose before those in stock, and
  within each of those groups the dearest chooses first.
- A sold-out flower gets "no substitute" if each similar one in stock would match a neighbor, or a
  sold-out neighbor's substitute. A neighbor's color counts even if that neighbor is sold out.
- A sold-out flower's price can still be changed on the Fill page, though it's hidden there.
- Neighbors with different flowers can't share a color after a substitute, even if they did before.
- A price is from ₹1 to ₹99,999 a kilogram. `+` and `-` move it by ₹10, and `>` and `<` by ₹1. A
  step that would leave that range does nothing.
- Each flower's cost is that of the weight that's shown, rounded up to a rupee.
- A kneeling spot is a circle 40 cm across, and a way out is a bare path as wide as that. The floor
  around the carpet is taken to be clear. The way out isn't drawn, and children may have to leave in
  turn.
- A spot is centered on a cell, however wide the carpet is.
- Reach is measured from the middle of the spot, and is from 30 to 200 cm. A team has 1 to 40
  children, some of whom may sit a round out.
- A spot's place is shown to the nearest tenth of a degree, clockwise from the top, and centimeter.
  That's always less than 1 cm from the spot that was checked.
- A child may kneel on, or walk over, a region that isn't begun, has no flower or is unreachable.
- An unreachable region stays on the shopping list.
- When regions block each other, the one with the most cells in reach is given up, until the rest
  can be laid. Those are then put back where they fit, from the last to the first.
- A wide region is one that "whole" marks at the same width and reach. In parts, only those can be
  given up, and with a reach of 45 cm or more none is. Which regions are in parts, and which are
  marked, doesn't depend on the team's size or on earlier edits.
- A part goes as deep as 85% of the reach allows. It waits if that would be a sliver, and takes the
  whole reach if only a sliver would be left, or if the cells are too coarse for less.
- Some of a team may sit out every round, if fewer children get the work done in fewer rounds.
- A region that "whole" marks counts as in parts, and gets "Part" lines, even if the others' parts
  make room to lay it in one round.
- A "Part" line gives the least and the greatest distance from the carpet's center to the middles of
  the selected children's cells in this round, to the nearest centimeter. It counts only the cells of
  regions in parts.
- A failed save is shown and tried again each second, and makes no copy until the end.
- An edit that was undone still counts as an edit. A file that holds the design at the end is left as
  it is, whoever wrote it and however it's laid out.
- The last save waits up to 2.5 seconds for another window's save, and then makes a rescue copy.
- If the design ends up rescued or printed, the exit code is 1. But a program that got a signal, as
  from a closed terminal, ends by that signal.
- If the file is a link, its rescue copy goes beside the link, and is named after it.
- A rescue copy's name is cut to 255 bytes, by shortening the part before `-rescued`. If the file's
  path doesn't end in a name, as `nope/..` doesn't, that part is `pookkalam`.
