# Reviews

Each review describes the program as it was that day. The three bugs below have since been fixed, and
a larger team no longer gets more rounds. The owner has chosen to keep what the other questions
describe.

## 2027-01-09, after the ticket on sold-out flowers

### Bugs
**1. Closing the terminal while the program is behind with its keys loses a design that's "Not
saved". No rescue copy is made.**

Put this in `d.json`, and run `tmp/main d.json`:

    {"layers":[{"shape":{"kind":"ring","inner":0,"outer":50},
      "fills":[{"repeat":0,"anchor":0,"flower":"red_rose"}]}],
     "width_cm":650,"reach_cm":30,"team":1,"lays_in_parts":true}

1. From another shell, change the file: `echo '{}' > d.json`.
2. Press `p` to add petals, and wait for "Not saved".
3. Press `2`, and hold `+` for one second (30 presses). The screen stops answering.
4. Two seconds later, close the terminal, or send SIGTERM.

- **Right:** `d-rescued-1.json` has the design that was on the screen, petals and all, by rule 8 in
  NOTES.md and "Rescue copies" in README.md. Their exception for a frozen terminal doesn't apply,
  since this one took all the output. Without step 3, the copy is made.
- **Seen:** the program ended 5 seconds later, with no copy and nothing printed of the design, so
  every edit since the last good save was lost. That was 3 tries of 3 with a closed terminal. After
  SIGTERM it said only "stopped: the grace period after a signal ran out".
- It also happened on the sample at 1,000 cm in parts, with the usual reach and 40 children, after
  `+` was held for 10 seconds. A file that could be saved kept the design that was on the screen.
- The stall is long enough that a user would close the window. With the file above, holding `+` for
  3 seconds and pressing `q` took 49 seconds, though only a price changed. `q` did make the copy.

### For the owner to decide
These follow README.md or NOTES.md, but could hurt a team. Each was seen.
- **Should a sold-out flower be offered a color that it already shares with its neighbor?** At
  100 cm, sold-out jasmine inside a ring of white jamanthi gets "no substitute". White jamanthi is
  in stock, and the two regions are both white already. The team has to refill by hand.
- **Should the offers serve as many sold-out flowers as they can?** At 100 cm, take rings of chethi
  (0 to 15 cm), red rose (to 40) and cockscomb (to 50), all sold out. The rose, as the dearest, is
  offered pink arali. The other two get "no substitute", before and after that swap, though both
  could have been pink in its place.
- **May marking a flower take away a neighbor's saving?** This is the open question in NOTES.md. At
  100 cm, with chethi to 15 cm and red rose to 50, marking chethi removes the rose's "saves ₹86".
- **Should the Buy page say which flowers won't be laid?** A 200 cm disc of jasmine is out of reach
  and stays bare, but its ₹2,516 is in the total. The only sign there is the `×` marks and the count.
- **Should a hidden price still change?** On the Fill page, `+++` on sold-out fern leaves still shows
  "sold out", while a 100 cm disc of them goes from ₹29 to ₹43.
- **Is the loss with a frozen terminal acceptable?** SIGTERM while the terminal takes no output
  loses all that's "Not saved", as README.md warns.

The owner has already settled the way out that isn't drawn, and the spots that are centered on cells.

### What else was tried, with nothing found
- About 15,500 random designs of up to 8 shapes, with random fills, prices and sold-out flowers,
  planned in parts, mostly on wide carpets with a short reach. None panicked or took a second to
  plan. Each fill changed just its regions, each swap changed the total by what its offer said, and
  nothing stayed marked at a reach of 45 cm or more.
- The built program on a terminal: marking, swapping twice, undo and redo, all 16 flowers at ₹99,999
  on 10 m at 80 by 24, and every page at sizes from 1 by 1 to 500 by 150.
- Files that are empty, cut short, another program's JSON, or cut or deleted while in use. Links that
  work, dangle or loop, a missing folder, odd and long names, and piping the program into itself.

## 2027-01-09, a second look, mostly at fills over a series of edits
The code is the same as for the review above, so its bug is still open.

### Bugs
Both start the same way, at 80 by 24. Put this in `d.json`, and run `tmp/main d.json`:

    {"layers":[{"shape":{"kind":"ring","inner":0,"outer":50}},
      {"shape":{"kind":"ring","inner":8,"outer":10}}],"width_cm":100}

Press `2`, `m` and Space. Press → six times, and then `p` and Space. The thin ring now parts a small
center of jasmine (17 g) from a field of fern leaves (453 g), for ₹45.

**1. Adding a shape, or moving an edge, can turn a whole region into a flower that was no longer on
the carpet, or leave it bare.**

Press `1`, ↓, ↓ and `x` to delete the thin ring. The disc is all fern leaves, for ₹29, which is
right. Now press `a` to add arcs.

- **Right:** what still shows of the disc stays fern leaves: 412 g, for ₹25. NOTES.md says that a
  shape's flowers follow it when it's moved or cut, and nothing was filled.
- **Seen:** the whole disc turns to jasmine, 549 g for ₹549, with no warning, and is saved that way.
  `u` brings the fern leaves back, but takes the arcs away too.
- In place of `a`, `p` gives all jasmine for ₹496, and `r` turns all that's inside the new ring to
  jasmine. Tab, ← and ←, which bring the disc's edge in by 2 cm, give all jasmine for ₹579.
- If the center was never filled, `a` leaves the whole disc bare, and the list is empty.
- It still happens after a restart between `x` and `a`. It doesn't if the disc is filled with fern
  leaves again before `a`, though that changes nothing on the screen.
- It isn't rare. In 300 random sessions of 25 edits on the sample, 19 had a new shape, or one step of
  a setting, change the flower of 100 cells or more that stayed in view.

**2. Pieces that join can take the smaller piece's flower.**

From the same start, press `1` and `a` to add arcs. The field is now 393 g of fern leaves, and the
center is still 17 g of jasmine. Press ↑ and `x` to delete the thin ring.

- **Right:** the disc is fern leaves, for ₹25. Pieces that join take the larger piece's flower, by
  NOTES.md and the owner's answer in the ticket "Don't lose a team's design, and take exact prices".
  The field is about 30 times as large as the center.
- **Seen:** the whole disc is jasmine, for ₹549. Without the arcs, it's fern leaves.
- It also happens if the ring was moved. From the same start, move both of its edges out, to 45 and
  47 cm. That leaves 511 g of jasmine inside, and 55 g of fern leaves outside. Delete the ring, and
  the whole disc is fern leaves.

### For the owner to decide
No rule forbids these, but they could hurt a team. Each was seen.
- **May a larger team get more rounds?** The sample at 250 cm takes 11 rounds with 6 children, 15
  with 7, and 7 with 8. The seventh child could sit out, and save four rounds.
- **Should the children's shares add up to what's bought?** Each share on the Lay page is rounded up.
  The sample's six shares of yellow marigold come to 78 g, and the list buys 75 g.
- **May a window freeze while another is stuck in a save of the same file?** After an edit, it
  answers no key, not even `q` or Ctrl-C, and doesn't say "Not saved", until the other goes on.
  Closing its terminal does make a rescue copy.
- **May an arrow key edit the design on a slow link?** If 150 ms pass after the first byte of →, the
  Draw page reads the rest as `[`, and moves the selected shape down a layer.

### What else was tried, with nothing found
- A read-only file, a read-only folder, both folders read-only, a folder that can't be listed, a
  limit on file size, and a private file with a hard link. Each was saved, rescued or printed.
- SIGINT and SIGQUIT while "Not saved", and closing the terminal after Ctrl-Z, Ctrl-S or Ctrl-D.
- 205 random sessions in the built program, with about 53,000 actions on all four pages, among them
  clicks and the wheel, and with resizes. None panicked, and each file opened again.
- 2,500 random designs from 50 cm to 4 m, at any reach and team's size, whole and in parts. None
  panicked, and nothing stayed marked in parts at a reach of 45 cm or more.
- In the 300 sessions above, each fill changed just its region, and the design then read back the
  same from JSON.
- A paste that holds keys, 3,000 edits in one run (13 MB), and files with a byte-order mark, an
  unknown field or numbers that the keys can't set.
