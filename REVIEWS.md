# Reviews

## 2027-01-09, after the ticket on sold-out flowers

### Bugs
**1. Closing the terminal while the program is behind with its keys loses a design that's "Not
saved". No rescue copy is made.**

Put this in `d.json`, and run `tmp/main d.json`:

    {"layers":[{"shape":{"kind":"ring","inner":0,"outer":50},
      "fills":[{"repeat":0,"anchor":0,"flower":"red_rose"}]}],
     "width_cm":650,"reach_cm":30,"team":1,"lays_in_parts":true}

1. From another shell, change the file: `echo '{}' > d.json`.
2. Press `p` to add petals, and wait for "Not saved".
3. Press `2`, and hold `+` for one second (30 presses). The screen stops answering.
4. Two seconds later, close the terminal, or send SIGTERM.

- **Right:** `d-rescued-1.json` has the design that was on the screen, petals and all, by rule 8 in
  NOTES.md and "Rescue copies" in README.md. Their exception for a frozen terminal doesn't apply,
  since this one took all the output. Without step 3, the copy is made.
- **Seen:** the program ended 5 seconds later, with no copy and nothing printed of the design, so
  every edit since the last good save was lost. That was 3 tries of 3 with a closed terminal. After
  SIGTERM it said only "stopped: the grace period after a signal ran out".
- It also happened on the sample at 1,000 cm in parts, with the usual reach and 40 children, after
  `+` was held for 10 seconds. A file that could be saved kept the design that was on the screen.
- The stall is long enough that a user would close the window. With the file above, holding `+` for
  3 seconds and pressing `q` took 49 seconds, though only a price changed. `q` did make the copy.

### For the owner to decide
These follow README.md or NOTES.md, but could hurt a team. Each was seen.
- **Should a sold-out flower be offered a color that it already shares with its neighbor?** At
  100 cm, sold-out jasmine inside a ring of white jamanthi gets "no substitute". White jamanthi is
  in stock, and the two regions are both white already. The team has to refill by hand.
- **Should the offers serve as many sold-out flowers as they can?** At 100 cm, take rings of chethi
  (0 to 15 cm), red rose (to 40) and cockscomb (to 50), all sold out. The rose, as the dearest, is
  offered pink arali. The other two get "no substitute", before and after that swap, though both
  could have been pink in its place.
- **May marking a flower take away a neighbor's saving?** This is the open question in NOTES.md. At
  100 cm, with chethi to 15 cm and red rose to 50, marking chethi removes the rose's "saves ₹86".
- **Should the Buy page say which flowers won't be laid?** A 200 cm disc of jasmine is out of reach
  and stays bare, but its ₹2,516 is in the total. The only sign there is the `×` marks and the count.
- **Should a hidden price still change?** On the Fill page, `+++` on sold-out fern leaves still shows
  "sold out", while a 100 cm disc of them goes from ₹29 to ₹43.
- **Is the loss with a frozen terminal acceptable?** SIGTERM while the terminal takes no output
  loses all that's "Not saved", as README.md warns.

The owner has already settled the way out that isn't drawn, and the spots that are centered on cells.

### What else was tried, with nothing found
- About 15,500 random designs of up to 8 shapes, with random fills, prices and sold-out flowers,
  planned in parts, mostly on wide carpets with a short reach. None panicked or took a second to
  plan. Each fill changed just its regions, each swap changed the total by what its offer said, and
  nothing stayed marked at a reach of 45 cm or more.
- The built program on a terminal: marking, swapping twice, undo and redo, all 16 flowers at ₹99,999
  on 10 m at 80 by 24, and every page at sizes from 1 by 1 to 500 by 150.
- Files that are empty, cut short, another program's JSON, or cut or deleted while in use. Links that
  work, dangle or loop, a missing folder, odd and long names, and piping the program into itself.
