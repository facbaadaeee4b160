# Notes

## Open questions about the spec
None.

## Rules that must always hold
1. Flipping any switch of a lamp changes that lamp and no other, however the other switches stand.
2. No position of the switches joins the supply straight to its return.
3. A protective conductor is never borrowed for anything else, and is never live.
4. Every cable with too few conductors is flagged, and no other cable is.
5. Conductors run only in the cables that I listed, and each is connected at both ends.
6. The drawing shows the same connections as the list, and sorting its wires changes none of them.
7. Unless the list says that there are too many wirings to try, no other order of the switches or
   choice of cables lacks fewer conductors, or lacks as few and takes less wire. That's with a pair
   of links from each switch to the next, which run together.
8. No part of a word in my plan is silently dropped as a comment.
9. The drawing never replaces the contents of a file that I didn't name as an `.svg`, and a refused
   run changes no file.
10. However the switches stand, no lit fitting loses more than the list says, and exactly those over
    the limit are flagged.
11. A chosen size is never too thin for the fuse, and never leaves a fitting dim that other choices
    would cure.
12. Unless the list says that there are too many sizes to try, no other such choice takes less
    copper. Even then, no single chosen cable could be a size smaller.
13. A second return is joined to the first at both ends of its cable.
14. With the same sizes, doubling the return never makes a fitting lose more.
15. With `power`, a run never exits with 0 while a used cable has `cores` but no `size`.
16. No live wire has the return's color, and only a protective one is green or green/yellow.
17. If a cable is `TOO FEW` and there were too many wirings to try, standard error says that another
    wiring might fit.

## Other rules
- Routing looks first for the fewest missing conductors, and then for the least wire. Both are
  totals for the boat, and count protective conductors too. Without `power`, a cable with no length
  counts as 1 m. A length is from 0.01 to 10,000 m, with at most two decimals.
- With `power`, even a cable that isn't used needs a length. Such a cable is never flagged for its
  size, and doesn't count among the cables to size.
- A size goes by its value, so `size 1.50` is 1.5. A size that I give is never changed.
- Copper counts all the conductors that a cable needs, protective and missing ones too, but not its
  spare cores or a second return.
- Drops are listed in the order of the `lamp` lines, and of the boxes on each. A fitting that no
  choice could cure is still flagged, and its current still counts in the other fittings' drops.
- Standard error has one line for all the flags, and names a dim lamp once, however many of its
  fittings are dim.
- A switch works one lamp, which may have several fittings. A plan that gives a switch to two lamps
  is refused.
- A supply is earthed unless it says `unearthed`. Then no protective conductor is run, and a cable's
  protective core still isn't used for anything else.
- Switches are chained by pairs of links, and a pair stays in one cable. It's never parted, and
  "California" wiring is never used, even where that would save a core or clear a flag.
- On a ring, or where two cables join the same boxes, a lamp's current may go out by one cable and
  come back by another. The feed, the return, the switched conductor and each pair of links take
  their own best ways.
- A lamp's switches are chained in the order that routes best, or as listed if none is better.
- Lamps share one feed and one return in a cable, and its second return if it has one. Switches
  break the feed, and never the return.
- `double return` goes cable by cable, whether or not a lamp is dim. A cable that's `TOO THIN` is
  doubled too, and is still flagged.
- On an earthed supply, each cable that's used has a protective conductor, and so does each lamp and
  switch. A cable with no protective core is flagged if it's used, even if it has cores to spare.
- A cable that isn't needed is listed as "not used", and isn't drawn in its boxes. Nor are spare
  cores.
- A short cable is drawn with all that it needs, and its highest-numbered cores are the missing ones.
- A wire's color goes by its job, so a core of another color is taken to be sleeved. `grey` and
  `purple` are accepted too.
- A refused color is reported at its role's `color` line, or else at that of the return or the
  protective conductor that it clashes with. The drawing's key lists the links' colors even on a
  boat that has no links, where one may be the return's.
- A plan has one supply and at least one lamp. It's refused, at the first mistake that's found, if
  a switch works no lamp, or if no cables lead from the supply to a lamp or a switch.
- Names are case-sensitive. Boxes, cables, switches and lamps each have their own, so a lamp may
  be named after its box. A lamp can't be in a box named `by`.
- A line ends with LF or CR LF. Any other line break, such as a lone CR, is refused if it has text
  on both sides, even in a comment.
- The plan `-` is read from standard input.
- `--svg` follows links, and goes by the name that's given. So `/dev/stderr` is refused if it's
  redirected to a file that isn't empty.
- The list has no direction marks, so a terminal may reorder a line that has a name in Hebrew or
  Arabic. The drawing keeps its order.
- The same plan always gives the same list and drawing.
