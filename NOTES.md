# Notes

## Open questions about the spec
None.

## Rules that must always hold
1. Flipping any switch of a lamp changes that lamp and no other, however the other switches stand.
2. No position of the switches joins the supply straight to its return.
3. A protective conductor is never borrowed for anything else, and is never live.
4. Every cable with too few conductors is flagged, and no other cable is found to have too few.
5. Conductors run only in the plan's cables, and each is connected at both ends. A second return is
   joined to the first at both ends of its cable.
6. The drawing shows the same connections as the list, and sorting its wires changes none of them.
7. No other order of the switches or choice of cables lacks fewer conductors, or lacks as few and
   takes less wire, with a pair of links that run together from each switch to the next. The one
   exception is a boat with too many wirings to try. Then the list says so, and if a cable is
   `TOO FEW`, standard error says that another wiring might fit.
8. No part of a word in the plan is silently dropped as a comment.
9. The drawing never replaces the contents of a file that wasn't named as an `.svg`, and a refused
   run changes no file.
10. However the switches stand, no lit fitting loses more than the list says, and exactly those over
    the limit are flagged.
11. Chosen sizes are never too thin for the fuse, never leave a fitting dim that other choices would
    cure, and take the least copper of all such choices. If the list says that there are too many
    sizes to try, others may take less copper, but no single chosen cable could be a size smaller.
12. With the same sizes, doubling the return never makes a fitting lose more.
13. With `power`, a run never exits with 0 while a used cable has `cores` but no `size`.
14. No live wire has the return's color, and only a protective one is green or green/yellow.

## Other rules
The plan
- A plan has one supply and at least one lamp. It's refused if a switch works no lamp or two, or if
  no cables lead from the supply to a lamp or a switch.
- Of several mistakes, only the first that's found is reported. Stray characters and unknown
  keywords come first, and then boxes, power, cables, supply, colors, switches, lamps, watts and
  `double return`. A live wire in the return's color comes last.
- A refused color is reported at its role's `color` line, or else at that of the return or the
  protective conductor that it clashes with.
- Names are case-sensitive. Boxes, cables, switches and lamps each have their own, so a lamp may
  be named after its box. A lamp can't be in a box named `by`.
- A size goes by its value, so `size 1.50` is 1.5. The colors `grey` and `purple` are accepted too.
- A line ends with LF or CR LF. Any other line break, such as a lone CR, is refused if it has text
  on both sides, even in a comment.

The wiring
- Missing conductors and wire are totals for the boat, and count protective conductors too. Without
  `power`, a cable with no length counts as 1 m.
- Lamps share one feed and one return in a cable, and its second return if it has one. Switches
  break the feed, and never the return.
- On an earthed supply, each cable that's used has a protective conductor. One with no protective
  core is flagged, even if it has cores to spare.
- A wire's color goes by its job, so a core of another color is taken to be sleeved.

Sizes and drops
- A cable that isn't used is never flagged for its size, and doesn't count among the cables to size.
- Copper counts all the conductors that a cable needs, protective and missing ones too, but not its
  spare cores.
- The current of a fitting that no choice could cure still counts in the other fittings' drops.
- A cable that's `TOO THIN` has its return doubled like any other, and is still flagged.

The list, the drawing and standard error
- The same plan always gives the same list and drawing.
- A cable that isn't needed is listed as "not used", and isn't drawn in its boxes. Nor are spare
  cores.
- A short cable is drawn with all that it needs, and its highest-numbered cores are the missing
  ones.
- Drops are listed in the order of the `lamp` lines, and of the boxes on each.
- Standard error has one line for all the flags, and names a dim lamp once, however many of its
  fittings are dim.
- The drawing's key lists the links' colors even on a boat that has no links, where one may be the
  return's.
- The list has no direction marks, so a terminal may reorder a line that has a name in Hebrew or
  Arabic. The drawing keeps its order.
- `--svg` follows links, and goes by the name that's given. So `/dev/stderr` is refused if it's
  redirected to a file that isn't empty.
