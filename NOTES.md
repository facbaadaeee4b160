# Notes

## Open questions about the spec
- **May one switch work two lamps?** The spec says that a switch changes its lamp "and no other's",
  so a plan that gives a switch to two lamps is refused. For lights that go on and off together, one
  lamp may have a fitting in each of several boxes.
- **Does every boat have a protective conductor?** One is assumed. A supply can be declared
  `unearthed`, as a 12 V battery is, and then none is run. A cable's protective core still isn't
  used for anything else.
- **Must a lamp's current go out and come back in the same cable?** The spec doesn't ask for it. It
  always does unless the cable routes form a ring, or two cables join the same boxes. There each
  conductor takes its own best way, which may matter near a compass or through a steel bulkhead.

## Rules that must always hold
1. Flipping any switch of a lamp changes that lamp and no other, however the other switches stand.
2. No position of the switches joins the supply straight to its return.
3. A protective conductor is never borrowed for anything else, and is never live.
4. Every cable with too few conductors is flagged, and no other cable is.
5. Conductors run only in the cables that I listed, and each is connected at both ends.
6. The drawing shows the same connections as the list, and sorting its wires changes none of them.
