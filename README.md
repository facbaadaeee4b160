# Houseboat lighting connections

`houseboat` works out the conductors between a boat's lamps, switches and junction boxes. It lists
what each cable needs and what goes to each terminal, and draws each box opened up, as an SVG.

    stet build -o tmp/houseboat
    tmp/houseboat examples/kingfisher.plan --svg tmp/kingfisher.svg

That example has one cable that's too small, so the list begins:

    Cables
      cable  from     to           conductors  needs  has  verdict
      C1     panel    galley                3  2+E    2+E  ok
      C2     galley   hatch                 5  4+E    4+E  ok
      C3     galley   saloon                5  4+E    4+E  ok
      C4     saloon   saloon-door           5  4+E    4+E  ok
      C5     saloon   passage               6  5+E    5+E  ok
      C6     passage  cabin                 4  3+E    2+E  TOO FEW: lacks 1 core
      C7     cabin    bedside               4  3+E    -    to be chosen

Then come each lamp's switches in order from the feed, and each box's connections. There `X1` is a
connector, `direct` is a wire that goes straight to a terminal, and `C2:3` is core 3 of cable C2.

It exits with 1 if a cable has too few conductors (the list and drawing are still made), with 2 for a
mistake in the plan or the command, and with 3 if it couldn't write its output.

## Writing a plan

    box panel ceiling door bed
    supply in panel
    color switched red/white
    cable A from panel to ceiling cores 2+E length 4.5
    cable B from ceiling to door cores 3+E
    cable C from ceiling to bed  # not bought yet
    switch entry in door
    switch bedside in bed
    lamp cabin in ceiling by entry bedside

Lines may come in any order, a name is one word, and `#` begins a comment.

| Line | Meaning |
|-|-|
| `box NAME...` | Junction, switch and lamp boxes. |
| `supply in BOX [unearthed]` | `unearthed` is for a supply with no protective conductor, such as a battery. |
| `cable NAME from BOX to BOX [cores N+E] [length METERS]` | A cable route. `3+E` is three cores and a protective one, and `3` has no protective one. Leave `cores` out to be told what to buy. |
| `switch NAME in BOX` | The command chooses its kind: one-way, two-way or intermediate. |
| `lamp NAME in BOX... by SWITCH...` | A lamp, with a fitting in each box, and the switches that work it. |
| `color ROLE COLOR` | The roles, and their colors if you don't say, are `feed` brown, `return` blue, `switched` orange, `link-a` black, `link-b` gray and `protective` green/yellow. |

A color is black, brown, gray, white, red, orange, yellow, green, blue, light-blue, dark-blue,
turquoise, violet, pink or tan, or two of those for a striped wire.

Makers label their switches differently, so go by the contacts in the drawing. The command doesn't
size conductors or fuses, or check wiring regulations.

## How sure it is
**Proved,** for any number of lamps and switches:
- In the circuit that it wires to, flipping a switch changes its lamp and no other, however the
  other switches stand. No position joins the feed to the return or to the protective conductor.
- A cable's protective core is given nothing else to carry, and no other core stands in for it.
- The rule that flags a cable does so exactly when a wire was given a core that the cable lacks.
- No other wire is given the protective conductor's color.

**Checked on every run,** before anything is printed or drawn: the cores and terminals in the boxes
are joined exactly as that circuit says, with no loose end.

**Only tested:** reading the plan; putting each device in its box, and which terminals of a lamp and
the supply are which; the printed list, its flags and the exit code; and the drawing. Random boats
have their switches flipped on a simulated bench, and their drawings traced wire by wire.

Routing and sorting are searches that don't try everything. On the small boats in the tests, they
find a wiring that fits whenever there is one, and the fewest crossings for each small box. But where
routes form rings, or a lamp has more than five switches, a cable might be flagged although some
other wiring would fit. A boat of 30 boxes takes a tenth of a second, and one of 300 boxes with
cables that are too small takes half a minute.
