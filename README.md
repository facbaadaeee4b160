# Houseboat lighting connections

`houseboat` is for an electrician who is wiring a boat's lights. You write a plan that says where
the boxes, cables, switches and lamps are, and which switches should work each lamp. The command
lists how many conductors each cable needs and what goes to each terminal, and draws each box opened
up, as an SVG. If you give it the supply's power, it also works out each lamp's voltage drop and
sizes the cables.

## A first boat
This plan is examples/cabin.plan. It has a ceiling lamp that's worked from the door and from the
bed. `cores 2+E` means that a cable has two cores and a protective one.

    box panel ceiling door bed
    supply in panel
    color switched red

    cable A from panel   to ceiling cores 2+E length 4.5
    cable B from ceiling to door    cores 3+E
    cable C from ceiling to bed     # not bought yet

    switch entry   in door
    switch bedside in bed
    lamp cabin in ceiling by entry bedside

Build the command and run it, from the top of this project:

    stet build -o tmp/houseboat
    tmp/houseboat examples/cabin.plan --svg tmp/cabin.svg

It saves the drawing as tmp/cabin.svg, which a browser can open, and prints this list:

    Cables
      cable  from     to       conductors  needs  has  verdict
      A      panel    ceiling           3  2+E    2+E  ok
      B      ceiling  door              4  3+E    3+E  ok
      C      ceiling  bed               4  3+E    -    to be chosen

    Lamps
      cabin  feed > entry (two-way) > bedside (two-way) > lamp in ceiling

    Box panel
      direct  feed        brown         A:1, supply:L
      direct  return      blue          A:2, supply:N
      direct  protective  green/yellow  A:E, supply:E

    Box ceiling
      direct  cabin switched  red           C:1, lamp cabin:L
      direct  return          blue          A:2, lamp cabin:N
      X1      protective      green/yellow  A:E, B:E, C:E, lamp cabin:E
      X2      feed            brown         A:1, B:1
      X3      cabin link 1b   gray          B:3, C:3
      X4      cabin link 1a   black         B:2, C:2

    Box door
      direct  cabin link 1a  black         B:2, switch entry:L1
      direct  feed           brown         B:1, switch entry:C
      direct  cabin link 1b  gray          B:3, switch entry:L2
      direct  protective     green/yellow  B:E, switch entry:E

    Box bed
      direct  cabin link 1b   gray          C:3, switch bedside:L1
      direct  cabin switched  red           C:1, switch bedside:C
      direct  cabin link 1a   black         C:2, switch bedside:L2
      direct  protective      green/yellow  C:E, switch bedside:E

`Cables` compares what each cable needs with what it has. A and B will do, and for C you should buy
a 3+E. `Lamps` gives each lamp's switches in order from the feed, and the kind of each.

Each line of a box is one connection, with the wire's job, its color and the ends to join. `B:3` is
core 3 of cable B, and `switch entry:L2` is that switch's terminal L2. `X1` is a connector, and
`direct` is a wire that goes straight to a terminal. So in the ceiling box, core 1 of C goes
straight to the lamp's L, and connector X2 passes the feed from core 1 of A on to core 1 of B.

A cable with too few conductors is flagged. The larger boat in examples/kingfisher.plan has one, so
its list begins:

    Cables
      cable  from     to           conductors  needs  has  verdict
      C1     panel    galley                3  2+E    2+E  ok
      C2     galley   hatch                 5  4+E    4+E  ok
      C3     galley   saloon                5  4+E    4+E  ok
      C4     saloon   saloon-door           5  4+E    4+E  ok
      C5     saloon   passage               6  5+E    5+E  ok
      C6     passage  cabin                 4  3+E    2+E  TOO FEW: lacks 1 core
      C7     cabin    bedside               4  3+E    -    to be chosen

The boxes then mark each core that C6 lacks as `(MISSING)`, standard error says
`too few conductors in C6`, and the command exits with 1.

## Before you wire from it
**The command doesn't choose a fuse, or check wiring regulations.**

**Makers label their switches differently,** so go by the contacts in the drawing. A solid contact
is closed as the switch is drawn, and a dashed one closes when it's flipped.

**In a crowded box, the drawn wires can hide each other.** Go by the list there.

**Take care on a steel hull or near a compass.** On a ring, or where two cables join the same boxes,
a lamp's current may go out by one cable and come back by another. The magnetic fields of the two
then don't cancel, which can turn a compass or, with AC, heat the steel between them. The list
doesn't point this out. A plan with no ring and no such pair of cables avoids it.

[How sure it is](#how-sure-it-is) says what's proved and what's only tested.

## Writing a plan
Lines may come in any order, and a name is one word. A line's first `#` begins a comment if it's at
the start of the line or after white space, so `berth #1` is the name `berth` and then a comment.
Straight after anything else, as in `berth#1` or `2+E#note`, it's a mistake, and the plan is
refused. Inside a comment, `#` is free.

| Line | Meaning |
|-|-|
| `box NAME...` | It names the junction, switch and lamp boxes. |
| `supply in BOX [unearthed]` | It says where the supply comes in. `unearthed` is for a supply with no protective conductor, such as a battery. |
| `cable NAME from BOX to BOX [cores N+E] [length METERS] [size MM2]` | It gives a cable's route, under any name but `supply`. `3+E` is three cores and a protective one, and `3` has no protective one. Leave `cores` out to be told what to buy. `size` needs `power`, and is for all its cores. |
| `switch NAME in BOX` | It mounts a switch. The command chooses its kind: one-way, two-way or intermediate. |
| `lamp NAME in BOX... by SWITCH...` | It mounts a lamp, with a fitting in each box, and names the switches that work it. |
| `power VOLTS fuse AMPS [drop PERCENT]` | It asks for drops and sizes, and may come only once. The allowed drop is 3% unless you give it. Each cable then needs a length, and each lamp its watts. |
| `watts LAMP WATTS` | It says what each of the lamp's fittings takes. It needs `power`. |
| `double return` | It makes an idle core a second return, as [below](#doubling-the-return). It may come only once, and doesn't need `power`. |
| `color ROLE COLOR` | It sets a wire's color. The roles, and their colors if you don't say, are `feed` brown, `return` blue, `switched` orange, `link-a` black, `link-b` gray and `protective` green/yellow. |

Meters, volts and watts are from 0.01 to 10,000, with at most two decimals. A fuse is at most 54,
and a drop at most 100.

A color is black, brown, gray, white, red, orange, yellow, green, blue, light-blue, dark-blue,
turquoise, violet, pink or tan, or two of those for a striped wire, in either order. Live roles may
share a color, but a plan is refused if its colors could mislead you. Those that you didn't give
count too.
- `feed`, `switched`, `link-a` and `link-b` can't have the return's color. The links count only if
  some lamp has two or more switches. Then `color return black` needs another color for `link-a`.
- Only `protective` can be plain green or green/yellow, and no other role can have its color. That
  goes for every role on any boat, even with an unearthed supply. Plain yellow and other stripes are
  fine.

## Voltage drop and sizes
examples/dabchick.plan is a 12 V boat:

    box panel saloon door bed bow

    supply in panel unearthed
    power 12 fuse 10

    cable A from panel  to saloon length 3
    cable B from saloon to door   length 4  cores 3 size 1.5
    cable C from saloon to bed    length 5  cores 3 size 1.5
    cable D from saloon to bow    length 12 cores 2 size 1

    switch door in door
    switch bed  in bed
    switch helm in panel

    lamp saloon in saloon by door bed
    lamp tunnel in bow    by helm

    watts saloon 15
    watts tunnel 21

Three sections follow its lamps, in the list and in the drawing:

    Sizes
      cable  mm2  verdict
      A      2.5  chosen
      B      1.5  ok
      C      1.5  ok
      D        1  TOO THIN

    Drops
      lamp    box     volts  percent  verdict
      saloon  saloon   0.36     2.94  ok
      tunnel  bow      0.84     6.96  TOO DIM

    Fuse
      load 3.00 A, fuse 10.00 A: ok

A cable is `TOO THIN` if the fuse is too large for it, and the fuse is `OVERLOADED` if all the lamps
together draw more than it takes.

| Size in mm² | 0.75 | 1 | 1.5 | 2.5 | 4 | 6 | 10 | 16 |
|-|-|-|-|-|-|-|-|-|
| Largest fuse | 6 | 8 | 12 | 17 | 22 | 29 | 40 | 54 |

Drops are worked out with every lamp on. A fitting draws watts ÷ volts amps, and a core loses
0.0175 × meters × amps ÷ size volts, counting all the current that it carries. A fitting's drop is
the sum along its feed, one link of each pair, its switched conductor and its return. Missing cores
count as present. The figures are rounded up, and a value that's just at its limit is ok.

A used cable with no size is given one that's at least 1.5 and takes the fuse. The sizes bring each
fitting within the limit with the least copper, and on a tie the earlier cable is the smaller. A
fitting that no choice could cure, like the tunnel lamp here, is flagged and left out of account.
With more than eight cables to size, there may be too many choices to try, and a line below Sizes
then says so. Others might take less copper, but no single cable could be a size smaller.

**A cable with `cores` is taken to be aboard already, so give its `size`.** If it's used and has
none, its size and the drops are worked out as above, but it's flagged `CHECK: size not given`, and
its boxes label it as in `check: 4 mm²`. Confirm that the real cable is at least that thick, and
then give its `size`.

**Routing and connections stay as they are,** even where another way would lose less.

**Joints, heat and regulations aren't allowed for.** A real boat also loses volts in its joints and
switches, a warm or bundled cable loses more and carries less, and your rules may ask for more than
this table does.

## Doubling the return
An old cable often has more cores than its lamps need, and at 12 V that copper can cure a dim lamp.
With the line `double return`, each cable that carries the return and has an idle core gets one
second return, on the lowest-numbered of those cores. A cable that's `TOO FEW` or `to be chosen` is
left alone. **A protective core is never taken,** even where it's idle on an unearthed supply.

    box panel bow
    supply in panel unearthed
    power 12 fuse 5
    double return
    cable A from panel to bow cores 3 length 9 size 1.5
    switch s in panel
    lamp tunnel in bow by s
    watts tunnel 24

Without the line, this lamp loses 3.50% and is too dim. With it, it loses 2.63%, and the list has:

    Cables
      cable  from   to   conductors  needs  has  verdict
      A      panel  bow           2  2      3    ok, return doubled

    Box bow
      direct  tunnel switched  orange  A:2, lamp tunnel:L
      X1      return           blue    A:1, A:3, lamp tunnel:N

The second return joins the first at a connector in both boxes, and is listed straight after it. The
drawing shows it as another return wire. `conductors` and `needs` don't count it, and any spares
that are left follow the verdict, as in `ok, return doubled, 1 spare`.

The two cores share the current equally, so the return loses half as much in that cable, and sizes
are chosen by these lower drops. The second return doesn't count as copper, and doesn't change what
fuse a size takes. Routing, the order of switches and the other cores' numbers stay as they are.

## How it chooses a wiring
A lamp's switches form a chain, with a pair of links that run together from each to the next. No
other circuit is tried, though one can sometimes save a core. Among the orders of the switches and
the ways along the cables, the command chooses the wiring that lacks the fewest conductors, and of
those the one with the least wire. A lamp's switches stay as you listed them if no order is better.

If a boat has too many wirings to try them all, a line below the table of cables says so. The wiring
still works, but another might take less. That's rare on a boat of 30 boxes with no rings in its
routes. It's likely with several rings, with a ring and tight cables or long chains of switches, or
with well over a hundred boxes. Before it flags a cable on such a boat, the command tries many
random changes. Those seldom miss a fit on a small boat, but sometimes do on one of 30 boxes with no
cores to spare. So if a cable is still `TOO FEW`, standard error adds `another wiring might fit`.

## Files and exit codes
The plan `-` is read from standard input.

If FILE is a regular file that isn't empty, `--svg FILE` replaces it only if the name as you give it
ends in `.svg`, in capitals or not. Otherwise the command exits with 2, prints no list and leaves
the file as it was. A new or empty file of any name, a pipe and a device can be written. Whatever
its name, the drawing never replaces the file that the plan is read from, even as `- < FILE`, or the
one that the list is redirected to. But a piped plan that's itself named `.svg` isn't protected, as
in `cat boat.svg | houseboat - --svg boat.svg`, and nor is another plan that you reach by such a
name.

The command exits with 1 if it flags a cable, a lamp or the fuse, and the list and drawing are still
made. It exits with 2 for a mistake in the plan or the command, and with 3 if it couldn't write its
output, or 141 if a pipe's reader went away.

## How sure it is
### Checked on every run
Each wiring is inspected, and the command stops if it fails. It has to have the plan's own lamps and
switches, a wire on each of their terminals, just the connections that the circuit calls for, and no
loose end. A second return has to be joined to the first at both ends of its cable. With `power`, it
also stops if a current has two ways to go, other than the two cores of a doubled return, or if the
chosen sizes leave a fitting dim that any others would cure. That every plan gets a wiring and sizes
that pass is only tested.

### Proved
`stet prove` proves these rules, for any number of lamps and switches.
- *The circuit.* The list and the drawing are both made from the wiring that passed inspection. In
  that wiring:
  - Flipping a switch changes each fitting of its lamp and no other, however the other switches
    stand. A lamp is off while none of its switches is flipped.
  - No position of the switches joins the feed to the return or to a protective conductor.
  - Protective cores and earth terminals are connected only to each other. On an earthed supply, the
    earth reaches each switch and fitting.
- *Too few cores.* A cable is found to have too few exactly when a wire needs a core that it lacks.
  If there were too many wirings to try, it's also said that another might fit.
- *A second return* takes a cable's first idle numbered core, and only if the cable lacks nothing.
  It changes neither what the cable needs nor whether it has too few. That each cable gets one when
  it should is only tested.
- *Drops.* The sums are proved. Finding what goes into them is only tested: the fittings, their
  watts, the cores that their current passes through, and those cores' lengths and doubling.
  - A fitting's drop is exact with every lamp on, and is never more with some of them off.
  - Its volts and percent are rounded up, and it's found too dim exactly when it's over the limit.
  - With the same sizes, doubling the return never makes it lose more.
- *Sizes.* A size that you gave is kept. A chosen one is at least 1.5, and isn't too thin for the
  fuse.
- *The exit code* isn't 0 if a cable has too few cores. Nor is it if the figures that were worked
  out make a used cable too thin, a fitting too dim or the fuse overloaded. With `power`, it's
  only 0 if each used cable that has `cores` also has a `size` that takes the fuse.
- *Colors.* No other wire has the protective conductor's color, or its two colors swapped, and no
  live wire has the return's. Only a protective wire is plain green or green/yellow. Shades count as
  different colors, so a light-blue feed is allowed beside a blue return.
- *Files.* The only file that's saved is the one given to `--svg`. Unless its name ends in `.svg`,
  it was first found to be missing, empty or not a regular file, though another program could fill
  it between that look and the save. A run that exits with 2 saves nothing.

No proof covers reading your plan, or turning the answers into text and a picture. The proofs about
the circuit suppose that a flagged cable gets its missing cores, and that your switches have the
contacts in `has_contact` (src/circuit.stet).

### Only tested
`stet test --scripts` runs these checks, on examples and on random boats.
- *Reading the plan, putting each device and cable in its boxes, and the printed list.* A simulated
  electrician wires random boats from just the plan's text and the list, with his own table of
  contacts. He checks each flag, color and label, which returns are doubled and the exit code, and
  tries the switches. Plans with random colors have to be refused just if those would mislead.
- *Each current's way, the table of sizes, and the printed Sizes, Drops and Fuse.* He also follows
  each lit fitting's current through his wires, with the switches in several positions, and does the
  sums.
- *That the sizes take the least copper.* They're compared with every other choice, for whole boats
  with up to five cables to size, and for the search alone with up to eleven and fewer sizes on
  offer. Where it's cut short, no cable may be a size too large.
- *The drawing.* A script follows each wire by its coordinates and compares it with the list. It
  then builds the circuit from the drawn wires and contacts, sees that the lamps are off as drawn,
  and tries the switches. It needs python3.
- *Which file the drawing goes to.* That it's saved whenever it may be, and that it spares the plan
  and the list under a name that ends in `.svg`, is tried with links, pipes and redirections.
- *That the wiring is the best.* It's compared with models that try everything. With no rings, those
  cover seven lamps of three switches, or two of seven. With rings, they cover four lamps of two
  switches, two of three, or one of five. Boats of up to 30 boxes and no rings are also given just
  enough cores, and have to fit. So do 930 such boats, with and without rings, that are then given
  one more cable. Of the search itself, only one step in its estimate of costs is proved.
- *Sorting the wires.* It doesn't try everything, but finds the fewest crossings for each small box
  in the tests.

## How long it takes
A boat of 30 boxes takes about 0.1 s, or 0.2 s with rings and tight cables. Long chains of switches
and cables that are too small make that 1.5 s, and up to half a minute for 120 to 300 boxes. The
random changes add up to about half a second. Sizing adds as much for 30 boxes, and 13 s for 300
boxes with 6,000 fittings.
