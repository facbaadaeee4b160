# Reviews

## 2027-01-09, after `double return`
**No bug was found.**

### What was tried
- 24,400 random boats of 2 to 30 boxes, with and without rings, earth and `double return`. A checker
  written for this review rebuilt each circuit from the list, tried its switches, and redid the
  needs, second returns, drops, flags and exit code in exact fractions. About 3,100 small boats were
  also compared with every other wiring, and about 5,200 with every other choice of sizes.
- 1,000 boats with and without `double return`, at the same sizes. Routing and the other cores'
  numbers stayed put, and no drop rose. Taking `power` away left the same cables doubled.
- 2,000 boats with up to three rings and just enough cores. None was flagged, even among the 283
  that had too many wirings to try.
- Odd names (markup, keywords, Hebrew, Arabic, Japanese), odd numbers and line endings, wrong
  `double` lines, a plan given twice, and the list piped back in. One drawing was read in a browser.
- `--svg` to a folder, a missing folder, hard links, and dangling and looping links.
- Large boats: a panel of 60 cables, a grid, chains of 20 switches, and 120 boxes. None took over
  3 s, but for 300 switches in one box, which took 9 s.

### For the owner to decide
Each of these is as README.md or NOTES.md says, but could hurt someone. The worst is first.

1. **Should a `#` that begins a word be refused where it hides a cable's options?** With
   `box hall berth #1` and `cable B from hall to berth #1 cores 1+E`, the cores are part of a
   comment. If B needs 2+E, it's listed as `to be chosen`, not `TOO FEW`, and the exit code is 0.
2. **Should the list warn when current goes out by one cable and back by another?** It happens with
   cores to spare. Take an earthed ring panel–a–b–panel of three `3+E` cables, the supply in panel,
   a switch in a and its lamp in b. Each cable gets one working conductor and is `ok, 2 spare`, so
   the current circles the whole ring. Only README.md warns of compasses and steel hulls.
3. **Should earth-like colors be refused for a live wire?** `color feed green` is accepted beside
   the green/yellow earth. After `color protective green`, so is `color feed green/yellow`.
4. **Should a lamp that can't be cured still get a cable that helps?** With `power 12 fuse 10`, a
   70 W lamp at the end of 30 m is given 1.5 mm², and loses 34.03%. With 16 mm² it would lose 3.20%.
   It's flagged, but the size says `chosen`, and nothing shows that a thicker one nearly does.
5. **Should routing avoid a cable that's too thin?** With `power 12 fuse 10`, a 24 W lamp can be
   reached by 9 m of 0.75 mm² or by 9.5 m of 4 mm², both with two cores. It's put on the first, with
   `TOO THIN` and `TOO DIM` (7.00%). The second is `not used`, and would raise no flag (1.39%).
6. **Should the drawing be kept off a plan that's reached by a `.svg` name?** If `l.svg` is a link
   to another plan, `--svg l.svg` replaces that plan without a word. And
   `cat boat.svg | houseboat - --svg boat.svg` replaces the plan that it has just read.
7. **May an unearthed supply's second return take an idle protective core?** This is NOTES.md's open
   question. With `cores 2+E` and not `cores 3`, README.md's example stays `TOO DIM` at 3.50%. That
   errs on the safe side, and agrees with SPEC.md.
