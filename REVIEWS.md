# Reviews

The owner has since answered all eleven questions. The program now refuses or flags the cases in 3,
8 and 9, and searches further for 10. It stays as it was for the others, and README.md warns of 11.

## 2027-01-09, after `double return`
**No bug was found.**

### What was tried
- 24,400 random boats of 2 to 30 boxes, with and without rings, earth and `double return`. A checker
  written for this review rebuilt each circuit from the list, tried its switches, and redid the
  needs, second returns, drops, flags and exit code in exact fractions. About 3,100 small boats were
  also compared with every other wiring, and about 5,200 with every other choice of sizes.
- 1,000 boats with and without `double return`, at the same sizes. Routing and the other cores'
  numbers stayed put, and no drop rose. Taking `power` away left the same cables doubled.
- 2,000 boats with up to three rings and just enough cores. None was flagged, even among the 283
  that had too many wirings to try.
- Odd names (markup, keywords, Hebrew, Arabic, Japanese), odd numbers and line endings, wrong
  `double` lines, a plan given twice, and the list piped back in. One drawing was read in a browser.
- `--svg` to a folder, a missing folder, hard links, and dangling and looping links.
- Large boats: a panel of 60 cables, a grid, chains of 20 switches, and 120 boxes. None took over
  3 s, but for 300 switches in one box, which took 9 s.

### For the owner to decide
Each of these is as README.md or NOTES.md says, but could hurt someone. The worst is first.

1. **Should a `#` that begins a word be refused where it hides a cable's options?** With
   `box hall berth #1` and `cable B from hall to berth #1 cores 1+E`, the cores are part of a
   comment. If B needs 2+E, it's listed as `to be chosen`, not `TOO FEW`, and the exit code is 0.
2. **Should the list warn when current goes out by one cable and back by another?** It happens with
   cores to spare. Take an earthed ring panel–a–b–panel of three `3+E` cables, the supply in panel,
   a switch in a and its lamp in b. Each cable gets one working conductor and is `ok, 2 spare`, so
   the current circles the whole ring. Only README.md warns of compasses and steel hulls.
3. **Should earth-like colors be refused for a live wire?** `color feed green` is accepted beside
   the green/yellow earth. After `color protective green`, so is `color feed green/yellow`.
4. **Should a lamp that can't be cured still get a cable that helps?** With `power 12 fuse 10`, a
   70 W lamp at the end of 30 m is given 1.5 mm², and loses 34.03%. With 16 mm² it would lose 3.20%.
   It's flagged, but the size says `chosen`, and nothing shows that a thicker one nearly does.
5. **Should routing avoid a cable that's too thin?** With `power 12 fuse 10`, a 24 W lamp can be
   reached by 9 m of 0.75 mm² or by 9.5 m of 4 mm², both with two cores. It's put on the first, with
   `TOO THIN` and `TOO DIM` (7.00%). The second is `not used`, and would raise no flag (1.39%).
6. **Should the drawing be kept off a plan that's reached by a `.svg` name?** If `l.svg` is a link
   to another plan, `--svg l.svg` replaces that plan without a word. And
   `cat boat.svg | houseboat - --svg boat.svg` replaces the plan that it has just read.
7. **May an unearthed supply's second return take an idle protective core?** This is NOTES.md's open
   question. With `cores 2+E` and not `cores 3`, README.md's example stays `TOO DIM` at 3.50%. That
   errs on the safe side, and agrees with SPEC.md.

## 2027-01-09, a second look, where the first didn't go
**No bug was found.** The seven questions above still stand, and four more follow.

### What was tried
- 2,000 boats without `double return`, through the program as it was before that ticket and as it is
  now. The lists, drawings, messages and exit codes were the same, byte for byte.
- 2,000 new drawings, traced wire by wire and switched by the checks in test/drawing.py. All passed.
- 400 drawings measured in a browser, half with long or foreign names. No text overlapped, left its
  label or left the sheet, and no wire crossed a caption or another joint's connector.
- 20,000 boats with `power` and up to six rings, of which 14,385 had too many wirings to try. None
  stopped on its inspection or on a current with two ways to go.
- 8,000 boats built around a wiring that's known to fit, and 5,708 that fit and were then given one
  more cable. None without a ring was flagged. For the others, see question 10.
- 4,000 boats with their lines shuffled. Where the search finished, the missing conductors and the
  wire stayed the same. A tie can still go either way, so the order of two equal `cable` lines can
  decide whether a lamp is `TOO DIM`, which is question 5 again.
- 4,000 boats made to be hard to size. None took over 0.6 s, and none with eight cables to size was
  cut short. 200 crowded boats of 30 or 60 boxes, with rings and up to 40 lamps, took 3 s at most.
- Both example plans cut short at every byte. Each was refused, unless the cut was in its last line.
  UTF-16, huge numbers of cores, closed standard streams and odd uses of `--svg` gave no panic. A save
  that failed part way exited with 3, and left the old drawing whole.

### For the owner to decide
Each of these is allowed by README.md and NOTES.md, but could hurt someone. The worst is first.

8. **Should a cable that has `cores` but no `size` be given one without a warning?** Its `cores` say
   that it's already aboard, or bought. With `power 12 fuse 20`, a 24 W lamp and
   `cable A from p to c cores 2 length 9`, A is `ok`, its size is 4 and `chosen`, and the exit code is
   0. In the boxes it's labeled `needs 2, has 2` and `4 mm²`, just as if it had that size. If the real
   cable is 1.5 mm², the fuse is too large for it, and the word `chosen` is the only hint.
9. **Should a live wire be allowed the return's color, above all by default?** With
   `color feed red` and `color return black`, as on many 12 V boats, link-a stays black. So a box has
   a black return and a black live link, and joining them by mistake would short the supply. Likewise
   `color feed blue` alone makes the feed and the return both blue. Both exit with 0 and say nothing.
10. **Should a small boat with a ring be searched further before a cable is flagged?** Here C is
    `TOO FEW: lacks 1 core` and `old` is `not used`, after 2 ms:

        box panel hall aft bow
        supply in panel unearthed
        cable A from panel to hall cores 3 length 8
        cable B from hall to aft cores 4 length 8.5
        cable C from hall to bow cores 3 length 6
        cable old from panel to hall cores 2 length 9
        switch s1 in aft
        switch s2 in bow
        switch s3 in hall
        switch s4 in panel
        switch s5 in bow
        switch s6 in bow
        lamp l in panel by s1 s2 s3 s4 s5 s6

    Every cable is `ok` if the line for `old` is left out, or with `by s2 s5 s6 s3 s1 s4`. The list
    does say that there are too many wirings to try, but standard error says only
    `too few conductors in C`, and someone could pull a new cable for nothing. One more cable did this
    to 542 of 5,708 boats of 4 to 9 boxes with just enough cores and a lamp of six or seven switches.
    With five switches or fewer to a lamp, 16 of 4,000 boats with rings were flagged though they fit.
11. **Should a crowded box be drawn wider?** A wire that runs steeply can lie under its neighbor, so
    that the eye can't follow it. In 6 of the 400 drawings, one was covered for 90 pixels or more. The
    worst was 636 pixels, in a box of 16 devices. Its ends and the list were still right.
