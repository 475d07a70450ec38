# Reviews

## 2027-01-08, after pedals that lower (5ac5b40)
**No bug was found.** All of this was tried on the built program.

- Two feet, with pedals that raise and that lower. On 3,000 random drawings of up to six shafts, every
  sheet wove its drawing. A separate exhaustive search agreed each time on whether a tie-up fits, and on
  the fewest picks that take two pedals. On 900 more, adding a pedal never lost a tie-up.
- 300 sessions of 120 random steps on a terminal: painting, adding and removing threads, colors, limits,
  `d`, `f`, mirrored and repeated stamps, undo and redo. Each saved file matched a separate model, and
  its sheet wove it.
- The screen at 80 by 24, with both notices and "Not saved" at once, and tie-ups too long for a line.
  Keys under `?`, function keys and a bracketed paste don't edit the drawing.
- Files that are empty, cut short or doubled, or have a repeated or bad field, are refused. Links, a
  missing folder, a pipe and two windows on one file lost no work.
- Drawings of 1,000 by 1,000 (noise, all ties, plain weave), 12 by 20,000 and 4,000 by 200. The slowest
  key took 0.4 s. Saving went on, at least every 2 s, while edits came faster than they were handled.

### For the owner to decide
Each is a gap that README.md, NOTES.md or the last closing note names, and each was seen.

1. **Quitting makes a mistake permanent.** Open a twill, and press `s r r r`, Space and `q`. The file is
   now all plain weave, and after opening it again `u` does nothing. Should the drawing be kept somewhere
   as it was when it was opened?
2. **A window that has made no edit doesn't notice that its file has changed.** Open one file twice, and
   press `d` and `q` in the second window. `i` in the first still gives the tie-up for pedals that raise,
   with no warning, while `--print` gives the one for pedals that lower. Should it say so?
3. **With two feet, `d` can do more than the ticket asks** (the open question in NOTES.md). `#...`, `.##.`,
   `###.`, `.#.#` fits three pedals that raise, and after `d` no tie-up fits. That's true, and the ticket's
   rule would weave the wrong cloth here: pedals 1 and 2 together would lower every shaft for pick 3.
4. **With HOME unset, closing the terminal loses a drawing that can't be saved.** Make an edit, replace the
   file from outside, and close the terminal. The screen did say "Not saved", but the drawing is then
   nowhere. Should there be a second place for a rescue?
5. **A search that's cut short can miss a tie-up.** Of 1,200 drawings made with two feet on 8 to 32 shafts,
   two got "No tie-up was found for two feet, but there may be one." One had 12 shafts and 30 picks, and
   the other 16 and 24, both on 14 pedals. Should she be able to ask for a longer search?
6. **`d` can take the tie-up off the chart.** At 80 by 24, a four-shaft twill of 12 ends by 14 picks has its
   tie-up in the corner. After `d` the notice takes a row, and only `i` shows the tie-up.
