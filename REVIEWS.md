# Reviews

## 2027-01-08, after pedals that lower (5ac5b40)
**No bug was found.** All of this was tried on the built program.

- Two feet, with pedals that raise and that lower. On 3,000 random drawings of up to six shafts, every
  sheet wove its drawing. A separate exhaustive search agreed each time on whether a tie-up fits, and on
  the fewest picks that take two pedals. On 900 more, adding a pedal never lost a tie-up.
- 300 sessions of 120 random steps on a terminal: painting, adding and removing threads, colors, limits,
  `d`, `f`, mirrored and repeated stamps, undo and redo. Each saved file matched a separate model, and
  its sheet wove it.
- The screen at 80 by 24, with both notices and "Not saved" at once, and tie-ups too long for a line.
  Keys under `?`, function keys and a bracketed paste don't edit the drawing.
- Files that are empty, cut short or doubled, or have a repeated or bad field, are refused. Links, a
  missing folder, a pipe and two windows on one file lost no work.
- Drawings of 1,000 by 1,000 (noise, all ties, plain weave), 12 by 20,000 and 4,000 by 200. The slowest
  key took 0.4 s. Saving went on, at least every 2 s, while edits came faster than they were handled.

### For the owner to decide
Each is a gap that README.md, NOTES.md or the last closing note names, and each was seen.

1. **Quitting makes a mistake permanent.** Open a twill, and press `s r r r`, Space and `q`. The file is
   now all plain weave, and after opening it again `u` does nothing. Should the drawing be kept somewhere
   as it was when it was opened?
2. **A window that has made no edit doesn't notice that its file has changed.** Open one file twice, and
   press `d` and `q` in the second window. `i` in the first still gives the tie-up for pedals that raise,
   with no warning, while `--print` gives the one for pedals that lower. Should it say so?
3. **With two feet, `d` can do more than the ticket asks** (the open question in NOTES.md). `#...`, `.##.`,
   `###.`, `.#.#` fits three pedals that raise, and after `d` no tie-up fits. That's true, and the ticket's
   rule would weave the wrong cloth here: pedals 1 and 2 together would lower every shaft for pick 3.
4. **With HOME unset, closing the terminal loses a drawing that can't be saved.** Make an edit, replace the
   file from outside, and close the terminal. The screen did say "Not saved", but the drawing is then
   nowhere. Should there be a second place for a rescue?
5. **A search that's cut short can miss a tie-up.** Of 1,200 drawings made with two feet on 8 to 32 shafts,
   two got "No tie-up was found for two feet, but there may be one." One had 12 shafts and 30 picks, and
   the other 16 and 24, both on 14 pedals. Should she be able to ask for a longer search?
6. **`d` can take the tie-up off the chart.** At 80 by 24, a four-shaft twill of 12 ends by 14 picks has its
   tie-up in the corner. After `d` the notice takes a row, and only `i` shows the tie-up.

## 2027-01-08, a second look (55cac7d)
**One small bug was found,** in the cloth preview. No setup or printed sheet was wrong.

### The bug: without 24-bit color, two yarns look the same and the cloth preview goes blank
- **Input.** On a terminal of 256 colors (`TERM=xterm-256color`, with `COLORTERM` unset), start a new
  drawing. Press `c`, Tab, `7`, `r`, Esc and `w`. That's a twill of plum picks on the indigo warp.
- **The right answer** is a twill in two colors, as it is with `COLORTERM=truecolor`. SPEC.md says that the
  program "previews the colored cloth", README.md asks only for "a color terminal", and this one has both
  blues and purples.
- **What it did.** The whole cloth is one flat color, with no weave to be seen and no warning. Every cell
  has color 60 for both its ink and its background. Plum stripes in the warp (`c 2 2 7 7 r`) likewise leave
  the preview just as it was. With 16 colors (`TERM=xterm`, `screen` or `linux`), gold is the same as
  natural, so `c 4 r` blanks a new drawing's cloth, and walnut is the same as madder. The saved file and
  the sheet have the right colors.

### What else was tried
All of it was on the built program, and chosen to be where the review above didn't look.

- 707 merges, read off the screen with Tab, Shift-Tab and resizing between. The order of the suggestions,
  each mark, the count out of sight and the saved file matched a separate model. `n` showed every change.
- 4,000 drawings with two feet allowed, on up to 200 shafts, with both kinds of pedal. Every sheet wove its
  drawing and had a separate model's floats. Like picks took like pedals, and never two where one would do.
  Cloth that was made with two feet never got "No tie-up fits". The slowest sheet took 0.13 s.
- 150 stamps of her own: flipped, swapped, pressed across the edge, and used to grow the drawing. The file
  matched a model, and so did every crossing of the cloth preview in 24-bit color.
- 200 sessions of random keys in every mode, resized from 0 by 0 to 300 by 70. None crashed. Thousands of
  arrow keys, typed ahead at 1,000 by 1,000, weren't misread as `[`.
- Ctrl-Z followed by `fg`, `bg`, `kill`, `exit` or a closed terminal, with a file that could be saved and
  one that couldn't. SIGTERM, SIGINT, SIGQUIT and SIGHUP. A folder that's made or removed in a session, and
  odd file names. The edit was saved or rescued each time. Under a limit on file size, the old file stayed
  whole and the drawing was printed.
- Files edited by hand, with a byte-order mark, CRLF, and limits of zero or billions.
- Not tried: real permission errors, a full disk and a power cut.

### For the owner to decide
The six above still stand. On the fifth, the search missed a tie-up for 53 of 1,693 drawings that were made
with two feet, and 26 of those had over 64 shafts.

7. **A merge can leave a pick never woven in, while its count of floats stays the same.** Draw an 8-end
   satin, with one `#` to a row, at ends 1, 4, 7, 2, 5, 8, 3 and 6. With seven shafts, press `m`. It says
   "floats 16 → 16", and both changed cells are marked. Only after Enter is she told that "Pick 1 is never
   woven in". Should the suggestion say so?
8. **Undo has no limit on its memory.** At 1,000 by 1,000, each stamp, `p` or `P` keeps about 1 MB, so 400
   of them took the program from 22 MB to 426 MB. Flipping cells costs far less. Is that all right?
