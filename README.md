# Cloth Into Loom Setup

Draw the weave you want, and see how to thread a loom for it. As you paint, `loom` works out the
threading, tie-up and pedaling, previews the colored cloth, and flags floats that are too long. If
you have too few shafts, it points out the threads to blame and suggests columns to merge. If you
have too few pedals, it can find a tie-up for two feet. Your pedals may raise the shafts or lower them.

    stet build -o tmp/loom
    tmp/loom scarf.json            # draw; the file is made and saved as you go
    tmp/loom --print scarf.json    # print the threading and pedaling instructions

It's made for a color terminal of 80 by 24 or more. A solid cell is an *end* (a lengthwise thread)
passing over a *pick* (a crosswise one).

## A first weave
A new file starts as a twill on four shafts. `?` lists all of the keys.

1. Press `s` for a stamp and Tab for the twill. `m m m` mirrors it both ways, `r r r` repeats it both
   ways, and Space presses it. Now you have diamonds. Esc puts the stamp down.
2. Move right, and flip that cell with Space. Its end now takes a fifth shaft, and gets a `!`. In a
   large drawing, `b` goes to the next such end, and `B` to the next such pick. The instructions list
   them all.
3. `m` suggests a merge, and marks each cell that it would change. Tab shows the next suggestion, and
   Enter takes it. It warns you if a merge would leave threads never woven in.
4. `c 2 2 3 r` stripes the warp in indigo and madder. Esc goes back.
5. `i` shows the instructions, and `q` quits.

Tell it about your own loom with `-` `+` for shafts, `[` `]` for pedals, and `<` `>` for the longest
float that you allow.

## Two pedals at once
If you have too few pedals, press `f` to allow two feet. `loom` then searches for a tie-up that fits
your loom without changing a cell, and leaves as few picks as it can taking two pedals. Those are
written as `3+4`. The setting is saved with the drawing, and `f` again goes back to one foot.

On up to four shafts the search always finishes. On more it may be cut short, so that no key takes over
half a second longer than with one foot, even at 1,000 by 1,000. (The most that was measured is about
0.1 s.) It then uses the best tie-up that it found, which may not be the best there is. The search counts
its steps and not the time, so the same drawing and loom always get the same setup.

If it finds none, you get the setup for one foot, and one of these:
- "No tie-up fits, even with two feet." Every tie-up has been ruled out.
- "No tie-up was found for two feet, but there may be one." The search was cut short.

The tie-up isn't saved, and a later release may choose another for the same drawing. So keep your
printed sheet while the warp is on the loom.

## Pedals that lower the shafts
If your loom's pedals pull their shafts down, press `d` while painting. The screen says "Pedals lower
the shafts.", and the instructions and the chart's corner give the shafts that each pedal lowers. Your
drawing and its threading stay the same, and a solid cell is still an end on top. The setting is saved
with the drawing, and `d` again goes back to pedals that raise.

With one foot, each pedal is tied to the shafts that it would otherwise leave down. That doesn't work
where a pick takes two pedals, since each would pull down shafts that the other should leave up. So
there `loom` searches afresh, and `d` can change the pedaling, the number of pedals, and whether a tie-up
fits at all. Take the tie-up and the pedaling from the same sheet.

## Getting an earlier drawing back
Undo lasts until you quit. So before a session first saves a change to a file that you opened, `loom`
keeps the drawing as you opened it, with its colors and limits, in `loom-earlier` in your home folder.
For `scarf.json` that's `1-scarf.json`, or the lowest number that's free, and the message on leaving gives
the path. To get the drawing back, quit, and copy it over your file:

    tmp/loom ~/loom-earlier/1-scarf.json          # look at it first
    cp ~/loom-earlier/1-scarf.json scarf.json

The copies are yours to delete, and `loom` never removes one or writes another over it. A number that you
free is used again, so go by the files' dates to find the latest. Looking, printing and starting a new file
make no copy. If one can't be made, or HOME isn't set, your drawing is saved as usual, and you're told on
leaving that no earlier copy was kept.

## If something else changes the file
A window in which you've edited nothing says so within two seconds, and goes on showing the drawing that
it opened. Quit and open the file again to see the change. If you edit instead, the warning becomes "Not
saved", and only then can Ctrl-S write your drawing over the other.

## If the file can't be saved
The screen says "Not saved". If that's still so when you leave, even by closing the terminal, the
drawing goes in a new file in `loom-rescued`, in your home folder. For `scarf.json` that's
`1-scarf.json`, or the lowest number that's free. Open it like any drawing.

If that can't be written either, or HOME isn't set, the drawing is printed instead. It's then lost if
you left by closing the terminal. There's no rescue after `kill -9` or a power cut.

## What's proved, and what's tested
Proved, for every drawing:
- The setup (the threading, tie-up and pedaling) weaves exactly what you drew, with one foot or two, and
  with pedals that raise or lower. Two ends share a shaft just when their columns are the same, no two
  pedals are tied alike, and no shaft or pedal is idle. The search for two feet isn't itself proved. Its
  tie-up is checked on every call, and the program stops if that's wrong or takes too many pedals.
- Switching between pedals that raise and lower changes no cell, color or other limit, and never the
  threading.
- Two feet never change the threading. You get the setup for one foot if you allow only one, if you have
  a pedal for each different pick, or if no tie-up is found. That your own settings for feet and pedals
  are the ones used for that choice is only tested.
- On up to four shafts, the search is never cut short.
- The list of long floats has every float that's too long, along ends and picks, on either face and
  across the edge of the repeat, and every thread that's never woven in. It has each once, and nothing
  else.
- The setup and the floats are always those of the drawing as it is now, and the floats go by your own
  limit. Within one release, the same drawing and loom always get the same setup.
- If your loom is short of shafts or pedals, just that many are picked out for a `!`, and they're the
  least used.
- The lists of threads to blame have just the ends on those shafts and the picks on those pedals, each
  once and in rising order. Going to the next such thread skips none, keeps your place in the other
  direction, and changes nothing in the drawing.
- There's a merge to suggest whenever there are two shafts or more. It frees one shaft, by making that
  shaft's ends like the end that it names. Taking it changes exactly the cells that it lists, and no
  other end, color or limit.
- A merge's counts of loose ends and picks are of just those that are woven in now and wouldn't be after it.
- The ten yarns are given ten different colors, among 16, among 256 and in 24-bit color.
- Pressing a stamp gives the cells that were worked out for its preview, and changes no color or limit.
- Until you quit, every edit can be undone, and undo brings back exactly what you had. Redo brings back
  what was undone, until you make a new edit.
- A rescue only makes folders and new files, so it writes over nothing. The file that it names is one
  that it saved.
- Keeping an earlier copy only makes folders and new files too, and makes no second once one has been kept.
  When it's kept, and what it holds, is only tested.

The proofs stop at those results. They don't cover the keys, the screen, the printed sheet or what's in
the files.

Only tested:
- That "No tie-up fits" is said only when it's true, and that a finished search leaves the fewest picks
  on two pedals. Tests compare it with trying every tie-up, on up to five shafts, and give it cloth that
  was woven with two feet on up to 16.
- That like picks take the same pedals, and never two where one would do.
- How long the search takes, and that one that's cut short still finds tie-ups. A script times drawings
  of 1,000 by 1,000, and weaves by their sheets.
- The screen. Tests read the chart back by its rulers, scrolled and at several sizes, and weave by the
  plotted threading, tie-up and pedaling. They compare the signs for floats and each `!` with plain
  models, and the marks for a merge or a stamp, and the count of changes out of sight, with what Enter
  or Space then does. They check that no words are cut off at 80 by 24.
- The printed sheet. Tests weave and wind colors by its words, and compare its floats with a plain model.
- That pressing `d` twice brings back the same instructions, and that with one foot it changes only
  their tie-up.
- That the threads that the sheet names, and those that `b` and `B` go to, have a `!` on the screen.
- That the first suggestion changes the fewest cells, and that the one on the screen is for the drawing
  as it is now.
- Which shaft or pedal gets the `!` in a tie, and the order in which they're numbered.
- Where a stamp lands, that each preset repeats as its weave, painting, colors, the cloth preview with
  and without color, and which key does what.
- Saving. Tests save many times in a session, beside another writer, with each of the disk's calls
  failing in turn, and through a power cut. That disk is a simulated one. They check that a save that
  doesn't fail has the drawing in the file, and that another's file is written over only by a Ctrl-S
  that answers the warning. A change that another program makes in the instant before a save lands
  isn't noticed.
- That the drawing as you opened it is kept before the first change is saved. Tests leave by each key and
  signal, fail each of the disk's calls, cut the power, and save from several windows at once.
- That a window with no edits warns just while its file is another's, in every mode, and leaves it alone.
- That the screen gives a merge's counts of loose threads, and that the terminal is sent the same color for
  a yarn in the palette, the color bars and the cloth. How the 16 colors look is up to your terminal.
- That a drawing is rescued when it has to be, and what the rescue file holds. Tests leave by each key
  and signal, and rescue several drawings at once on a failing disk. A script closes real terminals:
  eight at once, and one while the program is busy. It also sends signals during the last save.

Indexes, arithmetic and `require` lines that aren't proved safe are checked at run time.
