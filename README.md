# Cloth Into Loom Setup

`loom` is a terminal program for handweavers. You draw the weave that you want, and it works out how to
set up your loom, previews the colored cloth, and prints a sheet of instructions. If the drawing needs
more than your loom has, it points out the threads to blame and suggests what to change.

## The words that it uses
- An *end* is a lengthwise thread, and is a column of the drawing. A *pick* is a crosswise thread, and
  is a row. A solid cell is an end passing over a pick. The drawing is one *repeat* of the cloth.
- A *shaft* is a frame that holds ends which always rise together. The *threading* says which shaft
  holds each end.
- The *tie-up* says which shafts each pedal moves, and the *pedaling* says which pedal to press for each
  pick. The threading, the tie-up and the pedaling together are the *setup*.
- A *float* is a stretch where a thread passes over or under several others without being woven in. A
  long one snags. A thread that's never woven in at all is *loose*.

## From a drawing to a sheet
You need `stet`, and a color terminal of 80 by 24 or more. In this folder, build the program and start a
new drawing:

    stet build -o tmp/loom
    tmp/loom scarf.json

The drawing starts as a twill, a weave of diagonal lines, and the file is made and saved as you go. The
chart has the threading below the drawing, the pedaling to its right, and the tie-up in the corner.

1. Press `s` for a stamp, and Tab for the twill. Press `m m m` to mirror it both ways, `r r r` to repeat
   it both ways, and Space to stamp it. Now you have diamonds. Press Esc to put the stamp down.
2. Press the right arrow, and flip that cell with Space. Its end now needs a fifth shaft, and gets a `!`.
3. Press `m` for a suggested *merge*, which frees a shaft by making its ends like those of another. Each
   cell that would change is marked. Press Enter to take it, and you're back to four shafts.
4. Press the left arrow, and then `c 2 2 3 r` to stripe the ends in indigo and madder. Press Esc.
5. Press `i` to read the instructions, and `q` to quit.

Now print the sheet:

    tmp/loom --print scarf.json

It reads:

    One repeat is 12 ends × 12 picks, on 4 shafts and 4 pedals.

    THREADING, from the left of the drawing
    End     1   2   3   4   5   6   7   8   9  10  11  12
    Shaft   1   2   3   4   3   2   1   2   3   4   3   2

    TIE-UP, for a loom whose pedals raise the shafts
    Pedal 1 raises shafts 1, 2
    Pedal 2 raises shafts 2, 3
    Pedal 3 raises shafts 3, 4
    Pedal 4 raises shafts 1, 4

    PEDALING, from the top of the drawing
    Pick    1   2   3   4   5   6   7   8   9  10  11  12
    Pedal   1   2   3   4   3   2   1   2   3   4   3   2

    COLORS
    Ends 1-2: indigo
    End 3: madder
    Ends 4-5: indigo
    End 6: madder
    Ends 7-8: indigo
    End 9: madder
    Ends 10-11: indigo
    End 12: madder
    Picks 1-12: natural

    FLOATS longer than 5
    None

In the program, `?` lists all of the keys.

## Fitting a drawing to your loom
While you paint, tell the program about your loom with `-` `+` for shafts, `[` `]` for pedals, and `<` `>`
for the longest float that you allow. These limits, and `f` and `d` below, are saved with the drawing and
can be undone.

**If you have too few shafts or pedals,** the threads that are left without one get a `!`, and the sheet
lists them. `b` goes to the next such end, and `B` to the next such pick. `m` suggests a merge, and Tab
shows the next suggestion. It warns you if a merge would leave threads loose.

**If you can press two pedals at once,** press `f` to allow two feet, and again to go back to one. When
your loom is short of pedals, `loom` then searches for a tie-up that fits it without changing a cell, and
leaves as few picks as it can taking two pedals. Those are written as `3+4`. If it finds none, you get the
setup for one foot, and the screen and the sheet say why:
- "No tie-up fits, even with two feet." means that every tie-up has been ruled out.
- "No tie-up was found for two feet, but there may be one." means that the search was cut short.

**If your pedals pull their shafts down,** press `d`, and again to go back to pedals that raise. The sheet
and the chart's corner then give the shafts that each pedal lowers. Your drawing and its threading stay
the same, and a solid cell is still an end on top. With one foot, each pedal is tied to the shafts that it
would otherwise leave down. That doesn't work where a pick takes two pedals, since each would pull down
shafts that the other should leave up. So there `loom` searches afresh, and `d` can change the pedaling,
the number of pedals, and whether a tie-up fits at all. Take the tie-up and the pedaling from the same sheet.

## Keeping your work
**To get an earlier drawing back,** look in `loom-earlier` in your home folder. Before a session first
saves a change to a file that you opened, `loom` keeps the drawing there as you opened it, with its colors
and limits. For `scarf.json` that's `1-scarf.json`, or the lowest number that's free, and the message on
leaving gives the path. Quit, and copy it over your file:

    tmp/loom ~/loom-earlier/1-scarf.json          # look at it first
    cp ~/loom-earlier/1-scarf.json scarf.json

The copies are yours to delete, and `loom` never removes one or writes another over it. A number that you
free is used again, so go by the files' dates to find the latest. Looking, printing and starting a new file
make no copy. If one can't be made, or HOME isn't set, your drawing is saved as usual, and you're told on
leaving that no earlier copy was kept.

**If something else changes the file,** a window in which you've edited nothing says so within two seconds,
and goes on showing the drawing that it opened. Quit and open the file again to see the change. If you edit
instead, the warning becomes "Not saved", and only then can Ctrl-S write your drawing over the other.

**If the file can't be saved,** the screen says "Not saved". If that's still so when you leave, even by
closing the terminal, the drawing is rescued to a new file in `loom-rescued`, in your home folder. It's
numbered as an earlier copy is, and the message on leaving gives the path. Open it like any drawing. If
that can't be written either, or HOME isn't set, the drawing is printed instead.

## Limits
- A drawing that could only be printed is lost if you left by closing the terminal. There's no rescue
  after `kill -9` or a power cut.
- A change that another program makes in the instant before a save lands isn't noticed.
- Undo lasts until you quit, and has no limit on its memory. At 1,000 by 1,000, each stamp, and each pick
  that you add or remove, keeps about 1 MB. Flipping a cell costs far less.
- A chart that's short of room leaves out the tie-up, which `i` still gives.
- On up to four shafts, the search for two feet always finishes. On more it may be cut short, so that no
  key takes over half a second longer than with one foot, even at 1,000 by 1,000. (The most that was
  measured is about 0.1 s.) It then uses the best tie-up that it found, which may not be the best there is.
  It counts its steps and not the time, so the same drawing and loom always get the same setup.
- The tie-up isn't saved, and a later release may choose another for the same drawing. So keep your
  printed sheet while the cloth is on the loom.
- On a terminal of 16 colors, how the yarns look is up to the terminal.

## What's proved, and what's only tested
What's proved holds for every drawing, and what's tested has been tried on many. The proofs stop at the
results that are named here. They don't cover the keys, the screen, the printed sheet or what's in the
files. Indexes, arithmetic and `require` lines that aren't proved safe are checked as the program runs. To
check it all, run `stet prove --thorough`, and then `stet test --thorough --scripts`.

### The setup weaves what you drew
These things are proved:
- The setup weaves exactly what you drew, with one foot or two, and with pedals that raise or lower. Two
  ends share a shaft just when their columns are the same, no two pedals are tied alike, and no shaft or
  pedal is idle. The search for two feet isn't itself proved. Its tie-up is checked on every call, and the
  program stops if that's wrong or takes too many pedals.
- The setup is always that of the drawing as it is now. Within one release, the same drawing and loom
  always get the same setup.
- Switching between pedals that raise and lower changes no cell, color or other limit. Neither that nor
  two feet ever changes the threading.

The sheet and the chart are only tested. Tests weave and wind colors by the sheet's words. They read the
chart back by its rulers, scrolled and at several sizes, and weave by that too. They check the order in
which shafts and pedals are numbered, that pressing `d` twice brings back the same instructions, and that
with one foot it changes only their tie-up.

### You're told what won't fit your loom, or won't make sound cloth
These things are proved:
- The list of long floats has every float that's too long, along ends and picks, on either face and
  across the edge of the repeat, and every loose thread. It has each once, and nothing else. It's always
  that of the drawing as it is now, and goes by your own limit.
- If your loom is short of shafts or pedals, just that many are picked out for a `!`, and they're the
  least used.
- The lists of threads to blame have just the ends on those shafts and the picks on those pedals, each
  once and in rising order. Going to the next such thread skips none, keeps your place in the other
  direction, and changes nothing in the drawing.

How you're told is only tested, and so is which shaft or pedal gets the `!` in a tie. Tests compare the
floats on the chart and the sheet, and each `!`, with plain models. They check that the threads that the
sheet names, and those that `b` and `B` go to, have a `!` on the screen.

### Two feet are used only where they help
These things are proved:
- You get the setup for one foot if you allow only one, if you have a pedal for each different pick, or if
  no tie-up is found.
- On up to four shafts, the search is never cut short.

It's only tested that your own settings for feet and pedals are the ones used for that choice, and that
like picks take the same pedals, and never two where one would do. It's also only tested that "No tie-up
fits" is said only when it's true, and that a finished search leaves the fewest picks on two pedals. Tests
compare the search with trying every tie-up, on up to five shafts, and give it cloth that was woven with
two feet on up to 16. A script times it on drawings of 1,000 by 1,000, checks that it still finds tie-ups
when it's cut short, and weaves by their sheets.

### An edit does what it showed, and can be undone
These things are proved:
- There's a merge to suggest whenever there are two shafts or more. It frees one shaft, by making that
  shaft's ends like the end that it names. Taking it changes exactly the cells that it lists, and no
  other end, color or limit.
- A merge's counts of loose ends and picks are of just those that are woven in now and wouldn't be after it.
- Pressing a stamp gives the cells that were worked out for its preview, and changes no color or limit.
- Until you quit, every edit can be undone, and undo brings back exactly what you had. Redo brings back
  what was undone, until you make a new edit.

The previews on the screen are only tested. Tests compare the marks for a merge or a stamp, and the counts
of loose threads and of changes out of sight, with what Enter or Space then does. They check that the first
suggestion changes the fewest cells, and that the one on the screen is for the drawing as it is now. Where
a stamp lands, that each ready-made stamp repeats as its weave, painting, coloring and which key does what
are only tested too.

### You can read the screen
It's proved that the ten yarns are given ten different colors, among 16, among 256 and in 24-bit color.

It's only tested that the terminal is sent the same color for a yarn in the palette, the color bars and
the cloth, that the cloth preview is right with and without color, and that no words are cut off at 80 by 24.

### Your work isn't lost
These things are proved:
- A rescue only makes folders and new files, so it writes over nothing. The file that it names is one
  that it saved.
- Keeping an earlier copy only makes folders and new files too, and makes no second once one has been kept.

The rest is only tested, mostly on a simulated disk:
- A save that doesn't fail has the drawing in the file, and another's file is written over only by a
  Ctrl-S that answers the warning. Tests save many times in a session, beside another writer, with each of
  the disk's calls failing in turn, and through a power cut.
- The drawing as you opened it is kept before the first change is saved. Tests leave by each key and
  signal, fail each of the disk's calls, cut the power, and save from several windows at once.
- A window with no edits warns just while its file is another's, in every mode, and leaves it alone.
- A drawing is rescued when it has to be, and the rescue file holds it. Tests leave by each key and
  signal, and rescue several drawings at once on a failing disk. A script closes real terminals: eight at
  once, and one while the program is busy. It also sends signals during the last save.
