# Notes

A lengthwise thread is an *end*, and is a column of the drawing. A crosswise thread is a *pick*, and
is a row. A *float* is a stretch where a thread passes others without being woven in. A *lift* is the
set of shafts that a pick's pedals move: up for a *rising shed*, and down for a *sinking shed*.

## Rules that must always hold
1. If I thread, tie and pedal the loom as printed or as charted, with one foot or two, and with pedals
   that raise or lower, I get exactly the cloth that I drew.
2. Two ends share a shaft just when their columns are the same, two picks take the same pedals just
   when they have the same shafts up, no two pedals are tied alike, and no shaft or pedal is left idle.
3. Every float that's longer than I allow is flagged, even where it runs across the edge of the
   repeat, and nothing else is.
4. A suggested merge shows me every cell that it would change, changes no other, and frees a shaft.
5. A stamp paints just what its preview showed.
6. I don't lose my work: I can undo any edit, what I saved comes back the same, and a file that
   isn't my drawing is never written over unasked.
7. However I leave, my edited drawing is in my file or in a rescue file, so long as either can be
   written.
8. A rescue or an earlier copy never writes over any file, even if two windows make one at once.
9. The instructions name, and `b` and `B` visit, just the threads that have a `!`.
10. I'm never told that no tie-up fits when one does.
11. The same drawing and loom always get the same setup, on screen and printed, whatever edits led
    there and however busy the computer is.
12. `d` never changes my drawing or its threading, and pressing it twice brings back the same instructions.
13. After any session in which I've changed a drawing, I can get it back as I opened it, so long as a
    copy can be written.
14. No words are cut off at 80 by 24.
15. Two different yarns never share a color on a terminal of 16 colors or more.

## Other rules
- A pedal moves the shafts that it's tied to, and two pedals move every shaft that's tied to either. Shafts
  are numbered as their columns first appear from the left, and pedals as they're first pressed from
  the top. If a pick brings in two, their lists of shafts go in dictionary order: 1, 4 before 2.
- While painting, `d` switches between pedals that raise and pedals that lower. That's one of the loom's
  limits, so it's saved and can be undone. New drawings and older files have pedals that raise.
- A pedal that lowers is tied to the shafts that it would otherwise leave down, unless two feet are needed.
  The instructions say "lower" and "lowers", and the chart's corner marks the same shafts. A solid cell of
  the drawing is an end on top either way. Every mode says "Pedals lower the shafts." above the keys, and
  so does the title of the list of keys.
- Where two feet are needed, `d` may change the pedaling, the number of pedals and whether a tie-up fits.
- While painting, `f` switches between one foot and two. That's one of the loom's limits, so it's saved
  and can be undone. New drawings and older files have one foot.
- Each pick takes one pedal, unless two feet are allowed and the loom lacks a pedal for each lift. Then
  the program searches for the tie-up within the loom's pedals that leaves the fewest picks taking two,
  whether or not the shafts fit. A pick never takes two where one of the pedals would do.
- If a tie-up is found, every count of pedals is that tie-up's, and no pick has a `!`. Two pedals are
  written as `3+4`, lower first. The instructions count the picks that take two, and have fewer than 12
  picks to a line if that's needed to keep within 78 characters.
- The tie-up isn't saved, so a later release may choose another for the same drawing.
- If no tie-up is found, the setup, the `!` marks and the warnings are those for one foot. The screen and
  the instructions say whether none fits, or the search was cut short. On up to four shafts it never is.
- With two feet, a line above the keys says so in every mode. With one foot and too many pedals, the
  line about the cursor offers `f`.
- A pick that moves no shaft gets a pedal that's tied to nothing. It's always flagged, as it's never
  woven in.
- Floats on the back of the cloth count too. The weaver sets the longest float, and it starts at 5.
- A new loom has 4 shafts and 6 pedals. A drawing that needs more is still set up in full, and its
  instructions begin with a warning.
- The `!` goes to the threads of the least used shafts or pedals, and to the later ones in a tie.
  The instructions list them in rising order below each warning, in lines of at most 78 characters.
- While painting, `b` goes right to the next end with a `!`, on the same pick, and `B` goes down to the
  next such pick, on the same end. Both go round the edge, and do nothing if there's no such thread.
- A merge makes all of the ends on one shaft like those of another, and changes no color or limit.
  Each shaft is offered its nearest, with all ties. Suggestions keep coming until the shafts fit the
  loom.
- A suggestion counts the threads that are woven in now and would never be after it, as in "Would never be
  woven in: 2 ends, 3 picks." With none, it says nothing of this. It keeps its place, and can still be taken.
- A mirrored stamp doesn't double the thread that it turns on. A single stamp carries on over the edge
  of the drawing, and is cut off where it would meet itself. Repeats spread both ways from the cursor,
  with a warning if they don't come out even.
- The rosepath stamp is a whole repeat of 8 by 8, threaded and pedaled 1 2 3 4 1 4 3 2.
- A yarn has the same color in the palette, the chart's color bars and the cloth. With 256 colors or 16, it's
  as near its name as rule 15 allows. With 16, natural is white, gold is bright yellow, walnut is dark
  yellow, rose is bright magenta, sky is bright cyan and charcoal is dark gray.
- Without color, the cloth preview has ink just where an end is on top, whatever the yarns' colors.
- If the repeat is larger than the cloth preview, the preview keeps the cursor in its middle. The
  cursor also moves while the cloth fills the screen.
- A drawing has at least one end and one pick, and no largest size. Undo lasts for the session.
- Changes are saved every second, at Ctrl-Z, and on leaving. A new file isn't made until something is
  changed, or Ctrl-S is pressed.
- Until something has been edited, the file is checked every second. While it holds other bytes than were
  opened or saved, or a folder is in its place, every mode says "Something else has changed the file. Open
  it again to see the change." That includes a new file that something else makes first. The window keeps
  its drawing, Ctrl-S does nothing, and leaving writes nothing and is no failure. The warning goes if the
  file is put back or removed, and stays as it was while the file can't be read.
- Once something has been edited, the file is checked every second, and on leaving. If it has gone,
  it's made again. If something else has changed it, saving stops until Ctrl-S writes over it.
  Ctrl-S does that only while the warning offers it. With no warning, it just saves at once.
- A save that fails is tried again every second, even if the edit has since been undone.
- If the save on leaving fails, the drawing goes in a new file in `$HOME/loom-rescued`, which is made
  only then, along with the home folder if that's missing. Its name is the file's own after the lowest
  free number, as in `1-scarf.json`. The "Not saved" warning names the folder, and the message on
  leaving gives the path. If the rescue fails too, or HOME isn't set, the drawing is printed instead.
  Either way the exit code is 1, unless a signal ended the session.
- A rescue is named as `1-drawing.json` if the file's own name is too long to take a number, or its path
  ends in no name. It skips a number that another window has been writing for two seconds.
- Before a session first tries to save a change to a file that it opened, the file as it was opened is
  copied, byte for byte, to `$HOME/loom-earlier`, which is made only then. That's so even if the save
  then fails or is refused. The copy is named as a rescue is, and the message on leaving gives its path.
  A new file, a Ctrl-S with nothing edited, and an edit that's undone before it's saved make none.
- A copy that fails doesn't stop the save or change the exit code. It's tried again at each later save and
  on leaving, and if there's still none, the message says so. A session makes one copy, though a disk that
  fails just as that gets its name may leave a second.
- After a signal, the keys already read are handled, and then the drawing is saved. The program has ten
  minutes for that. Once it has left the screen, further signals that ask it to stop are ignored.
- Saves take turns with other `loom` windows, and with no other program.
