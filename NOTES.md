# Notes

README.md explains the weaving words.

## Rules that must always hold
1. If I thread, tie and pedal the loom as printed or as charted, with one foot or two, and with pedals
   that raise or lower, I get exactly the cloth that I drew.
2. Two ends share a shaft just when their columns are the same, two picks take the same pedals just
   when they have the same shafts up, no two pedals are tied alike, and no shaft or pedal is left idle.
3. Every float that's longer than I allow is flagged, even where it runs across the edge of the
   repeat, and nothing else is.
4. A suggested merge shows me every cell that it would change, changes no other, and frees a shaft.
5. A stamp paints just what its preview showed.
6. I don't lose my work: I can undo any edit, what I saved comes back the same, and a file that
   isn't my drawing is never written over unasked.
7. However I leave, my edited drawing is in my file or in a rescue file, so long as either can be
   written.
8. A rescue or an earlier copy never writes over any file, even if two windows make one at once.
9. The instructions name, and `b` and `B` visit, just the threads that have a `!`.
10. I'm never told that no tie-up fits when one does.
11. The same drawing and loom always get the same setup, on screen and printed, whatever edits led
    there and however busy the computer is.
12. `d` never changes my drawing or its threading, and pressing it twice brings back the same instructions.
13. After any session in which I've changed a drawing, I can get it back as I opened it, so long as a
    copy can be written.
14. No words are cut off at 80 by 24.
15. Two different yarns never share a color on a terminal of 16 colors or more.

## Other rules
These are the ones that neither SPEC.md nor README.md gives.

### The setup and the sheet
- A new drawing has 4 shafts, 6 pedals, a longest float of 5, one foot and pedals that raise. A file that
  leaves out a limit gets the same.
- A drawing has at least one end and one pick, and no largest size. One that needs more than the loom has
  is still set up in full, and its sheet begins with a warning.
- Two pedals move every shaft that's tied to either, and are written lower first. A pick that moves no
  shaft gets a pedal that's tied to nothing.
- Shafts are numbered as their columns first appear from the left, and pedals as they're first pressed
  from the top. If a pick brings in two, their lists of shafts go in dictionary order: 1, 4 before 2.
- The search for two feet is made whether or not the shafts fit. If it finds a tie-up, every count of
  pedals is that tie-up's, and no pick has a `!`. If not, the marks and warnings are those for one foot.
- The sheet counts the picks that take two pedals, and then has fewer than 12 picks to a line if that's
  needed to keep within 78 characters.
- Among equally used shafts or pedals, the later ones get the `!`. The sheet lists their threads below
  each warning, in lines of at most 78 characters.

### Editing
- While painting, `b` goes right and `B` goes down. Both go round the edge, and do nothing if no such
  thread has a `!`.
- Each shaft is offered a merge with its nearest, with all ties. Suggestions keep coming until the shafts
  fit the loom.
- A suggestion that would leave threads loose says so, as in "Would never be woven in: 2 ends, 3 picks."
  With none, it says nothing of this. It keeps its place, and can still be taken.
- A mirrored stamp doesn't double the thread that it turns on. A single stamp carries on over the edge
  of the drawing, and is cut off where it would meet itself. Repeats spread both ways from the cursor,
  with a warning if they don't come out even.
- The rosepath stamp is a whole repeat of 8 by 8, threaded and pedaled 1 2 3 4 1 4 3 2.

### The screen
- Above the keys, every mode says if two feet are allowed, and says "Pedals lower the shafts." if they do.
  The title of the list of keys repeats the second. With one foot and too many pedals, the line about the
  cursor offers `f`.
- With 256 colors or 16, a yarn is as near its name as rule 15 allows. With 16, natural is white, gold is
  bright yellow, walnut is dark yellow, rose is bright magenta, sky is bright cyan and charcoal is dark gray.
- Without color, the cloth preview has ink just where an end is on top, whatever the yarns' colors.
- If the repeat is larger than the cloth preview, the preview keeps the cursor in its middle. The
  cursor also moves while the cloth fills the screen.

### Saving
- Changes are saved every second, at Ctrl-Z, and on leaving. A new file isn't made until something is
  changed, or Ctrl-S is pressed. A save that fails is tried again every second, even if the edit has since
  been undone.
- Saves take turns with other `loom` windows, and with no other program.
- The file is checked every second, and on leaving. It's another's while it holds other bytes than were
  opened or saved, or a folder is in its place. That includes a new file that something else makes first.
- While it's another's and nothing has been edited, every mode says "Something else has changed the file.
  Open it again to see the change." Ctrl-S does nothing, and leaving writes nothing and is no failure. The
  warning goes if the file is put back or removed, and stays as it was while the file can't be read.
- Once something has been edited, a file that has gone is made again. If it's another's, saving stops until
  Ctrl-S writes over it. Ctrl-S does that only while the warning offers it. With no warning, it just saves
  at once.
- After a signal, the keys already read are handled, and then the drawing is saved. The program has ten
  minutes for that. Once it has left the screen, further signals that ask it to stop are ignored.

### Rescues and earlier copies
- The folder for either is made only when it's needed, along with the home folder if that's missing.
- Either is named as `1-drawing.json` if the file's own name is too long to take a number, or its path
  ends in no name. It skips a number that another window has been writing for two seconds.
- The "Not saved" warning names the folder for rescues. If the save on leaving fails, the exit code is 1,
  whether the drawing is rescued or printed, unless a signal ended the session.
- An earlier copy is the file as it was opened, byte for byte. It's made before the first try at saving a
  change, even if that then fails or is refused. A Ctrl-S with nothing edited, and an edit that's undone
  before it's saved, make none.
- A copy that fails doesn't change the exit code, and is tried again at each later save and on leaving. A
  session makes one copy, though a disk that fails just as that gets its name may leave a second.
