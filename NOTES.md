# Notes

A lengthwise thread is an *end*, and is a column of the drawing. A crosswise thread is a *pick*, and
is a row. A *float* is a stretch where a thread passes others without being woven in.

## Open questions
- May the program write a second file, to rescue a drawing? One that can't be saved on leaving is
  printed, so it's lost if she leaves by closing the terminal. That's an exception to rule 6. A rescue
  file would often keep it, but the program may now touch only the file that she names.
- Is it enough to take turns with other `loom` windows? Any other program's change is written over if it
  lands in the instant between a save's check and its write. That's the other exception to rule 6.
  Saving each version under a new name would avoid it.
- Should the threads that the loom has no shaft or pedal for be listed? They get a `!` on the chart, so
  in a large drawing she scrolls to find them. A key could go to each, or the sheet could name them.
- Does a float on the back of the cloth count as passing "over" other threads? It snags just the
  same, so floats on both faces are flagged.
- How many threads are "too many"? The weaver sets the longest float that she allows. It starts at 5.
- Does a pick that raises no shaft need a pedal? It gets one that's tied to nothing, so that every
  pick has its place in the pedaling. Such a pick is always flagged, as it's never woven in.

## Rules that must always hold
1. If I thread and pedal the loom as printed, I get exactly the cloth that I drew.
2. Two ends share a shaft just when their columns are the same, two picks share a pedal just when
   they raise the same shafts, and no shaft or pedal is left idle.
3. Every float that's longer than I allow is flagged, even where it runs across the edge of the
   repeat, and nothing else is.
4. A suggested merge shows me every cell that it would change, changes no other, and frees a shaft.
5. A stamp paints just what its preview showed.
6. I don't lose my work: I can undo any edit, what I saved comes back the same, and a file that
   isn't my drawing is never written over unasked.

## Other rules
- Pedals raise shafts (a rising shed), and each pick takes one pedal. Shafts are numbered as their
  columns first appear from the left, and pedals as their rows first appear from the top.
- A new loom has 4 shafts and 6 pedals. A drawing that needs more is still set up in full, and its
  instructions begin with a warning.
- The `!` goes to the threads of the least used shafts or pedals, and to the later ones in a tie.
- A merge makes all of the ends on one shaft like those of another, and changes no color or limit.
  Each shaft is offered its nearest, with all ties. Suggestions keep coming until the shafts fit the
  loom.
- A mirrored stamp doesn't double the thread that it turns on. A single stamp carries on over the edge
  of the drawing, and is cut off where it would meet itself. Repeats spread both ways from the cursor,
  with a warning if they don't come out even.
- If the repeat is larger than the cloth preview, the preview keeps the cursor in its middle. The
  cursor also moves while the cloth fills the screen.
- A drawing has at least one end and one pick, and no largest size. Undo lasts for the session.
- Changes are saved every second, at Ctrl-Z, and on leaving. A new file isn't made until something is
  changed, or Ctrl-S is pressed.
- Once something has been edited, the file is checked every second, and on leaving. If it has gone,
  it's made again. If something else has changed it, saving stops until Ctrl-S writes over it.
  Ctrl-S does that only while the warning offers it. At other times it just saves at once.
- A save that fails is tried again every second, even if the edit has since been undone. A drawing
  that still can't be saved on leaving is printed instead, and the exit code is 1.
