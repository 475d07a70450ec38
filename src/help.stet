// The list of keys and signs, which fits a screen of 80 by 24 and leaves the top line free for
// the warning that the drawing isn't saved.
import extra/term_ui as ui

const page = """
  Move    arrows or h j k l; Home End PgUp PgDn go by 10
  Paint   Space flips a cell; Shift with a move drags the paint along
          u undoes, U redoes
  Size    e adds an end, E removes it; p adds a pick, P removes it
  Stamp   s holds a stamp; v selects a block to make your own
          With a stamp in hand:  Tab motif   m mirror   r repeat
            Space press it   x y flip it   o swap over and under
            e p grow the drawing by one stamp's ends or picks
  Loom    - + shafts  [ ] pedals  < > longest float  m suggests merges
          f switches between one foot and two feet on the pedals
          d switches between pedals that raise and pedals that lower
  Find    the next:  n long float   b end with a !   B pick with a !
  Cloth   c colors the threads; w fills the screen with cloth
  Print   i shows the instructions; to print them: loom --print FILE
  Leave   Esc goes back, q quits. The drawing is saved as you go.
  ██      the end (lengthwise) passes over the pick (crosswise)
  ││ ──   a float that's too long, on the face or the back
  !       a thread that the loom has no shaft or pedal for
  The threading is below the drawing, the pedaling is to its right,
  and the tie-up is in the corner between them.
  """

// The list covers the line that has the notice, so its title repeats that.
pub fn show(edit is_open: Bool, notice: Text?) {
  var title = "Keys (Esc closes this)"
  if notice is some(words) { title.add("  {words}") }
  ui.dialog("help", title, width: :fixed(74), () => {
    for line in page.lines() { ui.label(line) }
    if ui.is_pressed(:escape) or ui.is_pressed(:char('?')) or ui.is_pressed(:char('q')) {
      is_open = false
    }
  })
}
