// Shows what a move would do, before it's made.
import browser
import ../grid { Crease, PageSize }
import ../sheet { Move, Sheet }
import ./marks
import ./paper

pub fn paint(pen: CanvasRenderingContext2D, now: Sheet, pattern: Sheet?, move: Move) {
  if move is :fold(crease) { paint_crease(pen, crease, now.size) }
  next = now.after(move)
  ornament = pattern else next
  for square in next.inked_squares() {
    if now.has_ink(square) { continue }
    marks.at_square(pen, square, () => {
      if ornament.has_ink(square) {
        marks.trace(pen, marks.shape_in(ornament, square))
        pen.fill_style = "rgb(45 85 185 / 0.45)"
        pen.fill()
      } else {
        paint_cross(pen)
      }
    })
  }
}

fn paint_crease(pen: CanvasRenderingContext2D, crease: Crease, size: PageSize) {
  hairline = paper.hairline(size)
  pen.save()
  pen.begin_path()
  paper.trace_crease(pen, crease, size, overshoot: paper.margin(size))
  pen.set_line_dash([10.0 * hairline, 7.0 * hairline])
  pen.stroke_style = "#7c2f1c"
  pen.line_width = 3.0 * hairline
  pen.stroke()
  pen.restore()
}

fn paint_cross(pen: CanvasRenderingContext2D) {
  pen.begin_path()
  for side in [-0.18, 0.18] {
    pen.move_to(side, -0.18)
    pen.line_to(-side, 0.18)
  }

  pen.stroke_style = "#b3261e"
  pen.line_width = 0.07
  pen.line_cap = :round
  pen.stroke()
}
