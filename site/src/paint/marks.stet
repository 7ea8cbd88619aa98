// What a square can hold. Each of these paints one square whose center is at the origin.
import browser
import math { tau }
import ../grid { Square }
import ../sheet { Freshness, Sheet, Wetness }
import ./paper

// The radius of each corner of a mark, clockwise from the top left.
pub data Shape { corners: [F64; 4] }

// A corner is rounded unless another mark meets it there. That turns a lone square into a drop, and
// a diagonal into a chain of leaves.
pub fn shape_in(ornament: Sheet, square: Square) -> Shape {
  Shape {
    corners: [
      corner(ornament, square, -1, -1),
      corner(ornament, square, 1, -1),
      corner(ornament, square, 1, 1),
      corner(ornament, square, -1, 1),
    ],
  }
}

fn corner(ornament: Sheet, square: Square, across: Int, down: Int) -> F64 {
  neighbors = [square.shifted(across, 0), square.shifted(0, down), square.shifted(across, down)]
  is_met = neighbors.any(neighbor => neighbor is some(it) and ornament.has_ink(it))
  if is_met { 0.03 } else { 0.72 }
}

pub fn trace(pen: CanvasRenderingContext2D, shape: Shape) {
  pen.begin_path()
  pen.round_rect(-0.475, -0.475, 0.95, 0.95, shape.corners)
}

// A square of the pattern that's waiting for ink.
pub fn paint_outline(pen: CanvasRenderingContext2D, shape: Shape) {
  trace(pen, shape)
  pen.fill_style = "#e6cb98"
  pen.fill()
  pen.stroke_style = "#a5713a"
  pen.line_width = 0.022
  pen.stroke()
  pen.fill_style = "rgb(165 113 58 / 0.3)"
  paint_fleuron(pen)
}

// A small flower, in the pen's fill.
pub fn paint_fleuron(pen: CanvasRenderingContext2D) {
  pen.save()
  paint_dot(pen, 0.0, 0.0, 0.035)
  for _ in 0..4 {
    pen.rotate(tau / 4.0)
    pen.begin_path()
    pen.move_to(0.05, 0)
    pen.quadratic_curve_to(0.16, -0.1, 0.28, 0)
    pen.quadratic_curve_to(0.16, 0.1, 0.05, 0)
    pen.fill()
    paint_dot(pen, 0.135, 0.135, 0.026)
  }

  pen.restore()
}

// Wet ink is a glossy blue that dulls with each move, and dry ink is a flat brown.
pub fn paint_ink(pen: CanvasRenderingContext2D, shape: Shape, wetness: Wetness, fresh: Freshness) {
  trace(pen, shape)
  if wetness == 0 {
    pen.fill_style = "#4b3526"
    pen.fill()
    pen.fill_style = "rgb(240 220 180 / 0.22)"
    paint_fleuron(pen)
    return
  }

  gloss = F64(wetness) / F64(fresh)
  pool = pen.create_radial_gradient(-0.12, -0.15, 0.05, 0, 0, 0.65)
  pool.add_color_stop(0, "hsl(222 {30.0 + 45.0 * gloss}% {32.0 + 16.0 * gloss}%)")
  pool.add_color_stop(1, "hsl(228 {30.0 + 45.0 * gloss}% 19%)")
  pen.fill_style = pool
  pen.fill()
  paint_glint(pen, gloss)
  paint_wetness(pen, wetness)
}

fn paint_glint(pen: CanvasRenderingContext2D, gloss: F64) {
  pen.begin_path()
  pen.arc(0, 0, 0.33, tau * (0.625 - 0.08 * gloss), tau * (0.625 + 0.08 * gloss))
  pen.stroke_style = "rgb(255 255 255 / {0.2 + 0.45 * gloss})"
  pen.line_width = 0.05
  pen.line_cap = :round
  pen.stroke()
}

fn paint_wetness(pen: CanvasRenderingContext2D, wetness: Wetness) {
  pen.fill_style = "#fff8e6"
  paper.write(pen, "{wetness}", 0.0, 0.0, 0.42)
}

// Ink outside the pattern is a red splash. It prints like any other, so it shows its wetness too.
pub fn paint_blot(pen: CanvasRenderingContext2D, square: Square, wetness: Wetness) {
  pen.fill_style = "#b3261e"
  paint_dot(pen, 0.0, 0.0, 0.33)
  for spur in 0..9 {
    angle = F64(spur) * 2.4 + F64(square.column * 3 + square.row)
    reach = 0.26 + 0.022 * F64(spur)
    paint_dot(pen, reach * angle.cos(), reach * angle.sin(), 0.13 - 0.012 * F64(spur))
  }

  if wetness > 0 { paint_wetness(pen, wetness) }
}

pub fn paint_dot(pen: CanvasRenderingContext2D, x: F64, y: F64, radius: F64) {
  pen.begin_path()
  pen.arc(x, y, radius, 0, tau)
  pen.fill()
}

pub fn at_square(pen: CanvasRenderingContext2D, square: Square, paint: fn()) {
  pen.save()
  pen.translate(F64(square.column) + 0.5, F64(square.row) + 0.5)
  paint()
  pen.restore()
}
