// A finished ornament, in color. One that was finished in par gets gold leaf too.
import browser
import math { pi, tau }
import ../grid { PageSize, Square }
import ../sheet { Sheet }
import ./marks { Shape }
import ./paper

// The color spreads from the middle of the page as `progress` goes from 0 to 1.
pub data Illumination { is_gilded: Bool, progress: F64 = 1.0 }

table Pigment | light: Str | deep: Str {
  vermilion   | "#d8452b"  | "#962012"
  lapis       | "#3463cf"  | "#182f80"
  verdigris   | "#2f9670"  | "#14573f"
}

pub fn paint(pen: CanvasRenderingContext2D, ornament: Sheet, stage: Illumination) {
  size = ornament.size
  paint_border(pen, size, stage)
  for square in ornament.inked_squares() {
    distance = distance_from_middle(square, size)
    arrival = (3.0 * stage.progress - 2.0 * distance / (0.71 * F64(size))).clamp(0.0, 1.0)
    marks.at_square(pen, square, () => {
      // A jewel comes to rest a little smaller than its square, to leave room for its rim.
      swell = 0.94 + 0.24 * (pi * arrival).sin()
      pen.scale(swell, swell)
      pen.global_alpha = arrival
      paint_jewel(pen, marks.shape_in(ornament, square), pigment_at(distance), stage.is_gilded)
    })
  }
}

fn distance_from_middle(square: Square, size: PageSize) -> F64 {
  middle = F64(size - 1) / 2.0
  (F64(square.column) - middle).hypot(F64(square.row) - middle)
}

// The pigments go in rings, so the coloring is as symmetrical as the ornament.
fn pigment_at(distance: F64) -> Pigment {
  Pigment.all[(distance * 1.25).floor().to_int_clamped(0, 99) % Pigment.all.size]
}

fn paint_jewel(pen: CanvasRenderingContext2D, shape: Shape, pigment: Pigment, is_gilded: Bool) {
  color = pen.create_radial_gradient(0, 0, 0.1, 0, 0, 0.7)
  color.add_color_stop(0, pigment.light)
  color.add_color_stop(1, pigment.deep)
  marks.trace(pen, shape)
  pen.fill_style = color
  pen.fill()
  pen.stroke_style = "#3d2712"
  pen.line_width = if is_gilded { 0.115 } else { 0.04 }
  pen.stroke()
  if is_gilded {
    pen.stroke_style = gold_leaf(pen, -0.5, 0.5)
    pen.line_width = 0.085
    pen.stroke()
  }

  pen.fill_style = if is_gilded { "#ffe9a8" } else { "rgb(255 248 230 / 0.6)" }
  marks.paint_fleuron(pen)
}

// Bands of light and shade, along the diagonal from (from, from) to (to, to).
fn gold_leaf(pen: CanvasRenderingContext2D, from: F64, to: F64) -> CanvasGradient {
  gold = pen.create_linear_gradient(from, from, to, to)
  for at, color in ["#c8922a", "#fbe79a", "#d9a531", "#f6d873", "#b9821f"] {
    gold.add_color_stop(F64(at) / 4.0, color)
  }

  gold
}

// A vine grows along each margin, from both of its corners.
fn paint_border(pen: CanvasRenderingContext2D, size: PageSize, stage: Illumination) {
  pen.save()
  pen.translate(F64(size) / 2.0, F64(size) / 2.0)

  // The border is drawn in margins, so the grid ends 5 from the middle and the paper ends at 6.
  pen.scale(paper.margin(size), paper.margin(size))
  pen.global_alpha = min(2.0 * stage.progress, 1.0)
  pen.line_width = if stage.is_gilded { 0.07 } else { 0.025 }
  if stage.is_gilded {
    pen.stroke_style = gold_leaf(pen, -5.0, 5.0)
  } else {
    pen.stroke_style = "#7a5730"
  }

  pen.stroke_rect(-5.14, -5.14, 10.28, 10.28)
  for _ in 0..4 {
    pen.rotate(tau / 4.0)
    for _ in 0..2 {
      pen.scale(-1, 1)
      paint_vine(pen, stage)
    }
  }

  pen.restore()
}

const vine_waves = 8

fn paint_vine(pen: CanvasRenderingContext2D, stage: Illumination) {
  middle = -5.56
  length = -middle / F64(vine_waves)
  pen.stroke_style = "#5d4a22"
  pen.line_width = 0.025
  for wave in 0..vine_waves {
    if F64(wave) >= stage.progress * F64(vine_waves) { break }
    x = middle + F64(wave) * length
    side = if wave % 2 == 0 { -1.0 } else { 1.0 }
    pen.begin_path()
    pen.move_to(x, middle)
    pen.quadratic_curve_to(x + length / 2.0, middle + 0.42 * side, x + length, middle)
    pen.quadratic_curve_to(
      x + length * 0.8,
      middle - 0.05 * side,
      x + length * 0.6,
      middle - 0.08 * side,
    )
    pen.stroke()
    pen.begin_path()
    pen.ellipse(x + length * 0.5, middle - 0.11 * side, 0.17, 0.085, 0.45 * side, 0, tau)
    pen.fill_style = if stage.is_gilded { "#dcaa35" } else { "#7f9a62" }
    pen.fill()
    pen.stroke()
    pen.fill_style = Pigment.all[wave % 2].light
    marks.paint_dot(pen, x + length, middle + 0.24 * side, 0.055)
  }
}
