// The bare page. Everything is painted in squares, measured from the grid's top left corner.
import browser
import math { tau }
import random
import ../grid { Crease, PageSize }
import ../notation

pub const serif = `"Iowan Old Style", "Palatino Linotype", Palatino, Georgia, serif`

// The paper goes past the grid by a tenth of the grid's width, as board.css expects.
pub fn margin(size: PageSize) -> F64 { F64(size) / 10.0 }

pub fn width(size: PageSize) -> F64 { F64(size) + 2.0 * margin(size) }

// A line this wide looks the same on a page of any size.
pub fn hairline(size: PageSize) -> F64 { F64(size) / 600.0 }

// The shadow that the paper casts on the desk.
pub fn paint_shadow(pen: CanvasRenderingContext2D, x: F64, y: F64, across: F64, down: F64) {
  pen.save()
  pen.shadow_color = "rgb(0 0 0 / 0.65)"
  pen.shadow_blur = F64(pen.canvas.width) / 30.0
  pen.shadow_offset_y = F64(pen.canvas.width) / 100.0
  pen.fill_style = "#dcc28f"
  pen.fill_rect(x, y, across, down)
  pen.restore()
}

pub fn paint_vellum(pen: CanvasRenderingContext2D, size: PageSize) {
  middle = F64(size) / 2.0
  tone = pen.create_radial_gradient(middle, middle, middle * 0.5, middle, middle, middle * 1.75)
  tone.add_color_stop(0, "#f7edd3")
  tone.add_color_stop(0.65, "#f0e1bd")
  tone.add_color_stop(1, "#dcc28f")
  pen.fill_style = tone
  pen.fill_rect(-margin(size), -margin(size), width(size), width(size))
  paint_flecks(pen, size)
}

// The seed is fixed, so that the flecks stay still from one frame to the next.
fn paint_flecks(pen: CanvasRenderingContext2D, size: PageSize) {
  var rng = random.new(size)
  inset = margin(size) * 0.85
  span = F64(size) + 2.0 * inset
  pen.fill_style = "rgb(130 90 40 / 0.08)"
  for _ in 0..400 {
    (x, y) = (rng.float() * span - inset, rng.float() * span - inset)
    length = hairline(size) * (0.5 + 4.0 * rng.float() * rng.float())
    pen.begin_path()
    pen.ellipse(x, y, length, hairline(size) * 0.6, rng.float() * tau, 0, tau)
    pen.fill()
  }
}

pub fn paint_ruling(pen: CanvasRenderingContext2D, size: PageSize) {
  pen.begin_path()
  pen.rect(0, 0, size, size)
  for crease in grid.creases(size) { trace_crease(pen, crease, size, overshoot: 0.0) }
  pen.stroke_style = "rgb(140 95 50 / 0.28)"
  pen.line_width = hairline(size)
  pen.stroke()

  pen.fill_style = "#8a6a42"
  beyond = F64(size) + margin(size) / 2.0
  for at in 0..size {
    write(pen, notation.column_name(at), F64(at) + 0.5, beyond, margin(size) * 0.33)
    write(pen, "{at + 1}", beyond, F64(at) + 0.5, margin(size) * 0.33)
  }
}

// Paper remembers where it has been folded.
pub fn paint_old_crease(pen: CanvasRenderingContext2D, crease: Crease, size: PageSize) {
  pen.begin_path()
  trace_crease(pen, crease, size, overshoot: margin(size))
  pen.stroke_style = "rgb(120 80 35 / 0.045)"
  for breadth in [16.0, 8.0, 3.0, 1.5] {
    pen.line_width = breadth * hairline(size)
    pen.stroke()
  }
}

pub fn trace_crease(pen: CanvasRenderingContext2D, crease: Crease, size: PageSize, overshoot: F64) {
  (from, to) = (-overshoot, F64(size) + overshoot)
  if crease.direction == :vertical {
    pen.move_to(crease.line, from)
    pen.line_to(crease.line, to)
  } else {
    pen.move_to(from, crease.line)
    pen.line_to(to, crease.line)
  }
}

// Browsers set tiny fonts badly, so the text is set large and then scaled down.
pub fn write(pen: CanvasRenderingContext2D, text: Str, x: F64, y: F64, height: F64) {
  pen.save()
  pen.translate(x, y)
  pen.scale(height / 100.0, height / 100.0)
  pen.font = "600 100px {serif}"
  pen.text_align = :center
  pen.fill_text(text, 0, 34)
  pen.restore()
}
