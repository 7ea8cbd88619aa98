// The page in the middle of a fold. A canvas has no perspective, so the part that's lifted is
// painted as many thin strips, each a little larger the nearer it is to the eye.
import browser
import math { pi }
import ../grid { Crease, PageSize }
import ./paper

const strip_count = 60

// The eye's height over the desk, in widths of the page. From any lower, the flap would reach past
// the edge of the canvas.
const eye_height = 3.6

// `face` is a picture of the flat page. `angle` goes from 0, when it's open, to pi, when it's shut.
pub fn paint(
  pen: CanvasRenderingContext2D,
  face: HTMLCanvasElement,
  size: PageSize,
  crease: Crease,
  angle: F64,
) {
  // The smaller side is the one that's lifted.
  outward = if 2 * crease.line <= size { -1.0 } else { 1.0 }
  length = F64(min(crease.line, size - crease.line)) + paper.margin(size)
  fold = Fold { face, size, crease, angle, outward, length }

  pen.save()

  // From here on, x goes across the crease and y goes along it, whichever way the crease runs.
  if crease.direction == :horizontal { swap_axes(pen) }
  fold.paint_base(pen)
  for strip in 0..strip_count { fold.paint_strip(pen, strip) }
  fold.paint_light(pen)
  pen.restore()
}

data Fold {
  face: HTMLCanvasElement,
  size: PageSize,
  crease: Crease,
  angle: F64,
  outward: F64,
  length: F64,
}

fn swap_axes(pen: CanvasRenderingContext2D) { pen.transform(0, 1, 1, 0, 0, 0) }

// The part that stays on the desk, with the flap's shadow on it.
fn Fold.paint_base(self, pen: CanvasRenderingContext2D) {
  line = F64(@crease.line)
  far_edge = line - @outward * (paper.width(@size) - @length)
  band = Band { x: min(line, far_edge), width: (far_edge - line).abs() }
  (top, height) = (-paper.margin(@size), paper.width(@size))
  paper.paint_shadow(pen, band.x, top, band.width, height)
  @copy_band(pen, band, band, 1.0)

  reach = @length * max(0.6 * @angle.sin() - @angle.cos(), 0.01)
  shadow = pen.create_linear_gradient(line, 0, line - @outward * reach, 0)
  shadow.add_color_stop(0, "rgb(40 20 5 / 0.5)")
  shadow.add_color_stop(1, "rgb(40 20 5 / 0)")
  pen.fill_style = shadow
  pen.fill_rect(band.x, top, band.width, height)
}

// A band of the page that runs the whole length of the crease.
data Band { x: F64, width: F64 }

fn Fold.paint_strip(self, pen: CanvasRenderingContext2D, strip: Int) {
  step = @length / F64(strip_count)
  (near, far) = (F64(strip) * step, F64(strip + 1) * step)
  from = Band { x: F64(@crease.line) + min(@outward * near, @outward * far), width: step }

  // Each strip overlaps the next a little, so that no seams show.
  (a, b) = (@seen_at(near), @seen_at(far))
  to = Band { x: min(a, b), width: (b - a).abs() + paper.hairline(@size) }
  pen.save()
  if @shows_back() {
    pen.translate(2.0 * to.x + to.width, 0)
    pen.scale(-1, 1)
  }

  @copy_band(pen, from, to, @zoom_at(near))
  pen.restore()
}

fn Fold.copy_band(self, pen: CanvasRenderingContext2D, from: Band, to: Band, zoom: F64) {
  pixels = F64(@face.width)
  scale = pixels / paper.width(@size)
  (start, breadth) = ((from.x + paper.margin(@size)) * scale, from.width * scale)
  height = paper.width(@size) * zoom
  top = (F64(@size) - height) / 2.0
  if @crease.direction == :vertical {
    pen.draw_image(@face, start, 0, breadth, pixels, to.x, top, to.width, height)
  } else {
    // The picture itself isn't turned, so the axes go back while it's copied.
    swap_axes(pen)
    pen.draw_image(@face, 0, start, pixels, breadth, top, to.x, height, to.width)
    swap_axes(pen)
  }
}

// Shades the flap as it tilts. On its back, the ink only shows faintly through the paper.
fn Fold.paint_light(self, pen: CanvasRenderingContext2D) {
  middle = F64(@size) / 2.0
  (line, edge) = (F64(@crease.line), @seen_at(@length))
  (near, far) = (paper.width(@size) / 2.0, paper.width(@size) / 2.0 * @zoom_at(@length))
  pen.begin_path()
  pen.move_to(line, middle - near)
  pen.line_to(edge, middle - far)
  pen.line_to(edge, middle + far)
  pen.line_to(line, middle + near)
  if @shows_back() {
    pen.fill_style = "rgb(233 214 172 / 0.87)"
    pen.fill()
  }

  pen.fill_style = "rgb(60 35 10 / {0.3 * @angle.sin()})"
  pen.fill()
  pen.stroke_style = "rgb(110 75 35 / 0.6)"
  pen.line_width = 1.5 * paper.hairline(@size)
  pen.stroke()
}

fn Fold.shows_back(self) -> Bool { (@seen_at(@length) - F64(@crease.line)) * @outward < 0.0 }

// How much larger the flap looks at this distance from the crease.
fn Fold.zoom_at(self, distance: F64) -> F64 {
  eye = eye_height * paper.width(@size)
  eye / (eye - distance * @angle.sin())
}

fn Fold.seen_at(self, distance: F64) -> F64 {
  F64(@crease.line) + @outward * distance * @angle.cos() * @zoom_at(distance)
}

// The page swings shut, is pressed for a moment, and swings open again as `progress` goes to 1.
pub fn angle_at(progress: F64) -> F64 {
  swing = min(min(progress, 1.0 - progress) / 0.44, 1.0)
  pi * swing * swing * (3.0 - 2.0 * swing)
}
