// Paints the whole page.
import browser
import ../grid { Crease, PageSize, Square }
import ../sheet { Move, Sheet }
import ./flap
import ./illumination { Illumination }
import ./marks
import ./paper
import ./preview

// All that's needed to paint one frame. With no pattern, ink is welcome anywhere.
pub data Scene {
  sheet: Sheet,
  pattern: Sheet?,
  creases: List<Crease> = [],
  motion: Motion? = none,
  aim: Move? = none,
  illumination: Illumination? = none,
}

// A move that's being played out, with a `progress` from 0 to 1.
pub data Motion { before: Sheet, move: Move, progress: F64 }

// What the flat page looks like, if it's being folded. The ink changes while it's shut.
pub fn Scene.folding_face(self) -> Scene? {
  motion = try @motion
  if motion.move is :ink(_) { return none }
  sheet = if motion.progress < 0.5 { motion.before } else { @sheet }
  Scene { sheet, pattern: @pattern, creases: @creases }
}

// Paints the flat page from edge to edge of a canvas that isn't shown, for `paint` to fold.
pub fn paint_spare(spare: HTMLCanvasElement, face: Scene) {
  pen = spare.get_context("2d") else return
  frame(pen, face.sheet.size, paper.margin(face.sheet.size))
  paint_face(pen, face)
}

pub fn paint(canvas: HTMLCanvasElement, spare: HTMLCanvasElement, scene: Scene) {
  pen = canvas.get_context("2d") else return
  size = scene.sheet.size
  margin = paper.margin(size)

  // The canvas goes past the paper by another margin, as board.css expects.
  frame(pen, size, 2.0 * margin)
  if scene.motion is some(motion) and motion.move is :fold(crease) {
    flap.paint(pen, spare, size, crease, flap.angle_at(motion.progress))
  } else {
    paper.paint_shadow(pen, -margin, -margin, paper.width(size), paper.width(size))
    paint_face(pen, scene)
    if scene.aim is some(move) { preview.paint(pen, scene.sheet, scene.pattern, move) }
  }
}

// Wipes the canvas, and fits it to the grid with a border around it.
fn frame(pen: CanvasRenderingContext2D, size: PageSize, border: F64) {
  pen.reset()
  scale = F64(pen.canvas.width) / (F64(size) + 2.0 * border)
  pen.scale(scale, scale)
  pen.translate(border, border)
}

fn paint_face(pen: CanvasRenderingContext2D, scene: Scene) {
  size = scene.sheet.size
  paper.paint_vellum(pen, size)
  for crease in scene.creases { paper.paint_old_crease(pen, crease, size) }

  // The ruling was only a guide, so it's rubbed out as the color goes on.
  pen.global_alpha = 1.0 - (scene.illumination?.progress else 0.0)
  paper.paint_ruling(pen, size)
  pen.global_alpha = 1.0
  for square in grid.squares(size) {
    marks.at_square(pen, square, () => paint_square(pen, scene, square))
  }

  if scene.illumination is some(stage) { illumination.paint(pen, scene.sheet, stage) }
}

fn paint_square(pen: CanvasRenderingContext2D, scene: Scene, square: Square) {
  ornament = scene.pattern else scene.sheet
  shape = marks.shape_in(ornament, square)
  is_wanted = ornament.has_ink(square)
  if is_wanted and scene.pattern is not none { marks.paint_outline(pen, shape) }
  wetness = scene.sheet.mark(square) else return

  // A fresh drop spreads out from the quill.
  if scene.motion is some(motion) and motion.move == :ink(square) {
    spread = 1.0 - 0.8 * (1.0 - motion.progress) * (1.0 - motion.progress)
    pen.scale(spread, spread)
  }

  if is_wanted {
    marks.paint_ink(pen, shape, wetness, scene.sheet.fresh)
  } else {
    marks.paint_blot(pen, square, wetness)
  }
}
