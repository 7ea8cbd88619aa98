// Paints the whole page.
import browser
import ../grid { PageSize, Square }
import ../sheet { Sheet }
import ./marks
import ./paper

// All that's needed to paint one frame.
pub data Scene { sheet: Sheet, pattern: Sheet }

pub fn paint(canvas: HTMLCanvasElement, scene: Scene) {
  pen = canvas.get_context("2d") else return
  size = scene.sheet.size

  // The canvas goes past the paper by another margin, as board.css expects.
  frame(pen, size, border: 2.0 * paper.margin(size))
  paint_face(pen, scene)
}

// Wipes the canvas, and fits it to the grid with a border around it.
fn frame(pen: CanvasRenderingContext2D, size: PageSize, border: F64) {
  pen.reset()
  scale = F64(pen.canvas.width) / (F64(size) + 2.0 * border)
  pen.scale(scale, scale)
  pen.translate(border, border)
}

fn paint_face(pen: CanvasRenderingContext2D, scene: Scene) {
  size = scene.sheet.size
  paper.paint_vellum(pen, size)
  paper.paint_ruling(pen, size)
  for square in grid.squares(size) {
    marks.at_square(pen, square, () => paint_square(pen, scene, square))
  }
}

fn paint_square(pen: CanvasRenderingContext2D, scene: Scene, square: Square) {
  shape = marks.shape_in(scene.pattern, square)
  is_wanted = scene.pattern.has_ink(square)
  if is_wanted { marks.paint_outline(pen, shape) }
  wetness = scene.sheet.mark(square) else return
  if is_wanted {
    marks.paint_ink(pen, shape, wetness, scene.sheet.fresh)
  } else {
    marks.paint_blot(pen, square, wetness)
  }
}
