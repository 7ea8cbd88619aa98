// The page on the desk. A canvas shows it, and real buttons lie over its squares and its lines.
import browser
import icons { Icon }
import ./desk
import ./grid { Crease, Square }
import ./paint/scene { Scene }
import ./wording

live shown = Scene { sheet: desk.sheet, pattern: desk.puzzle.pattern }

pub view Board() {
  live size = desk.draft.size

  <div class="board">
    <Picture/>
    <div class="squares" role="group" aria-label="Squares" style.--size={@size}>
      for square in grid.squares(@size) key (square.column, square.row) { <Spot square={square}/> }
    </div>
    <div class="creases" role="group" aria-label="Folds">
      for crease in grid.creases(@size) key (crease.direction, crease.line) {
        <Tab crease={crease}/>
      }
    </div>
  </div>
}

view Picture() {
  var canvas: HTMLCanvasElement? = none
  var pixels = 0

  // The canvas gets one pixel for each of the screen's, so that its lines are sharp.
  fn fit(element: HTMLCanvasElement) {
    @pixels = (F64(element.client_width) * window.device_pixel_ratio).to_int_clamped(1, 2400)
  }

  task repaint {
    restart on @shown, @pixels

    element = @canvas else return
    if element.width != @pixels {
      element.width = @pixels
      element.height = @pixels
    }

    scene.paint(element, @shown)
  }

  <canvas
    aria-hidden="true"
    on.mount={
      @canvas = element
      fit(element)
      ResizeObserver(_ => fit(element)).observe(element)
    }
  ></canvas>
}

view Spot(square: Square) {
  <button
    class="plain spot"
    aria-label={wording.move_label(:ink(square))}
    aria-description={wording.square_state(desk.sheet, square, desk.puzzle.wants(square))}
    on.click={desk.play(:ink(square))}
  ></button>
}

view Tab(crease: Crease) {
  <button
    class="plain tab {crease.direction.name}"
    style.--line={crease.line}
    style.--size={desk.draft.size}
    aria-label={wording.move_label(:fold(crease))}
    on.click={desk.play(:fold(crease))}
  >
    <Icon name={wording.move_icon(:fold(crease))}/>
  </button>
}
