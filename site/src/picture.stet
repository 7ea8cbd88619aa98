// A canvas that shows a scene, and is painted again only when the scene or its own size changes, or
// the browser has wiped it.
import browser
import ./paint/scene { Scene }

pub view Picture(shown: Scene) {
  var canvas: HTMLCanvasElement? = none
  var spare = document.create_element("canvas").as<HTMLCanvasElement>()
  var pixels = 1
  var wipes = 0

  // The spare canvas is painted only twice in a fold, and not for every frame.
  var on_spare: Scene? = none

  // The canvas gets one pixel for each of the screen's, so that its lines are sharp.
  fn fit(element: HTMLCanvasElement) {
    @pixels = (F64(element.client_width) * window.device_pixel_ratio).to_int_clamped(1, 2000)
  }

  // When the browser resets its graphics, it gives each canvas back blank.
  fn note_wipe() {
    @on_spare = none
    @wipes += 1
  }

  task repaint {
    restart on shown, @pixels, @wipes, @canvas is none

    front = @canvas else return
    back = @spare else return
    resize(front, @pixels)
    face = shown.folding_face()
    if face is some(flat) and face != @on_spare {
      resize(back, @pixels)
      scene.paint_spare(back, flat)
    }

    @on_spare = face
    scene.paint(front, back, shown)
  }

  <canvas
    aria-hidden="true"
    on.mount={
      @canvas = element
      fit(element)
      ResizeObserver(_ => fit(element)).observe(element)
      element.on_contextrestored(_ => note_wipe())
      @spare?.on_contextrestored(_ => note_wipe())
    }
  ></canvas>
}

fn resize(canvas: HTMLCanvasElement, pixels: Int) {
  if canvas.width == pixels and canvas.height == pixels { return }
  canvas.width = pixels
  canvas.height = pixels
}
