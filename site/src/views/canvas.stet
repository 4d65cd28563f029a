// A canvas that fills its box, stays sharp, and is painted only when it has to be.
import browser

// Sizes are in the screen's own pixels, and `ratio` of those make one of CSS's.
pub data Sheet { pen: CanvasRenderingContext2D, width: F64, height: F64, ratio: F64 }

// Rounds the size of a mark, but never to nothing. With the browser zoomed out, `ratio` is below 1.
pub fn whole_pixels(size: F64) -> F64 { max(size.round(), 1.0) }

// `shows` is whatever the picture depends on. `on.paint` is given a clear sheet when that changes.
pub view Canvas<T: Equal + Owned + Copy>(shows: T, on.paint: Sheet, ...canvas) {
  var sheet: Sheet? = none
  var resizes = 0

  fn measure(element: HTMLCanvasElement) {
    ratio = window.device_pixel_ratio
    box = element.get_bounding_client_rect()
    (width, height) = ((box.width * ratio).round(), (box.height * ratio).round())
    element.width = width
    element.height = height
    pen = element.get_context("2d") else return
    @sheet = Sheet { pen, width, height, ratio }
    @resizes += 1
  }

  task repaint {
    restart on shows, @resizes

    current = @sheet else return
    current.pen.reset()
    on.paint(current)
  }

  <canvas role="img" on.mount={ResizeObserver(_ => measure(element)).observe(element)} ...></canvas>
}
