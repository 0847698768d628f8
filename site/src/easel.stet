// The canvas that holds the sheet on show, and that sheet's whole life. It's laid fresh for each
// flight, the scene paints on it, and it's finished as a Painting once the flight is over. If the
// browser's graphics restart at any point, it's laid again.
import browser
import ./game
import ./paint/painting { Painting }
import ./paint/shapes { Pen }
import ./paint/sheet
import ./scene { Scene }

// The sheet on show, once its flight is over.
pub var finished: Painting? = none

// Returns the pen that paints on it.
pub fn lay_fresh_sheet() -> Pen? {
  @finished = none
  pen = try document.element("canvas#painting").get_context("2d")
  sheet.lay_fresh(pen, game.flight.orders)
  pen
}

pub fn finish_sheet(edit scene: Scene) -> Painting {
  painting = scene.finish(game.flight)
  @finished = copy painting
  painting
}

// A restart blanks the canvas, which takes no paint until the browser says that it's restored. A
// finished painting comes back whole, and any other sheet without its washes.
fn lay_again(canvas: HTMLCanvasElement) {
  pen = canvas.get_context("2d") else return
  if @finished is some(painting) {
    painting.lay(pen)
  } else {
    sheet.lay_fresh(pen, game.flight.orders)
  }
}

// `scale` is how many of the screen's pixels there are to each unit of the room.
pub view Easel(scale: F64) {
  <canvas
    id="painting"
    role="img"
    aria-label="A watercolor of a planet, ringed by the beads' washes"
    style.width="{scale * sheet.width}px"
    on.mount={element.on_contextrestored(_ => lay_again(element))}
  ></canvas>
}
