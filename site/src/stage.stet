// The two canvases, and the loop that moves everything on them.
import browser
import ./game
import ./paint/beads
import ./paint/shapes { Pen }
import ./paint/sheet
import ./paint/wash { Washes }
import ./rules/orbit { tick_seconds }

// After a longer gap between frames than this, the game slows down and doesn't jump.
const longest_frame_seconds = 0.25

// How many of the screen's pixels there are to each unit of the room.
var scale = 1.0

fn animate(canvas: HTMLCanvasElement) {
  pen = canvas.get_context("2d") else return
  painting = document.element("canvas#painting").get_context("2d") else return
  sheet.lay_fresh(painting, game.flight.mission)
  var washes = Washes(), unspent_seconds = 0.0
  var last_frame = await Window.next_frame()
  loop {
    now = await Window.next_frame()
    unspent_seconds += min((now - last_frame) / 1000.0, longest_frame_seconds)
    last_frame = now
    while unspent_seconds >= tick_seconds {
      unspent_seconds -= tick_seconds
      game.tick()
      washes.follow(game.flight.sky, painting)
    }

    wipe(pen)
    washes.draw_tails(pen)
    beads.draw(pen, game.flight.sky)
  }
}

// Sizes the canvas to its box, and puts the planet at its middle.
fn wipe(pen: Pen) {
  canvas = pen.canvas
  density = min(window.device_pixel_ratio, 2.0)
  @scale = F64(min(canvas.client_width, canvas.client_height)) / sheet.width
  canvas.width = F64(canvas.client_width) * density
  canvas.height = F64(canvas.client_height) * density
  pen.translate(canvas.width / 2, canvas.height / 2)
  pen.scale(@scale * density, @scale * density)
  pen.line_cap = :round
}

pub view Stage() {
  <div class="stage">
    <canvas
      id="painting"
      role="img"
      aria-label="The painting"
      style.width="{@scale * sheet.width}px"
    ></canvas>
    <canvas id="room" role="img" aria-label="The room" on.mount={await animate(element)}></canvas>
  </div>
}
