// The two canvases, and the loop that moves everything on them.
import browser
import ./credit
import ./easel { Easel }
import ./game
import ./hand
import ./keepsake
import ./paint/shapes { Pen }
import ./rules/bead { page_radius }
import ./rules/floor { plan_for }
import ./rules/news { news_between }
import ./rules/orbit { tick_seconds }
import ./rules/vector { Vector }
import ./scene { Scene, Viewer }
import ./sound

// After a longer gap between frames than this, the game slows down and doesn't jump.
const longest_frame_seconds = 0.25

// The stage's width and height, in the screen's pixels.
var size = (1000.0, 800.0)

live plan = plan_for(@size.0, @size.1)

// How many of those pixels there are to each unit of the room.
live scale = @plan.scale_to_fit(@size.0, @size.1)

// Labels stay large enough to read when the room is small.
live text_size = max(20.0, 13.0 / @scale)

task animate {
  restart on game.sheet_number

  await next_draw()
  room_pen = document.element("canvas#room").get_context("2d") else return
  sheet_pen = easel.lay_fresh_sheet() else return
  clear_room(room_pen)
  var scene = Scene(sheet_pen, @plan)

  // Starting half a tick in keeps a 60 Hz screen's jitter from giving some frames two ticks.
  var unspent_seconds = tick_seconds / 2.0
  var last_frame = await Window.next_frame()
  loop {
    clear_room(room_pen)
    brush = if game.is_under_way { some(game.brush) } else { none }
    if brush is not none { game.update_notes() }
    viewer = Viewer { brush, pointer: hand.hovering, text_size: @text_size }
    scene.draw(room_pen, game.flight, game.notes, viewer)

    now = await Window.next_frame()
    unspent_seconds += min((now - last_frame) / 1000.0, longest_frame_seconds)
    last_frame = now
    while unspent_seconds >= tick_seconds {
      unspent_seconds -= tick_seconds
      tick(edit scene)
    }
  }
}

fn tick(edit scene: Scene) {
  if game.pilot == :player and game.is_under_way { hand.follow_keys(@plan) }
  before = copy game.flight.sky
  if game.tick() {
    happenings = news_between(before, game.flight.sky)
    scene.follow(before, game.flight, happenings)
    is_over = game.flight.outcome() != :in_flight
    if game.phase == :briefing {
      // A briefing is silent, and nothing counts when its time is up.
      if is_over { _ = easel.finish_sheet(edit scene) }
    } else if is_over {
      land(edit scene)
    } else if happenings.first() is some(item) {
      // A whole flock that strays at once is a single note.
      sound.announce(item)
    }
  }

  scene.tick(game.flight, @plan)
}

// Ends a flight. This is the one place where a win is credited.
fn land(edit scene: Scene) {
  // No win that's all the player's work goes without its record, whoever has the brush.
  claim if old game.flight.outcome() == :home and not old credit.was_helped {
    game.record_win called
  }

  // The time is recorded first, so that it's safe even if the browser can't make the painting.
  game.land()
  if game.ending() == :own_win {
    game.record_win(game.flight.orders.assignment, u16(game.flight.seconds_left()))
  }

  painting = easel.finish_sheet(edit scene)
  if game.ending() == :own_win { keepsake.set_aside(painting) }
  sound.conclude(game.flight.outcome())
}

// Clears the room's canvas, sizes it to its box, and puts the planet at its middle.
fn clear_room(pen: Pen) {
  canvas = pen.canvas
  density = min(window.device_pixel_ratio, 2.0)
  @size = (F64(max(canvas.client_width, 1)), F64(max(canvas.client_height, 1)))
  canvas.width = @size.0 * density
  canvas.height = @size.1 * density
  pen.translate(canvas.width / 2, canvas.height / 2)
  pen.scale(@scale * density, @scale * density)
  pen.line_cap = :round
  pen.line_join = :round
}

fn place_of(event: PointerEvent) -> Vector {
  Vector { x: event.x - event.width / 2.0, y: event.y - event.height / 2.0 } / @scale
}

// Putting the brush to the paper also starts a mission, or carries on with one.
fn press(event: PointerEvent) {
  if event.button != 0 { return }
  hand.press(event.id, place_of(event))
  if place_of(event).length() > page_radius { return }
  if game.phase == :briefing { game.launch(:player) } else { game.resume() }
}

pub view Stage() {
  <div
    id="stage"
    role="application"
    aria-label="The brush. The arrow keys move it, and Space presses it down."
    tabindex="0"
    class.playing={game.is_playing}
    on.pointerdown={press(event)}
    on.pointermove={hand.move_to(event.id, place_of(event))}
    on.pointerup={hand.lift(event.id)}
    on.pointercancel={hand.lift(event.id)}
    on.pointerleave={hand.leave()}
    on.contextmenu={if game.is_playing { event.prevent_default() }}
    on.keydown={hand.hold_key(event)}
    on.keyup={hand.release_key(event.key)}
    on.blur={
      hand.release_keys()
      hand.leave()
    }
  >
    <Easel scale={@scale}/>
    <canvas id="room" role="img" aria-label="Sixty women at their desks, and their beads"></canvas>
  </div>
}
