// The beads themselves, as drops of wet paint.
import ../rules/brush { Brush }
import ../rules/roster { headcount, profile }
import ../rules/sky { Sky }
import ../rules/vector { Vector }
import ./shapes { Pen, disc, paper, polygon, stroke, xy }

const radius = 7.0

pub fn draw(pen: Pen, sky: Sky, brush: Brush) {
  // A rim of bare paper keeps them easy to see, however thick the painting gets.
  for bead in sky.beads {
    if bead is :flying(motion) { disc(pen, motion.position, radius + 3.0, paper) }
  }

  for woman in 0..headcount {
    motion = sky.motion_of(woman) else continue
    color = profile(woman).color
    draw_flinch(pen, motion.position, brush.push_at(motion.position), color)
    if sky.is_wet(woman) {
      draw_wet(pen, motion.position, color)
    } else {
      draw_dry(pen, motion.position, color)
    }
  }
}

pub fn draw_dry(pen: Pen, center: Vector, color: Str) {
  disc(pen, center, radius, color)
  stroke(pen, "#2a1c3066", 1.2)
  disc(pen, center + xy(-2.2, -2.4), 1.8, "#ffffffc0")
}

// A bead that can't stick yet is hollow.
fn draw_wet(pen: Pen, center: Vector, color: Str) {
  disc(pen, center, radius, color)
  disc(pen, center, radius / 2.5, paper)
}

// A push takes seconds to show in an orbit, so the drop stretches at once the way that it's going.
fn draw_flinch(pen: Pen, center: Vector, push: Vector, color: Str) {
  if push == Vector {} { return }
  side = xy(-push.y, push.x).with_length(radius)
  polygon(
    pen,
    [center + side, center + push.with_length(radius) + push * 1.7, center - side],
    color,
  )
  stroke(pen, paper, 1.2)
}
