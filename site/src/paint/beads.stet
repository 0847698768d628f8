// The beads themselves, as drops of wet paint.
import ../rules/roster { Woman, headcount, profile }
import ../rules/sky { Sky }
import ../rules/vector { Vector }
import ./shapes { Pen, disc, paper, stroke, xy }

const radius = 7.0

pub fn draw(pen: Pen, sky: Sky) {
  // A rim of bare paper keeps them easy to see, however thick the painting gets.
  for bead in sky.beads {
    if bead is :flying(motion) { disc(pen, motion.position, radius + 3.0, paper) }
  }

  for woman in 0..headcount {
    if sky.motion_of(woman) is some(motion) { draw_one(pen, woman, motion.position) }
  }
}

pub fn draw_one(pen: Pen, woman: Woman, center: Vector) {
  disc(pen, center, radius, profile(woman).color)
  stroke(pen, "#2a1c3066", 1.2)
  disc(pen, center + xy(-2.2, -2.4), 1.8, "#ffffffc0")
}
