// What happens when enough answers agree.
import random
import ../rules/roster { profile }
import ../rules/sky { Sky }
import ../rules/vector { Vector }
import ./beads
import ./capsule
import ./flying_paper { Worksheet }
import ./shapes { Pen, faded }

pub type Party { worksheets: List<Worksheet>, began: F64 }

// For someone who has asked for less motion, it opens with the paper already on the floor.
pub fn Party.new(desks: [Vector], now: F64, is_calm: Bool) -> Party {
  var rng = random.new(11)
  Party {
    worksheets: flying_paper.thrown_from(desks, edit rng),
    began: if is_calm { now - 60.0 } else { now },
  }
}

pub fn Party.draw_floor(self, pen: Pen, now: F64) {
  flying_paper.draw_fallen(pen, @worksheets, now - @began)
}

// The largest flock's beads run together, and become the capsule.
pub fn Party.draw_air(self, pen: Pen, sky: Sky, now: F64) {
  seconds = now - @began
  flock = sky.flocks.first() else return
  middle = flock.motion.position
  spread = max(1.0 - seconds / 0.9, 0.0)
  for woman in flock.members {
    motion = sky.motion_of(woman) else continue
    place = capsule.place_at(middle, seconds) + (motion.position - middle) * spread
    faded(pen, spread * 4.0, () => beads.draw_dry(pen, place, profile(woman).color))
  }

  flying_paper.draw_airborne(pen, @worksheets, seconds)
  capsule.draw(pen, middle, seconds)
}
