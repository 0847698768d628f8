// The test helpers that need a Sky's private rights. The rest are in ../testing.

// Beads with the same `flock` are already stuck together.
pub data Placed { flock: Int, motion: Motion, wet_ticks: Size = 0 }

// A sky with just these beads, which belong to the first women. The rest are sharpening.
pub fn staged(planet_radius: F64, placed: [Placed]) -> Sky {
  motions = List.filled_by(headcount, woman => placed.get(woman)?.motion)
  Sky {
    planet_radius,
    beads: motions.map(it => if it is some(motion) {
      Bead.flying(motion)
    } else {
      :sharpening(180)
    }),
    wet_ticks: List.filled_by(headcount, woman => placed.get(woman)?.wet_ticks else 0),
    flocks: find_flocks(
      motions,
      (one, other) => placed.get(one)?.flock == placed.get(other)?.flock,
    ),
  }
}

// A tick with no brush, in which nobody starts again.
pub fn coast(edit sky: Sky) {
  sky.beads = sky.beads.map(bead => if bead is :flying(_) { bead } else { :sharpening(180) })
  sky.advance(Brush {})
}
