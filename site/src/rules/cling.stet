// How beads that travel together stick. The pulls within a flock add up to nothing, so sticking
// can hold a flock together, but can't steer it.
import ./flock { Flock }
import ./orbit { Motion }
import ./vector { Vector }

pub const bead_width = 15.0
pub const cling_reach = 26.0

// A bead that sticks at the very edge of the reach can swing further out before it's drawn in.
const parting_distance = 2.0 * cling_reach

// Beads that pass each other any faster than this aren't traveling together.
pub const cling_speed = 38.0

// The planet pulls harder on a flock's near side, so with much less cohesion it would be torn up.
const cohesion = 16.0
const drag = 8.0
const stiffness = 320.0
const cushioning = 9.0

// This is asked of every pair of beads, so it takes no square root and makes no Vector.
fn are_within(a: Motion, b: Motion, distance: F64) -> Bool {
  (x, y) = (a.position.x - b.position.x, a.position.y - b.position.y)
  x * x + y * y < distance * distance
}

pub fn are_touching(a: Motion, b: Motion) -> Bool { are_within(a, b, bead_width) }
pub fn are_parted(a: Motion, b: Motion) -> Bool { not are_within(a, b, parting_distance) }
pub fn keep_pace(a: Motion, b: Motion) -> Bool { a.velocity.distance_to(b.velocity) < cling_speed }

// Whether two dry beads of different flocks stick. It's their flocks that have to keep pace, since
// a flock spins, and a bead at its rim has quite another velocity.
pub fn stick(a: Motion, flock_of_a: Motion, b: Motion, flock_of_b: Motion) -> Bool {
  claim if result { not are_parted(a, b) }

  are_within(a, b, cling_reach) and keep_pace(flock_of_a, flock_of_b)
}

// The acceleration that draws a bead into its flock. The drag leaves the flock free to spin, since
// one that couldn't would slowly wind down into the planet.
pub fn huddle(bead: Motion, flock: Flock) -> Vector {
  inward = flock.motion.position - bead.position
  inward * cohesion + (flock.velocity_at(bead.position) - bead.velocity) * drag
}

// The acceleration that keeps a bead from lying on top of another in its flock.
pub fn jostle(bead: Motion, other: Motion) -> Vector {
  gap = bead.position - other.position
  overlap = bead_width - gap.length()
  if overlap <= 0.0 { return Vector {} }

  // Without the cushion, two beads that stuck while they overlapped would shoot each other away.
  away = gap.with_length(1.0)
  away * (overlap * stiffness - away.dot(bead.velocity - other.velocity) * cushioning)
}
