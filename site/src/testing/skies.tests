// Skies that are set up by hand, and the notes on them.
import math { tau }
import random { Rng }
import ../rules/flight { Flight, staged_flight }
import ../rules/mission { Mission }
import ../rules/notes { Note }
import ../rules/orbit { Motion, level_flight }
import ../rules/orders { Orders }
import ../rules/roster { headcount }
import ../rules/sky { Placed, Sky, staged }
import ../rules/vector { Vector, polar }
import ./flights { notes_shown }

// More ticks than any forecast looks ahead.
pub const no_clock = 10_000

// A flight that's well past its opening, and has this sky and no clock to speak of.
pub fn well_under_way(sky: Sky) -> Flight {
  staged_flight(Orders { ..Mission.earth.orders(), seconds: 600 }, 600 * 60 - no_clock, sky)
}

// The notes on a sky in mid-flight, with splashdown a long way off.
pub fn fresh_notes(sky: Sky) -> List<Note> { notes_shown(well_under_way(sky)) }

// A round flock, which turns at `spin` radians a second.
pub fn knot(flock: Int, count: Int, middle: Motion, spin: F64) -> List<Placed> {
  offsets = List.filled_by(count, index => polar(F64(index) * 2.4, (F64(index) + 0.5).sqrt() * 7.7))
  mean = Vector { x: offsets.sum(it => it.x), y: offsets.sum(it => it.y) } / F64(count)
  offsets.map(it => it - mean).map(offset => {
    velocity = middle.velocity + Vector { x: -offset.y, y: offset.x } * spin
    Placed { flock, motion: Motion { position: middle.position + offset, velocity } }
  })
}

// Flocks in play turn at anything from -1 to 3 radians a second, by how they were gathered.
pub fn any_spin(edit rng: Rng) -> F64 { rng.float() * 4.0 - 1.0 }

// Where something was, `seconds` before it has this motion.
fn earlier(motion: Motion, seconds: F64) -> Motion {
  var start = motion
  for _ in 0..100 { start = start.fallen(-seconds / 100.0) }
  start
}

// A flock that's either round, or two knots that have only just stuck.
fn any_flock(edit rng: Rng, count: Int, middle: Motion) -> List<Placed> {
  if count % 2 == 1 { return knot(0, count, middle, any_spin(edit rng)) }
  half = polar(rng.float() * tau, F64(count / 2).sqrt() * 7.7)
  one = knot(
    0,
    count / 2,
    Motion { ..middle, position: middle.position + half },
    any_spin(edit rng),
  )
  one
    + knot(0, count / 2, Motion { ..middle, position: middle.position - half }, any_spin(edit rng))
}

// A stray that will graze a flock within five seconds, anywhere from the planet to the page's edge.
pub fn near_thing(edit rng: Rng) -> Sky {
  count = 1 + rng.below(headcount - 1)
  stray_count = if rng.chance(0.5) { 1 } else { 1 + rng.below(min(count, headcount - count)) }
  turning_point = level_flight(0.0, 150.0 + rng.float() * 230.0, 230.0 + rng.float() * 60.0)
  flock = earlier(turning_point, -rng.float() * 5.0)
  distance = (F64(count).sqrt() + F64(stray_count).sqrt()) * 7.0 + rng.float() * 40.0 - 25.0
  stray = Motion {
    position: flock.position + polar(rng.float() * tau, distance),
    velocity: flock.velocity + polar(rng.float() * tau, rng.float() * 40.0),
  }

  seconds = rng.float().powi(2) * 5.0
  strays = knot(1, stray_count, earlier(stray, seconds), any_spin(edit rng))
  staged(100.0, any_flock(edit rng, count, earlier(flock, seconds)) + strays)
}
