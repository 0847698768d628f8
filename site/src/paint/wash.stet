// The wash that each bead trails.
import browser
import math { tau }
import random { Rng }
import ../rules/roster { Woman, headcount, profile }
import ../rules/sky { Sky }
import ../rules/vector { Vector }
import ./shapes { Pen, disc, faded, line, polygon }
import ./watercolor { anywhere_within, blob, bloom, glaze }

const ticks_per_dab = 4
const tail_dabs = 11

// Each tail has the last few places where a bead was, with the newest last.
pub type Washes { tails: List<List<Vector>>, ticks: Int, rng: Rng }

pub fn Washes.new() -> Washes {
  Washes { tails: List.filled(headcount, List<Vector>()), ticks: 0, rng: random.new(3) }
}

// Call this at every tick, to paint the sheet where the beads have been.
pub fn Washes.follow(edit self, sky: Sky, sheet: Pen) {
  @ticks += 1
  if @ticks % ticks_per_dab != 0 { return }
  for woman in 0..headcount {
    motion = sky.motion_of(woman) else {
      @tails[woman].clear()
      continue
    }

    if @tails[woman].last() is some(last) {
      company = sky.flock_of(woman)?.members.size else 1

      // A new wash starts gently, so that it has no square end.
      sheet.global_alpha = (F64(@tails[woman].size) / F64(tail_dabs)).powi(2)
      dab(sheet, edit @rng, woman, last, motion.position, company)
      sheet.global_alpha = 1
    }

    @tails[woman].push(motion.position)
    if @tails[woman].size > tail_dabs { @tails[woman].remove(0) }
  }
}

// How much paint a bead sheds here, from 0 to 1. Sixty pigments in one place would make brown, so
// each is wettest on its owner's side of the sheet, along a spiral.
fn wetness_at(woman: Woman, place: Vector) -> F64 {
  her_side = tau * F64(woman) / F64(headcount) + (place.length() - 265.0) * 0.012
  (0.5 + 0.5 * (place.angle() - her_side).cos()).powi(9)
}

// From the middle of a wash to its edge, which wavers as a hand would.
fn spread_at(woman: Woman, place: Vector) -> Vector {
  waver = 1.0 + 0.14 * (place.x * 0.05 + F64(woman)).sin() + 0.08 * (place.y * 0.13).sin()
  place.with_length((4.0 + 18.0 * wetness_at(woman, place)) * waver)
}

// A bead in a large company paints more lightly, or a flock would blot out all that it crossed.
fn dab(sheet: Pen, edit rng: Rng, woman: Woman, from: Vector, to: Vector, company: Int) {
  color = profile(woman).color
  wetness = wetness_at(woman, to)
  share = 1.0 / F64(company).sqrt()
  (start, end) = (spread_at(woman, from), spread_at(woman, to))
  ribbon = [from - start, from + start, to + end, to - end]
  faded(sheet, share * (0.1 * share + 0.11 * wetness), () => polygon(sheet, ribbon, color))
  faded(sheet, 0.4 * share.powi(3) + 0.22 * wetness, () => line(sheet, [from, to], color, 1.3))
  if rng.chance(0.025 * wetness) {
    puddle = blob(edit rng, to + anywhere_within(edit rng, 26.0), 8.0 + 22.0 * rng.float(), 0.5)
    glaze(sheet, edit rng, puddle, color, 0.1)
  }
}

// The newest part of each wash is still wet and bright, which shows which way its bead is going.
pub fn Washes.draw_tails(self, pen: Pen) {
  for woman in 0..headcount {
    tail = @tails[woman]
    if tail.size < 3 { continue }
    (end, middle, head) = (tail[0], tail[tail.size / 2], tail[tail.size - 1])
    side = head.with_length(5.5)
    streak = [end, middle + side * 0.7, head + side, head - side, middle - side * 0.7]
    polygon(pen, streak, "{profile(woman).color}59")
  }
}

// A puddle of her pigment, which marks where something happened to her bead.
pub fn Washes.blot(edit self, sheet: Pen, woman: Woman, place: Vector, size: F64) {
  color = profile(woman).color
  bloom(sheet, edit @rng, blob(edit @rng, place, size * 1.3, 0.6), color, 3)
  glaze(sheet, edit @rng, blob(edit @rng, place, size, 0.5), color, 0.2)
  for _ in 0..5 {
    disc(
      sheet,
      place + anywhere_within(edit @rng, size * 2.6),
      0.7 + 2.0 * @rng.float(),
      "{color}99",
    )
  }
}
