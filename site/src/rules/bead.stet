// One woman's answer, which circles until it strays, and is then started again.
import math { tau }
import ./orbit { Motion, circling, tick_seconds, ticks_per_second }
import ./roster { Woman, headcount }
import ./vector { Vector }

pub const page_radius = 420.0
pub const restart_radius = 275.0
pub const sharpening_ticks = 3 * ticks_per_second

pub type Countdown = Int where 1 <= it <= sharpening_ticks

pub type Bead = flying(Motion) | sharpening(ticks_left: Countdown)

// The page is round, and an answer that's inside the planet is no more use than one that's off it.
pub fn is_in_sky(position: Vector, planet_radius: F64) -> Bool {
  planet_radius < position.length() < page_radius
}

// Each woman always starts again from her own mark on the page, wherever the others may be.
pub fn fresh_start(woman: Woman) -> Motion {
  circling(tau * F64(woman) / F64(headcount), restart_radius)
}

pub fn Bead.motion(self) -> Motion? {
  if self is :flying(motion) { motion } else { none }
}

// The bead a tick later. `push` is the acceleration from the brush and the beads that it touches.
pub fn Bead.advanced(self, owner: Woman, push: Vector, planet_radius: F64) -> Bead {
  claim if self is :flying(motion) {
    next = motion.nudged(push * tick_seconds).fallen(tick_seconds)
    if planet_radius < next.position.length() < page_radius {
      identical(result, Bead.flying(next))
    } else {
      result == :sharpening(180)
    }
  }

  claim if self is :sharpening(left) and left > 1 { result == :sharpening(left - 1) }
  claim if self is :sharpening(1) { identical(result, Bead.flying(fresh_start(owner))) }

  match self {
    :flying(motion) => {
      next = motion.nudged(push * tick_seconds).fallen(tick_seconds)
      if is_in_sky(next.position, planet_radius) {
        :flying(next)
      } else {
        :sharpening(sharpening_ticks)
      }
    }
    :sharpening(1) => :flying(fresh_start(owner))
    :sharpening(left) => :sharpening(left - 1)
  }
}
