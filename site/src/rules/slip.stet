// A rounding slip. It's drawn without a look at the sky, so it can't be aimed to help or to hinder.
import random { Rng }
import ./roster { Woman, headcount }
import ./vector { Vector, polar }

// `size` is added to her bead's velocity, `slant` radians off its heading, so the error is mostly
// in its speed.
pub type Slip { pub readonly woman: Woman, size: F64, slant: F64 }
  claim 4.5 <= @size.abs() <= 7.0 and @slant.abs() <= 0.5

pub fn draw_slip(edit rng: Rng) -> Slip {
  woman = rng.below(headcount)
  size = (4.5 + 2.5 * rng.float()) * (if rng.chance(0.5) { 1.0 } else { -1.0 })
  Slip { woman, size, slant: rng.float() - 0.5 }
}

pub fn Slip.error_in(self, velocity: Vector) -> Vector {
  // The prover can't follow a sine or a cosine.
  tested claim if velocity.x.is_finite() and velocity.y.is_finite() {
    result.length().is_near(@size.abs(), 1e-9)
  }

  polar(velocity.angle() + @slant, @size)
}
