// Watercolor is imitated by many thin layers of one shape, each with a differently ragged edge.
import math { tau }
import random { Rng }
import ../rules/vector { Vector, polar }
import ./shapes { Pen, box, faded, polygon, stroke, xy }

// A roughly round shape. At a `roughness` of 0 it's regular.
pub fn blob(
  edit rng: Rng,
  center: Vector,
  radius: F64,
  roughness: F64,
  corners: Int = 9,
) -> List<Vector> {
  List.filled_by(corners, corner => {
    center
      + polar(tau * F64(corner) / F64(corners), radius * (1.0 + roughness * (rng.float() - 0.5)))
  })
}

// Splits each side at a point that's a little out of line, and does that `times` over.
pub fn ragged(edit rng: Rng, shape: [Vector], times: Int) -> List<Vector> {
  if times == 0 { return shape }
  var finer = List<Vector>()
  for index, point in shape {
    next = shape[(index + 1) % shape.size]
    finer.push(point)
    finer.push(
      (point + next) / 2.0 + xy(rng.normal(), rng.normal()) * (point.distance_to(next) * 0.17)
    )
  }

  ragged(edit rng, finer, times - 1)
}

// Paint on wet paper, which feathers out.
pub fn bloom(pen: Pen, edit rng: Rng, shape: [Vector], color: Str, layers: Int) {
  for _ in 0..layers {
    layer = ragged(edit rng, shape, 4)
    faded(pen, 0.035, () => polygon(pen, layer, color))
  }
}

// Paint on dry paper, whose pigment collects in a darker line along its edge.
pub fn glaze(pen: Pen, edit rng: Rng, shape: [Vector], color: Str, opacity: F64) {
  edge = ragged(edit rng, shape, 3)
  faded(pen, opacity, () => {
    polygon(pen, edge, color)
    stroke(pen, color, 1.0)
  })
}

pub fn anywhere_within(edit rng: Rng, radius: F64) -> Vector {
  polar(rng.float() * tau, radius * rng.float().sqrt())
}

// Specks of pigment or of bare paper, all over a disc round the origin.
pub fn grain(pen: Pen, edit rng: Rng, radius: F64, color: Str, count: Int) {
  for _ in 0..count {
    speck = anywhere_within(edit rng, radius)
    box(pen, speck.x, speck.y, 0.5 + 1.4 * rng.float(), 0.5 + rng.float(), color)
  }
}
