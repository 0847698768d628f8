// The checker's brush, from which the beads shy away while it's on the paper.
import ./vector { Vector }

pub const reach = 100.0

// The acceleration of a bead that's right at the tip. It fades to nothing at the edge of the reach.
const strength = 14.0

pub data Brush { tip: Vector = Vector {}, is_down: Bool = false }

pub fn Brush.push_at(self, position: Vector) -> Vector {
  claim if not @is_down or @tip.distance_to(position) >= reach { identical(result, Vector {}) }

  distance = @tip.distance_to(position)
  if not @is_down or distance >= reach { return Vector {} }
  (position - @tip).with_length(strength * (1.0 - distance / reach))
}

const pressed = Brush { tip: Vector { x: 200.0 }, is_down: true }

expect pressed.push_at(Vector { x: 250.0 }) == Vector { x: 7.0 }
expect pressed.push_at(Vector { x: 200.0, y: -25.0 }) == Vector { y: -10.5 }
expect pressed.push_at(pressed.tip) == Vector {}
