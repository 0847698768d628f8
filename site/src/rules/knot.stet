// Where answers begin.
import random { Rng }
import ./orbit { Motion, lap_seconds, level_flight, speed_at }

// Some beads that begin near each other, `lead` laps along an orbit from its lowest point, which
// is at the angle `turn`.
pub data Knot { count: Int, lead: F64, low: F64, high: F64, turn: F64 = 0.0 }

// The beads of a knot all take the same time over a lap, so they swarm about without drifting off.
pub fn Knot.scattered(self, edit rng: Rng) -> Motion {
  guide = @along(@lead + (rng.float() - 0.5) * 0.016 * F64(@count).sqrt())
  height = guide.position.length() + (rng.float() - 0.5) * 34.0
  Motion {
    position: guide.position.with_length(height),
    velocity: guide.velocity.with_length(speed_at(height, @size())),
  }
}

// Whether it's less than half a lap behind.
pub fn Knot.is_behind(self, other: Knot) -> Bool { 0.0 < (other.lead - @lead).floor_mod(1.0) < 0.5 }

fn Knot.size(self) -> F64 { (@low + @high) / 2.0 }

fn Knot.along(self, laps: F64) -> Motion {
  steps = 400
  var motion = level_flight(@turn, @low, @size())
  for _ in 0..steps {
    motion = motion.fallen(laps * lap_seconds(@size()) / F64(steps))
  }

  motion
}
