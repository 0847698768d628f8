// Gravity. Nothing here knows whose bead it's moving, or how the mission is going.
import math { tau }
import ./vector { Vector, polar }

// The planet's pull at a distance of 1. A circle of radius 260 then takes about 14 seconds.
const gravity = 3_500_000.0

// The sky moves in ticks of one length, so a mission goes the same way on every screen.
pub const ticks_per_second = 60
pub const tick_seconds = 1.0 / 60.0

pub data Motion { position: Vector, velocity: Vector }

// Where gravity alone takes something in a short time. Pulling at the middle of the step keeps an
// orbit from gaining or losing height, however many laps it makes.
pub fn Motion.fallen(self, seconds: F64) -> Motion {
  middle = @position + @velocity * (seconds / 2.0)
  distance = middle.length()
  velocity = @velocity - middle * (gravity * seconds / distance.powi(3))
  Motion { position: middle + velocity * (seconds / 2.0), velocity }
}

pub fn Motion.nudged(self, change: Vector) -> Motion {
  Motion { position: @position, velocity: @velocity + change }
}

// Predicts `fallen` for the middle of a disc of beads, whose near side gains more pull than its far
// side loses. No bead is ever moved by this.
pub fn Motion.fallen_as_disc(self, radius: F64, seconds: F64) -> Motion {
  middle = @position + @velocity * (seconds / 2.0)
  extra = middle * (-0.375 * radius * radius * gravity * seconds / middle.length().powi(5))
  @nudged(extra / 2.0).fallen(seconds).nudged(extra / 2.0)
}

// An orbit's size is the mean of its lowest and highest distances from the planet's center.
pub fn lap_seconds(size: F64) -> F64 { tau * (size.powi(3) / gravity).sqrt() }

// The speed of something that's at this distance, on an orbit of this size.
pub fn speed_at(distance: F64, size: F64) -> F64 {
  (gravity * (2.0 / distance - 1.0 / size)).sqrt()
}

// Something at the lowest or the highest point of an orbit of this size.
pub fn level_flight(angle: F64, distance: F64, size: F64) -> Motion {
  Motion {
    position: polar(angle, distance),
    velocity: polar(angle + tau / 4.0, speed_at(distance, size)),
  }
}

pub fn circling(angle: F64, radius: F64) -> Motion { level_flight(angle, radius, radius) }

// How much of a lap it makes in a second, on average. That's zero if it will never come round.
pub fn Motion.laps_per_second(self) -> F64 {
  inverse_size = 2.0 / @position.length() - @velocity.dot(@velocity) / gravity
  if inverse_size > 0.0 { 1.0 / lap_seconds(1.0 / inverse_size) } else { 0.0 }
}
