// All that settles how a flight starts and what it asks for.
import random { Rng }
import ./assignment { Assignment }
import ./knot { Knot }
import ./orbit { Motion }
import ./roster { Woman, headcount }

pub table Planet | title: Str | radius: F64 {
  earth          | "Earth"    | 105.0
  moon           | "the Moon" | 90.0
  mars           | "Mars"     | 100.0
  venus          | "Venus"    | 95.0
  jupiter        | "Jupiter"  | 140.0
  neptune        | "Neptune"  | 110.0
}

pub type Goal = Int where 1 <= it <= headcount

// `goal` answers have to agree within `seconds`, and someone slips every `slip_seconds`. The slips
// and the scattering of the knots are drawn from the random numbers that `stream` names.
pub data Orders {
  assignment: Assignment,
  title: Text,
  planet: Planet,
  goal: Goal,
  seconds: Size,
  slip_seconds: Int,
  knots: List<Knot>,
  stream: Int,
}

pub fn Orders.starts(self, edit rng: Rng) -> List<Motion> {
  var starts = List<Motion>()
  for group in @knots {
    for _ in 0..group.count { starts.push(group.scattered(edit rng)) }
  }

  starts
}

// The knot that her bead starts in.
pub fn Orders.knot_of(self, woman: Woman) -> Knot {
  var dealt = 0
  for knot in @knots {
    dealt += knot.count
    if woman < dealt { return knot }
  }

  panic("there are too few beads")
}

// A briefing calls this "the flock", since it's the one that the pencil first rings.
pub fn Orders.largest_knot(self) -> Knot {
  @knots.max_by(knot => knot.count) else panic("there are no knots")
}
