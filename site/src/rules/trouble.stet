// What can be wrong with a day's answers, and how its knots are laid out.
import math { tau }
import random { Rng }
import ./knot { Knot }
import ./orders { Planet }
import ./roster { headcount }

// At least `behind` and `ahead` knots are on each side of the largest, from `nearest` to `furthest`
// laps away. The last one behind is about `rise` higher than the largest, and the last one ahead is
// as much lower, so that they drift away and the notes' advice is what brings them back. An orbit
// goes about `swing` above and below its `size`.
//
// A knot that's pushed the wrong way may go right round and meet the rest by luck. These numbers
// leave little time for that.
pub table Trouble | behind: Int | ahead: Int | nearest: F64 | furthest: F64 | size: F64 | rise: F64
    | swing: F64 | seconds: Int {
  stragglers     | 4 | 0 | 0.12 | 0.44 | 260.0 | 0.0  | 0.0  | 65
  staircase      | 4 | 0 | 0.1  | 0.36 | 240.0 | 62.0 | 0.0  | 65
  strung_ellipse | 4 | 0 | 0.1  | 0.33 | 262.0 | 0.0  | 66.0 | 80
  leaders        | 0 | 4 | 0.13 | 0.42 | 285.0 | 0.0  | 0.0  | 60
  high_and_low   | 3 | 2 | 0.11 | 0.28 | 268.0 | 31.0 | 0.0  | 60
  both_ways      | 3 | 2 | 0.13 | 0.33 | 265.0 | 0.0  | 0.0  | 60
  split_ellipse  | 3 | 2 | 0.12 | 0.29 | 262.0 | 0.0  | 66.0 | 70
}

// A flock of all sixty needs this much room between its middle and the planet.
const clearance = 72.0

const fewest_in_knot = 5
const most_in_knot = 14

// The largest knot comes first.
pub fn Trouble.knots(self, planet: Planet, edit rng: Rng) -> List<Knot> {
  swing = @swing * (1.0 + 0.1 * rng.float())
  rise = @rise * (1.0 + 0.2 * rng.float())
  size = max(@size + 20.0 * rng.float(), planet.radius + clearance + swing)
  (start, turn) = (rng.float(), tau * rng.float())

  // Each place is how many laps ahead of the largest a knot is, and how much higher.
  var places: List<(F64, F64)> = [(0.0, 0.0)]
  extra = rng.below(2)
  (behind, ahead) = if @ahead == 0 { (@behind + extra, 0) } else { (@behind, @ahead + extra) }

  for (side, count) in [(-1.0, behind), (1.0, ahead)] {
    for index, laps in @spaced(count, edit rng) {
      places.push((side * laps, -side * rise * (F64(index + 1) / F64(count)).powi(2)))
    }
  }

  counts = dealt(places.size - 1, edit rng)
  List.filled_by(places.size, index => {
    (laps, higher) = places[index]
    Knot {
      count: counts[index],
      lead: (start + laps).floor_mod(1.0),
      low: size + higher - swing,
      high: size + higher + swing,
      turn,
    }
  })
}

// How many laps from the largest each knot on one side is. None is more than a fifth of the way
// from its even place to the next.
fn Trouble.spaced(self, count: Int, edit rng: Rng) -> List<F64> {
  List.filled_by(count, index => {
    gap = (@furthest - @nearest) / F64(count - 1)
    @nearest + gap * (F64(index) + 0.4 * (rng.float() - 0.5))
  })
}

// Shares the sixty between the largest knot and this many others, in handfuls so that they're
// uneven.
fn dealt(strays: Int, edit rng: Rng) -> List<Int> {
  largest = rng.between(19, 28)
  var counts = List.filled(strays, fewest_in_knot)
  while largest + counts.sum() < headcount {
    left = headcount - largest - counts.sum()
    edit count = counts[rng.below(strays)]
    count = min(count + min(rng.between(1, 4), left), most_in_knot)
  }

  [largest] + counts
}
