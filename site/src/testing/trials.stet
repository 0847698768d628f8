// What a day's launch has to pass.
import ../rules/brush { Brush }
import ../rules/flight { Flight }
import ../rules/knot { Knot }
import ../rules/orbit { ticks_per_second }
import ../rules/orders { Orders }
import ./flights { left_alone, supervised }

pub type Flaw = strays_at_once | slow_to_show | lost_after_idling | comes_home_alone

// Why a launch isn't fair, if it isn't.
pub fn flaw_in(launch: Orders) -> Flaw? {
  var alone = Flight(launch)
  while alone.outcome() == :in_flight {
    alone.advance(Brush {})
    is_first_lap = alone.tick <= 14 * ticks_per_second
    if is_first_lap and alone.sky.beads.any(bead => bead is :sharpening(_)) {
      return :strays_at_once
    }
  }

  if alone.outcome() == :home { return :comes_home_alone }
  shown = supervised(Flight(launch))
  if shown.outcome() != :home or shown.ticks_left() * 3 < launch.seconds * ticks_per_second {
    return :slow_to_show
  }

  if supervised(left_alone(launch, 20)).outcome() != :home { :lost_after_idling } else { none }
}

// Whether two launches have nearly the same knots, however they're turned and scattered.
pub fn are_alike(one: Orders, other: Orders) -> Bool {
  ours = from_largest_knot(one)
  theirs = from_largest_knot(other)
  ours.size == theirs.size and ours.all(knot => theirs.any(it => is_near(knot, it)))
}

// The knots, with their leads counted from the largest.
fn from_largest_knot(launch: Orders) -> List<Knot> {
  largest = launch.largest_knot()
  launch.knots.map(knot => Knot { ..knot, lead: knot.lead - largest.lead })
}

fn is_near(one: Knot, other: Knot) -> Bool {
  laps_apart = ((one.lead - other.lead + 0.5).floor_mod(1.0) - 0.5).abs()
  (one.count - other.count).abs() <= 2
    and laps_apart < 0.03
    and (one.low - other.low).abs() < 25.0
    and (one.high - other.high).abs() < 25.0
}
