// Which flock the pencil rings, and which side of it a stray is on. A knot takes a while to become
// one flock, so for a flight's first twenty seconds the pencil goes by the knots that it was
// launched with. After that it goes by the sky alone.
import math { tau }
import ./flight { Flight }
import ./flock { Flock }
import ./forecast { Side }
import ./orbit { ticks_per_second }

const quiet_ticks = 3 * ticks_per_second
const opening_ticks = 20 * ticks_per_second

// A stray that's this far round from the ringed flock may be seen on either side of it.
const far_angle = 0.375 * tau

fn is_opening(flight: Flight) -> Bool { flight.tick <= opening_ticks }

// Which of the sky's flocks is ringed, if the pencil has begun and any bead is flying. In the
// opening it's the one with most of the largest knot, and after that it's the largest flock.
pub fn ringed_index(flight: Flight) -> Int? {
  if flight.tick < quiet_ticks or flight.sky.flocks.is_empty() { return none }
  if not is_opening(flight) { return 0 }

  // The flocks are in order of size, so a tie goes to the larger.
  largest_knot = flight.orders.largest_knot()
  shares = flight.sky.flocks.map(
    flock => flock.members.count(woman => flight.orders.knot_of(woman) == largest_knot)
  )
  shares.find(try shares.max())
}

// In the opening, a stray on the far side of the planet keeps the side that it was launched on.
pub fn side_of(stray: Flock, ringed: Flock, flight: Flight) -> Side {
  lead = ringed.motion.position.angle_to(stray.motion.position)
  if is_opening(flight) and lead.abs() > far_angle and side_at_launch(stray, flight) is some(side) {
    return side
  }

  if lead > 0.0 { :ahead } else { :behind }
}

// A piece of the largest knot was on neither side.
fn side_at_launch(stray: Flock, flight: Flight) -> Side? {
  (knot, largest_knot) = (flight.orders.knot_of(stray.members[0]), flight.orders.largest_knot())
  if knot == largest_knot { return none }
  if knot.is_behind(largest_knot) { :behind } else { :ahead }
}
