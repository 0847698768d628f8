// A knot takes a while to become one group, so at first the pencil goes by the knots that the
// flight was launched with. After that it goes by the sky alone.
import ./flight { Flight }
import ./flock { Flock }
import ./forecast { Side }
import ./orbit { ticks_per_second }

const quiet_ticks = 3 * ticks_per_second
const opening_ticks = 20 * ticks_per_second

// Which of the sky's flocks is "the flock", if the pencil has begun and any bead is flying.
pub fn ringed_index(flight: Flight) -> Int? {
  if flight.tick < quiet_ticks or flight.sky.flocks.is_empty() { return none }
  if flight.tick > opening_ticks { return 0 }

  // The flocks are in order of size, so a tie goes to the larger.
  largest = flight.orders.largest_knot()
  shares = flight.sky.flocks.map(
    flock => flock.members.count(woman => flight.orders.knot_of(woman) == largest)
  )
  shares.find(try shares.max())
}

// The side of the flock on which a stray was launched, for as long as that counts.
pub fn starting_side(flight: Flight, stray: Flock) -> Side? {
  (knot, largest) = (flight.orders.knot_of(stray.members[0]), flight.orders.largest_knot())
  if flight.tick > opening_ticks or knot == largest { return none }
  if knot.is_behind(largest) { :behind } else { :ahead }
}
