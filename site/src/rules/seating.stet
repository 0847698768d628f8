// Where each woman's desk is. Those whose answers agree shove their desks into one table.
import ./floor { Plan, Spot }
import ./roster { Woman, headcount }
import ./vector { Vector }

// A woman's home is the spot that has her number.
pub type Seating { pub readonly plan: Plan, spots: List<Spot>, pub readonly desks: List<Spot> }

pub fn Seating.new(plan: Plan) -> Seating {
  spots = plan.spots(headcount)
  Seating { plan, desks: spots[..headcount], spots }
}

// The parties choose in order, so the largest should be first. Everyone else then sits alone.
pub fn Seating.rearrange(edit self, parties: [List<Woman>]) {
  var taken = List<Spot>()
  for party in parties {
    spots = @table_for(party, taken)
    seat(edit @desks, party, spots)
    taken.extend(spots)
  }

  // Those who are at home choose first, so that nobody turns them out.
  loners = List
    .filled_by(headcount, woman => woman)
    .filter(woman => not parties.any(party => party.has(woman)))
  for woman in loners.sorted_by(it => @desks[it] != @spots[it]) {
    home = @spots[woman].place()
    @desks[woman] =
      cheapest(@free_spots(taken), spot => spot.place().distance_to(home) + crowding(spot, taken))
    taken.push(@desks[woman])
  }
}

// A table grows a spot at a time from the desk of whoever is most central, and prefers the spots
// that its party already has. It hugs the page, so a long one curls round it.
fn Seating.table_for(self, party: [Woman], taken: [Spot]) -> List<Spot> {
  held = party.map(woman => @desks[woman])
  heart = most_central(held)
  var spots = List<Spot>(), free = @free_spots(taken)
  for _ in party {
    next = cheapest(free, spot => {
      spot.place().distance_to(heart)
        + 3.0 * spot.place().length()
        + crowding(spot, taken)
        + (if held.has(spot) { 0.0 } else { 150.0 })
        + (if spots.any(it => it.is_beside(spot)) { 0.0 } else { 80.0 })
        + (if spots.any(it => it.touches(spot)) { 0.0 } else { 5000.0 })
    })

    spots.push(next)
    free.retain(spot => spot != next)
  }

  spots
}

fn Seating.free_spots(self, taken: [Spot]) -> List<Spot> {
  @spots.filter(spot => not taken.has(spot))
}

fn cheapest(free: [Spot], cost: fn(Spot) -> F64) -> Spot {
  free.min_by(cost) else panic("every plan has more spots than desks")
}

// Nobody wants to be elbow to elbow with someone that she disagrees with.
fn crowding(spot: Spot, others: [Spot]) -> F64 {
  if others.any(other => other.touches(spot)) { 1000.0 } else { 0.0 }
}

fn most_central(spots: [Spot]) -> Vector {
  places = spots.map(spot => spot.place())
  places.min_by(place => places.sum(other => other.distance_to(place))) else Vector {}
}

// Those who are already at the table stay put, and the others take the nearest empty spots.
fn seat(edit desks: [Spot], party: [Woman], spots: [Spot]) {
  var empty = spots.filter(spot => not party.any(woman => desks[woman] == spot))
  for woman in party {
    if spots.has(desks[woman]) { continue }
    empty.sort_by(spot => -spot.place().distance_to(desks[woman].place()))
    desks[woman] = empty.pop() else panic("a table has a spot for each of its party")
  }
}
