import ../testing/flights { supervised }
import ./flight { Flight }
import ./mission { Mission }

expect floor.plan_for(984.0, 800.0) == :wide
expect floor.plan_for(1536.0, 950.0) == :broad
expect floor.plan_for(390.0, 520.0) == :tall

fn is_one_table(spots: [Spot]) -> Bool {
  var joined: List<Spot> = [spots[0]]
  for _ in spots {
    joined = spots.filter(spot => joined.any(it => it == spot or it.touches(spot)))
  }

  joined.size == spots.size
}

test "at first, no desk touches another" {
  desks = Seating(each(Plan.all)).desks
  expect desks.size == 60 and desks.all(desk => not desks.any(other => other.touches(desk)))
}

test "two who agree sit side by side, and everyone goes home when they no longer do" {
  var seating = Seating(each(Plan.all))
  homes = copy seating.desks
  seating.rearrange([[3, 40]])
  expect seating.desks[3].is_beside(seating.desks[40])
  seating.rearrange([])
  expect seating.desks == homes
}

test "no two desks ever share a spot" (rounds: [[u8; 60]; 2], plan: Plan) {
  var seating = Seating(plan)
  for labels in rounds {
    var parties = List.filled(8, List<Woman>())
    for woman in 0..headcount { parties[labels[woman] % 8].push(woman) }
    seating.rearrange(parties.filter(party => party.size > 1))
    expect Set.of(seating.desks).size == 60
  }
}

test "all through a mission, the owners of the largest flock are at one table" {
  var seating = Seating(each(Plan.wide, Plan.tall))
  _ = supervised(Flight(each(Mission.earth, Mission.neptune).orders()), watch: (flight, _) => {
    if flight.tick % 120 != 0 and flight.outcome() == :in_flight { return }
    seating.rearrange(flight.sky.flocks.map(flock => flock.members).filter(party => party.size > 1))
    expect is_one_table(flight.sky.flocks[0].members.map(woman => seating.desks[woman]))
  })
}
