import random

// Passes the lowest number along every link until nothing changes, so each bead ends up with the
// lowest that a chain joins it to.
fn lowest_linked(links: [(Int, Int)]) -> List<Int> {
  var labels = List.filled_by(headcount, woman => Int(woman))
  while links.first_where(link => labels[link.0] != labels[link.1]) is some((one, other)) {
    lowest = min(labels[one], labels[other])
    labels[one] = lowest
    labels[other] = lowest
  }

  labels
}

test "a flock is just the flying beads that a chain of stuck ones joins" (seed: u32) {
  var rng = random.new(seed)
  anywhere = Motion { position: Vector {}, velocity: Vector {} }
  motions = List.filled_by(headcount, _ => if rng.chance(0.9) { some(anywhere) } else { none })
  links = List.filled_by(rng.below(90), _ => (rng.below(headcount), rng.below(headcount)))
  flocks = find_flocks(motions, (one, other) => links.has((one, other)) or links.has((other, one)))

  labels =
    lowest_linked(links.filter(link => motions[link.0] is not none and motions[link.1] is not none))
  flying =
    List.filled_by(headcount, woman => Woman(woman)).filter(woman => motions[woman] is not none)
  expect flocks.size == flying.count(woman => labels[woman] == woman)
  for flock in flocks {
    expect flock.members == flying.filter(woman => labels[woman] == flock.members[0])
  }
}

test "a flock is measured from its own members alone" {
  var motions = List<Motion?>.filled(headcount, none)
  motions[3] = Motion { position: Vector { x: 200.0 }, velocity: Vector { y: 80.0 } }
  motions[5] = Motion { position: Vector { y: 300.0 }, velocity: Vector { x: -90.0 } }
  motions[9] = Motion { position: Vector { x: 220.0 }, velocity: Vector { y: 120.0 } }
  flocks = find_flocks(motions, (one, other) => one + other == 12)
  expect flocks == [
    Flock {
      members: [3, 9],
      motion: Motion { position: Vector { x: 210.0 }, velocity: Vector { y: 100.0 } },
      radius: 200.0.sqrt(),
      spin: 2.0,
    },
    Flock { members: [5], motion: motions[5] else panic("it's flying"), radius: 0.0, spin: 0.0 },
  ]
}
