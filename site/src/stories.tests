import ./rules/day { all_days }
import ./rules/flight { Flight }
import ./rules/flock { mean }
import ./rules/orbit { Motion }
import ./testing/launches { shape_of }

// How many twentieths of a second one takes to reach the other's side of the planet.
fn time_to_reach(one: Motion, other: Motion) -> Int {
  var motion = one, steps = 0
  while motion.position.angle_to(other.position).abs() > 0.05 {
    motion = motion.fallen(0.05)
    steps += 1
  }

  steps
}

// How many knots start on each side of the largest, going by their beads. It goes by time, since a
// third of a lap can be over half of the way round an ellipse.
fn behind_and_ahead(day: Day) -> (Int, Int) {
  launch = launch_of(day)
  starts = Flight(launch).sky.beads.filter_map(bead => bead.motion())
  middles = List.filled_by(launch.knots.size, index => {
    first = launch.knots[..index].sum(knot => knot.count)
    mean(starts[first..first + launch.knots[index].count])
  })

  (largest, strays) = (middles[0], middles[1..])
  behind = strays.count(stray => time_to_reach(stray, largest) < time_to_reach(largest, stray))
  (behind, strays.size - behind)
}

test "every day's briefing says where its knots are, and its advice is for just those" {
  set_time_limit(120s)
  for day in all_days {
    (behind, ahead) = behind_and_ahead(day)
    (told, advised) = (story(:day(day)), advice(:day(day)))
    counts = told.words().list().filter_map(word => numbers.find_where(it => it == word))
    expect counts.filter(count => count > 1) == [behind, ahead].filter(count => count > 0)
    expect told.contains("behind") == (behind > 0) and told.contains("ahead") == (ahead > 0)
    expect advised.contains("in front of") == (behind > 0)
    expect advised.contains("behind a") == (ahead > 0)

    shape = shape_of(launch_of(day))
    expect told.contains("one circle") == (shape == :one_circle)
    expect told.contains("long ellipse") == (shape == :long_ellipses)
    expect (told.contains("high") or told.contains("height")) == (shape == :different_heights)
  }
}
