import ../testing/flights { left_alone }
import ../testing/launches { Shape, all_launches, day_of, shape_of }
import ../testing/players { Player }
import ../testing/trials { are_alike, flaw_in }
import ./flight { Flight }

test "every day has sixty beads, and none starts in the planet or off the page" {
  set_time_limit(120s)
  for launch in all_launches() {
    heights = Flight(launch).sky.beads.filter_map(bead => bead.motion()?.position.length())
    expect heights.size == 60 and heights.all(height => launch.planet.radius < height < 420.0)
  }
}

test "goals are from 50 to 60, and clocks from 1:00 to 2:30" {
  expect all_launches().all(launch => 50 <= launch.goal <= 60 and 60 <= launch.seconds <= 150)
}

test "the six planets all appear, and never on two days running, in a leap year or another" {
  planets = all_launches().map(launch => launch.planet)
  expect Planet.all.all(planet => planets.has(planet))
  for index in 0..366 { expect planets[index] != planets[(index + 1) % 366] }
  expect launch_of(day_of(2, 28)).planet != launch_of(day_of(3, 1)).planet
}

test "well over forty days each have one circle, different heights and long ellipses" {
  shapes = all_launches().map(shape_of)
  expect Shape.all.map(shape => shapes.count(it => it == shape)) == [157, 105, 104, 0]
}

expect launch_of(day_of(1, 8)).title == "Launch of 8 January"

test "no day's knots are another's or a mission's, turned round or scattered afresh" {
  set_time_limit(120s)
  launches = all_launches() + Mission.all.map(mission => mission.orders())
  for index, launch in launches {
    expect not launches[..index].any(earlier => are_alike(launch, earlier))
  }
}

// A week has every trouble and every planet. slow/every_day.stet flies all 366.
test "the first week's launches are fair, and the lesson counts in them" {
  set_time_limit(120s)
  launch = launch_of(day_of(1, each(1..=7)))
  expect flaw_in(launch) is none
  expect Player.beginner.wins(launch) and not Player.chaser.wins(launch)
}

// A sum of all that a launch asks for, where its beads start, and who slips first and how.
fn fingerprint(launch: Orders) -> F64 {
  flight = left_alone(Orders { ..launch, slip_seconds: 1 }, 1)
  motions = flight.sky.beads.filter_map(bead => bead.motion())
  F64(launch.goal * launch.seconds * launch.slip_seconds)
    + launch.planet.radius
    + motions.sum(motion => motion.position.x + motion.velocity.y)
}

// If this fails, players' records and links now mean other launches. Those are fixed, so mend the
// code and leave the number.
test "the 366 launches are still those that were flown and found fair" {
  set_time_limit(120s)
  expect all_launches().sum(fingerprint) == 22433535.813749067
}
