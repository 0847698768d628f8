import ./flight { Flight }
import ./mission { Mission }

// She takes over after `late_by` seconds, and flies to the end.
fn flown(mission: Mission, shuffle: Int = 0, late_by: Int = 0) -> Flight {
  var flight = Flight(mission, shuffle: shuffle), supervisor = Supervisor()
  while flight.outcome() == :in_flight {
    tip = supervisor.brush.tip
    if flight.tick >= late_by * 60 { supervisor.guide(flight) }
    expect tip.distance_to(supervisor.brush.tip) < 10.0
    flight.advance(supervisor.brush)
  }

  flight
}

test "every mission can be brought home with the brush, with a third of its time to spare" {
  mission = each(Mission.all)
  flight = flown(mission)
  expect flight.outcome() == :home
  expect flight.seconds_left() >= mission.seconds / 3
}

test "every mission can still be brought home after twenty seconds of just watching" {
  expect flown(each(Mission.all), late_by: 20).outcome() == :home
}

test "that doesn't depend on where the beads began or on who slipped" {
  expect flown(each(Mission.all), shuffle: each(1..=4)).outcome() == :home
}
