import ../testing/flights { left_alone, supervised }
import ./flight { Flight }
import ./mission { Mission }

// She takes over after `late_by` seconds, and her brush never jumps on the way to the end.
fn flown(mission: Mission, shuffle: Int = 0, late_by: Int = 0) -> Flight {
  var tip = Vector {}
  supervised(left_alone(mission.orders(), late_by, shuffle: shuffle), watch: (_, brush) => {
    expect tip.distance_to(brush.tip) < 10.0
    tip = brush.tip
  })
}

test "every mission can be brought home with the brush, with a third of its time to spare" {
  mission = each(Mission.all)
  flight = flown(mission)
  expect flight.outcome() == :home
  expect flight.seconds_left() >= mission.seconds / 3
}

test "every mission can still be brought home after twenty seconds of just watching" {
  expect flown(each(Mission.all), late_by: 20).outcome() == :home
}

test "that doesn't depend on where the beads began or on who slipped" {
  expect flown(each(Mission.all), shuffle: each(1..=4)).outcome() == :home
}

// The tick at which a flight ended, and exactly where its largest flock was. The least change to a
// start or a slip would move that.
fn ending(flight: Flight) -> (Int, F64) { (flight.tick, flight.sky.flocks[0].motion.position.x) }

test "the six missions still fly exactly as they did when players' records were set" {
  set_time_limit(120s)
  expect Mission.all.map(mission => ending(flown(mission))) == [
    (1771, 214.15519127763912),
    (1938, -176.921516924275),
    (2756, -2.381345287387929),
    (2918, -152.84243776727678),
    (2979, -75.16762320391423),
    (4543, -189.22652260277286),
  ]
}
