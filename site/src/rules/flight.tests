fn left_alone(mission: Mission, seconds: Int) -> Flight {
  var flight = Flight(mission)
  for _ in 0..seconds * ticks_per_second { flight.advance(Brush {}) }
  flight
}

test "no mission comes home by itself" {
  mission = each(Mission.all)
  flight = left_alone(mission, mission.seconds + 1)
  expect flight.outcome() == :too_late and flight.seconds_left() == 0
}

test "no bead strays in a mission's first lap, if it's left alone" {
  var flight = Flight(each(Mission.all))
  for _ in 0..14 * ticks_per_second {
    flight.advance(Brush {})
    expect flight.sky.beads.all(bead => bead is :flying(_))
  }
}

fn wet_count(flight: Flight) -> Int {
  List.filled_by(headcount, woman => flight.sky.is_wet(woman)).count(is_wet => is_wet)
}

test "the first mission has a rounding slip every fourteen seconds" {
  expect [13, 14, 27, 28].map(seconds => wet_count(left_alone(:earth, seconds))) == [0, 1, 0, 1]
}

test "the countdown shows a second until all of it has gone" {
  var flight = left_alone(:earth, 10)
  expect flight.seconds_left() == 70
  flight.advance(Brush {})
  expect flight.seconds_left() == 70 and flight.outcome() == :in_flight
}

test "apart from its slips, a flight does nothing to the sky but pass it the brush" {
  var flight = Flight(each(Mission.earth, Mission.jupiter))
  while flight.outcome() == :in_flight {
    brush = Brush { tip: polar(F64(flight.tick / 200), 280.0), is_down: flight.tick % 200 < 40 }
    var plain = copy flight.sky
    plain.advance(brush)
    flight.advance(brush)
    changed = List.filled_by(headcount, woman => plain.beads[woman] != flight.sky.beads[woman])
    is_slip_due = flight.tick % (flight.mission.slip_seconds * 60) == 0
    expect changed.count(it => it) <= (if is_slip_due { 1 } else { 0 })
  }
}
