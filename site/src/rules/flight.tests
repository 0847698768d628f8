import ../testing/flights { left_alone, supervised }
import ../testing/skies { fresh_notes }
import ./orbit { Motion, tick_seconds }
import ./roster { Woman, headcount }
import ./sky { Placed, staged }
import ./vector { Vector, polar }

test "no mission comes home by itself" {
  mission = each(Mission.all)
  flight = left_alone(mission.orders(), mission.seconds + 1)
  expect flight.outcome() == :too_late and flight.seconds_left() == 0
}

test "no bead strays in a mission's first lap, if it's left alone" {
  var flight = Flight(each(Mission.all).orders())
  for _ in 0..14 * ticks_per_second {
    flight.advance(Brush {})
    expect flight.sky.beads.all(bead => bead is :flying(_))
  }
}

fn wet_count(flight: Flight) -> Int {
  List.filled_by(headcount, woman => flight.sky.is_wet(woman)).count(is_wet => is_wet)
}

test "the first mission has a rounding slip every fourteen seconds" {
  expect [13, 14, 27, 28].map(seconds => wet_count(left_alone(Mission.earth.orders(), seconds)))
    == [0, 1, 0, 1]
}

test "small slips keep their beat to the end of every mission" {
  set_time_limit(120s)
  (mission, beat, count) = each(
    (Mission.earth, 14, 5),
    (Mission.moon, 12, 6),
    (Mission.mars, 12, 9),
    (Mission.venus, 12, 8),
    (Mission.jupiter, 7, 15),
    (Mission.neptune, 30, 4),
  )

  var flight = Flight(mission.orders()), slip_ticks = List<Int>()
  while flight.outcome() == :in_flight {
    var plain = copy flight.sky
    plain.advance(Brush {})
    flight.advance(Brush {})
    for woman in 0..headcount {
      (some(right), some(hers)) =
        (plain.motion_of(woman), flight.sky.motion_of(woman)) else continue
      if hers == right { continue }
      slip_ticks.push(flight.tick)
      expect hers.position == right.position
        and 4.5 <= hers.velocity.distance_to(right.velocity) <= 7.0
    }
  }

  expect slip_ticks == List.filled_by(count, index => (index + 1) * beat * 60)
}

test "the countdown shows a second until all of it has gone" {
  var flight = left_alone(Mission.earth.orders(), 10)
  expect flight.seconds_left() == 70
  flight.advance(Brush {})
  expect flight.seconds_left() == 70 and flight.outcome() == :in_flight
}

test "apart from its slips, a flight does nothing to the sky but pass it the brush" {
  set_time_limit(120s)
  var flight = Flight(each(Mission.all).orders())
  while flight.outcome() == :in_flight {
    brush = Brush { tip: polar(F64(flight.tick / 200), 280.0), is_down: flight.tick % 200 < 40 }
    var plain = copy flight.sky
    plain.advance(brush)
    flight.advance(brush)
    changed = List.filled_by(headcount, woman => plain.beads[woman] != flight.sky.beads[woman])
    is_slip_due = flight.tick % (flight.orders.slip_seconds * 60) == 0
    expect changed.count(it => it) <= (if is_slip_due { 1 } else { 0 })
  }
}

// How much velocity these beads gained in a tick, all told, that neither gravity nor the brush gave
// them. It's none if one of them strayed or slipped.
fn unexplained(members: [Woman], before: Sky, after: Sky, brush: Brush) -> F64? {
  var gain = Vector {}
  for woman in members {
    if after.wet_ticks[woman] > before.wet_ticks[woman] { return none }
    (was, now) = (try before.motion_of(woman), try after.motion_of(woman))

    // Falling backward undoes gravity, which leaves just the push.
    push = now.fallen(-tick_seconds).velocity - was.velocity
    gain += push - brush.push_at(was.position) * tick_seconds
  }

  gain.length()
}

test "on the way to every mission's win, only gravity and the brush steer a flock" {
  set_time_limit(120s)
  launched = Flight(each(Mission.all).orders())
  var before = launched.sky
  _ = supervised(launched, watch: (flight, brush) => {
    for flock in before.flocks {
      gain = unexplained(flock.members, before, flight.sky, brush) else continue
      expect gain < 1e-9
    }

    before = flight.sky
  })
}

// Moments from the supervisor's flights, each with a stray that's about to reach a spinning flock.
const clementines_sky: Str = embed "skies/clementine.txt"
const yvonnes_sky: Str = embed "skies/yvonne.txt"
const kays_sky: Str = embed "skies/kay.txt"
const almas_sky: Str = embed "skies/alma.txt"

fn resumed(mission: Mission, tick: Size, recording: Str) -> Flight {
  placed = recording.lines()[1..].map(line => {
    numbers = line.split(' ').list().filter_map(word => word.to_float())
    [flock, wet_ticks, x, y, velocity_x, velocity_y] = numbers else panic("can't read a bead")
    Placed {
      flock: flock.to_int_clamped(),
      wet_ticks: wet_ticks.to_int_clamped(),
      motion: Motion {
        position: Vector { x, y },
        velocity: Vector { x: velocity_x, y: velocity_y },
      },
    }
  })

  Flight { ..Flight(mission.orders()), tick, sky: staged(mission.planet.radius, placed) }
}

// Expects the stray's note to say `words`, and flies on until it joins, which it has to by the
// time that the clock turns to `deadline`.
fn expect_to_join(edit flight: Flight, owners: Str, words: Str, deadline: Int) {
  note = copy fresh_notes(flight.sky).first_where(it => it.owners() == owners)
    else panic("there's no such stray")
  expect note.words() == words
  everyone = flight.sky.flocks[0].members + note.flock.members
  while flight.outcome() == :in_flight and flight.seconds_left() > deadline {
    if flight.sky.flocks[0].members.has(note.flock.members[0]) { break }
    flight.advance(Brush {})
  }

  expect everyone.all(woman => flight.sky.flocks[0].members.has(woman))
}

test "Clementine's knot, which is due at 1:41 in mission 6, has joined the flock of 37 by 1:37" {
  var flight = resumed(:neptune, 2940, clementines_sky)
  expect flight.seconds_left() == 101 and flight.agreed() == 37
  expect_to_join(edit flight, "Clementine and 7 others", "joins the flock in 2 s", 97)
  expect flight.agreed() == 45
}

test "Yvonne, who is due at 1:17 in mission 6, has joined the flock of 56 by 1:11" {
  var flight = resumed(:neptune, 4410, yvonnes_sky)
  expect flight.seconds_left() == 77 and flight.agreed() == 56
  expect_to_join(edit flight, "Yvonne, in lilac", "joins the flock in 4 s", 71)
}

test "Kay's knot, which is due at 1:59 in mission 6, has joined the flock of 31 by 1:56" {
  var flight = resumed(:neptune, 1890, kays_sky)
  expect flight.seconds_left() == 119 and flight.agreed() == 31
  expect_to_join(edit flight, "Kay and 6 others", "joins the flock in 1 s", 116)
}

test "Alma's knot, which is due at 0:49 in mission 2, has brought it home by 0:46" {
  var flight = resumed(:moon, 1860, almas_sky)
  expect flight.seconds_left() == 49 and flight.agreed() == 47
  expect_to_join(edit flight, "Alma and 12 others", "joins the flock in 1 s", 46)
  expect flight.outcome() == :home
}
