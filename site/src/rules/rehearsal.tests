import random
import ../testing/flights { notes_shown, supervised }
import ../testing/skies { knot, near_thing }
import ./flight { Flight }
import ./mission { Mission }
import ./notes { notes_on }
import ./orbit { circling }
import ./sky { coast, staged }
import ./vector { Vector }

// What the sky itself does with its only two flocks.
fn real_meeting(take sky: Sky, last_tick: Int) -> Int? {
  everyone = sky.flocks.sum(flock => flock.members.size)
  for tick in 1..=last_tick {
    coast(edit sky)
    if sky.flocks.sum(flock => flock.members.size) < everyone { return none }
    if sky.flocks.size == 1 { return tick }
  }

  none
}

test "a rehearsal agrees with the sky on whether two flocks stick, and at which tick" (seed: u32) {
  set_time_limit(120s)
  var rng = random.new(seed), rehearsal = Rehearsal()
  sky = near_thing(edit rng)
  expect rehearsal.meeting(sky.flocks[1], sky.flocks[0], sky, 420) == real_meeting(sky, 420)
}

test "an undisturbed flock goes exactly as rehearsed, so its ticks needn't be flown again" {
  var sky = staged(100.0, knot(0, 56, circling(0.0, 260.0), 1.2)), rehearsal = Rehearsal()
  rehearsal.start_from(sky.flocks[0], sky)
  expect rehearsal.fly_to(300, sky)
  for _ in 0..200 { coast(edit sky) }
  rehearsal.start_from(sky.flocks[0], sky)
  expect rehearsal.poses.size == 101
}

test "a rehearsal that's kept through brushing, slips and meetings gives the same notes as a new one" {
  set_time_limit(120s)
  var rehearsal = Rehearsal()
  for mission in [Mission.earth, :jupiter] {
    _ = supervised(Flight(mission.orders()), watch: (flight, _) => {
      if flight.tick % 11 == 0 {
        kept = notes_on(flight, Vector {}, edit rehearsal)
        expect kept == notes_shown(flight)
      }
    })
  }
}
