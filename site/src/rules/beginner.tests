// The supervisor is far better than a person. These players only do as the pencil notes say, to one
// stray at a time, and are a third of a second slow to notice when a note changes. They take no
// notice of the clock, so their notes look past splashdown.
import ./brush { Brush }
import ./flight { Flight }
import ./flock { Flock }
import ./forecast { Prospect, course_of, no_clock }
import ./mission { Mission }
import ./rehearsal { Rehearsal }
import ./roster { Woman }

const reaction_ticks = 20

fn prospect_of(stray: Flock, flight: Flight) -> Prospect {
  sky = flight.sky
  var rehearsal = Rehearsal()
  home = course_of(sky.flocks[0], sky, no_clock)
  course_of(stray, sky, no_clock)
    .prospect(home, last_tick => rehearsal.meeting(stray, sky, last_tick))
}

// How far in front of a stray the notes say to put the brush. They push until it's due to join.
fn advised_lead(stray: Flock, flight: Flight) -> F64? {
  match prospect_of(stray, flight) {
    :behind | :falling_behind | :catching_up => 45.0
    :ahead | :pulling_ahead | :dropping_back => -45.0
    else => none
  }
}

fn hold_brush(edit flight: Flight, woman: Woman, lead: F64) {
  for _ in 0..reaction_ticks {
    motion = flight.sky.flock_of(woman)?.motion else return
    flight.advance(Brush {
      tip: motion.position + motion.velocity.with_length(lead),
      is_down: true,
    })
  }
}

// With a `sense` of -1, the player trusts instinct, and does the opposite of what the notes say.
fn played(mission: Mission, sense: F64, shuffle: Int = 0) -> Flight {
  var flight = Flight(mission, shuffle: shuffle)
  while flight.outcome() == :in_flight {
    for _ in 0..240 { flight.advance(Brush {}) }
    if flight.sky.flocks.is_empty() { continue }
    stray = copy flight.sky.flocks[1..].first_where(it => advised_lead(it, flight) is not none)
    woman = stray?.members[0] else continue
    for _ in 0..3 {
      lead = advised_lead(flight.sky.flock_of(woman) else break, flight) else break
      hold_brush(edit flight, woman, lead * sense)
    }
  }

  flight
}

fn wins_of_ten(mission: Mission, sense: F64) -> Int {
  List
    .filled_by(10, shuffle => played(mission, sense, shuffle: shuffle))
    .count(flight => flight.outcome() == :home)
}

test "a beginner who follows the notes brings the first two missions home" {
  expect wins_of_ten(each(Mission.earth, Mission.moon), 1.0) >= 9
}

test "one who chases stragglers from behind loses the first mission, as the page deals it" {
  expect played(:earth, -1.0).outcome() == :too_late
}

// These ten are no fair sample: of shuffles 0 to 199 she wins 105, since a straggler that falls a
// whole lap behind meets the flock again. They're kept to notice a change that rewards chasing.
test "one who chases stragglers from behind wins at most three of shuffles 0 to 9 of that mission" {
  expect wins_of_ten(:earth, -1.0) <= 3
}
