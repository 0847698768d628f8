// The supervisor is far better than a person. These players only do as the pencil notes say, to one
// stray at a time, and are a third of a second slow to notice when a note changes. They read the
// notes that the page shows, which end at splashdown.
import ./brush { Brush }
import ./flight { Flight }
import ./mission { Mission }
import ./notes { Note, fresh_notes }
import ./roster { Woman }

const reaction_ticks = 20

fn notes_shown(flight: Flight) -> List<Note> {
  fresh_notes(flight.sky, ticks_left: flight.ticks_left())
}

// How far in front of a stray the notes say to put the brush. They push until it's due to join.
fn advised_lead(note: Note) -> F64? {
  match try note.prospect {
    :behind | :falling_behind | :catching_up => 45.0
    :ahead | :pulling_ahead | :dropping_back => -45.0
    else => none
  }
}

fn hold_brush(edit flight: Flight, woman: Woman, lead: F64) {
  for _ in 0..reaction_ticks {
    motion = flight.sky.flock_of(woman)?.motion else return
    flight.advance(Brush {
      tip: motion.position + motion.velocity.with_length(lead),
      is_down: true,
    })
  }
}

// With a `sense` of -1, the player trusts instinct, and does the opposite of what the notes say.
// She rests for `rest_ticks` before each stroke.
fn played(mission: Mission, sense: F64, shuffle: Int = 0, rest_ticks: Int = 240) -> Flight {
  var flight = Flight(mission.orders(), shuffle: shuffle)
  while flight.outcome() == :in_flight {
    for _ in 0..rest_ticks { flight.advance(Brush {}) }
    stray = copy notes_shown(flight).first_where(note => advised_lead(note) is not none)
    woman = stray?.flock.members[0] else continue
    for _ in 0..3 {
      note = copy notes_shown(flight).first_where(it => it.flock.members.has(woman)) else break
      lead = advised_lead(note) else break
      hold_brush(edit flight, woman, lead * sense)
    }
  }

  flight
}

// How many of `count` flights come home.
fn wins(count: Int, fly: fn(Int) -> Flight) -> Int {
  List.filled_by(count, index => fly(index).outcome()).count(outcome => outcome == :home)
}

fn wins_of_ten(mission: Mission, sense: F64) -> Int {
  wins(10, shuffle => played(mission, sense, shuffle: shuffle))
}

test "a beginner who follows the notes brings the first two missions home" {
  expect wins_of_ten(each(Mission.earth, Mission.moon), 1.0) >= 9
}

test "one who chases stragglers from behind loses the first mission, as the page deals it" {
  expect played(:earth, -1.0, rest_ticks: each(240, 120)).outcome() == :too_late
}

test "one who chases stragglers from behind wins at most three of shuffles 0 to 9 of that mission" {
  expect wins_of_ten(:earth, -1.0) <= 3
}

// A straggler that falls a whole lap behind meets the flock again, so chasing can't always lose.
// One flight says little, then, and the rest of these count many.

// The rests from 1.0 to 7.0 seconds, by tenths.
const pace_count = 61
fn rest_at(pace: Int) -> Int { 60 + 6 * pace }

fn wins_at_every_pace(sense: F64) -> Int {
  wins(pace_count, pace => played(:earth, sense, rest_ticks: rest_at(pace)))
}

fn wins_of_200_deals(sense: F64) -> Int {
  wins(200, shuffle => played(:earth, sense, shuffle: shuffle))
}

test "chasing wins the page's first mission at no more than 20 of 61 paces" {
  set_time_limit(10m)
  expect wins_at_every_pace(-1.0) <= 20
}

test "following the notes wins the page's first mission at 55 or more of 61 paces" {
  set_time_limit(10m)
  expect wins_at_every_pace(1.0) >= 55
}

test "chasing wins no more than 66 of 200 deals of the first mission" {
  set_time_limit(20m)
  expect wins_of_200_deals(-1.0) <= 66
}

test "following the notes wins 180 or more of 200 deals of the first mission" {
  set_time_limit(20m)
  expect wins_of_200_deals(1.0) >= 180
}
