// When the pencil says that a stray joins within five seconds, and nothing disturbs it, it joins.
import random
import ../testing/flights { leave_alone, notes_shown, ringed_note }
import ../testing/launches { day_of }
import ../testing/skies { fresh_notes, near_thing }
import ./almanac { launch_of }
import ./brush { Brush }
import ./flight { Flight }
import ./flock { Flock }
import ./mission { Mission }
import ./notes { Note }
import ./orders { Orders }
import ./roster { headcount }
import ./sky { Placed, Sky, coast, staged }
import ./supervisor { Supervisor }
import ./vector { Vector, polar }

// The countdown as the player reads it.
fn countdown(note: Note) -> Int? {
  words = note.words().replace("about ", "")
  (try (try words.strip_prefix("joins the flock in ")).strip_suffix(" s")).to_int()
}

// A copy with only these flocks in it.
fn with_only(sky: Sky, flocks: [Flock]) -> Sky {
  var placed = List<Placed>()
  for flock, kept in flocks {
    for woman in kept.members {
      motion = sky.motion_of(woman) else panic("her bead has strayed")
      placed.push(Placed { flock, motion, wet_ticks: sky.wet_ticks[woman] })
    }
  }

  staged(sky.planet_radius, placed)
}

// Leaves each stray that's due within five seconds alone with the ringed flock, and expects them to
// become one, with no bead lost, at most two seconds late. Returns how many there were.
fn expect_promises_kept(sky: Sky, notes: [Note]) -> Int {
  var promises = 0
  for note in notes {
    seconds = countdown(note) else continue
    expect note.words().contains("about") == (seconds > 5)
    if seconds > 5 { continue }
    promises += 1
    ringed = ringed_note(notes).flock
    var pair = with_only(sky, [ringed, note.flock])
    for _ in 0..(seconds + 2) * 60 {
      if pair.flocks.size > 1 { coast(edit pair) }
    }

    everyone = ringed.members.size + note.flock.members.size
    expect pair.flocks.map(flock => flock.members.size) == [everyone]
  }

  promises
}

// The supervisor flies, but a meddler has the brush for the first `meddling_ticks` of every five
// seconds. The promises are tried every so often, and whenever the largest flock has just grown.
fn promises_in_flight(orders: Orders, shuffle: Int, meddling_ticks: Int) -> Int {
  var flight = Flight(orders, shuffle: shuffle), supervisor = Supervisor(), promises = 0
  while flight.outcome() == :in_flight {
    supervisor.guide(flight)
    turn = flight.tick / 300 + shuffle
    victim = flight.sky.motion_of(turn * 17 % headcount)
    before = flight.agreed()
    if flight.tick % 300 < meddling_ticks and victim is some(motion) {
      flight.advance(Brush { tip: motion.position + polar(F64(turn), 40.0), is_down: true })
    } else {
      flight.advance(supervisor.brush)
    }

    if flight.tick % 47 == 0 or flight.agreed() > before {
      promises += expect_promises_kept(flight.sky, notes_shown(flight))
    }
  }

  promises
}

test "the short countdowns come true while the supervisor flies" {
  set_time_limit(120s)
  expect promises_in_flight(each(Mission.all).orders(), 0, 0) >= 20
}

test "the short countdowns come true while someone meddles" {
  set_time_limit(120s)
  expect promises_in_flight(each(Mission.all).orders(), 1, each(30, 90)) >= 10
}

test "the short countdowns come true in a week of days' launches, which has every trouble" {
  set_time_limit(120s)
  expect promises_in_flight(launch_of(day_of(1, each(1..=7))), 0, each(0, 30)) >= 10
}

test "the short countdowns come true while the ring is on a flock that isn't the largest" {
  set_time_limit(120s)
  var flight = Flight(launch_of(day_of(7, 25))), promises = 0
  while flight.tick <= 20 * 60 {
    leave_alone(edit flight, 5)
    notes = notes_shown(flight)
    if not notes.is_empty() and ringed_note(notes).flock != flight.sky.flocks[0] {
      promises += expect_promises_kept(flight.sky, notes)
    }
  }

  expect promises >= 10
}

test "a stray that only grazes the ringed flock is either not promised, or joins" (seed: u32) {
  set_time_limit(120s)
  var rng = random.new(seed), promises = 0
  for _ in 0..40 {
    sky = near_thing(edit rng)
    promises += expect_promises_kept(sky, fresh_notes(sky))
  }

  expect promises >= 5
}

// How many seconds off the meeting or the loss is that a note foretells.
fn foretold(note: Note) -> F64? {
  match try note.prospect {
    :joins(step) => F64(step) / 8.0
    :strays(_) => F64(note.course.path.size) / 8.0
    else => none
  }
}

// Returns how many of the meetings and losses that are on their way would come after splashdown.
fn expect_notes_to_heed_the_clock(flight: Flight) -> Int {
  seconds_left = F64(flight.ticks_left()) / 60.0
  with_no_clock = fresh_notes(flight.sky)
  for index, note in notes_shown(flight) {
    if foretold(note) is some(seconds) { expect seconds <= seconds_left }
    if countdown(note) is some(seconds) { expect seconds <= flight.seconds_left() }
    if foretold(with_no_clock[index]) is some(seconds) and seconds < seconds_left - 2.0 {
      expect note.words() == with_no_clock[index].words()
    }
  }

  with_no_clock.filter_map(foretold).count(seconds => seconds > seconds_left)
}

// A meddler prods a bead every four seconds, which sets many knots adrift.
test "the pencil foretells nothing after splashdown, and holds back nothing that's well before it" {
  set_time_limit(120s)
  mission = each(Mission.all)
  var too_late = 0
  for shuffle in 0..3 {
    var flight = Flight(mission.orders(), shuffle: shuffle)
    while flight.outcome() == :in_flight {
      turn = flight.tick / 240
      place = flight.sky.motion_of(turn * 17 % headcount)?.position else Vector {}
      flight.advance(Brush { tip: place + polar(F64(turn), 40.0), is_down: flight.tick % 240 < 90 })
      if flight.seconds_left() <= 30 and flight.tick % 13 == 0 {
        too_late += expect_notes_to_heed_the_clock(flight)
      }
    }
  }

  expect too_late >= 20
}
