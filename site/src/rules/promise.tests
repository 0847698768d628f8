// When the pencil says that a stray joins within five seconds, and nothing disturbs it, it joins.
import math { tau }
import random { Rng }
import ../testing/flights { leave_alone, notes_shown }
import ./almanac { launch_of }
import ./brush { Brush }
import ./day { day }
import ./flight { Flight }
import ./mission { Mission }
import ./notes { Note, fresh_notes }
import ./orbit { Motion, level_flight }
import ./orders { Orders }
import ./roster { headcount }
import ./sky { Placed, Sky, any_spin, coast, knot, staged, with_only }
import ./supervisor { Supervisor }
import ./vector { Vector, polar }

// The countdown as the player reads it.
fn countdown(note: Note) -> Int? {
  words = note.words().replace("about ", "")
  (try (try words.strip_prefix("joins the flock in ")).strip_suffix(" s")).to_int()
}

// Leaves each stray that's due within five seconds alone with the flock, and expects them to become
// one, with no bead lost, at most two seconds late. Returns how many there were.
fn expect_promises_kept(sky: Sky, notes: [Note]) -> Int {
  var promises = 0
  for note in notes {
    seconds = countdown(note) else continue
    expect note.words().contains("about") == (seconds > 5)
    if seconds > 5 { continue }
    promises += 1
    var pair = with_only(sky, [notes[0].flock, note.flock])
    for _ in 0..(seconds + 2) * 60 {
      if pair.flocks.size > 1 { coast(edit pair) }
    }

    everyone = notes[0].flock.members.size + note.flock.members.size
    expect pair.flocks.map(flock => flock.members.size) == [everyone]
  }

  promises
}

// The supervisor flies, but a meddler has the brush for the first `meddling_ticks` of every five
// seconds. The promises are tried every so often, and whenever the flock has just grown.
fn promises_in_flight(orders: Orders, shuffle: Int, meddling_ticks: Int) -> Int {
  var flight = Flight(orders, shuffle: shuffle), supervisor = Supervisor(), promises = 0
  while flight.outcome() == :in_flight {
    supervisor.guide(flight)
    turn = flight.tick / 300 + shuffle
    victim = flight.sky.motion_of(turn * 17 % headcount)
    before = flight.agreed()
    if flight.tick % 300 < meddling_ticks and victim is some(motion) {
      flight.advance(Brush { tip: motion.position + polar(F64(turn), 40.0), is_down: true })
    } else {
      flight.advance(supervisor.brush)
    }

    if flight.tick % 47 == 0 or flight.agreed() > before {
      promises += expect_promises_kept(flight.sky, notes_shown(flight))
    }
  }

  promises
}

test "the short countdowns come true while the supervisor flies" {
  set_time_limit(120s)
  expect promises_in_flight(each(Mission.all).orders(), 0, 0) >= 20
}

test "the short countdowns come true while someone meddles" {
  set_time_limit(120s)
  expect promises_in_flight(each(Mission.all).orders(), 1, each(30, 90)) >= 10
}

test "the short countdowns come true in a week of days' launches, which has every trouble" {
  set_time_limit(120s)
  expect promises_in_flight(launch_of(day(1, each(1..=7))), 0, each(0, 30)) >= 10
}

test "the short countdowns come true while the ring is on a group that isn't the largest" {
  set_time_limit(120s)
  var flight = Flight(launch_of(day(7, 25))), promises = 0
  while flight.tick <= 20 * 60 {
    leave_alone(edit flight, 5)
    notes = notes_shown(flight)
    if notes.first() is some(ringed) and ringed.flock != flight.sky.flocks[0] {
      promises += expect_promises_kept(flight.sky, notes)
    }
  }

  expect promises >= 10
}

// Where something was, `seconds` before it has this motion.
fn earlier(motion: Motion, seconds: F64) -> Motion {
  var start = motion
  for _ in 0..100 { start = start.fallen(-seconds / 100.0) }
  start
}

// A flock that's either round, or two knots that have only just stuck.
fn any_flock(edit rng: Rng, count: Int, middle: Motion) -> List<Placed> {
  if count % 2 == 1 { return knot(0, count, middle, any_spin(edit rng)) }
  half = polar(rng.float() * tau, F64(count / 2).sqrt() * 7.7)
  one = knot(
    0,
    count / 2,
    Motion { ..middle, position: middle.position + half },
    any_spin(edit rng),
  )
  one
    + knot(0, count / 2, Motion { ..middle, position: middle.position - half }, any_spin(edit rng))
}

// A stray that will graze a flock within five seconds, anywhere from the planet to the page's edge.
pub fn near_thing(edit rng: Rng) -> Sky {
  count = 1 + rng.below(headcount - 1)
  stray_count = if rng.chance(0.5) { 1 } else { 1 + rng.below(min(count, headcount - count)) }
  turning_point = level_flight(0.0, 150.0 + rng.float() * 230.0, 230.0 + rng.float() * 60.0)
  flock = earlier(turning_point, -rng.float() * 5.0)
  distance = (F64(count).sqrt() + F64(stray_count).sqrt()) * 7.0 + rng.float() * 40.0 - 25.0
  stray = Motion {
    position: flock.position + polar(rng.float() * tau, distance),
    velocity: flock.velocity + polar(rng.float() * tau, rng.float() * 40.0),
  }

  seconds = rng.float().powi(2) * 5.0
  strays = knot(1, stray_count, earlier(stray, seconds), any_spin(edit rng))
  staged(100.0, any_flock(edit rng, count, earlier(flock, seconds)) + strays)
}

test "a stray that only grazes the flock is either not promised, or joins" (seed: u32) {
  set_time_limit(120s)
  var rng = random.new(seed), promises = 0
  for _ in 0..40 {
    sky = near_thing(edit rng)
    promises += expect_promises_kept(sky, fresh_notes(sky))
  }

  expect promises >= 5
}

// How many seconds off the meeting or the loss is that a note foretells.
fn foretold(note: Note) -> F64? {
  match try note.prospect {
    :joins(step) => F64(step) / 8.0
    :strays(_) => F64(note.course.path.size) / 8.0
    else => none
  }
}

// Returns how many of the meetings and losses that are on their way would come after splashdown.
fn expect_notes_to_heed_the_clock(flight: Flight) -> Int {
  seconds_left = F64(flight.ticks_left()) / 60.0
  with_no_clock = fresh_notes(flight.sky)
  for index, note in notes_shown(flight) {
    if foretold(note) is some(seconds) { expect seconds <= seconds_left }
    if countdown(note) is some(seconds) { expect seconds <= flight.seconds_left() }
    if foretold(with_no_clock[index]) is some(seconds) and seconds < seconds_left - 2.0 {
      expect note.words() == with_no_clock[index].words()
    }
  }

  with_no_clock.filter_map(foretold).count(seconds => seconds > seconds_left)
}

// A meddler prods a bead every four seconds, which sets many knots adrift.
test "the pencil foretells nothing after splashdown, and holds back nothing that's well before it" {
  set_time_limit(120s)
  mission = each(Mission.all)
  var too_late = 0
  for shuffle in 0..3 {
    var flight = Flight(mission.orders(), shuffle: shuffle)
    while flight.outcome() == :in_flight {
      turn = flight.tick / 240
      place = flight.sky.motion_of(turn * 17 % headcount)?.position else Vector {}
      flight.advance(Brush { tip: place + polar(F64(turn), 40.0), is_down: flight.tick % 240 < 90 })
      if flight.seconds_left() <= 30 and flight.tick % 13 == 0 {
        too_late += expect_notes_to_heed_the_clock(flight)
      }
    }
  }

  expect too_late >= 20
}
