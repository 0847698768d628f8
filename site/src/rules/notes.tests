import math { tau }
import random { Rng }
import ../testing/flights { leave_alone, left_alone, notes_shown, ringed_note }
import ../testing/launches { all_launches, day_of }
import ../testing/skies { any_spin, fresh_notes, knot }
import ./almanac { launch_of }
import ./brush { Brush }
import ./flight { Flight }
import ./mission { Mission }
import ./orbit { circling, level_flight }
import ./orders { Orders }
import ./sky { Placed, Sky, staged }

fn after_knots_form(mission: Mission) -> Sky { left_alone(mission.orders(), 7).sky }

fn note_beside(sky: Sky, woman: Int) -> Note {
  motion = sky.motion_of(woman) else panic("her bead has strayed")
  nearest_note(fresh_notes(sky), motion.position) else panic("there are no beads")
}

fn is_marked_in_front(note: Note) -> Bool? {
  motion = note.flock.motion
  (try note.place_to_press() - motion.position).dot(motion.velocity) > 0.0
}

test "a straggler is marked in front, a leader behind, and the ringed flock not at all" {
  expect is_marked_in_front(note_beside(after_knots_form(:earth), 0)) == true
  expect is_marked_in_front(note_beside(after_knots_form(:moon), 59)) == false
  expect is_marked_in_front(note_beside(after_knots_form(:moon), 0)) is none
  expect note_beside(after_knots_form(:moon), 0).words() == "the flock"
}

test "a note names a flock's owners" {
  var note = note_beside(after_knots_form(:earth), 0)
  expect note.owners() == "Ada and 7 others"
  note.flock.members = [4, 26]
  expect note.owners() == "Edith and Alma"
  note.flock.members = [4]
  expect note.owners() == "Edith, in vermilion"
}

test "a knot that has been pushed too hard is saved by pressing on its target" {
  var sky = after_knots_form(:earth)
  lead = each(-40.0, 40.0)
  while not note_beside(sky, 0).course.strays() {
    motion = note_beside(sky, 0).flock.motion
    sky.advance(Brush { tip: motion.position + motion.velocity.with_length(lead), is_down: true })
  }

  for _ in 0..30 { sky.advance(Brush {}) }
  for _ in 0..60 {
    note = note_beside(sky, 0)
    if not note.course.strays() { break }
    sky.advance(Brush { tip: note.place_to_press() else panic("there's no target"), is_down: true })
  }

  expect not note_beside(sky, 0).course.strays()
}

test "a knot that skims the page's edge or the planet is warned of that one, and not of the other" {
  (lead, brushed_ticks, coasted_ticks, height, words) = each(
    (-40.0, 85, 590, 400.0, "leaving the page! head it off"),
    (40.0, 200, 163, 122.0, "falling in! chase it"),
  )

  var sky = after_knots_form(:earth)
  for _ in 0..brushed_ticks {
    motion = sky.flock_of(0)?.motion else panic("her bead has strayed")
    sky.advance(Brush { tip: motion.position + motion.velocity.with_length(lead), is_down: true })
  }

  for _ in 0..coasted_ticks { sky.advance(Brush {}) }
  note = note_beside(sky, 0)
  expect note.owners() == "Ada and 7 others"
  expect note.flock.motion.position.length().is_near(height, 2.0)
  expect note.words() == words
}

// A flock or a lone bead, within a second of the top or the bottom of an orbit that skims the
// page's edge or the planet. It may be climbing or sinking, and may overhang either already.
fn skimming(edit rng: Rng, flock: Int, planet_radius: F64) -> List<Placed> {
  count = if rng.chance(0.3) { 1 } else { 2 + rng.below(29) }
  clearance = F64(count).sqrt() * 7.7 + rng.float() * 20.0 - 15.0
  height = if rng.chance(0.5) { 420.0 - clearance } else { planet_radius + clearance }
  var middle = level_flight(rng.float() * tau, height, (height + 270.0) / 2.0)
  seconds = rng.float() * 2.0 - 1.0
  for _ in 0..60 { middle = middle.fallen(seconds / 60.0) }
  knot(flock, count, middle, any_spin(edit rng))
}

test "a warning names the danger where its dashed line ends, and has the target that helps" (
  seed: u32,
  mission: Mission,
) {
  var rng = random.new(seed), warnings = 0
  for _ in 0..20 {
    placed =
      skimming(edit rng, 0, mission.planet.radius) + skimming(edit rng, 1, mission.planet.radius)
    for note in fresh_notes(staged(mission.planet.radius, placed)) {
      if note.prospect is not some(:strays(_)) { continue }
      warnings += 1
      height = note.course.path[note.course.path.size - 1].position.length()
      is_at_edge = 420.0 - height < height - mission.planet.radius
      expect note.words()
        == (if is_at_edge { "leaving the page! head it off" } else { "falling in! chase it" })
      expect is_marked_in_front(note) == is_at_edge
    }
  }

  expect warnings >= 10
}

// The pair's disc overhangs the page though its beads don't, so its line ends before it can join.
test "a meeting is never put past the end of a stray's dashed line, where it couldn't be drawn" {
  pairs = [(0, -0.02, 395.0), (0, 0.02, 395.0), (1, -0.02, 413.0), (1, 0.02, 413.0)]
  placed = pairs.map(((flock, angle, height)) => Placed { flock, motion: circling(angle, height) })
  note = copy fresh_notes(staged(100.0, placed))[1]
  expect note.course.path.size == 1 and note.prospect is some(:strays(_))
}

// The largest knot of 16 December is still in pieces after twenty seconds.
test "the pencil waits three seconds, and its ring moves to the largest flock after twenty" {
  var flight = Flight(launch_of(day_of(12, 16)))
  while flight.tick < 25 * 60 {
    notes = notes_shown(flight)
    expect notes.size == (if flight.tick < 180 { 0 } else { flight.sky.flocks.size })
    for index, note in notes { expect note.is_ringed == (index == 0) }
    if flight.tick >= 1200 {
      expect (ringed_note(notes).flock == flight.sky.flocks[0]) == (flight.tick > 1200)
    }

    leave_alone(edit flight, 10)
  }
}

// A twelfth of the six missions and the 366 launches.
fn share_of_flights(share: Int) -> List<Orders> {
  flights = Mission.all.map(mission => mission.orders()) + all_launches()
  flights[share * 31..(share + 1) * 31]
}

// Leaves a flight alone for twenty seconds, and follows each bead round. What's right goes by how
// the knots were dealt and how far they've really gone, and not by the pencil's own reckoning.
fn first_fault(orders: Orders) -> Text? {
  knots = orders.knots.flat_map(it => List.filled(it.count, it))
  largest = orders.knots.max_by(it => it.count) else panic("there are no knots")
  var flight = Flight(orders)

  // How many laps each bead is from the angle 0, counting so that the largest knot is in the
  // middle.
  var laps = knots.map(it => {
    it.turn / tau + largest.lead + (it.lead - largest.lead + 0.5).floor_mod(1.0) - 0.5
  })

  for half_seconds in 0..40 {
    for woman, bead in flight.sky.beads {
      angle = bead.motion()?.position.angle() else continue
      laps[woman] += (angle / tau - laps[woman] + 0.5).floor_mod(1.0) - 0.5
    }

    notes = notes_shown(flight)
    leave_alone(edit flight, 30)
    if notes.is_empty() and half_seconds < 6 { continue }
    ringed = ringed_note(notes).flock.members
    when = "{orders.title}, after {F64(half_seconds) / 2.0} s"
    if not ringed.any(woman => knots[woman] == largest) and ringed.size <= largest.count {
      return "{when}: the ring is on {ringed_note(notes).owners()}"
    }

    for note in notes {
      if note.is_ringed { continue }
      members = note.flock.members
      dealt = knots[members[0]]
      if dealt == largest or members.any(it => knots[it] != dealt) { continue }
      if note.prospect is some(:strays(_)) { continue }
      is_headed_off = is_marked_in_front(note) else continue
      lead = members.sum(it => laps[it]) / F64(members.size)
        - ringed.sum(it => laps[it]) / F64(ringed.size)

      // One that has passed the ringed flock, or is well on its way round to it, may be sent either
      // way.
      is_straggler = dealt.is_behind(largest)
      if not (0.02 < (if is_straggler { -lead } else { lead }) < 0.6) { continue }
      if is_headed_off != is_straggler { return "{when}: {note.owners()}, {note.words()}" }
    }
  }

  none
}

test "every flight opens with the ring on its largest knot, and sends no knot away from it" {
  set_time_limit(5m)
  expect share_of_flights(each(0..12)).filter_map(orders => first_fault(orders)) == []
}
