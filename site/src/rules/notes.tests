import ./brush { Brush }
import ./flight { Flight }
import ./mission { Mission }

fn after_knots_form(mission: Mission) -> Sky {
  var flight = Flight(mission)
  for _ in 0..420 { flight.advance(Brush {}) }
  flight.sky
}

fn note_beside(sky: Sky, woman: Int) -> Note {
  motion = sky.motion_of(woman) else panic("her bead has strayed")
  nearest_note(sky, motion.position) else panic("there are no beads")
}

fn is_marked_in_front(note: Note) -> Bool? {
  motion = note.flock.motion
  (try note.place_to_press() - motion.position).dot(motion.velocity) > 0.0
}

test "a straggler is marked in front, a leader behind, and the flock not at all" {
  expect is_marked_in_front(note_beside(after_knots_form(:earth), 0)) == true
  expect is_marked_in_front(note_beside(after_knots_form(:moon), 59)) == false
  expect is_marked_in_front(note_beside(after_knots_form(:moon), 0)) is none
  expect note_beside(after_knots_form(:moon), 0).words() == "the flock"
}

test "a note names a flock's owners" {
  var note = note_beside(after_knots_form(:earth), 0)
  expect note.owners() == "Ada and 7 others"
  note.flock.members = [4, 26]
  expect note.owners() == "Edith and Alma"
  note.flock.members = [4]
  expect note.owners() == "Edith, in vermilion"
}
