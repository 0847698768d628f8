// What's pencilled beside each flock.
import ./flight { Flight }
import ./flock { Flock }
import ./forecast { Course, Prospect, course_of }
import ./opening { ringed_index, side_of }
import ./rehearsal { Rehearsal }
import ./roster { profile }
import ./vector { Vector }

// The ringed flock has no `prospect` unless it's straying, since the rest are measured against it.
pub data Note {
  flock: Flock,
  course: Course,
  prospect: Prospect?,
  is_ringed: Bool,
  is_nearest: Bool,
}

// A note for each flock, or none yet. They're in the order that they're drawn, which is the ringed
// one and then the rest by size.
pub fn notes_on(flight: Flight, tip: Vector, edit rehearsal: Rehearsal) -> List<Note> {
  ringed_at = ringed_index(flight) else return []
  sky = flight.sky
  nearest_at = nearest_index(sky.flocks, tip)
  ringed = sky.flocks[ringed_at]
  ringed_course = course_of(ringed, sky, flight.ticks_left())
  var notes: List<Note> = [
    Note {
      flock: ringed,
      course: ringed_course,
      prospect: ringed_course.danger.map(danger => Prospect.strays(danger)),
      is_ringed: true,
      is_nearest: nearest_at == ringed_at,
    },
  ]

  for index, flock in sky.flocks {
    if index == ringed_at { continue }
    course = course_of(flock, sky, flight.ticks_left())
    prospect = course.prospect(
      ringed_course,
      side_of(flock, ringed, flight),
      last_tick => rehearsal.meeting(flock, ringed, sky, last_tick),
    )
    notes.push(Note { flock, prospect, course, is_ringed: false, is_nearest: nearest_at == index })
  }

  notes
}

pub fn nearest_note(notes: [Note], tip: Vector) -> read Note? {
  notes.get(try nearest_index(notes.map(note => note.flock), tip))
}

fn nearest_index(flocks: [Flock], tip: Vector) -> Int? {
  gaps = flocks.map(flock => flock.motion.position.distance_to(tip) - flock.radius)
  gaps.find(try gaps.min())
}

pub fn Note.words(self) -> Text { @prospect?.words() else "the flock" }

pub fn Note.owners(self) -> Text {
  first = profile(@flock.members[0])
  match @flock.members {
    [_] => "{first.name}, in {first.pigment}"
    [_, second] => "{first.name} and {profile(second).name}"
    else => "{first.name} and {@flock.members.size - 1} others"
  }
}

// Where the brush would do some good.
pub fn Note.place_to_press(self) -> Vector? {
  in_front = @flock.motion.velocity.with_length(@flock.radius + 34.0)
  match try @prospect {
    :behind | :falling_behind | :catching_up | :strays(:edge) => @flock.motion.position + in_front
    :ahead | :pulling_ahead | :dropping_back | :strays(:planet) => @flock.motion.position - in_front
    :joins(_) => none
  }
}
