// What's pencilled beside each flock.
import ./flock { Flock }
import ./forecast { Course, Prospect, course_of }
import ./rehearsal { Rehearsal }
import ./roster { profile }
import ./sky { Sky }
import ./vector { Vector }

// The largest flock has no `prospect` unless it's straying, since the rest are measured against it.
pub data Note { flock: Flock, course: Course, prospect: Prospect?, is_nearest: Bool }

// A note for each flock, beginning with the largest.
pub fn notes_on(sky: Sky, ticks_left: Int, tip: Vector, edit rehearsal: Rehearsal) -> List<Note> {
  nearest = nearest_index(sky.flocks, tip) else return []
  home = course_of(sky.flocks[0], sky, ticks_left)
  List.filled_by(
    sky.flocks.size,
    index => note_at(sky, ticks_left, index, home, edit rehearsal, index == nearest),
  )
}

pub fn nearest_note(notes: [Note], tip: Vector) -> read Note? {
  notes.get(try nearest_index(notes.map(note => note.flock), tip))
}

fn nearest_index(flocks: [Flock], tip: Vector) -> Int? {
  gaps = flocks.map(flock => flock.motion.position.distance_to(tip) - flock.radius)
  gaps.find(try gaps.min())
}

fn note_at(
  sky: Sky,
  ticks_left: Int,
  index: Int,
  home: Course,
  edit rehearsal: Rehearsal,
  is_nearest: Bool,
) -> Note {
  flock = sky.flocks[index]
  if index == 0 {
    return Note {
      flock,
      course: home,
      prospect: home.danger.map(danger => Prospect.strays(danger)),
      is_nearest,
    }
  }

  course = course_of(flock, sky, ticks_left)
  prospect = course.prospect(home, last_tick => rehearsal.meeting(flock, sky, last_tick))
  Note { flock, prospect, course, is_nearest }
}

pub fn Note.words(self) -> Text { @prospect?.words() else "the flock" }

pub fn Note.owners(self) -> Text {
  first = profile(@flock.members[0])
  match @flock.members {
    [_] => "{first.name}, in {first.pigment}"
    [_, second] => "{first.name} and {profile(second).name}"
    else => "{first.name} and {@flock.members.size - 1} others"
  }
}

// Where the brush would do some good.
pub fn Note.place_to_press(self) -> Vector? {
  in_front = @flock.motion.velocity.with_length(@flock.radius + 34.0)
  match try @prospect {
    :behind | :falling_behind | :catching_up | :strays(:edge) => @flock.motion.position + in_front
    :ahead | :pulling_ahead | :dropping_back | :strays(:planet) => @flock.motion.position - in_front
    :joins(_) => none
  }
}
