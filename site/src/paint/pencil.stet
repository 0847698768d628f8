// The checker's pencil marks, which show where things are going.
import browser
import math { tau }
import ../rules/forecast { step_seconds }
import ../rules/notes { Note }
import ../rules/vector { Vector }
import ./label
import ./shapes { Pen, disc, ink, line, paper, ring, stroke, xy }

const good = "#12683c"
const bad = "#b3201b"

fn color_of(note: Note) -> Str {
  match note.prospect {
    some(:joins(_)) => good
    some(:strays(_)) | some(:falling_behind) | some(:pulling_ahead) => bad
    else => ink
  }
}

// These go under the beads.
pub fn draw_courses(pen: Pen, notes: [Note]) {
  // The pale backings come first, so that a stray's doesn't fade the ringed flock's.
  for note in notes {
    if note.is_ringed or has_thin_ring(note) {
      disc(pen, note.flock.motion.position, ring_radius(note), "#fdf9ee90")
    }
  }

  for note in notes {
    if note.is_nearest { draw_course(pen, note) }
    if note.is_ringed { draw_double_ring(pen, note) }
    if has_thin_ring(note) { draw_thin_ring(pen, note) }
  }
}

// A stray has one if it's about to join, or to be lost.
fn has_thin_ring(note: Note) -> Bool {
  not note.is_ringed and note.prospect is some(:joins(_)) | some(:strays(_))
}

fn ring_radius(note: Note) -> F64 { note.flock.radius + 17.0 }

// It's the only ring that's heavy or double, so it can be found without its color.
fn draw_double_ring(pen: Pen, note: Note) {
  (middle, radius) = (note.flock.motion.position, ring_radius(note))
  ring(pen, middle, radius + 5.0, paper, 22.0)
  ring(pen, middle, radius, color_of(note), 8.0)
  ring(pen, middle, radius + 11.0, color_of(note), 3.5)
}

fn draw_thin_ring(pen: Pen, note: Note) {
  if note.prospect is some(prospect) and prospect.is_estimate() {
    // A whole number of dashes go round, and they're long enough to tell apart on a phone.
    circumference = tau * ring_radius(note)
    pitch = circumference / (circumference / 24.0).round()
    pen.set_line_dash([pitch * 0.45, pitch * 0.55])
  }

  ring(pen, note.flock.motion.position, ring_radius(note), color_of(note), 3.5)
  pen.set_line_dash(List<F64>())
}

fn draw_course(pen: Pen, note: Note) {
  points = note.course.path[..steps_to_show(note)].map(motion => motion.position)
  line(pen, points, "#fdf9ee99", 6.0)
  pen.set_line_dash([7.0, 8.0])
  stroke(pen, color_of(note), 2.2)
  pen.set_line_dash(List<F64>())

  end = points.last() else return
  if note.prospect is some(:strays(_)) { draw_cross(pen, end) }
  if note.prospect is some(:joins(_)) { disc(pen, end, 7.0, good) }
  if note.place_to_press() is some(place) { draw_target(pen, place) }
}

// A course is shown to its end if it has one, and otherwise for one lap.
fn steps_to_show(note: Note) -> Int {
  if note.prospect is some(:joins(step)) { return step + 1 }
  if note.course.strays() { return note.course.path.size }
  lap = 1.0 / (note.flock.motion.laps_per_second() * step_seconds)
  lap.to_int_clamped(low: 1, high: note.course.path.size)
}

fn draw_cross(pen: Pen, center: Vector) {
  for arm in [xy(10.0, 10.0), xy(10.0, -10.0)] { line(pen, [center - arm, center + arm], bad, 5.0) }
}

fn draw_target(pen: Pen, center: Vector) {
  disc(pen, center, 11.0, paper)
  ring(pen, center, 8.5, ink, 2.0)
  disc(pen, center, 3.0, ink)
}

// These go over everything else.
pub fn draw_labels(pen: Pen, notes: [Note], size: F64) {
  for note in notes {
    if not note.is_nearest { continue }
    middle = note.flock.motion.position

    // The label keeps clear of the place to press, which is above or below at the planet's sides.
    clearance = note.flock.radius + 22.0 + size + 24.0 * middle.with_length(1.0).x.abs()
    label.draw(pen, note.words(), middle + xy(0.0, clearance), size, color_of(note))
  }
}
