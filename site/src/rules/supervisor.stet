// The supervisor, who can fly any mission to show how it's done. She has only what a player has:
// the pencil forecast, and a brush that moves no faster than a hand.
import ./brush { Brush }
import ./flight { Flight }
import ./flock { Flock }
import ./forecast { Course, course_of, step_seconds }
import ./orbit { tick_seconds }
import ./roster { Woman }
import ./sky { Sky }
import ./vector { Vector, polar }

const hand_speed = 550.0

// She thinks for half a second between strokes.
const thinking_ticks = 30

// What's left of the change in velocity that she means to give this woman's flock.
data Stroke { woman: Woman, change: Vector }

pub type Supervisor { pub readonly brush: Brush, stroke: Stroke?, idle_ticks: Int }

pub fn Supervisor.new() -> Supervisor {
  Supervisor { brush: Brush {}, stroke: none, idle_ticks: 0 }
}

// Moves her brush for the next tick.
pub fn Supervisor.guide(edit self, flight: Flight) {
  @brush.is_down = false
  if @stroke is some(stroke) {
    @stroke = carry_on(edit @brush, stroke, flight.sky)
  } else if @idle_ticks < thinking_ticks {
    @idle_ticks += 1
  } else {
    @idle_ticks = 0
    @stroke = next_stroke(flight.sky, flight.ticks_left())
  }
}

// Follows the stroke's flock on the side that it should shy from. Returns none when the stroke is
// done.
fn carry_on(edit brush: Brush, stroke: Stroke, sky: Sky) -> Stroke? {
  flock = try sky.flock_of(stroke.woman)
  direction = stroke.change.with_length(1.0)
  place = flock.motion.position - direction * (flock.radius + 28.0)
  brush.tip += (place - brush.tip).limited_to(hand_speed * tick_seconds)
  brush.is_down = brush.tip.distance_to(place) < 5.0

  motions = flock.members.filter_map(woman => sky.motion_of(woman))
  push = motions.sum(motion => brush.push_at(motion.position).dot(direction)) / F64(motions.size)
  left = stroke.change.length() - push * tick_seconds
  if left > 0.0 { Stroke { ..stroke, change: direction * left } } else { none }
}

// She first keeps the largest flock safe, and then helps the largest stray that she can.
fn next_stroke(sky: Sky, ticks_left: Int) -> Stroke? {
  largest = try sky.flocks.first()
  largest_course = course_of(largest, sky, ticks_left)
  if largest_course.strays() {
    return best_stroke(largest, sky, ticks_left, course => risk(course))
  }

  for stray in sky.flocks[1..] {
    if sky.is_wet(stray.members[0]) { continue }
    if course_of(stray, sky, ticks_left).meeting(largest_course) is not none { continue }
    if best_stroke(stray, sky, ticks_left, course => cost(course, largest_course)) is some(stroke) {
      return stroke
    }
  }

  none
}

// Tries pushes along the orbit and across it. She prefers gentle ones along it, which are what
// a player should learn, and may find that none is best.
fn best_stroke(flock: Flock, sky: Sky, ticks_left: Int, cost_of: fn(Course) -> F64) -> Stroke? {
  heading = flock.motion.velocity.angle()
  var best: Stroke? = none, least = cost_of(course_of(flock, sky, ticks_left)) - 5.0
  var trial = copy flock
  for along in -12..=12 {
    for across in -3..=3 {
      change =
        polar(heading, F64(along) * 1.5) + flock.motion.position.with_length(F64(across) * 5.0)
      trial.motion = flock.motion.nudged(change)
      total = cost_of(course_of(trial, sky, ticks_left)) + change.length() + 6.0 * F64(across.abs())
      if total < least {
        least = total
        best = Stroke { woman: flock.members[0], change }
      }
    }
  }

  best
}

fn risk(course: Course) -> F64 {
  if course.strays() { 2000.0 - F64(course.path.size) } else { 0.0 }
}

// Any meeting with the largest flock is better than any miss, and a near miss is better than a wide
// one.
fn cost(course: Course, largest: Course) -> F64 {
  if course.meeting(largest) is some(step) { return F64(step) * step_seconds }
  if course.strays() { return risk(course) }
  var nearest = F64.infinity()
  for step in 0..course.path.size by 2 { nearest = min(nearest, course.gap_at(largest, step)) }
  150.0 + max(nearest, 0.0)
}
