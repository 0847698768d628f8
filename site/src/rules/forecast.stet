// Where a flock will go if it's left alone. This is only ever shown, and moves no bead.
import ./bead { page_radius }
import ./cling { bead_width, keep_pace }
import ./flock { Flock }
import ./orbit { Motion, ticks_per_second }
import ./sky { Sky }

const steps_per_second = 8
pub const step_seconds = 1.0 / F64(steps_per_second)

// It looks up to 25 seconds ahead, which is nearly two laps.
const step_count = 200

// A countdown of up to this long is a promise, and a longer one is an estimate.
const promised_steps = 5 * steps_per_second

// A rehearsal goes on this long past the estimate, in case the meeting is only late.
const grace_steps = 2 * steps_per_second

// Where a flock can be lost.
pub type Danger = edge | planet

// `path` has a motion for each step, and stops short if its flock runs into a `danger`. It can't
// stick to anything for its first `wet_steps`.
pub data Course { path: List<Motion>, danger: Danger?, radius: F64, wet_steps: Int }

// A course ends at splashdown, so nothing is foretold that there's no time for.
pub fn course_of(flock: Flock, sky: Sky, ticks_left: Int) -> Course {
  steps_left = ticks_left * steps_per_second / ticks_per_second
  var path: List<Motion> = [flock.motion], motion = flock.motion, danger: Danger? = none
  while path.size < step_count and path.size <= steps_left {
    motion = motion.fallen_as_disc(flock.radius, step_seconds)
    danger = danger_at(motion.position.length(), flock.radius, sky)
    if danger is not none { break }
    path.push(motion)
  }

  wet_steps = steps_for(sky.wet_ticks[flock.members[0]])
  Course { path, danger, radius: flock.radius, wet_steps }
}

fn danger_at(height: F64, radius: F64, sky: Sky) -> Danger? {
  if height - radius <= sky.planet_radius { return :planet }
  if height + radius >= page_radius { :edge } else { none }
}

fn steps_for(ticks: Int) -> Int { (ticks * steps_per_second).ceil_div(ticks_per_second) }

pub fn Course.strays(self) -> Bool { @danger is not none }

// The clear space between two flocks at a step.
pub fn Course.gap_at(self, other: Course, step: Int) -> F64 {
  @path[step].position.distance_to(other.path[step].position) - @radius - other.radius
}

// An estimate of the first step at which two flocks will stick, which takes them for discs. Beads
// stick from a little further off than this asks for, which allows for most of its error.
pub fn Course.meeting(self, other: Course) -> Int? {
  for step in max(@wet_steps, other.wet_steps)..min(@path.size, other.path.size) {
    if @gap_at(other, step) < bead_width and keep_pace(@path[step], other.path[step]) {
      return step
    }
  }

  none
}

// How a stray is doing against the ringed flock.
pub type Prospect =
  | joins(step: Int)
  | strays(Danger)
  | behind
  | catching_up
  | falling_behind
  | ahead
  | dropping_back
  | pulling_ahead

// A drift of less than this many laps a second would get nowhere in the length of a mission.
const least_drift = 0.003

pub type Side = behind | ahead

// A promise is only made if `rehearse` finds the tick at which they stick, by the last tick
// allowed.
pub fn Course.prospect(self, ringed: Course, side: Side, rehearse: fn(Int) -> Int?) -> Prospect {
  if @meeting(ringed) is some(step) {
    if step > promised_steps { return :joins(step) }
    last_step = min(step + grace_steps, @path.size - 1)
    if rehearse(last_step * ticks_per_second / steps_per_second) is some(tick) {
      return :joins(steps_for(tick))
    }
  }

  if @danger is some(danger) { return :strays(danger) }
  gain = @path[0].laps_per_second() - ringed.path[0].laps_per_second()
  drift(side, gain > least_drift, gain < -least_drift)
}

table drift(side: Side, is_quicker: Bool, is_slower: Bool) -> Prospect {
  :behind | true | _    => :catching_up
  :behind | _    | true => :falling_behind
  :behind | _    | _    => :behind
  :ahead  | true | _    => :pulling_ahead
  :ahead  | _    | true => :dropping_back
  :ahead  | _    | _    => :ahead
}

pub fn Prospect.is_estimate(self) -> Bool { self is :joins(step) and step > promised_steps }

pub fn Prospect.words(self) -> Text {
  match self {
    :joins(step) => {
      seconds = max((F64(step) * step_seconds).ceil(), 1.0)
      "joins the flock in {if @is_estimate() { "about " } else { "" }}{seconds} s"
    }
    :strays(:edge) => "leaving the page! head it off"
    :strays(:planet) => "falling in! chase it"
    :behind => "behind: head it off"
    :catching_up => "catching up"
    :falling_behind => "falling further behind"
    :ahead => "ahead: chase it"
    :dropping_back => "dropping back"
    :pulling_ahead => "pulling further ahead"
  }
}
