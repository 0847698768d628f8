import ../testing/skies { no_clock, well_under_way }
import ./brush { Brush }
import ./opening { side_of }
import ./orbit { circling }
import ./roster { headcount }
import ./sky { Sky }
import ./vector { polar }

// A bead that's `lead` radians ahead of angle 0, and has been pushed forward by `push`.
fn pushed(lead: F64, push: F64) -> Motion {
  motion = circling(lead, 260.0)
  motion.nudged(motion.velocity.with_length(push))
}

// Every bead of this sky is dry.
fn settled_sky() -> Sky {
  var sky = Sky(100.0, List.filled_by(headcount, woman => circling(F64(woman) * 0.1, 375.0)))
  for _ in 0..360 { sky.advance(Brush {}) }
  sky
}

fn lone_bead(motion: Motion) -> Flock { Flock { members: [0], motion, radius: 0.0, spin: 0.0 } }

fn words_for(lead: F64, push: F64) -> Text {
  (stray, ringed, sky) = (lone_bead(pushed(lead, push)), lone_bead(pushed(0.0, 0.0)), settled_sky())
  side = side_of(stray, ringed, well_under_way(sky))
  course_of(stray, sky, no_clock)
    .prospect(course_of(ringed, sky, no_clock), side, _ => none)
    .words()
}

expect words_for(-2.0, 0.0) == "behind: head it off"
expect words_for(-2.0, -3.0) == "catching up"
expect words_for(-2.0, 3.0) == "falling further behind"
expect words_for(2.0, 0.0) == "ahead: chase it"
expect words_for(2.0, 3.0) == "dropping back"
expect words_for(2.0, -3.0) == "pulling further ahead"
expect words_for(-2.0, 30.0) == "leaving the page! head it off"
expect words_for(-2.0, -40.0) == "falling in! chase it"

// It starts 182 behind. By Hill's equations it gains about 15t - 45 sin(t / 2), which is 193 at 10
// s.
expect words_for(-0.7, -5.0) == "joins the flock in about 10 s"

// There are eight steps to a second.
test "only a countdown of over five seconds says that it's about that long" {
  expect [0, 32, 40, 41, 96].map(step => Prospect.joins(step).words()) == [
    "joins the flock in 1 s",
    "joins the flock in 4 s",
    "joins the flock in 5 s",
    "joins the flock in about 6 s",
    "joins the flock in about 12 s",
  ]
}

test "when the forecast says that a stray will join, it has by then" {
  lead = each(-1.2, -0.8, -0.4, 0.5, 0.8, 1.2)
  crowd = List.filled_by(headcount - 1, woman => {
    offset = polar(F64(woman) * 2.4, F64(woman).sqrt() * 2.0)
    circling(offset.y / 260.0, 260.0 + offset.x)
  })

  var settled = Sky(100.0, crowd + [pushed(lead, 0.0)]), promises = 0
  for _ in 0..480 { settled.advance(Brush {}) }
  for push in -10..=10 {
    var sky = copy settled
    sky.slip(59, sky.flocks[1].motion.velocity.with_length(F64(push)))
    largest = course_of(sky.flocks[0], sky, no_clock)
    step = course_of(sky.flocks[1], sky, no_clock).meeting(largest) else continue
    promises += 1
    for _ in 0..step * 15 / 2 + 30 { sky.advance(Brush {}) }
    expect sky.flocks.size == 1
  }

  expect promises >= 2
}

test "a slip that's still among its flock isn't said to be joining it" {
  var sky = Sky(100.0, List.filled_by(headcount, woman => circling(F64(woman) * 0.005, 260.0)))
  for _ in 0..480 { sky.advance(Brush {}) }
  sky.slip(3, sky.flocks[0].motion.velocity.with_length(7.0))
  stray = sky.flock_of(3) else panic("it has strayed")
  expect course_of(stray, sky, no_clock).meeting(course_of(sky.flocks[0], sky, no_clock)) is none
}
