// The pencil's rings, as they look on a phone.
import math { tau }
import test_tabs { BrowserTab, css, wait }
import ./player { color_at, fly_along, launch, open_room, point_at }
import ./rules/brush { Brush }
import ./rules/flight { Flight }
import ./rules/flock { Flock }
import ./rules/vector { Vector, polar }

with test_tabs

fn flock_of(flight: Flight, woman: Int) -> Flock {
  flight.sky.flock_of(woman) else panic("her bead has strayed")
}

fn head_off(tab: BrowserTab, edit flight: Flight, woman: Int, frames: Int) {
  for _ in 0..frames {
    motion = flock_of(flight, woman).motion
    tip = motion.position + motion.velocity.with_length(60.0)
    point_at(tab, tip)
    tab.pointer_down()
    fly_along(edit flight, 1, Brush { tip, is_down: true })
    tab.pointer_up()
  }
}

// How dark a place is in black and white, from 0 to 1, over white paper.
fn darkness(tab: BrowserTab, place: Vector) -> F64 {
  color = color_at(tab, "#room", place)
  (1.0 - F64(color.r + color.g + color.b) / 765.0) * F64(color.a) / 255.0
}

// Whether each of thirty places is marked, along the lower half of a ring. Beads lie on the upper.
fn round_ring(tab: BrowserTab, flock: Flock) -> List<Bool> {
  List.filled_by(30, index => {
    angle = tau * F64(index) / 60.0
    [16.0, 18.0].any(
      out => darkness(tab, flock.motion.position + polar(angle, flock.radius + out)) > 0.3
    )
  })
}

// The darkness along a line that crosses the bottom of a ring, which is clear of the beads' tails.
fn across_ring(tab: BrowserTab, flock: Flock) -> List<F64> {
  start = flock.motion.position + Vector { y: flock.radius + 11.0 }
  List.filled_by(22, down => darkness(tab, start + Vector { y: F64(down) }))
}

fn runs(marks: [Bool]) -> Int {
  List
    .filled_by(marks.size, index => marks[index] and (index == 0 or not marks[index - 1]))
    .count(it => it)
}

test "an estimate's ring is dashed, a promise's is solid, and the flock's is heavy and double" {
  set_time_limit(480s)
  tab = open_room()
  var flight = launch(tab)
  fly_along(edit flight, 28, Brush {})
  head_off(tab, edit flight, 26, 3)
  head_off(tab, edit flight, 16, 4)
  fly_along(edit flight, 21, Brush {})
  tab.press("p")
  (estimated, promised) = (flock_of(flight, 16), flock_of(flight, 26))
  for (stray, words) in [(estimated, "in about 12 s"), (promised, "in 4 s")] {
    point_at(tab, stray.motion.position)
    wait(250ms)
    expect tab.texts(css(".nearest i")) == ["joins the flock {words}"]
  }

  // The brush goes to a corner, where it hides nothing.
  point_at(tab, Vector { x: 420.0, y: -420.0 })
  tab.resize(390, 800, pixel_ratio: 2.0)
  wait(500ms)
  flock = flight.sky.flocks[0]
  expect runs(round_ring(tab, estimated)) >= 4
  expect round_ring(tab, promised).all(it => it) and round_ring(tab, flock).all(it => it)

  (heavy, thin) = (across_ring(tab, flock), across_ring(tab, promised))
  expect heavy.sum() > 2.0 * thin.sum()
  expect [heavy, thin].map(line => runs(line.map(it => it > 0.4))) == [2, 1]
}
