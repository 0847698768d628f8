// The pencil's rings, as they look on a phone.
import math { tau }
import test_tabs { BrowserTab, css, wait }
import ./rules/almanac { launch_of }
import ./rules/brush { Brush }
import ./rules/flight { Flight }
import ./rules/flock { Flock }
import ./rules/vector { Vector, polar }
import ./testing/canvas { color_at, point_at }
import ./testing/launches { day_of }
import ./testing/page { open_room, score }
import ./testing/playing { beside, fly_along, launch }

with test_tabs

fn flock_of(flight: Flight, woman: Int) -> Flock {
  flight.sky.flock_of(woman) else panic("her bead has strayed")
}

fn head_off(tab: BrowserTab, edit flight: Flight, woman: Int, frames: Int) {
  for _ in 0..frames {
    tip = beside(flight, woman, 60.0)
    point_at(tab, tip)
    tab.pointer_down()
    fly_along(edit flight, 1, Brush { tip, is_down: true })
    tab.pointer_up()
  }
}

// How dark a place is in black and white, from 0 to 1, over white paper.
fn darkness(tab: BrowserTab, place: Vector) -> F64 {
  color = color_at(tab, "#room", place)
  (1.0 - F64(color.r + color.g + color.b) / 765.0) * F64(color.a) / 255.0
}

// Whether each of thirty places is marked, along the lower half of a ring. Beads lie on the upper.
fn round_ring(tab: BrowserTab, flock: Flock) -> List<Bool> {
  List.filled_by(30, index => {
    angle = tau * F64(index) / 60.0
    [16.0, 18.0].any(
      out => darkness(tab, flock.motion.position + polar(angle, flock.radius + out)) > 0.3
    )
  })
}

// The darkness along a line that crosses the bottom of a ring, which is clear of the beads' tails.
fn across_ring(tab: BrowserTab, flock: Flock) -> List<F64> {
  start = flock.motion.position + Vector { y: flock.radius + 11.0 }
  List.filled_by(22, down => darkness(tab, start + Vector { y: F64(down) }))
}

fn runs(marks: [Bool]) -> Int {
  List
    .filled_by(marks.size, index => marks[index] and (index == 0 or not marks[index - 1]))
    .count(it => it)
}

test "an estimate's ring is dashed, a promise's is solid, and the flock's is heavy and double" {
  set_time_limit(480s)
  tab = open_room()
  var flight = launch(tab)
  fly_along(edit flight, 28, Brush {})
  head_off(tab, edit flight, 26, 3)
  head_off(tab, edit flight, 16, 4)
  fly_along(edit flight, 21, Brush {})
  tab.press("p")
  (estimated, promised) = (flock_of(flight, 16), flock_of(flight, 26))
  for (stray, words) in [(estimated, "in about 12 s"), (promised, "in 4 s")] {
    point_at(tab, stray.motion.position)
    wait(250ms)
    expect tab.texts(css(".nearest i")) == ["joins the flock {words}"]
  }

  // The brush goes to a corner, where it hides nothing.
  point_at(tab, Vector { x: 420.0, y: -420.0 })
  tab.resize(390, 800, pixel_ratio: 2.0)
  wait(500ms)
  flock = flight.sky.flocks[0]
  expect runs(round_ring(tab, estimated)) >= 4
  expect round_ring(tab, promised).all(it => it) and round_ring(tab, flock).all(it => it)

  (heavy, thin) = (across_ring(tab, flock), across_ring(tab, promised))
  expect heavy.sum() > 2.0 * thin.sum()
  expect [heavy, thin].map(line => runs(line.map(it => it > 0.4))) == [2, 1]
}

// What the pencil says of her bead, if it says anything.
fn said_of(tab: BrowserTab, flight: Flight, woman: Int) -> List<Text> {
  point_at(tab, flock_of(flight, woman).motion.position)
  tab.texts(css(".nearest i"))
}

// Pauses, and moves the brush to a corner, where it hides nothing.
fn pause_and_expect_ring(tab: BrowserTab, flock: Flock) {
  tab.press("p")
  point_at(tab, Vector { x: 420.0, y: -420.0 })
  wait(250ms)
  outer_ring = List.filled_by(
    12,
    index => darkness(tab, flock.motion.position + polar(F64(index) / 2.0, flock.radius + 28.0)),
  )

  // A label or another knot's beads may lie over a little of it.
  expect outer_ring.count(it => it > 0.6) >= 9
}

// The first 35 beads are the four knots of stragglers, and Nadia's is in the yellow one.
test "mission 1 never opens by saying to chase a straggler, or by taking one for the flock" {
  set_time_limit(240s)
  tab = open_room()
  var flight = launch(tab)
  for _ in 0..4 {
    fly_along(edit flight, 2, Brush {})
    tab.press("p")
    said = List.filled_by(35, woman => said_of(tab, flight, woman)).flat_map(it => it)
    expect not said.has("ahead: chase it") and not said.has("the flock")
    tab.press("p")
  }

  fly_along(edit flight, 8, Brush {})
  foremost = flight.sky.flocks.first_where(it => it.members[0] >= 35) else panic("it has strayed")
  pause_and_expect_ring(tab, foremost)
  expect said_of(tab, flight, 13) == ["behind: head it off"]
}

// The first 19 beads are the hindmost knot, which is in two halves for a good while.
test "25 July's ring stays on the hindmost knot, and no leader is said to be behind" {
  set_time_limit(240s)
  tab = open_room(address: "/?day=07-25")
  tab.click("Launch")
  var flight = Flight(launch_of(day_of(7, 25)))
  expect flight.orders.knots[0].count == 19
  for second in [6, 10, 16] {
    fly_along(edit flight, (second * 60 - flight.tick) / 15, Brush {})
    hindmost = flight.sky.flocks.first_where(it => it.members[0] < 19) else panic("it has strayed")
    pause_and_expect_ring(tab, hindmost)
    expect said_of(tab, flight, hindmost.members[0]) == ["the flock"]
    for woman in 19..60 {
      said = said_of(tab, flight, woman)
      expect said.size == 1 and said != ["behind: head it off"]
    }

    if second == 10 { expect score(tab)[0] == "12 need {flight.orders.goal}" }
    tab.press("p")
  }
}
