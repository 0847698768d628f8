import ./orbit { circling, level_flight }

fn run(edit sky: Sky, ticks: Int, brush: Brush = Brush {}) {
  for _ in 0..ticks { sky.advance(brush) }
}

// Beads with the same `flock` are already stuck together.
pub data Placed { flock: Int, motion: Motion, wet_ticks: Size = 0 }

// A sky with just these beads, which belong to the first women. The rest are sharpening.
pub fn staged(planet_radius: F64, placed: [Placed]) -> Sky {
  motions = List.filled_by(headcount, woman => placed.get(woman)?.motion)
  Sky {
    planet_radius,
    beads: motions.map(it => if it is some(motion) { Bead.flying(motion) } else { :sharpening(180) }),
    wet_ticks: List.filled_by(headcount, woman => placed.get(woman)?.wet_ticks else 0),
    flocks: find_flocks(motions, (one, other) => placed.get(one)?.flock == placed.get(other)?.flock),
  }
}

// Sixty beads in single file, 39 apart, which is too far to stick. The first `close` are 15 apart.
fn single_file(close: Int) -> Sky {
  Sky(100.0, List.filled_by(headcount, woman => {
    circling(F64(woman) * (if woman < close { 0.04 } else { 0.104 }), 375.0)
  }))
}

fn sizes(sky: Sky) -> List<Int> { sky.flocks.map(flock => flock.members.size) }

test "beads that travel together stick once their ink is dry, and the others don't" {
  var sky = single_file(7)
  expect sizes(sky) == List.filled(60, 1)
  run(edit sky, 360)
  expect sizes(sky) == [7] + List.filled(53, 1)
  expect sky.flocks[0].members == [0, 1, 2, 3, 4, 5, 6]
}

test "beads that meet gently stick, and those that only cross don't" {
  (speed, largest) = each((30.0, 2), (50.0, 1))
  var sky = Sky { ..single_file(0), wet_ticks: List.filled(headcount, 0) }
  sky.beads[1] = :flying(circling(0.0, 355.0).nudged(Vector { x: speed }))
  run(edit sky, 30)
  expect sizes(sky)[0] == largest
}

// A block of twelve beads by five, whose ink is dry before it has time to spread.
fn one_flock() -> Sky {
  starts = List.filled_by(headcount, woman => {
    level_flight(F64(woman / 5) * 0.055, 232.0 + F64(woman % 5) * 14.0, 260.0)
  })

  var sky = Sky { ..Sky(100.0, starts), wet_ticks: List.filled(headcount, 0) }
  run(edit sky, 900)
  sky
}

test "a flock stays whole for a lap, and goes where gravity takes a disc of its size" {
  var sky = one_flock()
  expect sizes(sky) == [60]
  var disc = sky.flocks[0].motion
  for _ in 0..840 {
    disc = disc.fallen_as_disc(sky.flocks[0].radius, tick_seconds)
  }

  run(edit sky, 840)
  expect sizes(sky) == [60]
  expect sky.flocks[0].motion.position.distance_to(disc.position) < 25.0
}

test "a slip takes one bead out of its flock" {
  var sky = one_flock()
  sky.slip(8, Vector { x: 5.0 })
  expect sizes(sky) == [59, 1]
  expect sky.flocks[1].members == [8]
}

test "a bead that has strayed is in no flock until it's started again" {
  var sky = single_file(0)
  sky.slip(0, Vector { x: 6000.0 })
  run(edit sky, 1)
  expect not sky.flocks.any(flock => flock.members.has(0))
  run(edit sky, 180)
  expect sky.flocks.any(flock => flock.members.has(0))
}

test "the brush moves just the beads within its reach" {
  var brushed = single_file(0), left_alone = single_file(0)
  run(edit brushed, 1, brush: Brush { tip: Vector { x: 400.0 }, is_down: true })
  run(edit left_alone, 1)

  // Bead 2 is 84 from the tip, and bead 58 is just over 100.
  for woman in 0..headcount {
    expect (brushed.beads[woman] != left_alone.beads[woman]) == [59, 0, 1, 2].has(woman)
  }
}

test "however the beads are knocked about, sticking never steers a flock, and none is miscounted" {
  var sky = one_flock()
  for turn in 0..1800 {
    if turn % 40 == 0 { sky.slip(turn / 40, Vector { x: 3.0 }) }
    sky.advance(Brush { tip: Vector { x: 230.0 }, is_down: turn % 50 < 25 })
    for flock in sky.flocks {
      var total = Vector {}
      for woman in flock.members { total += sky.push_on(woman, Brush {}) }
      expect total.length() < 1e-8
    }

    for woman in 0..headcount {
      times_counted = sky.flocks.sum(flock => flock.members.count(member => member == woman))
      expect times_counted == (if sky.beads[woman] is :flying(_) { 1 } else { 0 })
    }
  }
}

fn angular_momentum(sky: Sky) -> F64 {
  motions = sky.beads.filter_map(bead => bead.motion())
  motions.sum(motion => motion.position.cross(motion.velocity))
}

// Friction within a flock does round its ellipse a little, as tides do, so its energy isn't kept.
test "a flock loses no angular momentum in two minutes, so it can't wind down into the planet" {
  var sky = one_flock()
  before = angular_momentum(sky)
  run(edit sky, 7200)
  expect angular_momentum(sky).is_near(before, before * 1e-9)
}
