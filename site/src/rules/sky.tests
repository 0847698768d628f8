import math { tau }
import random { Rng }
import ../testing/skies { any_spin, knot }
import ./orbit { circling, level_flight }
import ./vector { polar }

fn run(edit sky: Sky, ticks: Int, brush: Brush = Brush {}) {
  for _ in 0..ticks { sky.advance(brush) }
}

// Sixty beads in single file, 39 apart, which is too far to stick. The first `close` are 15 apart.
fn single_file(close: Int) -> Sky {
  Sky(100.0, List.filled_by(headcount, woman => {
    circling(F64(woman) * (if woman < close { 0.04 } else { 0.104 }), 375.0)
  }))
}

fn sizes(sky: Sky) -> List<Int> { sky.flocks.map(flock => flock.members.size) }

test "beads that travel together stick once their ink is dry, and the others don't" {
  var sky = single_file(7)
  expect sizes(sky) == List.filled(60, 1)
  run(edit sky, 360)
  expect sizes(sky) == [7] + List.filled(53, 1)
  expect sky.flocks[0].members == [0, 1, 2, 3, 4, 5, 6]
}

test "beads that meet gently stick, and those that only cross don't" {
  (speed, largest) = each((30.0, 2), (50.0, 1))
  var sky = Sky { ..single_file(0), wet_ticks: List.filled(headcount, 0) }
  sky.beads[1] = :flying(circling(0.0, 355.0).nudged(Vector { x: speed }))
  run(edit sky, 30)
  expect sizes(sky)[0] == largest
}

fn nearest_pair(these: [Motion], those: [Motion]) -> F64 {
  distances = these.flat_map(a => those.map(b => a.position.distance_to(b.position)))
  distances.min() else panic("there are no beads")
}

// A flock and a stray of any sizes and spins, whose middles differ by `speed` in any direction. The
// stray is on any side, with its nearest bead `distance` from one of the flock's.
fn encounter(edit rng: Rng, speed: F64, distance: F64) -> Sky {
  count = 1 + rng.below(headcount - 1)
  middle = circling(rng.float() * tau, 260.0)
  flock = knot(0, count, middle, any_spin(edit rng))
  velocity = middle.velocity + polar(rng.float() * tau, speed)
  side = polar(rng.float() * tau, 1.0)
  stray_count = 1 + rng.below(min(count, headcount - count))
  var stray = knot(
    1,
    stray_count,
    Motion { position: middle.position + side * 130.0, velocity },
    any_spin(edit rng),
  )
  loop {
    spare = nearest_pair(flock.map(it => it.motion), stray.map(it => it.motion)) - distance
    if spare < 0.01 { return staged(100.0, flock + stray) }
    for edit bead in stray { bead.motion.position -= side * spare }
  }
}

test "a stray that touches a flock at its pace sticks, whatever their sizes, sides and spins" (
  seed: u32,
) {
  var rng = random.new(seed)
  speed = rng.float() * 37.0
  var sky = encounter(edit rng, speed, 20.0)
  run(edit sky, 1)
  expect sky.flocks.size == 1
}

test "a stray that has stuck stays stuck, even if it only just reached" (seed: u32) {
  var rng = random.new(seed)
  for _ in 0..20 {
    speed = rng.float() * 37.0
    var sky = encounter(edit rng, speed, 25.5)
    for _ in 0..10 {
      before = sky.flocks.size
      run(edit sky, 1)
      expect sky.flocks.size <= before
    }
  }
}

test "a stray that crosses a flock at speed doesn't stick, whatever their sizes, sides and spins" (
  seed: u32,
) {
  var rng = random.new(seed)
  speed = 41.0 + rng.float() * 80.0
  var sky = encounter(edit rng, speed, 15.0)
  run(edit sky, 1)
  expect sky.flocks.size == 2
}

test "two lone beads stick at a little under 38 apart in speed, and not at a little over" {
  (speed, flocks) = each((37.9, 1), (38.1, 2))
  hers = circling(0.0, 260.0)
  theirs = hers.nudged(Vector { x: speed })
  var sky = staged(100.0, [Placed { flock: 0, motion: hers }, Placed { flock: 1, motion: theirs }])
  run(edit sky, 30)
  expect sky.flocks.size == flocks
}

test "strangers stick from under 26 apart, and flockmates only part at over 52" {
  (flock, apart, flocks) = each((1, 25.8, 1), (1, 26.2, 2), (0, 51.8, 1), (0, 52.6, 2))
  hers = circling(0.0, 260.0)
  theirs = Motion { ..hers, position: hers.position + Vector { y: apart } }
  var sky = staged(100.0, [Placed { flock: 0, motion: hers }, Placed { flock, motion: theirs }])
  run(edit sky, 1)
  expect sky.flocks.size == flocks
}

test "whether two beads stick doesn't depend on which is asked, even at the very limits" (
  seed: u32,
) {
  var rng = random.new(seed)
  hers = circling(rng.float() * tau, 260.0)
  theirs = Motion {
    position: hers.position + polar(rng.float() * tau, cling.cling_reach),
    velocity: hers.velocity + polar(rng.float() * tau, cling.cling_speed),
  }

  expect cling.stick(hers, hers, theirs, theirs) == cling.stick(theirs, theirs, hers, hers)
}

test "a wet bead in the middle of a spinning flock sticks when it dries, and no sooner" {
  middle = circling(0.0, 260.0)
  var sky =
    staged(100.0, knot(0, 40, middle, 2.0) + [Placed { flock: 1, motion: middle, wet_ticks: 90 }])
  run(edit sky, 89)
  expect sizes(sky) == [40, 1]
  run(edit sky, 1)
  expect sizes(sky) == [41]
}

// A block of twelve beads by five, whose ink is dry before it has time to spread.
fn one_flock() -> Sky {
  starts = List.filled_by(headcount, woman => {
    level_flight(F64(woman / 5) * 0.055, 232.0 + F64(woman % 5) * 14.0, 260.0)
  })

  var sky = Sky { ..Sky(100.0, starts), wet_ticks: List.filled(headcount, 0) }
  run(edit sky, 900)
  sky
}

test "a flock stays whole for a lap, and goes where gravity takes a disc of its size" {
  var sky = one_flock()
  expect sizes(sky) == [60]
  var disc = sky.flocks[0].motion
  for _ in 0..840 {
    disc = disc.fallen_as_disc(sky.flocks[0].radius, tick_seconds)
  }

  run(edit sky, 840)
  expect sizes(sky) == [60]
  expect sky.flocks[0].motion.position.distance_to(disc.position) < 25.0
}

test "a slip takes one bead out of its flock" {
  var sky = one_flock()
  sky.slip(8, Vector { x: 5.0 })
  expect sizes(sky) == [59, 1]
  expect sky.flocks[1].members == [8]
}

test "a bead that has strayed is in no flock until it's started again" {
  var sky = single_file(0)
  sky.slip(0, Vector { x: 6000.0 })
  run(edit sky, 1)
  expect not sky.flocks.any(flock => flock.members.has(0))
  run(edit sky, 180)
  expect sky.flocks.any(flock => flock.members.has(0))
}

test "the brush moves just the beads within its reach" {
  var brushed = single_file(0), left_alone = single_file(0)
  run(edit brushed, 1, brush: Brush { tip: Vector { x: 400.0 }, is_down: true })
  run(edit left_alone, 1)

  // Bead 2 is 84 from the tip, and bead 58 is just over 100.
  for woman in 0..headcount {
    expect (brushed.beads[woman] != left_alone.beads[woman]) == [59, 0, 1, 2].has(woman)
  }
}

test "however the beads are knocked about, sticking never steers a flock, and none is miscounted" {
  var sky = one_flock()
  for turn in 0..1800 {
    if turn % 40 == 0 { sky.slip(turn / 40, Vector { x: 3.0 }) }
    sky.advance(Brush { tip: Vector { x: 230.0 }, is_down: turn % 50 < 25 })
    for flock in sky.flocks {
      var total = Vector {}
      for woman in flock.members { total += sky.push_on(woman, Brush {}) }
      expect total.length() < 1e-8
    }

    for woman in 0..headcount {
      times_counted = sky.flocks.sum(flock => flock.members.count(member => member == woman))
      expect times_counted == (if sky.beads[woman] is :flying(_) { 1 } else { 0 })
    }
  }
}

fn angular_momentum(sky: Sky) -> F64 {
  motions = sky.beads.filter_map(bead => bead.motion())
  motions.sum(motion => motion.position.cross(motion.velocity))
}

// Friction within a flock does round its ellipse a little, as tides do, so its energy isn't kept.
test "a flock loses no angular momentum in two minutes, so it can't wind down into the planet" {
  var sky = one_flock()
  before = angular_momentum(sky)
  run(edit sky, 7200)
  expect angular_momentum(sky).is_near(before, before * 1e-9)
}
