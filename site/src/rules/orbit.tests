fn after(start: Motion, seconds: F64) -> Motion {
  var motion = start
  for _ in 0..(seconds / tick_seconds).round().to_int_clamped() {
    motion = motion.fallen(tick_seconds)
  }

  motion
}

type Radius = Int where 130 <= it <= 400

// By hand, 2π × √(260³ / 3,500,000) is 14.08.
expect lap_seconds(260.0).is_near(14.08, 0.01)

test "a circle closes after one lap, and keeps its height for twenty" (radius: Radius) {
  start = circling(1.0, F64(radius))
  lap = lap_seconds(F64(radius))
  expect after(start, lap).position.distance_to(start.position) < 2.0
  expect after(start, lap * 20.3).position.length().is_near(F64(radius), 0.1)
}

test "an ellipse of size 260 that's lowest at 180 is highest at 340" {
  top = after(level_flight(0.0, 180.0, 260.0), 7.04)
  expect top.position.distance_to(Vector { x: -340.0 }) < 1.0
  expect top.laps_per_second().is_near(1.0 / 14.08, 0.0001)
}

test "pushed forward, a bead climbs, slows and falls behind" (radius: Radius) {
  start = circling(0.0, F64(radius))
  half_lap = lap_seconds(F64(radius)) / 2.0
  left_alone = after(start, half_lap)
  pushed = after(start.nudged(start.velocity.with_length(5.0)), half_lap)
  expect pushed.position.length() > left_alone.position.length() + 10.0
  expect pushed.velocity.length() < left_alone.velocity.length()
  expect left_alone.position.angle_to(pushed.position) < -0.1
}

test "headed off, a bead drops inside, speeds up and gets ahead" (radius: Radius) {
  start = circling(0.0, F64(radius))
  half_lap = lap_seconds(F64(radius)) / 2.0
  left_alone = after(start, half_lap)
  checked = after(start.nudged(start.velocity.with_length(-5.0)), half_lap)
  expect checked.position.length() < left_alone.position.length() - 10.0
  expect checked.velocity.length() > left_alone.velocity.length()
  expect left_alone.position.angle_to(checked.position) > 0.1
}

expect circling(0.0, 260.0).nudged(Vector { y: 100.0 }).laps_per_second() == 0.0
