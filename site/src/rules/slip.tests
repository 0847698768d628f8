test "a slip changes a velocity by 4.5 to 7, nearly all of it in speed" (seed: u32) {
  var rng = random.new(seed)
  heading = polar(rng.float() * 7.0, 1.0)
  error = draw_slip(edit rng).error_in(heading * 115.0)
  expect 4.499 < error.length() < 7.001
  expect error.dot(heading).abs() > 0.87 * error.length()
}

test "anyone may slip, and it's as often too fast as too slow" {
  var rng = random.new(1)
  slips = List.filled_by(2000, _ => draw_slip(edit rng))
  expect Set.of(slips.map(slip => slip.woman)).size == 60
  expect 900 < slips.count(slip => slip.error_in(Vector { x: 115.0 }).x > 0.0) < 1100
}
