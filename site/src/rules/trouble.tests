test "the knots share all sixty, and the first is plainly the largest" (
  trouble: Trouble,
  planet: Planet,
  seed: u32,
) {
  var rng = random.new(seed)
  knots = trouble.knots(planet, edit rng)
  expect knots.sum(knot => knot.count) == 60
  expect knots[1..].all(knot => 5 <= knot.count <= knots[0].count - 5)
}

test "every knot's orbit is well clear of the planet and the page's edge" (
  trouble: Trouble,
  planet: Planet,
  seed: u32,
) {
  var rng = random.new(seed)
  knots = trouble.knots(planet, edit rng)
  expect knots.all(knot => planet.radius + 70.0 < knot.low <= knot.high < 360.0)
}

test "the knots are on the sides that the trouble names, and only those behind are higher" (
  trouble: Trouble,
  planet: Planet,
  seed: u32,
) {
  var rng = random.new(seed)
  knots = trouble.knots(planet, edit rng)
  behind = knots.filter(knot => knot.is_behind(knots[0]))
  ahead = knots.filter(knot => knots[0].is_behind(knot))
  expect behind.size >= trouble.behind and behind.is_empty() == (trouble.behind == 0)
  expect ahead.size >= trouble.ahead and ahead.is_empty() == (trouble.ahead == 0)
  expect behind.all(knot => knot.low >= knots[0].low)
    and ahead.all(knot => knot.low <= knots[0].low)
}
