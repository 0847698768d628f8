import ./mission { Mission }

// How many of `count` flights come home.
fn wins(count: Int, fly: fn(Int) -> Flight) -> Int {
  List.filled_by(count, index => fly(index).outcome()).count(outcome => outcome == :home)
}

fn wins_of_ten(mission: Mission, sense: F64) -> Int {
  wins(10, shuffle => played(mission.orders(), sense, shuffle: shuffle))
}

test "a beginner who follows the notes brings the first two missions home" {
  expect wins_of_ten(each(Mission.earth, Mission.moon), 1.0) >= 9
}

test "one who chases stragglers from behind loses the first mission, as the page deals it" {
  expect played(Mission.earth.orders(), -1.0, rest_ticks: each(240, 120)).outcome() == :too_late
}

test "one who chases stragglers from behind wins at most three of shuffles 0 to 9 of that mission" {
  expect wins_of_ten(:earth, -1.0) <= 3
}

// A straggler that falls a whole lap behind meets the flock again, so chasing can't always lose.
// One flight says little, then, and the rest of these count many.

// The rests from 1.0 to 7.0 seconds, by tenths.
const pace_count = 61
fn rest_at(pace: Int) -> Int { 60 + 6 * pace }

fn wins_at_every_pace(sense: F64) -> Int {
  wins(pace_count, pace => played(Mission.earth.orders(), sense, rest_ticks: rest_at(pace)))
}

fn wins_of_200_deals(sense: F64) -> Int {
  wins(200, shuffle => played(Mission.earth.orders(), sense, shuffle: shuffle))
}

test "chasing wins the page's first mission at no more than 20 of 61 paces" {
  set_time_limit(10m)
  expect wins_at_every_pace(-1.0) <= 20
}

test "following the notes wins the page's first mission at 55 or more of 61 paces" {
  set_time_limit(10m)
  expect wins_at_every_pace(1.0) >= 55
}

test "chasing wins no more than 66 of 200 deals of the first mission" {
  set_time_limit(20m)
  expect wins_of_200_deals(-1.0) <= 66
}

test "following the notes wins 180 or more of 200 deals of the first mission" {
  set_time_limit(20m)
  expect wins_of_200_deals(1.0) >= 180
}
