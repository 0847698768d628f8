import ../rules/mission { Mission }

// How many of `count` flights come home.
fn count_wins(count: Int, wins: fn(Int) -> Bool) -> Int {
  List.filled_by(count, index => wins(index)).count(has_won => has_won)
}

fn wins_of_deals(player: Player, mission: Mission, deals: Int) -> Int {
  count_wins(deals, shuffle => player.wins(mission.orders(), shuffle: shuffle))
}

test "a beginner who follows the notes brings the first two missions home" {
  expect wins_of_deals(:beginner, each(Mission.earth, Mission.moon), 10) >= 9
}

test "one who chases stragglers from behind loses the first mission, as the page deals it" {
  expect not Player.chaser.wins(Mission.earth.orders(), rest_ticks: each(240, 120))
}

test "one who chases stragglers from behind wins at most three of shuffles 0 to 9 of that mission" {
  expect wins_of_deals(:chaser, :earth, 10) <= 3
}

// A straggler that falls a whole lap behind meets the flock again, so chasing can't always lose.
// One flight says little, then, and the rest of these count many.

// The rests from 1.0 to 7.0 seconds, by tenths.
const pace_count = 61
fn rest_at(pace: Int) -> Int { 60 + 6 * pace }

fn wins_at_every_pace(player: Player) -> Int {
  count_wins(pace_count, pace => player.wins(Mission.earth.orders(), rest_ticks: rest_at(pace)))
}

test "chasing wins the page's first mission at no more than 20 of 61 paces" {
  set_time_limit(10m)
  expect wins_at_every_pace(:chaser) <= 20
}

test "following the notes wins the page's first mission at 55 or more of 61 paces" {
  set_time_limit(10m)
  expect wins_at_every_pace(:beginner) >= 55
}

test "chasing wins no more than 66 of 200 deals of the first mission" {
  set_time_limit(20m)
  expect wins_of_deals(:chaser, :earth, 200) <= 66
}

test "following the notes wins 180 or more of 200 deals of the first mission" {
  set_time_limit(20m)
  expect wins_of_deals(:beginner, :earth, 200) >= 180
}
