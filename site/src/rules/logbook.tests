import ../testing/launches { day_of }
import ./day { all_days }

test "the page opens at the first mission that isn't home yet, and then at today's launch" {
  var logbook = Logbook {}
  logbook.record(:mission(:earth), 0)
  logbook.record(:mission(:mars), 20)
  for it in all_days { logbook.record(:day(it), 1) }
  expect logbook.opening(day_of(1, 8)) == :mission(:moon)
  for mission in Mission.all { logbook.record(:mission(mission), 1) }
  expect logbook.opening(day_of(1, 8)) == :day(day_of(1, 8))
}

test "another launch is the nearest earlier day without a star, going round, until there's none" {
  var logbook = Logbook {}, at = day_of(3, 1), visited = List<Day>()
  logbook.record(:day(day_of(2, 29)), 1)
  for _ in 0..366 {
    logbook.record(:day(at), 1)
    at = logbook.unflown_before(at) else break
    visited.push(at)
  }

  expect visited == all_days[..59].reversed() + all_days[61..].reversed()
  expect logbook.days_home() == 366
}

test "every day and every mission keeps a best time of its own" {
  everything =
    Mission.all.map(it => Assignment.mission(it)) + all_days.map(it => Assignment.day(it))
  var logbook = Logbook {}
  for index, flown in everything {
    expect not logbook.is_home(flown)
    logbook.record(flown, u16(index))
  }

  for index, flown in everything { expect logbook.best(flown) == u16(index) }
}

test "a day's best gets better, and never worse" {
  var logbook = Logbook {}
  for (spare, best) in [(u16(20), u16(20)), (12, 20), (31, 31)] {
    logbook.record(:day(day_of(3, 1)), spare)
    expect logbook.best(:day(day_of(3, 1))) == best
  }
}
