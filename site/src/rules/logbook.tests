import ./day { all_days, day }

test "the page opens at the first mission that isn't home yet" {
  var logbook = Logbook {}
  logbook.record(:mission(:earth), 0)
  logbook.record(:mission(:mars), 20)
  expect logbook.first_unflown() == :moon
}

test "every day and every mission keeps a best time of its own" {
  everything =
    Mission.all.map(it => Assignment.mission(it)) + all_days.map(it => Assignment.day(it))
  var logbook = Logbook {}
  for index, flown in everything {
    expect not logbook.is_home(flown)
    logbook.record(flown, u16(index))
  }

  for index, flown in everything { expect logbook.best(flown) == u16(index) }
}

test "a day's best gets better, and never worse" {
  var logbook = Logbook {}
  for (spare, best) in [(u16(20), u16(20)), (12, 20), (31, 31)] {
    logbook.record(:day(day(3, 1)), spare)
    expect logbook.best(:day(day(3, 1))) == best
  }
}
