// Whole days' launches, played through the page.
import test_tabs { BrowserTab, TestFile, css, open_blank_tab, wait }
import time
import ./rules/almanac { launch_of }
import ./rules/flight { Flight }
import ./rules/vector { polar }
import ./stories { clock_time }
import ./testing/canvas { point_at }
import ./testing/flights { supervised }
import ./testing/launches { day_of }
import ./testing/page {
  choose, days_home, lost, marked_today, notice, open_room, save_bests, saved_logbook, score, shown,
  title,
}
import ./testing/paintings { expect_offer, final_painting, sheet_on_show }
import ./testing/playing { watch, win_as_shown }

with test_tabs

fn load(tab: BrowserTab, address: Str) {
  tab.visit(address)
  tab.set_frame_rate(4)
  wait(500ms)
}

// Makes three strokes, and watches to the end.
fn painting_after_strokes(tab: BrowserTab) -> TestFile {
  expect title(tab) == "Launch of 8 January"
  for stroke in 0..3 {
    wait(3s)
    point_at(tab, polar(F64(stroke) * 2.0, 280.0))
    tab.pointer_down()
    wait(2s)
    tab.pointer_up()
  }

  final_painting(tab)
}

test "8 January is the same by the calendar, by R after other flights, and by a link in 2028" {
  set_time_limit(600s)
  tab = open_room()
  choose(tab, day_of(1, 8))
  tab.click("Launch")
  by_calendar = painting_after_strokes(tab)

  for (flown, seconds) in [(day_of(5, 5), 8), (day_of(11, 30), 8), (day_of(1, 8), 35)] {
    choose(tab, flown)
    tab.click("Launch")
    point_at(tab, polar(1.0, 250.0))
    tab.pointer_down()
    wait(1s * seconds)
    tab.pointer_up()
  }

  tab.press("r")
  by_restart = painting_after_strokes(tab)

  tab.close()
  fresh = open_blank_tab(browser: "fresh")
  wait(24h * 365)
  load(fresh, "/?day=01-08")

  // That can only be today in 2028.
  fresh.click("Calendar")
  expect marked_today(fresh) == "29 February"
  fresh.click("Close")
  fresh.click("Launch")
  by_link = painting_after_strokes(fresh)
  are_same = [by_restart, by_link].map(painting => painting == by_calendar)
  expect are_same == [true, true] and by_calendar.name == "Launch of 8 January.png"
}

// Opens the page in Honolulu, ten seconds before the end of 28 February.
fn open_before_midnight() -> BrowserTab {
  midnight = time.parse("2027-03-01T10:00:00Z") else panic("can't read the time")
  tab = open_blank_tab()
  tab.set_time_zone("Pacific/Honolulu")
  wait(midnight - 10s - Clock.now())
  load(tab, "/")
  tab
}

test "a flight over midnight isn't disturbed, and its star goes on the day that was launched" {
  set_time_limit(240s)
  tab = open_before_midnight()
  tab.click("Calendar")
  expect marked_today(tab) == "28 February"
  tab.click("28 February")
  win_as_shown(tab, launch_of(day_of(2, 28)), idle_frames: 8)
  expect title(tab) == "Launch of 28 February" and tab.address() == "/?day=02-28"
  tab.click("Calendar")
  expect tab.texts(css(".calendar h2")) == ["March"] and marked_today(tab) == "1 March"
  expect tab.is_focused("1 March") and days_home(tab) == "1 of 366 home"
  tab.click("Previous month")
  expect tab.is_visible("28 February, brought home")
}

test "a calendar that's open at midnight moves its mark, and leaves the month and the focus alone" {
  set_time_limit(120s)
  tab = open_before_midnight()
  tab.click("Calendar")
  wait(9s)
  expect marked_today(tab) == "28 February"
  wait(2s)
  expect tab.is_focused("28 February") and tab.count(css(".days [aria-current=date]")) == 0
  tab.click("Next month")
  expect marked_today(tab) == "1 March" and tab.is_focused("Next month")
}

test "two days' wins are kept beside a mission's best, and nothing but a better win changes them" {
  set_time_limit(900s)
  tab = open_room()
  save_bests(tab, [("earth", 50)])
  tab.reload()
  var spares = List<Text>()
  for day in [day_of(2, 29), day_of(3, 1)] {
    choose(tab, day)
    win_as_shown(tab, launch_of(day))
    spares.push(score(tab)[1])
  }

  painting = sheet_on_show(tab)
  tab.click("Another launch")
  expect title(tab) == "Launch of 28 February"
  expect_offer(tab, "Launch of 1 March", painting)

  tab.reload()
  expect title(tab) == "Launch of 28 February" and tab.is_visible("Launch")
  saved = saved_logbook(tab)
  watch(tab, "Show me", shown)
  choose(tab, day_of(3, 1))
  watch(tab, "Launch", lost)
  choose(tab, day_of(3, 1))
  win_as_shown(tab, launch_of(day_of(3, 1)), idle_frames: 60)
  expect score(tab)[1] < spares[1] and saved_logbook(tab) == saved

  expect notice(tab).has("Your best is {spares[1]} to spare.")
  choose(tab, day_of(2, 29))
  expect notice(tab).has("Your best is {spares[0]} to spare.")
  tab.click("Mission 1: The Stragglers, brought home")
  expect notice(tab).has("Your best is 0:50 to spare.") and tab.count(css(".missions svg")) == 1
  tab.click("Calendar")
  expect days_home(tab) == "2 of 366 home"
}

test "Show me wins a day on the page just as it does in the trials" {
  set_time_limit(240s)
  launch = launch_of(day_of(1, 3))
  flight = supervised(Flight(launch))
  tab = open_room(address: "/?day=01-03")
  watch(tab, "Show me", shown)
  expect score(tab) == ["{flight.agreed()} need {launch.goal}", clock_time(flight.seconds_left())]
  expect saved_logbook(tab) is none
}
