// Where the page opens, and where it leads after a win.
import test_tabs { css }
import ./rules/almanac { launch_of }
import ./rules/day { all_days }
import ./rules/mission { Mission }
import ./testing/launches { day_of }
import ./testing/page { buttons, days_home, open_room, save_bests, title }
import ./testing/playing { win_as_shown }

with test_tabs

test "after a win of 1 January, Another launch opens 31 December" {
  set_time_limit(240s)
  tab = open_room(address: "/?day=01-01")
  win_as_shown(tab, launch_of(day_of(1, 1)))
  expect buttons(tab) == ["Another launch", "Fly it again", "Keep the painting"]
  tab.click("Another launch")
  expect title(tab) == "Launch of 31 December" and tab.address() == "/?day=12-31"
}

test "after a win of the last day without a star, all 366 are home and there's no other launch" {
  set_time_limit(240s)
  last = day_of(7, 20)
  tab = open_room(address: "/?day=07-20")
  save_bests(tab, all_days.filter(it => it != last).map(it => (it.code(), 7)))
  win_as_shown(tab, launch_of(last))
  expect buttons(tab) == ["Fly it again", "Keep the painting"]
  tab.click("Calendar")
  expect days_home(tab) == "366 of 366 home" and tab.count(css(".missions svg")) == 0
}

test "after a win of mission 6, the first button opens today's launch" {
  set_time_limit(480s)
  tab = open_room()
  tab.click("Mission 6: All the Answers")
  win_as_shown(tab, Mission.neptune.orders())
  expect buttons(tab) == ["Today's launch", "Fly it again", "Keep the painting"]
  tab.click("Today's launch")
  expect title(tab) == "Launch of 1 March" and tab.address() == "/?day=03-01"
  tab.click("Calendar")
  expect days_home(tab) == "0 of 366 home"
}

test "with all six missions home the page opens at today's launch, unless a link names another" {
  set_time_limit(120s)
  tab = open_room()
  save_bests(tab, Mission.all.map(mission => (Text(mission.name), 7)))
  for (address, opened, ending) in [
    ("/", "Launch of 1 March", "/?day=03-01"),
    ("/?day=02-30", "Launch of 1 March", "/?day=03-01"),
    ("/?day=01-08", "Launch of 8 January", "/?day=01-08"),
  ] {
    tab.visit(address)
    expect title(tab) == opened and tab.address() == ending
    expect tab.has_text(css(".notice-board"), "no such launch") == (address == "/?day=02-30")
  }
}

test "with mission 3 the first that isn't home it opens there, however many days are starred" {
  set_time_limit(120s)
  tab = open_room()
  flown = all_days.map(it => it.code()) + ["earth", "moon", "venus", "jupiter", "neptune"]
  save_bests(tab, flown.map(name => (name, 7)))
  tab.reload()
  expect title(tab) == "Two Schools of Thought" and tab.address() == "/"
}
