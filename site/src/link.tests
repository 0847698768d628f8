import test_tabs { TestColor, css, wait }
import ./rules/flight { Flight }
import ./rules/mission { Mission }
import ./stories { clock_time }
import ./testing/canvas { color_at, painted_sides }
import ./testing/flights { leave_alone }
import ./testing/page { buttons, notice, open_room, save_bests, saved_logbook, score, title }

with test_tabs

const no_launch = "There's no such launch. Here's another."

test "a link gives its day's briefing whatever is saved, and 29 February's in 2027" {
  set_time_limit(120s)
  launch = Assignment.day(Day { month: 2, date: 29 }).orders()
  tab = open_room()
  if each(false, true) { save_bests(tab, [("earth", 50), ("03-01", 9)]) }
  tab.visit("/?day=02-29")
  expect tab.texts(css("hgroup > *")) == ["Daily launch, around Neptune", "Launch of 29 February"]
  expect score(tab) == ["{launch.goal} of 60", clock_time(launch.seconds)]
  expect notice(tab)[0] == stories.story(launch.assignment) and tab.is_visible("Launch")
  expect tab.count(css(".missions [aria-current=true]")) == 0
}

test "the address keeps its day through a flight and a reload, until a mission is chosen" {
  set_time_limit(120s)
  tab = open_room(address: "/?day=01-08&from=friend")
  for button in ["Show me", "Start over", "Pause"] {
    tab.click(button)
    expect tab.address() == "/?day=01-08" and title(tab) == "Launch of 8 January"
  }

  tab.reload()
  expect title(tab) == "Launch of 8 January"
  tab.click("Mission 2: Jumping the Gun")
  expect tab.address() == "/"
  tab.reload()
  expect title(tab) == "The Stragglers"
}

test "any other value opens the first mission in a fresh browser, and says there's no such launch" {
  set_time_limit(120s)
  tab = open_room(address: "/?day={each("02-30", "13-01", "1-8", "")}")
  expect title(tab) == "The Stragglers" and notice(tab)[0] == no_launch and tab.address() == "/"
}

test "a bad link opens the mission that's due, and is forgotten once something is launched" {
  set_time_limit(120s)
  tab = open_room()
  save_bests(tab, [("earth", 50)])
  tab.reload()
  expect not notice(tab).has(no_launch)
  tab.visit("/?day=tomorrow")
  wait(1s)
  expect title(tab) == "Jumping the Gun" and notice(tab).has(no_launch)
  tab.click("Launch")
  tab.click("Mission 2: Jumping the Gun")
  expect not notice(tab).has(no_launch)
}

test "a briefing that runs out of time begins again on a fresh sheet, and nothing counts" {
  set_time_limit(240s)
  tab = open_room(address: "/?day=13-01")
  board = notice(tab)
  wait(78500ms)
  expect painted_sides(tab) == 12
  wait(2s)
  expect painted_sides(tab) == 0

  // Beginning again took one tick of the last three frames. Most beads are still hollow with wet
  // ink.
  var begun_again = Flight(Mission.earth.orders())
  leave_alone(edit begun_again, 3 * 15 - 1)
  places = begun_again.sky.beads.filter_map(bead => bead.motion()?.position)
  colors = places.map(place => color_at(tab, "#room", place))
  expect colors.count(color => color == TestColor { r: 253, g: 249, b: 238, a: 255 }) > 30
  expect score(tab) == ["53 of 60", "1:20"] and buttons(tab) == ["Launch", "Show me"]
  expect notice(tab) == board and board[0] == no_launch and saved_logbook(tab) is none
}
