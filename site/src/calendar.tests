import test_tabs { BrowserTab, css, open_blank_tab, wait }
import ./testing/page {
  choose, days_home, marked_today, notice, open_room, save_bests, score, tab_to, title,
}

with test_tabs

fn month(tab: BrowserTab) -> Text { tab.texts(css(".calendar h2"))[0] }
fn focused(tab: BrowserTab) -> Text { tab.name_of(css(":focus")) }

test "at 09:00 UTC on 1 March, it opens at 1 March in London, and 28 February in Honolulu" {
  set_time_limit(120s)
  (zone, name, today) =
    each(("Europe/London", "March", "1 March"), ("Pacific/Honolulu", "February", "28 February"))

  tab = open_blank_tab()
  tab.set_time_zone(zone)
  tab.visit("/?day=07-04")
  tab.click("Calendar")
  expect month(tab) == name and marked_today(tab) == today and focused(tab) == today
}

test "it goes round the year a month at a time, with a star on just the days that are home" {
  set_time_limit(120s)
  tab = open_room()
  tab.click("Calendar")
  expect days_home(tab) == "0 of 366 home"
  save_bests(tab, [("earth", 5), ("02-29", 0), ("03-02", 9), ("02-30", 1)])
  var sizes = List<Int>(), starred = List<Text>()
  for _ in 0..12 {
    sizes.push(tab.count(css(".days button")))
    starred += tab.texts(css(".days button:has(svg)")).map(date => "{date} {month(tab)}")
    tab.click("Next month")
  }

  expect sizes == [31, 30, 31, 30, 31, 31, 30, 31, 30, 31, 31, 29] and month(tab) == "March"
  expect starred == ["2 March", "29 February"] and days_home(tab) == "2 of 366 home"
  tab.click("Previous month")
  tab.click("29 February, brought home")
  expect title(tab) == "Launch of 29 February" and tab.address() == "/?day=02-29"
  expect notice(tab).has("Your best is 0:00 to spare.") and tab.count(css("dialog")) == 0
}

test "on a phone it stops the clock and fits, and closing it leaves the same flight paused" {
  set_time_limit(120s)
  tab = open_room()
  tab.resize(390, 800)
  tab.click("Launch")
  wait(3600ms)
  before = score(tab)
  tab.tap("Calendar")
  wait(3s)
  for box in tab.bounding_boxes(css(".calendar button")) {
    expect 0.0 <= box.x <= 390.0 - box.width and 0.0 <= box.y <= 800.0 - box.height
    expect box.width >= 40.0 and box.height >= 40.0
  }

  expect not tab.overflows_horizontally(css("html, .calendar"))

  // The game's own keys are off while it's open.
  for key in ["p", "r"] { tab.press(key) }
  if each(true, false) { tab.tap("Close") } else { tab.press("escape") }
  wait(2s)
  expect tab.is_visible("Carry on") and score(tab) == before and before[1] == "1:17"
}

test "the keys alone choose a day in another month, and launch it" {
  set_time_limit(120s)
  tab = open_room()
  tab.resize(390, 800)
  tab_to(tab, "Calendar")
  tab.press("enter")
  for (key, reached) in [
    ("left", "29 February"),
    ("up", "22 February"),
    ("pageup", "22 January"),
    ("home", "1 January"),
    ("left", "31 December"),
    ("down", "7 January"),
    ("end", "31 January"),
    ("pagedown", "29 February"),
    ("right", "1 March"),
    ("pagedown", "1 April"),
    ("tab", "Close"),
    ("shift+tab", "1 April"),
  ] {
    tab.press(key)
    expect focused(tab) == reached
  }

  tab.press(each("enter", "space"))
  expect title(tab) == "Launch of 1 April" and tab.is_focused("Launch")
  tab.press("enter")
  expect tab.is_visible("Pause") and tab.is_focused(css("#stage"))
}

// The paper is 311 across in every mission.
test "on a phone, the paper in flight is no smaller for a long title or for any day's advice" {
  set_time_limit(240s)
  tab = open_room()
  tab.resize(390, 800)
  for date in 22..=28 {
    choose(tab, Day { month: 9, date })
    for button in ["Show me", "Start over"] {
      tab.click(button)
      wait(250ms)
      expect tab.bounding_box(css("#painting")).width >= 311.0
    }
  }

  tab.click("Mission 1: The Stragglers")
  tab.click("Launch")
  wait(250ms)
  expect tab.bounding_box(css("#painting")).width >= 311.0
  expect not tab.overflows_horizontally(css("html"))
}
