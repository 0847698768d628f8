import test_tabs { css, wait }
import ./player { color_at, notice, open_room, point_at, score }
import ./rules/vector { Vector }

with test_tabs

test "the first screen has a blue planet, and beads that paint while the clock stands still" {
  tab = open_room()
  sea = color_at(tab, "#painting", Vector {})
  expect sea.b > sea.r + 40
  bare = color_at(tab, "#painting", Vector { x: 265.0 })
  wait(10s)
  expect color_at(tab, "#painting", Vector { x: 265.0 }).g < bare.g - 10
  expect score(tab) == ["48 of 60", "1:20"]
}

test "the countdown runs from launch, stops for a pause, and begins again on starting over" {
  tab = open_room()
  tab.click("Launch")
  wait(3600ms)
  expect score(tab)[1] == "1:17"
  tab.click("Pause")
  wait(3s)
  expect score(tab)[1] == "1:17" and notice(tab) == ["Pencils down. The clock is stopped."]
  tab.click("Carry on")
  wait(1s)
  expect score(tab)[1] == "1:16"
  tab.click("Start over")
  expect score(tab) == ["1 need 48", "1:20"]
}

test "pressing the paper launches, and pressing the floor doesn't" {
  tab = open_room()
  for x in [500.0, 200.0] {
    expect tab.is_visible("Launch")
    point_at(tab, Vector { x })
    tab.pointer_down()
    tab.pointer_up()
  }

  expect tab.is_visible("Pause")
}

test "choosing another mission in mid-flight gives its briefing" {
  tab = open_room()
  tab.click("Show me")
  wait(1s)
  tab.click("Mission 6: All the Answers")
  expect tab.texts(css("hgroup > *")) == ["Mission 6, around Neptune", "All the Answers"]
  expect score(tab) == ["60 of 60", "2:30"]
  tab.click("Launch")
  expect tab.is_visible("Start over")
}
