import test_tabs { BrowserTab, TestColor, css, wait }
import ./rules/brush { Brush }
import ./rules/flight { Flight }
import ./rules/vector { Vector }
import ./testing/canvas { color_at, point_at }
import ./testing/page { buttons, click_on_the_spot, nearest, notice, open_room, score, shown }
import ./testing/playing { beside, fly_along, launch, wait_for_landing }

with test_tabs

test "the first screen has a blue planet, and beads that paint while the clock stands still" {
  set_time_limit(120s)
  tab = open_room()
  sea = color_at(tab, "#painting", Vector {})
  expect sea.b > sea.r + 40
  bare = color_at(tab, "#painting", Vector { x: 265.0 })
  wait(10s)
  expect color_at(tab, "#painting", Vector { x: 265.0 }).g < bare.g - 10
  expect score(tab) == ["53 of 60", "1:20"]
}

test "the countdown runs from launch, stops for a pause, and begins again on starting over" {
  set_time_limit(120s)
  tab = open_room()
  tab.click("Launch")
  wait(3600ms)
  expect score(tab)[1] == "1:17"
  tab.click("Pause")
  wait(3s)
  expect score(tab)[1] == "1:17"
  expect notice(tab) == ["Pencils down. The clock is stopped.", "You have the brush."]
  tab.click("Carry on")
  wait(1s)
  expect score(tab)[1] == "1:16"
  tab.click("Start over")
  expect score(tab) == ["1 need 53", "1:20"]
}

test "pressing the paper launches, and pressing the floor doesn't" {
  tab = open_room()
  for x in [500.0, 200.0] {
    expect tab.is_visible("Launch")
    point_at(tab, Vector { x })
    click_on_the_spot(tab)
  }

  expect tab.is_visible("Pause")
}

test "pressing the paper with the right button launches nothing" {
  tab = open_room()
  point_at(tab, Vector { x: 200.0 })
  tab.right_click(css("#room"))
  wait(2s)
  expect buttons(tab) == ["Launch", "Show me"] and score(tab) == ["53 of 60", "1:20"]
}

test "pressing the paper carries on with Show me, and pressing the floor doesn't" {
  set_time_limit(240s)
  tab = open_room()
  tab.click("Show me")
  wait(10s)
  tab.click("Pause")
  for x in [500.0, 200.0] {
    wait(1s)
    expect buttons(tab)[0] == "Carry on" and score(tab)[1] == "1:10"
    point_at(tab, Vector { x })
    click_on_the_spot(tab)
  }

  expect buttons(tab) == ["Pause", "Start over", "Take the brush"]
  wait_for_landing(tab)
  expect notice(tab) == [shown, "58 answers agreed, with 0:51 to spare."]
}

test "at one frame a second the game slows down, and forty frames take ten seconds off the clock" {
  set_time_limit(120s)
  tab = open_room()
  tab.set_frame_rate(1)
  tab.click("Launch")
  wait(40s)
  expect score(tab)[1] == "1:10"
}

test "choosing another mission in mid-flight gives its briefing" {
  tab = open_room()
  tab.click("Show me")
  wait(1s)
  tab.click("Mission 6: All the Answers")
  expect tab.texts(css("hgroup > *")) == ["Mission 6, around Neptune", "All the Answers"]
  expect score(tab) == ["60 of 60", "2:30"]
  tab.click("Launch")
  expect tab.is_visible("Help me")
}

test "starting over during Show me gives the player the brush, and none of the supervisor's work" {
  set_time_limit(120s)
  tab = open_room()
  tab.click("Show me")
  wait(7s)
  expect score(tab)[0] != "1 need 53" and score(tab)[1] == "1:13"
  if each(true, false) { tab.click("Start over") } else { tab.press("r") }
  expect score(tab) == ["1 need 53", "1:20"] and tab.is_visible("Help me")
}

// Holds the brush `lead` in front of Ada's knot for a second. A second flight is flown in step with
// the page's, to know where the knot is.
fn brush_adas_knot(lead: F64) -> List<Text> {
  tab = open_room()
  var flight = launch(tab)
  fly_along(edit flight, 28, Brush {})
  point_at(tab, beside(flight, 0, 0.0))
  expect nearest(tab) == ["Ada and 7 others", "behind: head it off"]
  tab.pointer_down()
  for _ in 0..4 {
    tip = beside(flight, 0, lead)
    point_at(tab, tip)
    fly_along(edit flight, 1, Brush { tip, is_down: true })
  }

  tab.pointer_up()
  nearest(tab)
}

test "a straggler that's chased falls further behind" {
  set_time_limit(120s)
  expect brush_adas_knot(-30.0) == ["Ada and 7 others", "falling further behind"]
}

test "a straggler that's headed off catches up" {
  set_time_limit(120s)
  expect brush_adas_knot(60.0) == ["Ada and 7 others", "catching up"]
}

test "a straggler that's headed off until it's due is ringed in green, counts down and then agrees" {
  set_time_limit(480s)
  tab = open_room()
  var flight = launch(tab)
  fly_along(edit flight, 48, Brush {})
  expect not is_ada_ringed_in_green(tab, flight)
  point_at(tab, beside(flight, 0, 60.0))
  tab.pointer_down()
  while not nearest_words(tab).starts_with("joins") {
    tip = beside(flight, 0, 60.0)
    point_at(tab, tip)
    fly_along(edit flight, 1, Brush { tip, is_down: true })
  }

  tab.pointer_up()
  while nearest_words(tab) != "joins the flock in 3 s" {
    fly_along(edit flight, 1, Brush {})
    point_at(tab, beside(flight, 0, 0.0))
  }

  expect is_ada_ringed_in_green(tab, flight)
  everyone = flight.agreed() + (flight.sky.flock_of(0)?.members.size else 0)
  expect score(tab)[0] == "{flight.agreed()} need 53"
  fly_along(edit flight, 12, Brush {})
  expect score(tab)[0] == "{everyone} need 53"
}

// It looks to the left of her knot, which is clear of the brush's handle and of the label.
fn is_ada_ringed_in_green(tab: BrowserTab, flight: Flight) -> Bool {
  knot = flight.sky.flock_of(0) else panic("her bead has strayed")
  color_at(tab, "#room", knot.motion.position - Vector { x: knot.radius + 17.0 })
    == TestColor { r: 18, g: 104, b: 60, a: 255 }
}

fn nearest_words(tab: BrowserTab) -> Text { nearest(tab)[1] }

test "each bead is drawn where the rules put it, in its owner's pigment, and the flock is counted" {
  set_time_limit(120s)
  tab = open_room()
  var flight = launch(tab)
  fly_along(edit flight, 28, Brush {})
  expect flight.agreed() == 22 and score(tab) == ["22 need 53", "1:13"]
  expect tab.attribute(css("progress"), "value") == "22"
  expect tab.attribute(css("progress"), "max") == "53"
  for (woman, r, g, b) in [(4, 240, 78, 42), (25, 34, 173, 92), (40, 47, 72, 200)] {
    motion = flight.sky.motion_of(woman) else panic("her bead has strayed")
    expect color_at(tab, "#room", motion.position + Vector { x: 1.5, y: 1.5 })
      == TestColor { r, g, b, a: 255 }
  }
}

test "the sound stays off after a reload" {
  tab = open_room()
  expect tab.attribute("Sound", "aria-pressed") == "true"
  tab.click("Sound")
  tab.reload()
  expect tab.attribute("Sound", "aria-pressed") == "false"
}

test "nothing that someone might click or press breaks the page" {
  set_time_limit(240s)
  open_room().run_random_steps(30)
}
