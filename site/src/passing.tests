// The player and the supervisor pass the brush in mid-flight.
import test_tabs { BrowserTab, TestFile, css, wait }
import ./rules/brush { Brush }
import ./rules/flight { Flight }
import ./rules/mission { Mission }
import ./rules/vector { Vector }
import ./stories { clock_time }
import ./testing/canvas { is_brush_down_at, painted_sides, point_at }
import ./testing/page { buttons, lost, notice, open_room, saved_logbook, score, shown }
import ./testing/paintings { final_painting }
import ./testing/playing {
  beside, fly_along, hold, launch, supervise_along, wait_for_landing, watch,
}

with test_tabs

// Who has the brush, on which the chalkboard's words and its button have to agree.
fn holder(tab: BrowserTab) -> Text {
  (words, _) = notice(tab)[1].cut('.')
  match (words, buttons(tab)[2][..]) {
    ("You have the brush", "Help me") => "player"
    ("The supervisor has the brush", "Take the brush") => "supervisor"
    else => panic("the chalkboard says {words}, over a button that says {buttons(tab)[2]}")
  }
}

// Starts Show me, and returns the supervisor's brush after `frames`.
fn show_for(tab: BrowserTab, frames: Int) -> Brush {
  tab.click("Show me")
  var flight = Flight(Mission.earth.orders())
  supervise_along(edit flight, frames)
}

test "after twenty idle seconds, Help me keeps the clock and the washes, and she brings it home" {
  set_time_limit(240s)
  (address, clock, later) = each(("/", "1:00", "0:59"), ("/?day=01-08", "0:45", "0:44"))
  tab = open_room(address: address)
  tab.click("Launch")
  wait(20s)
  (before, painted) = (score(tab), painted_sides(tab))
  expect holder(tab) == "player" and before[1] == clock and painted > 0
  tab.click("Help me")
  expect score(tab) == before and buttons(tab) == ["Pause", "Start over", "Take the brush"]
  wait(1s)
  expect holder(tab) == "supervisor" and score(tab)[1] == later and painted_sides(tab) >= painted
  wait_for_landing(tab)
  expect notice(tab)[0] == shown and buttons(tab)[0] == "My turn"
  expect saved_logbook(tab) is none
}

test "with five seconds left she runs out of time, and then it's my turn" {
  set_time_limit(240s)
  tab = open_room()
  tab.click("Launch")
  wait(75s)
  tab.press("b")
  expect holder(tab) == "supervisor" and score(tab)[1] == "0:05"
  wait(5s)
  expect notice(tab)[0] == lost and score(tab)[1] == "0:00" and buttons(tab)[0] == "My turn"
}

test "a brush that's taken in mid-stroke is up, and the keys work with no click" {
  set_time_limit(120s)
  tab = open_room()
  expect show_for(tab, 32).is_down
  tab.click("Take the brush")
  expect holder(tab) == "player" and score(tab)[1] == "1:12"
  expect not is_brush_down_at(tab, Vector {})
  hold(tab, "right", 2)
  tab.key_down("space")
  expect is_brush_down_at(tab, Vector { x: 140.0 }) and score(tab)[1] == "1:11"
  tab.key_up("space")
  expect holder(tab) == "player" and painted_sides(tab) > 0
  tab.click("Start over")
  expect score(tab) == ["1 need 53", "1:20"] and holder(tab) == "player"
  wait(250ms)
  expect painted_sides(tab) == 0
}

test "the keys work at once in a pause too, wherever the focus was" {
  set_time_limit(120s)
  tab = open_room()
  tab.click("Show me")
  wait(1s)
  tab.click("Pause")
  tab.focus("Sound")
  if each(true, false) { tab.click("Take the brush") } else { tab.press("b") }
  hold(tab, "right", 2)
  tab.key_down("space")
  expect is_brush_down_at(tab, Vector { x: 140.0 })
  expect holder(tab) == "player" and buttons(tab)[0] == "Carry on" and score(tab)[1] == "1:19"
}

test "the player's brush is where she has pointed meanwhile, and is down only while she holds it" {
  set_time_limit(120s)
  tab = open_room()
  place = Vector { x: 60.0, y: 60.0 }
  _ = show_for(tab, 32)
  point_at(tab, place)

  // The arrows don't steer a brush that she can't see.
  hold(tab, "left", 3)
  tab.pointer_down()
  expect not is_brush_down_at(tab, place)
  tab.press("b")
  expect is_brush_down_at(tab, place)
  tab.press("b")
  expect not is_brush_down_at(tab, place)
  tab.pointer_up()
  tab.press("b")
  expect not is_brush_down_at(tab, place) and holder(tab) == "player"
}

test "a brush that's taken in the first second and left up gives the flight that's left alone" {
  set_time_limit(480s)
  tab = open_room()
  tab.click("Launch")
  alone = final_painting(tab)
  _ = show_for(tab, 3)
  tab.click("Take the brush")
  is_same = final_painting(tab) == alone
  expect is_same and buttons(tab)[0] == "Try again"
  expect notice(tab) == [lost, "The largest flock had 22, and it needed 53."]
}

test "passing the brush there and back within a pause changes nothing, even in mid-stroke" {
  set_time_limit(480s)
  tab = open_room()
  watch(tab, "Show me", shown)
  unpaused = final_painting(tab)
  tab.click("Mission 1: The Stragglers")
  expect show_for(tab, 32).is_down
  tab.press("p")
  for expected in ["player", "supervisor"] {
    tab.press("b")
    wait(1s)
    expect holder(tab) == expected and buttons(tab)[0] == "Carry on" and score(tab)[1] == "1:12"
  }

  watch(tab, "Carry on", shown)
  is_same = final_painting(tab) == unpaused
  expect is_same and notice(tab)[1] == "58 answers agreed, with 0:51 to spare."
}

// Heads Ada off, and presses B in mid-stroke.
fn painting_after_b(tab: BrowserTab, keeps_holding: Bool) -> TestFile {
  tab.click("Mission 1: The Stragglers")
  var flight = launch(tab)
  fly_along(edit flight, 28, Brush {})
  tip = beside(flight, 0, 60.0)
  point_at(tab, tip)
  tab.pointer_down()
  fly_along(edit flight, 2, Brush { tip, is_down: true })
  tab.press("b")
  if keeps_holding {
    tab.key_down("space")
    for _ in 0..20 {
      point_at(tab, flight.sky.flocks[0].motion.position)
      fly_along(edit flight, 1, Brush {})
    }

    tab.key_up("space")
  }

  tab.pointer_up()
  final_painting(tab)
}

test "a pointer that's still held and dragged through the flock pushes nothing, nor does Space" {
  set_time_limit(480s)
  tab = open_room()
  is_same = painting_after_b(tab, true) == painting_after_b(tab, false)
  expect is_same and notice(tab)[0] == shown
}

test "however often the brush is passed, she starts afresh from the beads as she finds them" {
  set_time_limit(240s)
  tab = open_room()
  var flight = launch(tab), cut_strokes = 0
  for (players_frames, supervisors_frames) in [(4, 14), (1, 9), (8, 1), (2, 12), (3, 10)] {
    fly_along(edit flight, players_frames, Brush {})
    tab.press("b")
    if supervise_along(edit flight, supervisors_frames).is_down { cut_strokes += 1 }
    tab.click("Take the brush")
    expect score(tab) == ["{flight.agreed()} need 53", clock_time(flight.seconds_left())]
  }

  fly_along(edit flight, 4, Brush {})
  tab.click("Help me")
  _ = supervise_along(edit flight, 160)
  spare = clock_time(flight.seconds_left())
  expect notice(tab) == [shown, "{flight.agreed()} answers agreed, with {spare} to spare."]
  expect cut_strokes >= 2
}

fn expect_b_to_do_nothing(tab: BrowserTab) {
  before = tab.screen()
  tab.press("b")
  expect tab.screen() == before
}

test "B does nothing in a briefing, after a flight, or under the calendar or the handbook" {
  set_time_limit(240s)
  tab = open_room()
  expect_b_to_do_nothing(tab)
  watch(tab, "Launch", lost)
  expect_b_to_do_nothing(tab)
  expect buttons(tab)[0] == "Try again"
  tab.click("Try again")
  tab.click("Pause")
  for opener in ["Calendar", "Handbook"] {
    tab.click(opener)
    expect_b_to_do_nothing(tab)
    tab.click("Close")
    expect buttons(tab) == ["Carry on", "Start over", "Help me"]
  }
}

test "B passes the brush once, however long it's held" {
  tab = open_room()
  tab.click("Launch")
  tab.key_down("b")
  tab.key_repeat("b")
  tab.key_up("b")
  expect holder(tab) == "supervisor"
}

test "on a phone the three buttons are in reach, and nothing moves or shrinks as the brush passes" {
  set_time_limit(240s)
  tab = open_room()
  tab.resize(390, 800)
  for mission in Mission.all {
    tab.tap("Mission {mission.number()}: {mission.title}")
    tab.tap("Launch")
    for _ in 0..2 {
      wait(250ms)
      boxes = tab.bounding_boxes(css(".notice-board button, #painting"))
      expect boxes.size == 4 and boxes[0].width >= 311.0
      for box in boxes {
        expect 0.0 <= box.x <= 390.0 - box.width and 0.0 <= box.y <= 800.0 - box.height
        expect box.width >= 40.0 and box.height >= 40.0
      }

      for (button, who) in [("Help me", "supervisor"), ("Take the brush", "player")] {
        tab.tap(button)
        wait(250ms)
        expect holder(tab) == who
        expect tab.bounding_boxes(css(".notice-board button, #painting")) == boxes
        expect not tab.overflows_horizontally(css("html, .notice-board button"))
      }

      tab.tap(buttons(tab)[0])
    }
  }
}
