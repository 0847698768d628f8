import test_tabs { BrowserTab, css, wait }
import ./rules/flight { Flight }
import ./rules/floor { Plan }
import ./rules/roster { Woman, headcount }
import ./testing/canvas { color_at, is_brush_down_at, pixel_of, point_at }
import ./testing/page { nearest, open_room }
import ./testing/playing { fly_along, hold, launch }

with test_tabs

fn launched() -> BrowserTab {
  tab = open_room()
  tab.click("Launch")
  wait(500ms)
  tab
}

test "the brush is down for just as long as the button is held" {
  tab = launched()
  point_at(tab, Vector {})
  expect not is_brush_down_at(tab, Vector {})
  tab.pointer_down()
  expect is_brush_down_at(tab, Vector {})
  tab.pointer_up()
  expect not is_brush_down_at(tab, Vector {})
}

test "a second finger neither takes the brush nor lifts it, and an interruption does lift it" {
  tab = launched()
  middle = pixel_of(tab, "#room", Vector {})
  tab.finger_down(css("#room"), middle.x, middle.y)
  tab.finger_down(css("#room"), 40.0, 40.0, finger: 2)
  tab.finger_up(finger: 2)
  expect is_brush_down_at(tab, Vector {})
  tab.cancel_touch()
  expect not is_brush_down_at(tab, Vector {})
}

test "the arrows move the brush and Space presses it, until the focus leaves" {
  tab = launched()
  tab.key_down("right")
  wait(500ms)
  tab.key_up("right")
  tab.key_down("space")
  expect is_brush_down_at(tab, Vector { x: 140.0 }) and not is_brush_down_at(tab, Vector {})
  tab.focus("Mission 1: The Stragglers")
  expect not is_brush_down_at(tab, Vector { x: 140.0 })
}

test "the arrows move the brush during a pause, so that another stray's note can be read" {
  set_time_limit(120s)
  tab = launched()
  wait(4s)
  tab.press("p")
  before = tab.texts(css(".nearest b"))
  hold(tab, "right", 4)
  expect tab.texts(css(".nearest b")) != before and tab.is_visible("Carry on")
}

fn home_of(woman: Woman) -> Vector { Plan.wide.spots(headcount)[woman].place() }

// Whether something is drawn halfway from the pot on a woman's desk to her bead.
fn has_thread(tab: BrowserTab, flight: Flight, woman: Woman) -> Bool {
  bead = flight.sky.motion_of(woman)?.position else panic("her bead has strayed")
  color_at(tab, "#room", (home_of(woman) + Vector { x: -19.5, y: 17.0 } + bead) / 2.0).a > 100
}

test "the arrows can point at a woman to find her bead, until the focus leaves" {
  set_time_limit(120s)
  tab = open_room()
  var flight = launch(tab)
  tab.key_down("right")
  fly_along(edit flight, 9, Brush {})
  tab.key_up("right")
  tab.press("p")
  expect home_of(1) == Vector { x: 620.0 } and has_thread(tab, flight, 1)
  tab.focus("Handbook")
  wait(250ms)
  expect not has_thread(tab, flight, 1)
}

// The nearest note, and who has a thread to her bead, of the women who sit near `place`.
fn found_out(tab: BrowserTab, flight: Flight, place: Vector) -> (List<Text>, List<Woman>) {
  wait(250ms)
  neighbors = List
    .filled_by(headcount, woman => Woman(woman))
    .filter(woman => home_of(woman).distance_to(place) < 31.0)
  (nearest(tab), neighbors.filter(woman => has_thread(tab, flight, woman)))
}

test "whatever a mouse finds out by pointing, on any side of the room, the arrows do too" {
  set_time_limit(240s)

  // At launch every desk is at home, and after four seconds there are notes to read.
  is_at_launch = each(true, false)
  tab = open_room()
  var flight = launch(tab)
  if not is_at_launch { fly_along(edit flight, 16, Brush {}) }
  tab.press("p")
  if not is_at_launch { wait(5s) }
  var at = (0, 0), threads = 0, notes = Set<Text>()
  for (x, y) in [(3, 2), (8, 1), (5, 7), (-2, 7), (-9, 0), (-3, -3), (-7, -4), (0, -7), (8, -3)] {
    hold(tab, if x > at.0 { "right" } else { "left" }, (x - at.0).abs())
    hold(tab, if y > at.1 { "down" } else { "up" }, (y - at.1).abs())
    at = (x, y)
    place = Vector { x: F64(x), y: F64(y) } * 70.0
    by_keys = found_out(tab, flight, place)
    point_at(tab, place)
    expect by_keys == found_out(tab, flight, place)
    threads += by_keys.1.size
    if by_keys.0.first() is some(owners) { notes.add(owners) }
  }

  expect if is_at_launch { threads >= 5 } else { notes.size >= 3 }
}

test "going to another tab in mid-stroke pauses, and lifts the brush" {
  tab = launched()
  point_at(tab, Vector {})
  tab.pointer_down()
  tab.hide()
  tab.show()
  expect tab.is_visible("Carry on") and not is_brush_down_at(tab, Vector {})
}
