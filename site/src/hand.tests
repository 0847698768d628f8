import test_tabs { BrowserTab, css, wait }
import ./player { is_brush_down_at, open_room, pixel_of, point_at }

with test_tabs

fn launched() -> BrowserTab {
  tab = open_room()
  tab.click("Launch")
  wait(500ms)
  tab
}

test "the brush is down for just as long as the button is held" {
  tab = launched()
  point_at(tab, Vector {})
  expect not is_brush_down_at(tab, Vector {})
  tab.pointer_down()
  expect is_brush_down_at(tab, Vector {})
  tab.pointer_up()
  expect not is_brush_down_at(tab, Vector {})
}

test "a second finger neither takes the brush nor lifts it, and an interruption does lift it" {
  tab = launched()
  middle = pixel_of(tab, "#room", Vector {})
  tab.finger_down(css("#room"), middle.x, middle.y)
  tab.finger_down(css("#room"), 40.0, 40.0, finger: 2)
  tab.finger_up(finger: 2)
  expect is_brush_down_at(tab, Vector {})
  tab.cancel_touch()
  expect not is_brush_down_at(tab, Vector {})
}

test "the arrows move the brush and Space presses it, until the focus leaves" {
  tab = launched()
  tab.key_down("right")
  wait(500ms)
  tab.key_up("right")
  tab.key_down("space")
  expect is_brush_down_at(tab, Vector { x: 140.0 }) and not is_brush_down_at(tab, Vector {})
  tab.focus("Mission 1: The Stragglers")
  expect not is_brush_down_at(tab, Vector { x: 140.0 })
}

test "going to another tab in mid-stroke pauses, and lifts the brush" {
  tab = launched()
  point_at(tab, Vector {})
  tab.pointer_down()
  tab.hide()
  tab.show()
  expect tab.is_visible("Carry on") and not is_brush_down_at(tab, Vector {})
}
