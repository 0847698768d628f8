// What the page tests share.
import test_tabs { BrowserTab, TestColor, css, open_tab, wait }
import ./paint/sheet
import ./rules/brush { Brush }
import ./rules/flight { Flight }
import ./rules/vector { Vector }

// The page at four frames a second, each of which is then fifteen ticks.
pub fn open_room() -> BrowserTab {
  tab = open_tab("/")
  tab.set_frame_rate(4)
  wait(500ms)
  tab
}

// How many agree, and the countdown.
pub fn score(tab: BrowserTab) -> List<Text> { tab.texts(css(".score dd")) }

pub fn notice(tab: BrowserTab) -> List<Text> { tab.texts(css(".notice-board :is(h3, p)")) }

// Where a place in the room is on a canvas, in pixels from its corner.
pub fn pixel_of(tab: BrowserTab, canvas: Str, place: Vector) -> Vector {
  box = tab.bounding_box(css(canvas))
  scale = tab.bounding_box(css("#painting")).width / sheet.width
  Vector { x: box.width, y: box.height } / 2.0 + place * scale
}

pub fn point_at(tab: BrowserTab, place: Vector) {
  pixel = pixel_of(tab, "#room", place)
  tab.point_at(css("#room"), pixel.x, pixel.y)
}

pub fn color_at(tab: BrowserTab, canvas: Str, place: Vector) -> TestColor {
  pixel = pixel_of(tab, canvas, place)
  tab.color_at(css(canvas), pixel.x, pixel.y)
}

// A brush that's down wets a circle round its tip. This only works over the planet, clear of beads.
pub fn is_brush_down_at(tab: BrowserTab, tip: Vector) -> Bool {
  wait(250ms)
  color_at(tab, "#room", tip + Vector { x: -30.0, y: 30.0 }).a > 0
}

// Launches the first mission, and returns a copy of the page's flight.
pub fn launch(tab: BrowserTab) -> Flight {
  tab.click("Launch")
  Flight(:earth)
}

// Lets some frames pass, and keeps the copy in step.
pub fn fly_along(edit flight: Flight, frames: Int, brush: Brush) {
  wait(250ms * frames)
  for _ in 0..frames * 15 { flight.advance(brush) }
}
