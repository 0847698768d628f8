// Pointing at places in the room, and reading the canvases there.
import test_tabs { BrowserTab, TestColor, css, wait }
import ../paint/sheet
import ../rules/vector { Vector, polar }

// Where a place in the room is on a canvas, in pixels from its corner.
pub fn pixel_of(tab: BrowserTab, canvas: Str, place: Vector) -> Vector {
  box = tab.bounding_box(css(canvas))
  scale = tab.bounding_box(css("#painting")).width / sheet.width
  Vector { x: box.width, y: box.height } / 2.0 + place * scale
}

pub fn point_at(tab: BrowserTab, place: Vector) {
  pixel = pixel_of(tab, "#room", place)
  tab.point_at(css("#room"), pixel.x, pixel.y)
}

pub fn color_at(tab: BrowserTab, canvas: Str, place: Vector) -> TestColor {
  pixel = pixel_of(tab, canvas, place)
  tab.color_at(css(canvas), pixel.x, pixel.y)
}

// A brush that's down wets a circle round its tip. This only works over the planet, clear of beads.
pub fn is_brush_down_at(tab: BrowserTab, tip: Vector) -> Bool {
  wait(250ms)
  color_at(tab, "#room", tip + Vector { x: -30.0, y: 30.0 }).a > 0
}

fn is_painted(tab: BrowserTab, place: Vector) -> Bool {
  color = color_at(tab, "#painting", place)
  min(color.r, min(color.g, color.b)) < 200
}

// On how many of twelve sides of the planet there's paint, at about the first mission's height.
pub fn painted_sides(tab: BrowserTab) -> Int {
  sides = List.filled_by(12, index => polar(F64(index) / 2.0, 1.0))
  sides.filter(side => is_painted(tab, side * 265.0) or is_painted(tab, side * 245.0)).size
}
