// A desk and the things on it, drawn about the middle of its spot.
import browser
import ../rules/floor { spot_width }
import ./shapes { Pen, box, disc, fill, oval, polygon, stroke, xy }

pub fn draw_legs(pen: Pen) {
  oval(pen, 1.0, 35.0, 30.0, 5.0, "#5a38181f")
  pen.begin_path()
  for x in [-24.0, 20.5] { pen.rect(x, 24, 3.5, 12) }
  fill(pen, "#5f3b20")
}

// She has an adding machine for as long as she works alone.
pub fn draw_bare_top(pen: Pen) {
  box(pen, -27.0, 6.0, 54.0, 22.0, "#7c4e2a")
  box(pen, -27.0, 6.0, 54.0, 17.0, "#ab7441")
  box(pen, 11.0, 7.0, 13.0, 13.0, "#4b5a58")
  pen.begin_path()
  for key in 0..6 { pen.rect(13 + key % 3 * 3, 13 + key / 3 * 3, 2, 2) }
  fill(pen, "#e9e4d2")
}

// A gingham cloth is as wide as a spot, so it runs on from one desk to the next.
pub fn draw_cloth(pen: Pen, color: Str) {
  left = -spot_width / 2.0
  box(pen, left - 0.4, 6.0, spot_width + 0.8, 25.0, "#fffaf0")
  pen.begin_path()
  for stripe in 0..6 {
    pen.rect(left + F64(stripe) * spot_width / 6.0, 6, spot_width / 12.0, 25)
  }

  fill(pen, "{color}55")
  pen.begin_path()
  for y in [6.0, 16.0, 26.0] { pen.rect(left, y, spot_width, 5) }
  pen.fill()
}

// Her worksheet, and her pot of pigment.
pub fn draw_work(pen: Pen, pigment: Str) {
  polygon(pen, [xy(-10.0, 9.0), xy(7.0, 8.0), xy(8.5, 21.0), xy(-10.0, 22.0)], "#fffdf7")
  disc(pen, xy(-19.5, 17.0), 4.2, pigment)
  stroke(pen, "#fffdf7", 1.6)
}

pub fn draw_cake(pen: Pen) {
  oval(pen, 0.0, 17.0, 18.0, 6.5, "#e3eef2")
  stroke(pen, "#5c7f96", 1.0)
  for (y, color) in [
    (14.0, "#6a3a22"), (11.0, "#6a3a22"), (8.5, "#fff1d6"), (6.5, "#6a3a22"), (3.0, "#f58fae"),
    (1.0, "#ffc4d4"),
  ] {
    oval(pen, 0.0, y, 13.0, 5.5, color)
  }

  disc(pen, xy(0.0, -1.5), 3.0, "#cf1f35")
}
