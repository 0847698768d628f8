// The capsule, which nobody sees until they agree on where it is.
import browser
import math { pi }
import ../rules/vector { Vector, polar }
import ./shapes { Pen, box, disc, faded, fill, ink, line, oval, paper, placed, polygon, stroke, xy }

pub const descent_seconds = 3.4
pub const landing_place = Vector { y: 22.0 }

// It spirals down from where the largest flock was.
pub fn place_at(start: Vector, seconds: F64) -> Vector {
  left = (1.0 - min(seconds / descent_seconds, 1.0)).pow(1.5)
  polar(start.angle() + 1.5 * (1.0 - left), start.length() * left) + landing_place * (1.0 - left)
}

pub fn draw(pen: Pen, start: Vector, seconds: F64) {
  if seconds > descent_seconds { draw_ripples(pen, seconds - descent_seconds) }
  placed(pen, place_at(start, seconds), 0.1 * (seconds * 2.0).sin(), () => {
    size = min(seconds * 2.0, 1.0)
    pen.scale(size, size)
    for lean in [-0.56, 0.56, 0.0] {
      placed(
        pen,
        xy(0.0, -28.0),
        lean,
        () => draw_parachute(pen, ((seconds - 0.7) * 1.6).clamp(0.0, 1.0)),
      )
    }

    oval(pen, 0.0, 12.0, 21.0, 6.0, "#c8642c")
    polygon(pen, [xy(-20.0, 11.0), xy(-6.0, -18.0), xy(6.0, -18.0), xy(20.0, 11.0)], "#39404f")
    stroke(pen, paper, 1.4)
    box(pen, -5.5, -28.0, 11.0, 10.0, "#c9ccd2")
    disc(pen, xy(0.0, -1.0), 4.5, "#bfe7f5")
  })
}

fn draw_parachute(pen: Pen, openness: F64) {
  pen.scale(openness, openness)
  line(pen, [xy(-23.0, -62.0), Vector {}, xy(23.0, -62.0)], ink, 0.9)
  for (width, color) in [(25.0, "#e5442f"), (16.0, paper), (6.0, "#e5442f")] {
    pen.begin_path()
    pen.ellipse(0, -62, width, 24, 0, pi, 0)
    fill(pen, color)
  }
}

fn draw_ripples(pen: Pen, seconds: F64) {
  for ripple in 0..3 {
    spread = (seconds * 0.4 + F64(ripple) / 3.0).floor_mod(1.0)
    pen.begin_path()
    pen.ellipse(
      0,
      landing_place.y + 14.0,
      22.0 + 45.0 * spread,
      7.0 + 16.0 * spread,
      0,
      0,
      2.0 * pi,
    )
    faded(pen, 1.0 - spread, () => stroke(pen, paper, 2.5))
  }
}
