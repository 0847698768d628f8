// The checker's brush, and the circle that it reaches.
import browser
import ../rules/brush { Brush, reach }
import ./shapes { Pen, disc, fill, line, placed, polygon, ring, xy }

pub fn draw_reach(pen: Pen, brush: Brush, seconds: F64) {
  if brush.is_down { draw_ripples(pen, brush, seconds) }
  ring(pen, brush.tip, reach, "#27498f38", 1.2)
}

pub fn draw(pen: Pen, brush: Brush) {
  lift = if brush.is_down { 0.0 } else { 1.0 }
  line(pen, [brush.tip + xy(12.0, 9.0) * lift, brush.tip + xy(118.0, -52.0)], "#3a2e2a1c", 7.0)
  placed(pen, brush.tip, 0.72 - 0.1 * lift, () => {
    polygon(
      pen,
      [
        xy(-4.0, -44.0), xy(-5.5, -72.0), xy(-1.5, -150.0), xy(1.5, -150.0), xy(5.5, -72.0),
        xy(4.0, -44.0),
      ],
      "#9c2a25",
    )
    line(pen, [xy(-2.0, -52.0), xy(-2.6, -74.0), xy(-0.6, -132.0)], "#ffffff55", 1.4)
    polygon(pen, [xy(-4.8, -25.0), xy(-4.2, -46.0), xy(4.2, -46.0), xy(4.8, -25.0)], "#d1ac56")
    draw_bristles(pen, 13.0 - 4.0 * lift)
  })
}

fn draw_bristles(pen: Pen, belly: F64) {
  pen.begin_path()
  pen.move_to(-4.5, -25)
  pen.quadratic_curve_to(-belly, -12, 0, 0)
  pen.quadratic_curve_to(belly, -12, 4.5, -25)
  fill(pen, "#33262b")
}

fn draw_ripples(pen: Pen, brush: Brush, seconds: F64) {
  disc(pen, brush.tip, reach, "#ffffff40")
  for ripple in 0..3 {
    spread = (seconds * 1.3 + F64(ripple) / 3.0).floor_mod(1.0)
    ring(pen, brush.tip, reach * spread, "rgb(39 73 143 / {0.6 * (1.0 - spread)})", 2.5)
  }
}
