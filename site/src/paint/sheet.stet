// The great round sheet. It has a canvas of its own, on which paint builds up and is never erased.
import browser
import math { tau }
import random { Rng }
import ../rules/bead { fresh_start, page_radius }
import ../rules/orders { Orders }
import ../rules/roster { headcount, profile }
import ../rules/vector { Vector, polar }
import ./label
import ./planet
import ./shapes { Pen, ink, line, paper, placed, polygon, xy }
import ./watercolor { anywhere_within, blob, bloom, glaze, grain }

// The canvas is this many pixels across, which cover this much of the room.
pub const pixels = 1700
pub const width = 2.0 * page_radius + 10.0

// Clears a canvas and readies it for a sheet, with the planet's place at its middle.
pub fn stretch(pen: Pen) {
  pen.canvas.width = pixels
  pen.canvas.height = pixels
  pen.translate(pixels / 2, pixels / 2)
  pen.scale(F64(pixels) / width, F64(pixels) / width)
  pen.line_join = :round
}

pub fn lay_fresh(pen: Pen, orders: Orders) {
  var rng = random.stream(7, orders.stream)
  stretch(pen)
  polygon(pen, blob(edit rng, Vector {}, page_radius + 2.0, 0.007, corners: 320), paper)
  pen.save()
  pen.clip()
  paint_night(pen, edit rng)
  pen.restore()
  grain(pen, edit rng, page_radius, "#7a624014", 4000)
  for _ in 0..46 {
    paint_star(pen, anywhere_within(edit rng, page_radius), 1.5 + 3.0 * rng.float())
  }

  paint_swatches(pen, edit rng)
  planet.paint(pen, edit rng, orders.planet)
}

// The night is kept to the rim, which leaves clean paper for the orbits.
fn paint_night(pen: Pen, edit rng: Rng) {
  for index in 0..54 {
    center = polar(tau * F64(index) / 54.0, page_radius + 22.0)
    color = ["#4a63b8", "#4a63b8", "#7d62b5", "#3f93b5"][rng.below(4)]
    bloom(pen, edit rng, blob(edit rng, center, 52.0 + 30.0 * rng.float(), 0.5), color, 3)
  }
}

// Each woman has tried her pigment on her own side of the sheet.
fn paint_swatches(pen: Pen, edit rng: Rng) {
  for woman in 0..headcount {
    center = fresh_start(woman).position.with_length(page_radius - 13.0)
    glaze(pen, edit rng, blob(edit rng, center, 5.5, 0.5), profile(woman).color, 0.55)
  }
}

fn paint_star(pen: Pen, center: Vector, size: F64) {
  for arm in [xy(size, 0.0), xy(0.0, size)] {
    line(pen, [center - arm, center + arm], "#c9992e99", 0.9)
  }
}

// Writes a caption round the bottom of the sheet.
pub fn inscribe(pen: Pen, words: Str) {
  radius = page_radius - 34.0
  pen.font = "italic 22px {label.typeface}"
  pen.text_align = :left
  pen.fill_style = ink
  var angle = pen.measure_text(words).width / radius / 2.0
  for letter in words.chars {
    placed(pen, Vector {}, angle, () => pen.fill_text("{letter}", 0, radius))
    angle -= pen.measure_text("{letter}").width / radius
  }
}
