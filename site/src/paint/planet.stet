// The watercolor of each planet.
import browser
import random { Rng }
import ../rules/orders { Planet }
import ../rules/vector { Vector, polar }
import ./shapes { Pen, faded, paper, polygon, stroke, xy }
import ./watercolor { anywhere_within, blob, bloom, glaze, grain }

type Markings = continents | craters | bands

data Palette { ground: Text, marks: Text, accent: Text, shadow: Text, markings: Markings }

fn palette(ground: Str, marks: Str, accent: Str, shadow: Str, markings: Markings) -> Palette {
  Palette { ground, marks, accent, shadow, markings }
}

table palette_of(planet: Planet) -> Palette {
  :earth   => palette("#3d9fd6", "#6cae4e", "#e3c05a", "#1f3f8f", :continents)
  :moon    => palette("#c5c2c9", "#8d8ca3", "#e6d6b5", "#4b4a72", :craters)
  :mars    => palette("#ea8a4d", "#ad4630", "#f4c183", "#6d2a45", :continents)
  :venus   => palette("#f2cd74", "#e39a55", "#f0a9a0", "#a1543f", :bands)
  :jupiter => palette("#edd0a2", "#b9643a", "#9aa6b8", "#6b4256", :bands)
  :neptune => palette("#4f8ce6", "#2b48b8", "#62d3d8", "#27206f", :bands)
}

// It's painted at a radius of 100, and scaled to fit.
pub fn paint(pen: Pen, edit rng: Rng, planet: Planet) {
  colors = palette_of(planet)
  pen.save()
  pen.scale(planet.radius / 100.0, planet.radius / 100.0)
  bloom(pen, edit rng, blob(edit rng, Vector {}, 111.0, 0.06, corners: 18), colors.ground, 6)

  edge = blob(edit rng, Vector {}, 100.0, 0.012, corners: 90)
  polygon(pen, edge, paper)
  pen.clip()
  faded(pen, 0.45, () => polygon(pen, edge, colors.ground))
  mottle(pen, edit rng, colors.ground, 14)
  match colors.markings {
    :continents => continents(pen, edit rng, colors)
    :craters => craters(pen, edit rng, colors)
    :bands => bands(pen, edit rng, colors)
  }

  if planet == :earth { clouds(pen, edit rng) }
  shade(pen, edit rng, colors.shadow)
  shapes.outline(pen, edge + [edge[0]])
  faded(pen, 0.4, () => stroke(pen, colors.shadow, 2.5))
  grain(pen, edit rng, 100.0, "#ffffff38", 1500)
  pen.restore()
}

fn mottle(pen: Pen, edit rng: Rng, color: Str, count: Int) {
  for _ in 0..count {
    center = anywhere_within(edit rng, 100.0)
    bloom(pen, edit rng, blob(edit rng, center, 34.0, 0.8), color, 12)
  }
}

fn continents(pen: Pen, edit rng: Rng, colors: Palette) {
  for index in 0..10 {
    center = polar(F64(index) * 2.4 + 3.6, 48.0 + F64(index) * 4.0)
    size = if index < 4 { 34.0 } else { 9.0 }
    glaze(pen, edit rng, blob(edit rng, center, size, 1.0), colors.marks, 0.8)
    bloom(pen, edit rng, blob(edit rng, center, size * 0.55, 1.0), colors.accent, 20)
  }

  glaze(pen, edit rng, streak(edit rng, xy(8.0, -96.0), 42.0, 13.0), paper, 0.85)
}

fn craters(pen: Pen, edit rng: Rng, colors: Palette) {
  mottle(pen, edit rng, colors.marks, 5)
  mottle(pen, edit rng, colors.accent, 5)
  for index in 1..20 {
    center = polar(F64(index) * 2.4, F64(index).sqrt() * 21.0)
    size = 3.0 + 14.0 * rng.float().powi(2)
    glaze(pen, edit rng, blob(edit rng, center + xy(1.5, 1.5), size, 0.1, corners: 14), paper, 0.6)
    glaze(pen, edit rng, blob(edit rng, center, size, 0.1, corners: 14), colors.marks, 0.6)
  }
}

fn bands(pen: Pen, edit rng: Rng, colors: Palette) {
  for band in -4..=4 {
    color = if band % 2 == 0 { colors.marks } else { colors.accent }
    shape = streak(edit rng, xy(0.0, F64(band) * 21.0), 150.0, 5.0 + 6.0 * rng.float())
    bloom(pen, edit rng, shape, color, 12)
    glaze(pen, edit rng, shape, color, 0.3)
  }

  storm = xy(-24.0, 34.0)
  glaze(pen, edit rng, streak(edit rng, storm, 24.0, 14.0), paper, 0.5)
  glaze(pen, edit rng, streak(edit rng, storm, 18.0, 10.0), colors.marks, 0.8)
}

fn clouds(pen: Pen, edit rng: Rng) {
  for _ in 0..11 {
    center = anywhere_within(edit rng, 90.0)
    shape = streak(edit rng, center, 14.0 + 22.0 * rng.float(), 3.0)
    bloom(pen, edit rng, shape, paper, 22)
  }
}

// An oval that's tilted as the planet's equator is.
fn streak(edit rng: Rng, center: Vector, length: F64, width: F64) -> List<Vector> {
  round = blob(edit rng, Vector {}, 1.0, 0.2, corners: 24)
  round.map(point => center + xy(1.0, -0.2) * (point.x * length) + xy(0.2, 1.0) * (point.y * width))
}

// The light comes from the top left.
fn shade(pen: Pen, edit rng: Rng, shadow: Str) {
  for layer in 0..9 {
    lit = blob(edit rng, xy(-0.7, -0.7) * (14.0 + F64(layer) * 7.0), 108.0, 0.05, corners: 20)
    beyond = blob(edit rng, Vector {}, 400.0, 0.0)
    night = lit + [lit[0], beyond[0]] + beyond.reversed()
    bloom(pen, edit rng, night, shadow, 2)
  }

  bloom(pen, edit rng, blob(edit rng, xy(-42.0, -44.0), 38.0, 0.5), paper, 7)
}
