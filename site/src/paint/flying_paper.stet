// The worksheets that everyone throws when the capsule is home.
import browser
import math { tau }
import random { Rng }
import ../rules/bead { page_radius }
import ../rules/roster { headcount, profile }
import ../rules/vector { Vector }
import ./shapes { Pen, box, faded, fill, placed, xy }
import ./watercolor { anywhere_within }

const sheets_each = 6
const seconds_aloft = 4.2

// It leaves a hand `delay` seconds into the party, and the air stops it after `throw`.
pub type Worksheet { start: Vector, throw: Vector, delay: F64, phase: F64, color: Text }

pub fn thrown_from(desks: [Vector], edit rng: Rng) -> List<Worksheet> {
  List.filled_by(headcount * sheets_each, index => {
    start = desks[index % headcount] + xy(0.0, -30.0)
    Worksheet {
      start,
      throw: xy(0.0, -170.0) + anywhere_within(edit rng, 620.0) - start * 0.85,
      delay: 3.6 * rng.float().powi(2),
      phase: rng.float() * tau,
      color: profile(index % headcount).color,
    }
  })
}

pub fn draw_airborne(pen: Pen, sheets: [Worksheet], seconds: F64) {
  for sheet in sheets {
    age = seconds - sheet.delay
    if not (0.0 < age < seconds_aloft) { continue }
    faded(
      pen,
      if sheet.lands_on_floor() { 1.0 } else { (seconds_aloft - age) * 2.0 },
      () => sheet.draw(pen, age),
    )
  }
}

pub fn draw_fallen(pen: Pen, sheets: [Worksheet], seconds: F64) {
  for sheet in sheets {
    if seconds - sheet.delay >= seconds_aloft and sheet.lands_on_floor() {
      sheet.draw(pen, seconds_aloft)
    }
  }
}

// Those that would land on the painting fade away instead.
fn Worksheet.lands_on_floor(self) -> Bool { @place_at(seconds_aloft).length() > page_radius + 18.0 }

fn Worksheet.place_at(self, age: F64) -> Vector {
  flutter = (age * 3.0 + @phase).sin() * 26.0 * min(age, 1.0)
  @start + @throw * (1.0 - (-2.4 * age).exp()) + xy(flutter, 62.0 * age)
}

fn Worksheet.draw(self, pen: Pen, age: F64) {
  placed(pen, @place_at(age), @phase + age * (@phase - tau / 2.0) * 0.6, () => {
    // It tumbles in the air, and is flat by the time that it lands.
    pen.scale(((seconds_aloft - age) * (2.5 + @phase * 0.5)).cos(), 1)
    box(pen, -11.0, -14.5, 23.0, 30.0, "#6b543866")
    box(pen, -10.5, -14.0, 21.0, 28.0, "#fffefa")
    pen.begin_path()
    for row, length in [14, 9, 13, 6] { pen.rect(-7, row * 5 - 9, length, 1.8) }
    fill(pen, @color)
  })
}
