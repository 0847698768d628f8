// The floor of the room, which is a grid of places for desks with the page in the middle.
import math { tau }
import ./bead { page_radius }
import ./vector { Vector }

// Desks in neighboring spots just touch.
pub const spot_width = 62.0
pub const spot_depth = 78.0

// How many spots there are on each side of the planet, and above and below it.
pub table Plan | columns: Int | rows: Int {
  broad        | 12           | 6
  wide         | 10           | 6
  square       | 9            | 7
  tall         | 7            | 8
}

pub data Spot { column: Int, row: Int }

pub fn Spot.place(self) -> Vector {
  Vector { x: F64(@column) * spot_width, y: F64(@row) * spot_depth }
}

pub fn Spot.is_beside(self, other: Spot) -> Bool {
  @row == other.row and (@column - other.column).abs() == 1
}

pub fn Spot.touches(self, other: Spot) -> Bool {
  (@row - other.row).abs() + (@column - other.column).abs() == 1
}

// A spot's corner may just overlap the rim, so that either end of a tall room can seat all sixty.
fn Spot.is_clear_of_page(self) -> Bool {
  across = max(@place().x.abs() - spot_width / 2.0, 0.0)
  down = max(@place().y.abs() - spot_depth / 2.0, 0.0)
  across.hypot(down) > page_radius - 10.0
}

fn Plan.width(self) -> F64 { F64(2 * @columns + 1) * spot_width }
fn Plan.depth(self) -> F64 { F64(2 * @rows + 1) * spot_depth }

// The largest scale at which the whole floor fits a box.
pub fn Plan.scale_to_fit(self, width: F64, height: F64) -> F64 {
  min(width / (@width() + 16.0), height / (@depth() + 24.0))
}

pub fn Plan.kept_on_floor(self, place: Vector) -> Vector {
  (x, y) = (@width() / 2.0, @depth() / 2.0)
  Vector { x: place.x.clamp(-x, x), y: place.y.clamp(-y, y) }
}

test "the floor takes in every desk and all of the page, and no more than is on show" (plan: Plan) {
  rim = [Vector { x: page_radius + 40.0 }, Vector { y: -page_radius - 40.0 }]
  for place in plan.spots(0).map(spot => spot.place()) + rim {
    expect plan.kept_on_floor(place) == place
  }

  corner = plan.kept_on_floor(Vector { x: 9000.0, y: -9000.0 }) * plan.scale_to_fit(800.0, 600.0)
  expect corner.x < 400.0 and corner.y > -300.0
}

// The plan that shows the page largest. If several do, it's the roomiest.
pub fn plan_for(width: F64, height: F64) -> Plan {
  Plan.all.min_by(plan => -plan.scale_to_fit(width, height)) else :wide
}

// Every spot. The first `homes` are near the page, have a gap between them, and go round clockwise.
pub fn Plan.spots(self, homes: Int) -> List<Spot> {
  var spots = List<Spot>()
  for row in -@rows..=@rows {
    for column in -@columns..=@columns {
      spot = Spot { column, row }
      if spot.is_clear_of_page() { spots.push(spot) }
    }
  }

  spots.sort_by(spot => ((spot.column + spot.row).floor_mod(2), spot.place().length()))
  spots[..homes].sorted_by(spot => spot.place().angle().floor_mod(tau)) + spots[homes..]
}
