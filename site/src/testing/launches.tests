// The calendar's days, and what their launches are like.
import time
import ../rules/almanac { launch_of }
import ../rules/day { Day, all_days }
import ../rules/orders { Orders }

pub fn day_of(month: time.Month, date: time.Day) -> Day { Day { month, date } }

pub fn all_launches() -> List<Orders> { all_days.map(launch_of) }

pub type Shape = one_circle | different_heights | long_ellipses | other

// Different heights are four beads' widths apart, and a long ellipse rises and falls twice as far.
pub fn shape_of(launch: Orders) -> Shape {
  if launch.knots.all(knot => knot.high - knot.low >= 120.0) { return :long_ellipses }
  if launch.knots.any(knot => knot.high != knot.low) { return :other }
  heights = launch.knots.map(knot => knot.low).sorted()
  spread = heights[heights.size - 1] - heights[0]
  if spread == 0.0 { :one_circle } else if spread >= 60.0 { :different_heights } else { :other }
}
