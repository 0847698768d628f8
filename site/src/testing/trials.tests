// The trials would be no use if they passed everything.
import ../rules/mission { Mission }

const stragglers: Orders = Mission.earth.orders()

test "a launch is unfair if it comes home alone, is too tight, or loses a bead at once" {
  set_time_limit(120s)
  doomed = stragglers.knots.map(knot => Knot { ..knot, low: 200.0, high: 440.0 })
  (launch, flaw) = each<(Orders, Flaw?)>(
    (Orders { ..stragglers, goal: 20 }, :comes_home_alone),
    (Orders { ..stragglers, seconds: 44 }, :slow_to_show),
    (Orders { ..stragglers, goal: 30, seconds: 27 }, :lost_after_idling),
    (Orders { ..stragglers, knots: doomed }, :strays_at_once),
    (stragglers, none),
  )

  expect flaw_in(launch) == flaw
}

test "a launch is like itself turned round and scattered afresh, and unlike one with a knot moved" {
  knots = stragglers.knots.reversed()
    .map(knot => Knot { ..knot, lead: (knot.lead + 0.45).floor_mod(1.0), turn: 2.0 })

  var other = Orders { ..stragglers, knots, stream: 99 }
  expect are_alike(stragglers, other)
  other.knots[4].lead -= 0.05
  expect not are_alike(stragglers, other)
}
