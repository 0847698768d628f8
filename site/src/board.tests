// Whole missions, played through the page.
import test_tabs { BrowserTab, wait }
import ./player { color_at, fly_along, launch, notice, open_room, point_at, score }
import ./rules/brush { Brush }
import ./rules/flight { Flight }
import ./rules/supervisor { Supervisor }
import ./rules/vector { Vector }

with test_tabs

fn is_capsule_down(tab: BrowserTab) -> Bool { color_at(tab, "#room", Vector { y: 26.0 }).a == 255 }

test "the supervisor brings the first mission home, just as she does without a page" {
  set_time_limit(240s)
  var flight = Flight(:earth), supervisor = Supervisor()
  while flight.outcome() == :in_flight {
    supervisor.guide(flight.sky)
    flight.advance(supervisor.brush)
  }

  tab = open_room()
  tab.click("Show me")
  wait(250ms * (flight.tick / 15 + 1))
  spare = clock_time(80 - flight.tick / 60)
  expect notice(tab)
    == ["That's how it's done.", "{flight.agreed()} answers agreed, with {spare} to spare."]
  wait(9s)
  expect is_capsule_down(tab) and score(tab) == ["{flight.agreed()} need 48", spare]
  tab.click("My turn")
  wait(250ms)
  expect not is_capsule_down(tab) and score(tab) == ["1 need 48", "1:20"]
}

test "a mission that's left alone is too late, and gets no party" {
  set_time_limit(240s)
  tab = open_room()
  var flight = launch(tab)
  fly_along(edit flight, 319, Brush {})
  expect score(tab)[1] == "0:01" and tab.is_visible("Pause")
  fly_along(edit flight, 20, Brush {})
  expect notice(tab) == [
    "Too late. The capsule is waved off.",
    "The largest flock had {flight.agreed()}, and it needed 48.",
  ]
  expect score(tab)[1] == "0:00" and not is_capsule_down(tab)
  tab.click("Try again")
  expect score(tab) == ["1 need 48", "1:20"]
}
